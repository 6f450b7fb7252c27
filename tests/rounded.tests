// Checks, through the public interface alone, fits to a number of decimal places.
import calibration {
  ClassCounts, Example, Fraction, Sigmoid, fit, fit_rounded, fit_weighted, fit_weighted_rounded,
}
import ./helpers { through_text }
import ./sets { billion, examples_of, no, overlapping, weighted, yes }

fn pair() -> List<Example> { examples_of([-1.0], [1.0]) }

// This compares bits, so that -0 isn't taken for 0.
fn has_parameters(mapping: Sigmoid, slope: F64, intercept: F64) -> Bool {
  mapping.slope.bits() == slope.bits() and mapping.intercept.bits() == intercept.bits()
}

test "probabilities come from the rounded parameters" {
  (places, slope, at_one) = each((4, 0.6931, 0.666656), (1, 0.7, 0.668188))
  mapping = fit_rounded(pair(), places).mapping
  expect has_parameters(mapping, slope, 0.0)
  expect mapping.probability(1.0).is_near(at_one, 1e-6)
}

test "a rounded mapping is the one that's restored from its text" {
  mapping = fit_rounded(overlapping(), 3).mapping
  expect has_parameters(mapping, 0.767, -0.338)
  expect mapping.probability(3.0).is_near(0.876857, 1e-6)
  expect has_parameters(through_text(mapping, 3), 0.767, -0.338)
}

test "a small negative intercept becomes 0, and not -0" {
  examples = examples_of([-1.0], [1.00001])
  expect fit(examples).mapping.intercept.is_near(-0.0000035, 1e-7)
  expect has_parameters(fit_rounded(examples, 4).mapping, 0.6931, 0.0)
}

test "the loss is the rounded mapping's, and the steps are the usual fit's" {
  (usual, found) = (fit(pair()), fit_rounded(pair(), 1))
  expect found.loss.is_near(F64(-0.7).exp().log1p() + 0.7 / 3.0, 1e-14)
  expect found.loss > usual.loss
  expect found.steps == usual.steps and found.losses == usual.losses
  expect found.counts == usual.counts and found.targets == usual.targets
}

test "a number of places outside 0 to 12 is refused before anything else" {
  places = each(13, -1, Int.max_value(), Int.min_value())
  expect fit_rounded(examples_of([1.0, 2.0], []), places) fails :places_out_of_range
  expect fit_rounded(examples_of([F64.nan()], [1.0]), places) fails :places_out_of_range
  expect fit_rounded(pair(), places, max_steps: each(0, 100)) fails :places_out_of_range
}

test "a rounded fit is refused for the usual reasons" {
  places = each(0, 4, 12)
  expect fit_rounded(examples_of([1.0, F64.nan()], []), places) fails :score_not_finite(1)
  expect fit_rounded(examples_of([1.0, 2.0], []), places) fails :no_positives
  expect fit_rounded(examples_of([], [1.0, 2.0]), places) fails :no_negatives
  expect fit_rounded(pair(), places, max_steps: 0) fails :out_of_steps
  expect fit_rounded(examples_of([0.0], [5e-324]), places) fails :out_of_precision
}

test "a slope that's too small for the places is refused, and more places hold it" {
  examples = examples_of([-1000.0], [1000.0])
  expect fit_rounded(examples, each(0..=3)) fails :too_few_places
  expect has_parameters(fit_rounded(examples, 4).mapping, 0.0007, 0.0)
}

// The slope is off by only 0.00005, but that's multiplied by a million.
test "a slope whose rounding an offset magnifies is refused" {
  examples = examples_of([1e6 - 1.0], [1e6 + 1.0])
  expect fit_rounded(examples, 4) fails :too_few_places
  expect fit_rounded(examples, 7).mapping.slope == 0.6931472
}

test "a slope may round to 0 if the scores say next to nothing" {
  examples = examples_of([-1.0, 1.0], [-1.0, 0.99])
  expect fit(examples).mapping.slope < 0.0
  expect has_parameters(fit_rounded(examples, 1).mapping, 0.0, 0.0)
}

test "a rounded weighted fit keeps its counts, and moving it doesn't round" {
  examples = weighted([(0.0, yes, 2), (0.0, no, 900), (1.0, yes, 10), (1.0, no, 250)])
    + weighted([(2.0, yes, 28), (2.0, no, 50)])
  found = fit_weighted_rounded(examples, 4)
  expect has_parameters(found.mapping, 2.6005, -5.8173)
  expect found.counts == ClassCounts { positives: 40, negatives: 1200 }
  expect found.targets.positive == Fraction { numerator: 41, denominator: 42 }
  expect found.targets.negative == Fraction { numerator: 1, denominator: 1202 }
  expect found.base_rate() == 40.0 / 1240.0
  expect found.mapping.probability(2.0).is_near(0.350623, 1e-6)

  moved = found.mapping.moved(found.base_rate(), 0.01)
  expect moved.slope == 2.6005 and moved.intercept.is_near(-7.011222, 1e-6)
}

test "a negative slope is rounded" {
  mapping = fit_weighted_rounded(weighted([(-1.0, yes, 3), (1.0, no, 3)]), 3).mapping
  expect has_parameters(mapping, -1.386, 0.0)
  expect mapping.probability(1.0).is_near(0.200047, 1e-6)
}

test "no places give whole numbers, and an example of weight 0 is still left out" {
  examples = weighted([(-1.0, no, 6), (1.0, yes, 6)])
  padding = weighted(List.filled(each(0, 1), (F64.nan(), yes, 0)))
  found = fit_weighted_rounded(padding + examples, 0)
  expect has_parameters(found.mapping, 2.0, 0.0)
  expect found.mapping.probability(1.0).is_near(0.880797, 1e-6)
  expect found.loss.is_near(F64(-2).exp().log1p() + 2.0 / 8.0, 1e-14)
  expect found.losses == fit_weighted(examples).losses
}

test "a rounded weighted fit is refused for its places, and then for the usual reasons" {
  bad = weighted([(F64.nan(), yes, 1), (0.0, no, -1)])
  expect fit_weighted_rounded(bad, each(13, -1)) fails :places_out_of_range
  expect fit_weighted_rounded(bad, 0) fails :negative_weight(1)
  expect fit_weighted_rounded(bad[..1], 0) fails :score_not_finite(0)
  expect fit_weighted_rounded(weighted([(0.0, no, 1 << 40)]), 0) fails :total_too_large
  expect fit_weighted_rounded(weighted([(0.0, no, 1)]), 0) fails :no_positives
  expect fit_weighted_rounded(weighted([(0.0, yes, 1)]), 0) fails :no_negatives

  (apart, close) = (weighted([(1000.0, yes, 1)]), weighted([(5e-324, yes, 1)]))
  zero = weighted([(0.0, no, 1)])
  expect fit_weighted_rounded(zero + apart, 0, max_steps: 0) fails :out_of_steps
  expect fit_weighted_rounded(zero + close, 0) fails :out_of_precision
  expect fit_weighted_rounded(zero + apart, 0) fails :too_few_places
}

// The best slope is ln(8) / score, and a slope of 2 is 0.093 and then 0.108 standard errors off.
test "rounding may cost a tenth of a standard error, and no more" {
  (near, far) = (1.0, 0.994)
  expect fit_weighted_rounded(weighted([(-near, no, 7), (near, yes, 7)]), 0).mapping.slope == 2.0
  expect fit_weighted_rounded(weighted([(-far, no, 7), (far, yes, 7)]), 0) fails :too_few_places
}

// The best line is 0.795 * score - 1.987. The errors of 0.8 and -2.0 cancel at a score of 2.5.
test "a set may be accepted at one number of places and refused at the next" {
  examples = weighted([(2.0, yes, 40), (2.0, no, 60), (3.0, yes, 60), (3.0, no, 40)])
  expect fit_weighted_rounded(examples, each(1, 3)) succeeds
  expect fit_weighted_rounded(examples, 2) fails :too_few_places
}

// The best slope is ln(12), the intercept is -ln(6), and their standard errors are about 4e-6.
test "10^12 cases need more places" {
  examples = weighted([(0.0, no, 600 * billion), (0.0, yes, 100 * billion)])
    + weighted([(1.0, no, 100 * billion), (1.0, yes, 200 * billion)])
  expect fit_weighted_rounded(examples, each(0..=5)) fails :too_few_places
  expect has_parameters(fit_weighted_rounded(examples, 7).mapping, 2.4849066, -1.7917595)
}

test "0 and -0 are one score, so they get a flat mapping in no steps" {
  found = fit_rounded(examples_of([0.0, -0.0, 0.0], [-0.0]), 2, max_steps: 0)
  expect found.steps == 0 and has_parameters(found.mapping, 0.0, -0.77)
  expect found.mapping.probability(5.0).is_near(0.316479, 1e-6)
}

test "the largest scores are fitted, but no number of places holds their slope" {
  largest = F64.max_value()
  examples = weighted([(-largest, no, 3), (largest, yes, 3)])
  mapping = fit_weighted(examples).mapping
  for (score, expected) in [(-largest, 0.2), (0.0, 0.5), (largest, 0.8)] {
    expect mapping.probability(score).is_near(expected, 1e-6)
  }

  expect fit_weighted_rounded(examples, 12) fails :too_few_places
}

test "a plain set too may be accepted at one number of places and refused at the next" {
  examples = examples_of(
    List.filled(60, 2.0) + List.filled(40, 3.0),
    List.filled(40, 2.0) + List.filled(60, 3.0),
  )

  expect fit_rounded(examples, each(0, 2)) fails :too_few_places
  expect has_parameters(fit_rounded(examples, 1).mapping, 0.8, -2.0)
  expect has_parameters(fit_rounded(examples, 3).mapping, 0.795, -1.987)
}
