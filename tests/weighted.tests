// Checks, through the public interface alone, that a weighted set is fitted as if written out in
// full.
import calibration { ClassCounts, Fraction, WeightedFitError, fit_weighted }
import ./sets { billion, no, rare_positives, weighted, yes }

test "a separated pair gets the targets of its weights" {
  found = fit_weighted(weighted([(-1.0, no, 3), (1.0, yes, 3)]))
  expect found.counts == ClassCounts { positives: 3, negatives: 3 }
  expect found.targets.positive == Fraction { numerator: 4, denominator: 5 }
  expect found.targets.negative == Fraction { numerator: 1, denominator: 5 }
  expect found.mapping.slope.is_near(1.386294, 1e-5) and found.mapping.intercept.is_near(0.0, 1e-5)
  expect found.loss.is_near(0.500402, 1e-5) and found.mapping.probability(1.0).is_near(0.8, 1e-5)
}

test "counts for each score are fitted, and the fit is moved from its base rate" {
  found = fit_weighted(rare_positives())
  expect found.counts == ClassCounts { positives: 40, negatives: 1200 }
  expect found.targets.positive == Fraction { numerator: 41, denominator: 42 }
  expect found.targets.negative == Fraction { numerator: 1, denominator: 1202 }
  expect found.mapping.slope.is_near(2.600545, 1e-5)
  expect found.mapping.intercept.is_near(-5.817324, 1e-5)
  expect found.loss.is_near(0.089701, 1e-5)
  expect found.mapping.probability(2.0).is_near(0.350638, 1e-5)
  expect found.base_rate() == 40.0 / 1240.0

  moved = found.mapping.moved(found.base_rate(), 0.01)
  expect moved.intercept.is_near(-7.011247, 1e-5) and moved.probability(2.0).is_near(0.140619, 1e-5)
}

test "an example of weight 0 changes nothing, whatever its score" {
  padded = weighted([(F64.nan(), yes, 0), (-1.0, no, 3), (1e300, no, 0), (1.0, yes, 3)])
  found = fit_weighted(padded)
  expected = fit_weighted(weighted([(-1.0, no, 3), (1.0, yes, 3)]))
  expect found.mapping.slope == expected.mapping.slope
  expect found.mapping.intercept == expected.mapping.intercept
  expect found.losses == expected.losses and found.counts == expected.counts
}

test "a bad set is refused" {
  expect fit_weighted(weighted([(1.0, yes, 0), (-1.0, no, each(5, 0))])) fails :no_positives
  expect fit_weighted(weighted([(1.0, yes, 5), (-1.0, no, 0)])) fails :no_negatives
  expect fit_weighted(weighted(List.filled(3, (1.0, yes, Int.max_value())))) fails :total_too_large

  examples = weighted([(F64.nan(), yes, 0), (1.0, yes, 2), (F64.infinity(), no, 1)])
  expect fit_weighted(examples) fails :score_not_finite(2)
  expect fit_weighted(examples + weighted([(0.0, no, -1)])) fails :negative_weight(3)
}

test "a refusal says what's wrong" {
  expect "{WeightedFitError.negative_weight(3)}" == "the weight at index 3 is negative"
  expect "{WeightedFitError.score_not_finite(2)}" == "the score at index 2 isn't finite"
  expect "{WeightedFitError.total_too_large}" == "the weights add up to more than 10^12"
  expect "{WeightedFitError.no_positives}" == "no positive example has a weight above 0"
  expect "{WeightedFitError.no_negatives}" == "no negative example has a weight above 0"
  expect "{WeightedFitError.out_of_steps}" == "the fit needs more steps than max_steps allows"
  expect "{WeightedFitError.out_of_precision}"
    == "the scores are too close together for an F64 slope and intercept: shift or rescale them"
}

test "10^12 separated cases are fitted, and one more is refused" {
  examples = weighted([(-1.0, no, 500 * billion), (1.0, yes, 500 * billion)])
  found = fit_weighted(examples)
  expect found.targets.positive == Fraction { numerator: 500000000001, denominator: 500000000002 }
  expect found.targets.negative == Fraction { numerator: 1, denominator: 500000000002 }
  expect found.mapping.slope.is_near(F64(500000000001).ln(), 1e-7)
  expect fit_weighted(examples + weighted([(0.0, each(yes, no), 1)])) fails :total_too_large
}

test "10^12 overlapping cases are fitted" {
  low = weighted([(0.0, no, 600 * billion), (0.0, yes, 100 * billion)])
  found = fit_weighted(low + weighted([(1.0, no, 100 * billion), (1.0, yes, 200 * billion)]))
  expect found.mapping.slope.is_near(2.484907, 1e-5)
  expect found.mapping.intercept.is_near(-1.791759, 1e-5)
  expect found.loss.is_near(0.478036, 1e-5) and found.base_rate() == 0.3
  expect found.mapping.probability(0.0).is_near(0.142857, 1e-5)
  expect found.mapping.probability(1.0).is_near(0.666667, 1e-5)
}

test "scores that no F64 slope and intercept can tell apart are refused" {
  (low, high) = each((0.0, 5e-324), (1.0 - F64.epsilon(), 1.0 - F64.epsilon() / 2.0))
  expect fit_weighted(weighted([(low, no, billion), (high, yes, billion)])) fails :out_of_precision
}

test "neither the examples' order nor how a weight is split matters" {
  low = weighted([(0.0, no, 3), (1.0, no, 3)])
  positives = weighted([(1.0, yes, 1), (2.0, yes, 1), (3.0, yes, 1)])
  whole = low + weighted([(2.0, no, 4)]) + positives
  split = low + weighted([(2.0, no, 1), (2.0, no, 3)]) + positives
  for examples in [whole, whole.reversed(), split] {
    found = fit_weighted(examples)
    expect found.counts == ClassCounts { positives: 3, negatives: 10 }
    expect found.mapping.slope.is_near(0.812635, 1e-6)
    expect found.mapping.intercept.is_near(-2.299513, 1e-6)
  }
}
