// Checks, through the public interface alone, fits to a number of decimal places.
import calibration { Example, Sigmoid, fit, fit_rounded }
import ./plain { examples_of }

fn pair() -> List<Example> { examples_of([-1.0], [1.0]) }

fn overlapping() -> List<Example> {
  examples_of([-2.1, -1.3, -0.8, -0.2, 0.4, 1.1], [-0.5, 0.3, 0.9, 1.7, 2.4])
}

// This compares bits, so that -0 isn't taken for 0.
fn has_parameters(mapping: Sigmoid, slope: F64, intercept: F64) -> Bool {
  mapping.slope.bits() == slope.bits() and mapping.intercept.bits() == intercept.bits()
}

fn restored(slope: Str, intercept: Str) -> Sigmoid {
  (some(a), some(b)) = (slope.to_float(), intercept.to_float()) else panic("both are numbers")
  Sigmoid.new(a, b)
}

test "probabilities come from the rounded parameters" {
  (places, slope, at_one) = each((4, 0.6931, 0.666656), (1, 0.7, 0.668188))
  mapping = fit_rounded(pair(), places).mapping
  expect has_parameters(mapping, slope, 0.0)
  expect mapping.probability(1.0).is_near(at_one, 1e-6)
}

test "a rounded mapping is the one that's restored from its text" {
  mapping = fit_rounded(overlapping(), 3).mapping
  expect has_parameters(mapping, 0.767, -0.338)
  expect mapping.probability(3.0).is_near(0.876857, 1e-6)
  expect has_parameters(restored("0.767", "-0.338"), mapping.slope, mapping.intercept)
}

test "a small negative intercept becomes 0, and not -0" {
  examples = examples_of([-1.0], [1.00001])
  expect fit(examples).mapping.intercept.is_near(-0.0000035, 1e-7)
  expect has_parameters(fit_rounded(examples, 4).mapping, 0.6931, 0.0)
}

test "the loss is the rounded mapping's, and the steps are the usual fit's" {
  (usual, found) = (fit(pair()), fit_rounded(pair(), 1))
  expect found.loss.is_near(F64(-0.7).exp().log1p() + 0.7 / 3.0, 1e-14)
  expect found.loss > usual.loss
  expect found.steps == usual.steps and found.losses == usual.losses
  expect found.counts == usual.counts and found.targets == usual.targets
}

test "a number of places outside 0 to 12 is refused before anything else" {
  places = each(13, -1, Int.max_value(), Int.min_value())
  expect fit_rounded(examples_of([1.0, 2.0], []), places) fails :places_out_of_range
  expect fit_rounded(examples_of([F64.nan()], [1.0]), places) fails :places_out_of_range
  expect fit_rounded(pair(), places, max_steps: each(0, 100)) fails :places_out_of_range
}

test "a rounded fit is refused for the usual reasons" {
  places = each(0, 4, 12)
  expect fit_rounded(examples_of([1.0, F64.nan()], []), places) fails :score_not_finite(1)
  expect fit_rounded(examples_of([1.0, 2.0], []), places) fails :no_positives
  expect fit_rounded(examples_of([], [1.0, 2.0]), places) fails :no_negatives
  expect fit_rounded(pair(), places, max_steps: 0) fails :out_of_steps
  expect fit_rounded(examples_of([0.0], [5e-324]), places) fails :out_of_precision
}

test "a slope that's too small for the places is refused, and more places hold it" {
  examples = examples_of([-1000.0], [1000.0])
  expect fit_rounded(examples, each(0..=3)) fails :too_few_places
  expect has_parameters(fit_rounded(examples, 4).mapping, 0.0007, 0.0)
}

// The slope is off by only 0.00005, but that's multiplied by a million.
test "a slope whose rounding an offset magnifies is refused" {
  examples = examples_of([1e6 - 1.0], [1e6 + 1.0])
  expect fit_rounded(examples, 4) fails :too_few_places
  expect fit_rounded(examples, 7).mapping.slope == 0.6931472
}

test "a slope may round to 0 if the scores say next to nothing" {
  examples = examples_of([-1.0, 1.0], [-1.0, 0.99])
  expect fit(examples).mapping.slope < 0.0
  expect has_parameters(fit_rounded(examples, 1).mapping, 0.0, 0.0)
}
