import ./tests/sets { examples_of }

// With only two different scores, the best sigmoid meets both targets.
test "perfectly separated classes get their targets, and not 0 and 1" {
  negatives = each(1, 7, 2000)
  positives = each(1, 3, 2000)
  found = fit(examples_of(List.filled(negatives, -2.0), List.filled(positives, 5.0)))
  expect found.counts == ClassCounts { positives, negatives }
  expect found.mapping.probability(-2.0).is_near(1.0 / F64(negatives + 2), 1e-7)
  expect found.mapping.probability(5.0).is_near(F64(positives + 1) / F64(positives + 2), 1e-7)
}

test "scores that point the wrong way get a negative slope" {
  found = fit(examples_of([1.0], [-1.0]))
  expect found.mapping.slope.is_near(-F64(2).ln(), 1e-7)
  expect found.mapping.intercept.is_near(0.0, 1e-7)
  expect found.loss.is_near(F64(3).ln() - F64(2).ln() * 2.0 / 3.0, 1e-14)
}

test "equal scores give a flat mapping at the mean target, in no steps" {
  score = each(0.0, 0.1, -7.0, 5e-324, F64.max_value())
  found = fit(examples_of([score, score, score], [score]))
  expect found.steps == 0 and found.mapping.slope == 0.0
  expect found.mapping.probability(123.0).is_near((3.0 / 5.0 + 2.0 / 3.0) / 4.0, 1e-15)
}

test "a set that lacks a class is refused" {
  expect fit(examples_of([1.0, 2.0], [])) fails :no_positives
  expect fit(examples_of([], [1.0, 2.0])) fails :no_negatives
  expect fit([]) fails :no_positives
}

test "the first score that isn't finite is named" {
  bad = each(F64.nan(), F64.infinity(), -F64.infinity())
  expect fit(examples_of([1.0, 2.0], [bad, bad])) fails :score_not_finite(2)
}

test "a fit that runs out of steps isn't passed off as finished" {
  expect fit(examples_of([-1.0, 0.5], [0.0, 2.0]), max_steps: 1) fails :out_of_steps
}

test "a failure says what's wrong" {
  expect "{FitError.score_not_finite(2)}" == "the score at index 2 isn't finite"
  expect "{FitError.no_positives}" == "there are no positive examples"
  expect "{FitError.no_negatives}" == "there are no negative examples"
  expect "{FitError.out_of_steps}" == "the fit needs more steps than max_steps allows"
  expect "{FitError.out_of_precision}"
    == "the scores are too close together for an F64 slope and intercept: shift or rescale them"
  expect "{ParameterNotFinite {}}" == "the slope and the intercept must be finite"
  expect "{ScoreIsNan {}}" == "the score is NaN, so it has no probability"
  expect "{MoveError.old_rate_out_of_range}" == "the old base rate isn't strictly between 0 and 1"
  expect "{MoveError.new_rate_out_of_range}" == "the new base rate isn't strictly between 0 and 1"
  expect "{MoveError.out_of_precision}".contains("intercept is too large")
  expect "{PlacesError.places_out_of_range}" == "the number of places isn't from 0 to 12"
  expect "{PlacesError.too_few_places}".contains("too few places")
}

test "max_steps allows exactly that many steps, and doesn't change the fit" {
  examples = examples_of([-1.0, 0.5], [0.0, 2.0])
  found = fit(examples)
  expect fit(examples, max_steps: found.steps).losses == found.losses
  expect fit(examples, max_steps: found.steps - 1) fails :out_of_steps
  expect fit(examples_of([1.0], [1.0]), max_steps: 0).steps == 0
}

// The best slope is just past the largest F64, so the fit creeps up to that by ever shorter steps.
test "the default limit has room for the slowest kind of fit" {
  score = 1.16 / F64.max_value()
  expect fit(examples_of([-score, -score, -score], [score, score])).steps > 25
}
