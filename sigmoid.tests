test "a score is mapped through the line and then the logistic function" {
  sigmoid = Sigmoid.new(2.0, -1.0)
  expect sigmoid.probability(0.5) == 0.5
  expect sigmoid.probability(1.0).is_near(0.7310585786300049, 1e-15)
  expect sigmoid.probability(-1.0).is_near(0.04742587317756678, 1e-15)
}

test "an infinite score gets the limit" {
  infinity = F64.infinity()
  expect Sigmoid.new(2.0, 1.0).probability(infinity) == 1.0
  expect Sigmoid.new(2.0, 1.0).probability(-infinity) == 0.0
  expect Sigmoid.new(-2.0, 1.0).probability(infinity) == 0.0
  expect Sigmoid.new(0.0, 0.0).probability(infinity) == 0.5
}

test "a NaN score is refused" {
  expect Sigmoid.new(each(0.0, 1.0), 0.0).probability(F64.nan()) fails ScoreIsNan {}
}

test "a parameter that isn't finite is refused" {
  bad = each(F64.nan(), F64.infinity(), -F64.infinity())
  expect Sigmoid.new(bad, 0.0) fails ParameterNotFinite {}
  expect Sigmoid.new(1.0, bad) fails ParameterNotFinite {}
}

// `mul_add` rounds only its answer, so it says what the log-odds are, however much cancels.
test "a probability follows its formula, however large the intercept" (
  slope: F64,
  score: F64,
  shift: i8,
) {
  intercept = F64(shift) / 8.0 - slope * score
  if not intercept.is_finite() { return }
  expected = 1.0 / (1.0 + (-slope.mul_add(score, intercept)).exp())
  expect Sigmoid.new(slope, intercept).probability(score).is_near(expected, 1e-14)
}

test "a probability follows its formula when even odds are just past the largest score" {
  (slope, score) = (each(1e-298, -1e-298), each(F64.max_value(), -F64.max_value()))
  intercept = each(1.0, -1.0) - slope * score
  expected = 1.0 / (1.0 + (-slope.mul_add(score, intercept)).exp())
  expect Sigmoid.new(slope, intercept).probability(score).is_near(expected, 1e-14)
}
