// Helpers for checking a fit, which several files of tests use. The sets that they fit are in
// sets.stet.
import calibration { Example, Fit, Sigmoid, WeightedExample, fit_weighted }
import ./solver { weighted_distance_from_best }

// Writes both parameters out, and restores a mapping from that text.
pub fn through_text(mapping: Sigmoid, places: Int) -> Sigmoid {
  slope = mapping.slope.to_fixed(places).to_float() else panic("the slope is finite")
  intercept = mapping.intercept.to_fixed(places).to_float() else panic("the intercept is finite")
  Sigmoid.new(slope, intercept)
}

// The textbook's version of the targets and the loss, which shares no code with the package.
fn textbook_targets(examples: [Example]) -> List<F64> {
  positives = F64(examples.count(e => e.is_positive))
  negatives = F64(examples.size) - positives
  examples.map(e => if e.is_positive {
    (positives + 1.0) / (positives + 2.0)
  } else {
    1.0 / (negatives + 2.0)
  })
}

pub fn textbook_loss(examples: [Example], slope: F64, intercept: F64) -> F64 {
  var total = 0.0
  for i, target in textbook_targets(examples) {
    z = slope.mul_add(examples[i].score, intercept)
    total += max(z, 0.0) - target * z + (1.0 + (-z.abs()).exp()).ln()
  }

  total / F64(examples.size)
}

// The loss is convex, so a point where both of its derivatives are 0 is the minimum.
pub fn expect_best(examples: [Example], found: Fit) {
  var by_slope = 0.0, by_intercept = 0.0, score_total = 0.0
  for i, target in textbook_targets(examples) {
    score = examples[i].score
    miss = found.mapping.probability(score) - target
    by_slope += miss * score
    by_intercept += miss
    score_total += score.abs()
  }

  expect by_slope.abs() <= 1e-7 * score_total
  expect by_intercept.abs() <= 1e-7 * F64(examples.size)
  expect found.loss.is_near(
    textbook_loss(examples, found.mapping.slope, found.mapping.intercept),
    1e-10,
  )
}

pub fn expect_descent(found: Fit) {
  expect found.losses.size == found.steps + 1 and found.losses[found.steps] == found.loss
  for i in 1..found.losses.size { expect found.losses[i] < found.losses[i - 1] }
}

// Where the best line is flat to within what the loss can show, it's up to 0.03 standard errors
// away.
pub fn expect_weighted_best(examples: [WeightedExample]) {
  found = fit_weighted(examples)
  limit = if found.steps == 0 { 0.03 } else { 1e-4 }
  expect weighted_distance_from_best(examples, found.mapping) <= limit
  expect found.steps <= 50
  expect_descent(found)
}
