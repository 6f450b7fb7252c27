// This file is only here for its proofs, and the package's users can't import it.
import ./calibration { Example, fit }
import ./logistic { logistic_rises }
import ./sigmoid { Sigmoid, follows_slope }

// The mapping follows the sign of its slope, for any two scores.
pub fn is_monotone(sigmoid: Sigmoid, low: F64, high: F64) -> Bool {
  require low <= high

  claim succeeds and result

  at_low = sigmoid.probability(low)
  at_high = sigmoid.probability(high)
  spec a = sigmoid.line().at(low)
  spec b = sigmoid.line().at(high)
  proof follows_slope(sigmoid.line(), low, high)
  if sigmoid.slope > 0.0 {
    proof logistic_rises(a, b)
    at_low <= at_high
  } else if sigmoid.slope < 0.0 {
    proof logistic_rises(b, a)
    at_low >= at_high
  } else {
    at_low == at_high
  }
}

// The default limit is the 100 steps that README.md promises. No known set needs that many, so a
// test can't show it.
pub proof fn default_is_100_steps(examples: [Example]) {
  claim if fit(examples, max_steps: 100) returns expected { identical(fit(examples), expected) }
  claim if fit(examples) returns found { found.steps <= 100 }
}
