// This file is only here for its proofs, and the package's users can't import it.
import ./calibration {
  Example, WeightedExample, fit, fit_rounded, fit_weighted, fit_weighted_rounded,
}
import ./logistic { logistic_rises }
import ./sigmoid { Sigmoid, follows_slope }
import ./weighted_set { cases_with }

// The mapping follows the sign of its slope, for any two scores.
pub fn is_monotone(sigmoid: Sigmoid, low: F64, high: F64) -> Bool {
  require low <= high

  claim succeeds and result

  at_low = sigmoid.probability(low)
  at_high = sigmoid.probability(high)
  spec a = sigmoid.line().at(low)
  spec b = sigmoid.line().at(high)
  proof follows_slope(sigmoid.line(), low, high)
  if sigmoid.slope > 0.0 {
    proof logistic_rises(a, b)
    at_low <= at_high
  } else if sigmoid.slope < 0.0 {
    proof logistic_rises(b, a)
    at_low >= at_high
  } else {
    at_low == at_high
  }
}

// A moved mapping follows the slope of the one that it came from.
pub proof fn move_keeps_order(sigmoid: Sigmoid, old_rate: F64, new_rate: F64, low: F64, high: F64) {
  require low <= high

  claim if sigmoid.moved(old_rate, new_rate) returns moved {
    (if sigmoid.slope >= 0.0 { moved.probability(low) <= moved.probability(high) })
      and (if sigmoid.slope <= 0.0 { moved.probability(low) >= moved.probability(high) })
  }

  if sigmoid.moved(old_rate, new_rate) returns moved {
    (a, b) = (moved.line().at(low), moved.line().at(high))
    follows_slope(moved.line(), low, high)
    if sigmoid.slope >= 0.0 { logistic_rises(a, b) } else { logistic_rises(b, a) }
  }
}

// Repeats each example as many times as its weight.
spec fn written_out(examples: [WeightedExample]) -> [Example] {
  last = examples.last() else return []
  written_out(examples[..examples.size - 1])
    + repeated(Example { score: last.score, is_positive: last.is_positive }, last.weight)
}

spec fn repeated(example: Example, times: Int) -> [Example] {
  claim result.count(e => e.is_positive) == if example.is_positive { max(times, 0) } else { 0 }
  claim result.count(e => not e.is_positive) == if example.is_positive { 0 } else { max(times, 0) }

  if times <= 0 { [] } else { repeated(example, times - 1) + [example] }
}

// `fit` and `fit_weighted` both claim that their targets follow from their counts, so those agree
// too.
pub proof fn counts_are_those_written_out(examples: [WeightedExample], max_steps: Size) {
  claim if fit_weighted(examples, max_steps) returns found {
    found.counts.positives == written_out(examples).count(e => e.is_positive)
      and found.counts.negatives == written_out(examples).count(e => not e.is_positive)
  }

  if examples.all(e => e.weight >= 0) { weights_count_copies(examples) }
}

proof fn weights_count_copies(examples: [WeightedExample]) {
  require examples.all(e => e.weight >= 0)

  claim cases_with(examples, true) == written_out(examples).count(e => e.is_positive)
  claim cases_with(examples, false) == written_out(examples).count(e => not e.is_positive)

  if not examples.is_empty() { weights_count_copies(examples[..examples.size - 1]) }
}

// The default limit is the 100 steps that README.md promises. No known set needs that many, so a
// test can't show it.
pub proof fn default_is_100_steps(examples: [Example]) {
  claim if fit(examples, max_steps: 100) returns expected { identical(fit(examples), expected) }
  claim if fit(examples) returns found { found.steps <= 100 }
}

pub proof fn weighted_default_is_100_steps(examples: [WeightedExample]) {
  claim if fit_weighted(examples, max_steps: 100) returns expected {
    identical(fit_weighted(examples), expected)
  }

  claim if fit_weighted(examples) returns found { found.steps <= 100 }
}

pub proof fn rounded_defaults_are_100_steps(
  plain: [Example],
  weighted: [WeightedExample],
  places: Int,
) {
  claim if fit_rounded(plain, places, max_steps: 100) returns expected {
    identical(fit_rounded(plain, places), expected)
  }

  claim if fit_weighted_rounded(weighted, places, max_steps: 100) returns expected {
    identical(fit_weighted_rounded(weighted, places), expected)
  }

  claim if fit_rounded(plain, places) returns found { found.steps <= 100 }
  claim if fit_weighted_rounded(weighted, places) returns found { found.steps <= 100 }
}
