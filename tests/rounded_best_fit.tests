// Checks rounded fits against usual fits that are rounded by hand, and against the reference
// solver.
import calibration { Fit, WeightedExample, fit, fit_rounded, fit_weighted, fit_weighted_rounded }
import random
import ./helpers { through_text }
import ./sets { written_out }
import ./solver { weighted_distance_from_best }

// Scores are drawn in units from 0.001 to 1000, and every third set is offset by up to 1e8 of them.
fn draw_set(seed: Int, weight_digits: Int) -> List<WeightedExample> {
  var rng = random.new(seed)
  unit = F64(10).powi(rng.below(7) - 3)
  offset = if seed % 3 == 0 { F64(10).powi(rng.below(9)) } else { 0.0 }
  List.filled_by(2 + rng.below(4), i => WeightedExample {
    score: (F64(rng.below(256) - 128) + offset) * unit,
    is_positive: if i < 2 { i == 0 } else { rng.below(2) == 0 },
    weight: (1 + rng.below(9)) * Int(10).pow(rng.below(weight_digits)),
  })
}

// The package only estimates the distance, so within 5% of the limit, either answer is right.
fn expect_outcome(examples: [WeightedExample], usual: Fit, places: Int, outcome: Fit?) {
  by_hand = through_text(usual.mapping, places)
  distance = weighted_distance_from_best(examples, by_hand)
  found = outcome else {
    expect distance >= 0.095
    return
  }

  expect distance <= 0.105
  expect found.mapping.slope == by_hand.slope and found.mapping.intercept == by_hand.intercept
  expect found.steps == usual.steps and found.losses == usual.losses
  expect found.counts == usual.counts and found.targets == usual.targets

  restored = through_text(found.mapping, places)
  expect restored.slope.bits() == found.mapping.slope.bits()
  expect restored.intercept.bits() == found.mapping.intercept.bits()
}

test "a plain fit is rounded if that leaves it the best one, and is otherwise refused" {
  rows = draw_set(each(0..30), 1)
  examples = written_out(rows)
  usual = fit(examples)
  for places in 0..=12 {
    outcome: Fit? = fit_rounded(examples, places) catch :too_few_places { none }
    expect_outcome(rows, usual, places, outcome)
  }
}

test "a weighted fit is rounded if that leaves it the best one, and is otherwise refused" {
  examples = draw_set(each(0..60), 11)
  usual = fit_weighted(examples)
  for places in 0..=12 {
    outcome: Fit? = fit_weighted_rounded(examples, places) catch :too_few_places { none }
    expect_outcome(examples, usual, places, outcome)
  }
}
