// A slow, plain solver that says what the best fit is. It shares no code with the package, and
// works another way: by bisection, with no Hessian and no rule for when to stop.
import calibration { Example, Sigmoid, WeightedExample }

pub fn examples_of(negatives: [F64], positives: [F64]) -> List<Example> {
  negatives.map(score => Example { score, is_positive: false })
    + positives.map(score => Example { score, is_positive: true })
}

pub fn weighted(rows: [(F64, Bool, Int)]) -> List<WeightedExample> {
  rows.map(((score, is_positive, weight)) => WeightedExample { score, is_positive, weight })
}

// Equal examples are handled together, so that a large set of a few scores is cheap to solve.
// A position is a score's distance from the median, scaled to lie between -1 and 1.
data Group { score: F64, position: F64, target: F64, size: F64 }

fn groups_of(examples: [Example]) -> List<Group> {
  positives = F64(examples.count(e => e.is_positive))
  negatives = F64(examples.size) - positives
  scores = examples.map(e => e.score).sorted_by(score => score)
  (low, median, high) = (scores[0], scores[scores.size / 2], scores[scores.size - 1])
  shrink = if (high - low).is_finite() { 1.0 } else { 0.5 }
  spread = high * shrink - low * shrink

  var sizes = Map<(u64, Bool), Int>()
  for example in examples { sizes.increment((example.score.bits(), example.is_positive)) }
  sizes.map(((bits, is_positive), size) => {
    score = F64.from_bits(bits)
    Group {
      score,
      position: if spread == 0.0 { 0.0 } else { (score * shrink - median * shrink) / spread },
      target: if is_positive {
        (positives + 1.0) / (positives + 2.0)
      } else {
        1.0 / (negatives + 2.0)
      },
      size: F64(size),
    }
  })
}

fn chance(log_odds: F64) -> F64 { 1.0 / (1.0 + (-log_odds).exp()) }

// Halves the floats that are left, and not their range, so a root of any size takes 64 tries.
fn root_of(rising: fn(F64) -> F64) -> F64 {
  var low = F64(-1e30).ordered_bits(), high = F64(1e30).ordered_bits()
  while high - low > 1 {
    middle = low + (high - low) / 2
    if rising(F64.from_ordered_bits(middle)) < 0.0 { low = middle } else { high = middle }
  }

  F64.from_ordered_bits(high)
}

// The loss is convex, so each of its derivatives rises, and is 0 at the minimum.
fn best_log_odds(groups: [Group]) -> List<F64> {
  slope = root_of(trial => {
    intercept = best_intercept(groups, trial)
    groups.sum(group => group.miss(trial, intercept) * group.position)
  })

  intercept = best_intercept(groups, slope)
  groups.map(group => slope * group.position + intercept)
}

fn best_intercept(groups: [Group], slope: F64) -> F64 {
  root_of(intercept => groups.sum(group => group.miss(slope, intercept)))
}

fn Group.miss(self, slope: F64, intercept: F64) -> F64 {
  @size * (chance(slope * @position + intercept) - @target)
}

// Returns how many standard errors the mapping's slope and intercept are from the best ones.
pub fn distance_from_best(examples: [Example], mapping: Sigmoid) -> F64 {
  groups = groups_of(examples)
  var total = 0.0
  for i, best in best_log_odds(groups) {
    error = mapping.slope.mul_add(groups[i].score, mapping.intercept) - best
    total += groups[i].size * chance(best) * chance(-best) * error * error
  }

  total.sqrt()
}

test "the plain solver agrees with mpmath's root finder, and measures in standard errors" {
  examples = examples_of([3.0], [-4.0, 1.5])
  best = Sigmoid.new(-0.19940064066508797, 0.5337226291841091)
  expect distance_from_best(examples, best) < 1e-14

  // Both examples have a variance of 2/9, so a standard error of either parameter is 3/2.
  pair = examples_of([-1.0], [1.0])
  expect distance_from_best(pair, Sigmoid.new(F64(2).ln() + 1.5, 0.0)).is_near(1.0, 1e-14)
  expect distance_from_best(pair, Sigmoid.new(F64(2).ln(), -3.0)).is_near(2.0, 1e-14)
}
