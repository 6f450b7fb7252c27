// The reference solver, which is slow and simple, and says what the best fit is. It shares no code
// with the package, and works another way: by bisection, with no Hessian and no rule for when to
// stop.
import calibration { Example, Sigmoid, WeightedExample }
import ./sets { examples_of, weighted }

// Equal examples are handled together, so that a large set of a few scores is cheap to solve.
fn tallied(examples: [Example]) -> List<WeightedExample> {
  var sizes = Map<(u64, Bool), Int>()
  for example in examples { sizes.increment((example.score.bits(), example.is_positive)) }
  sizes.map(((bits, is_positive), weight) => {
    WeightedExample { score: F64.from_bits(bits), is_positive, weight }
  })
}

// A position is a score's distance from the median, scaled to lie between -1 and 1. The doubt is
// the target's distance from the label.
data Group { score: F64, position: F64, is_positive: Bool, doubt: F64, size: F64 }

fn groups_of(examples: [WeightedExample]) -> List<Group> {
  kept = examples.filter(e => e.weight > 0).sorted_by(e => e.score)
  positives = kept.filter(e => e.is_positive).sum(e => e.weight)
  negatives = kept.filter(e => not e.is_positive).sum(e => e.weight)
  var middle = 0, before = 0
  while before + kept[middle].weight <= (positives + negatives) / 2 {
    before += kept[middle].weight
    middle += 1
  }

  (low, median, high) = (kept[0].score, kept[middle].score, kept[kept.size - 1].score)
  shrink = if (high - low).is_finite() { 1.0 } else { 0.5 }
  spread = high * shrink - low * shrink
  kept.map(e => Group {
    score: e.score,
    position: if spread == 0.0 { 0.0 } else { (e.score * shrink - median * shrink) / spread },
    is_positive: e.is_positive,
    doubt: 1.0 / (F64(if e.is_positive { positives } else { negatives }) + 2.0),
    size: F64(e.weight),
  })
}

fn chance(log_odds: F64) -> F64 { 1.0 / (1.0 + (-log_odds).exp()) }

// Halves the floats that are left, and not their range, so a root of any size takes 64 tries. It
// looks little further out than the root, since rounding can swamp the sign at a far larger slope.
fn root_of(rising: fn(F64) -> F64) -> F64 {
  var reach = 64.0
  while reach < 1e30 and (rising(-reach) > 0.0 or rising(reach) < 0.0) { reach *= 16.0 }

  var low = (-reach).ordered_bits(), high = reach.ordered_bits()
  while high - low > 1 {
    middle = low + (high - low) / 2
    if rising(F64.from_ordered_bits(middle)) < 0.0 { low = middle } else { high = middle }
  }

  F64.from_ordered_bits(high)
}

// The loss is convex, so each of its derivatives rises, and is 0 at the minimum.
fn best_log_odds(groups: [Group]) -> List<F64> {
  slope = root_of(trial => {
    intercept = best_intercept(groups, trial)

    // The misses add up to 0, so any pivot would do. This one drops the miss that's rounded most.
    pivot = groups.max_by(group => group.variance(trial * group.position + intercept))
      else panic("a set has both classes")
    groups.sum(group => group.miss(trial, intercept) * (group.position - pivot.position))
  })

  intercept = best_intercept(groups, slope)
  groups.map(group => slope * group.position + intercept)
}

fn best_intercept(groups: [Group], slope: F64) -> F64 {
  root_of(intercept => groups.sum(group => group.miss(slope, intercept)))
}

fn Group.miss(self, slope: F64, intercept: F64) -> F64 {
  log_odds = slope * @position + intercept
  @size * if @is_positive { @doubt - chance(-log_odds) } else { chance(log_odds) - @doubt }
}

fn Group.variance(self, log_odds: F64) -> F64 { @size * chance(log_odds) * chance(-log_odds) }

// Returns how many standard errors the mapping's slope and intercept are from the best ones.
pub fn distance_from_best(examples: [Example], mapping: Sigmoid) -> F64 {
  weighted_distance_from_best(tallied(examples), mapping)
}

pub fn weighted_distance_from_best(examples: [WeightedExample], mapping: Sigmoid) -> F64 {
  groups = groups_of(examples)
  var total = 0.0
  for i, best in best_log_odds(groups) {
    error = mapping.slope.mul_add(groups[i].score, mapping.intercept) - best
    total += groups[i].variance(best) * error * error
  }

  total.sqrt()
}

test "the reference solver agrees with mpmath's root finder, and measures in standard errors" {
  examples = examples_of([3.0], [-4.0, 1.5])
  best = Sigmoid.new(-0.19940064066508797, 0.5337226291841091)
  expect distance_from_best(examples, best) < 1e-14

  // Both examples have a variance of 2/9, so a standard error of either parameter is 3/2.
  pair = examples_of([-1.0], [1.0])
  expect distance_from_best(pair, Sigmoid.new(F64(2).ln() + 1.5, 0.0)).is_near(1.0, 1e-14)
  expect distance_from_best(pair, Sigmoid.new(F64(2).ln(), -3.0)).is_near(2.0, 1e-14)
}

// A standard error of the slope is 1 / sqrt(2), since each class has a variance of almost 1 in all.
test "the reference solver keeps its digits at 10^12 cases" {
  pair = weighted([(-1.0, false, 500_000_000_000), (1.0, true, 500_000_000_000)])
  mapping = Sigmoid.new(F64(500_000_000_001).ln() + 1.0, 0.0)
  expect weighted_distance_from_best(pair, mapping).is_near(F64(2).sqrt(), 1e-10)
}

// Most of the cases have the higher score, so the lower one's log-odds are a difference. With only
// two scores, the best fit meets the mean target at each.
test "the reference solver isn't misled by the rounding of huge trial slopes" {
  examples =
    weighted([(1.0, true, 100_000_000_000), (0.0, true, 30_000_000_000), (0.0, false, 10_000_000)])
  (positive_doubt, negative_doubt) = (1.0 / (13e10 + 2.0), 1.0 / (1e7 + 2.0))
  no = 3e10 * positive_doubt + 1e7 * (1.0 - negative_doubt)
  low = ((3e10 + 1e7 - no) / no).ln()
  best = Sigmoid.new(F64(13e10 + 1.0).ln() - low, low)
  expect weighted_distance_from_best(examples, best) < 1e-6
}
