// Checks both sides of `out_of_precision`: a fit that's given is within a tenth of a standard error
// of the best one, and a set that leaves room for such a fit isn't refused.
import calibration { Example, WeightedExample, fit, fit_weighted }
import random
import ./sets { Percent, examples_of, weighted }
import ./solver { distance_from_best, weighted_distance_from_best }

// Overlapping scores with a spread near 1, around an offset of either sign.
fn offset_set(edit rng: random.Rng, offset: F64) -> List<Example> {
  center = if rng.chance(0.5) { offset } else { -offset }
  List.filled_by(rng.between(4, 40), i => {
    is_positive = i == 0 or (i > 1 and rng.chance(0.4))
    Example { score: center + rng.normal() + if is_positive { 1.0 } else { 0.0 }, is_positive }
  })
}

test "sets with offsets of up to 1e13 all get their best fit" {
  power = each(6..13)
  var rng = random.new(power)
  for _ in 0..25 {
    examples = offset_set(edit rng, F64(10).pow(F64(power) + rng.float()))
    expect distance_from_best(examples, fit(examples).mapping) <= 0.1
  }
}

test "sets with offsets of 1e14 to 1e16 get their best fit, or are refused" {
  var rng = random.new(14), refused = 0
  for _ in 0..300 {
    examples = offset_set(edit rng, F64(10).pow(14.0 + 2.0 * rng.float()))
    found = fit(examples) catch :out_of_precision {
      refused += 1
      continue
    }

    // The limit of a tenth is on Newton's estimate, which can itself be off by a few percent.
    expect distance_from_best(examples, found.mapping) <= 0.11
  }

  // These sets lie on both sides of the limit.
  expect 5 <= refused <= 25
}

// Returns a pair whose best slope is this many standard errors past the largest F64. The best
// log-odds are ln 2, and a standard error of them is 3/2.
fn pair_out_of_reach(distance: F64) -> List<Example> {
  score = (F64(2).ln() - 1.5 * distance) / F64.max_value()
  examples_of([-score], [score])
}

test "a minimum that's out of reach by just under a tenth of a standard error counts as reached" {
  examples = pair_out_of_reach(0.098)
  expect distance_from_best(examples, fit(examples).mapping).is_near(0.098, 1e-6)
}

test "a minimum that's out of reach by just over a tenth of a standard error is refused" {
  expect fit(pair_out_of_reach(0.102)) fails :out_of_precision
}

// If slope * score is rounded, a line that's 0.37 standard errors away looks like the best one.
test "a false minimum that comes from rounding isn't taken for the best fit" {
  examples = examples_of([1e16, 1e16], [1e16 + 2.0, 1e16 + 2.0])
  expect distance_from_best(examples, fit(examples).mapping) <= 0.1
}

// Returns this many examples at each of three scores, which are 1 apart.
fn three_levels(offset: F64, size: Size, positives: [Int; 3]) -> List<Example> {
  List.filled_by(3 * size, i => {
    Example { score: offset + F64(i / size), is_positive: i % size < positives[i / size] }
  })
}

test "a large set of tied scores with an offset of 1e11 gets its best fit" {
  examples = three_levels(1e11, 10_000, [8500, 5500, 5000])
  expect distance_from_best(examples, fit(examples).mapping) <= 0.01
}

type Power = Int where 6 <= it <= 12

// Ties are the hard case, since equal scores round alike, and their errors add up.
test "an offset costs a fit no more than the rounding of its two parameters" (
  rates: (Percent, Percent, Percent),
  power: Power,
  digits: Percent,
  is_negative: Bool,
) {
  offset = F64(10).powi(power) * (1.0 + F64(digits) / 11.0) * if is_negative { -1.0 } else { 1.0 }
  examples = three_levels(offset, 100, [rates.0, rates.1, rates.2])
  mapping = fit(examples).mapping

  // A standard error of the log-odds is at least 2 / sqrt(size).
  rounding = F64.epsilon() * mapping.intercept.abs() * F64(examples.size).sqrt()
  expect distance_from_best(examples, mapping) <= 1e-6 + rounding
}

// Returns about this many cases, at three scores that are 1 apart.
fn weighted_levels(edit rng: random.Rng, offset: F64, cases: Int) -> List<WeightedExample> {
  var examples = List<WeightedExample>()
  for level in 0..3 {
    (score, positives) = (offset + F64(level), rng.between(1, cases / 3 - 1))
    examples.append(weighted([(score, true, positives), (score, false, cases / 3 - positives)]))
  }

  examples
}

test "a weighted set gets its best fit at offsets below those that README.md gives" {
  (cases, limit) = each((12, 1e15), (1000, 1e14), (1_000_000, 1e13), (1_000_000_000_000, 1e9))
  var rng = random.new(cases)
  for _ in 0..40 {
    examples = weighted_levels(edit rng, limit * rng.float(), cases)
    expect weighted_distance_from_best(examples, fit_weighted(examples).mapping) <= 0.1
  }
}

test "10^12 cases with offsets of 1e10 to 1e13 get their best fit, or are refused" {
  var rng = random.new(12), refused = 0
  for _ in 0..100 {
    examples = weighted_levels(edit rng, F64(10).pow(10.0 + 3.0 * rng.float()), 1_000_000_000_000)
    found = fit_weighted(examples) catch :out_of_precision {
      refused += 1
      continue
    }

    expect weighted_distance_from_best(examples, found.mapping) <= 0.101
  }

  // These sets lie on both sides of the limit.
  expect 25 <= refused <= 60
}
