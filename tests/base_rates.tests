// Checks, through the public interface alone, how a mapping is moved to another base rate.
import calibration { ScoreIsNan, Sigmoid, fit }
import ./sets { Percent, examples_of }

test "a restored mapping keeps its slope, and its intercept follows the rates" {
  moved = Sigmoid.new(2.0, -1.0).moved(0.5, 0.01)
  expect moved.slope == 2.0 and moved.intercept.is_near(-5.595120, 1e-5)
  expect moved.probability(0.5).is_near(0.01, 1e-5)
  expect moved.probability(3.0).is_near(0.599860, 1e-5)
}

test "a fit is moved from its own base rate" {
  negatives = List.filled(900, 0.0) + List.filled(250, 1.0) + List.filled(50, 2.0)
  positives = List.filled(2, 0.0) + List.filled(10, 1.0) + List.filled(28, 2.0)
  found = fit(examples_of(negatives, positives))
  expect found.base_rate() == 40.0 / 1240.0

  moved = found.mapping.moved(found.base_rate(), 0.01)
  expect moved.intercept.is_near(-7.011247, 1e-5)
  expect moved.probability(2.0).is_near(0.140619, 1e-5)
  expect found.mapping.intercept.is_near(-5.817324, 1e-5) and found.loss.is_near(0.089701, 1e-5)
}

test "a moved probability is the one that Bayes' rule gives" (
  slope: i8,
  intercept: i8,
  score: i8,
  percents: (Percent, Percent),
) {
  mapping = Sigmoid.new(F64(slope) / 64.0, F64(intercept) / 32.0)
  (old_rate, new_rate) = (F64(percents.0) / 100.0, F64(percents.1) / 100.0)
  before = mapping.probability(F64(score) / 64.0)
  yes = before * new_rate / old_rate
  no = (1.0 - before) * (1.0 - new_rate) / (1.0 - old_rate)
  after = mapping.moved(old_rate, new_rate).probability(F64(score) / 64.0)
  expect after.is_near(yes / (yes + no), 1e-11)
}

test "the rates may be as close to 0 and 1 as an F64 can be" {
  (lowest, highest) = (5e-324, 1.0 - F64.epsilon() / 2.0)
  shift = (1074.0 + 53.0) * F64(2).ln()
  expect Sigmoid.new(1.0, 0.0).moved(lowest, highest).intercept.is_near(shift, 1e-12)
  expect Sigmoid.new(1.0, 0.0).moved(highest, lowest).intercept.is_near(-shift, 1e-12)
}

test "a rate that isn't strictly between 0 and 1 is refused, the old one first" {
  mapping = Sigmoid.new(2.0, each(-1.0, 1e17))
  bad = each(0.0, -0.0, 1.0, -0.1, 1.5, F64.infinity(), F64.nan())
  expect mapping.moved(0.5, bad) fails :new_rate_out_of_range
  expect mapping.moved(bad, each(0.5, 1.0, bad)) fails :old_rate_out_of_range
}

test "equal rates give exactly the same mapping" {
  (intercept, rate) = (each(0.1, -0.0, 1e17, F64.max_value()), each(0.3, 5e-324))
  moved = Sigmoid.new(1.0, intercept).moved(rate, rate)
  expect moved.slope == 1.0 and moved.intercept.bits() == intercept.bits()
}

test "a move that a huge intercept would swallow is refused" {
  intercept = each(1e17, -1e17, F64.max_value(), -F64.max_value())
  expect Sigmoid.new(1.0, intercept).moved(0.5, each(0.01, 0.99)) fails :out_of_precision
}

// F64s are 16 apart at 1e17, so a move misses by its distance from a multiple of 16.
test "a move is refused only if it would really miss by more than 0.01" {
  mapping = Sigmoid.new(1.0, 1e17)
  (whole, side) = (each(0.0, -16.0, -160.0), each(1.0, -1.0))
  near = Sigmoid.new(0.0, whole + side * 0.0099).probability(0.0)
  far = Sigmoid.new(0.0, whole + side * 0.0101).probability(0.0)
  expect mapping.moved(0.5, near).intercept == 1e17 + whole
  expect mapping.moved(0.5, far) fails :out_of_precision
}

test "no move is refused for precision while the intercept is under 1e14" (
  intercept: F64,
  rates: (F64, F64),
) {
  (old_rate, new_rate) = (rates.0.abs() % 1.0, rates.1.abs() % 1.0)
  if not (intercept.is_finite() and old_rate > 0.0 and new_rate > 0.0) { return }
  expect Sigmoid.new(1.0, intercept % 1e14).moved(old_rate, new_rate).slope == 1.0
}

test "two moves of a falling mapping do what one does" {
  start = Sigmoid.new(-2.0, 1.0)
  for moved in [start.moved(0.5, 0.01).moved(0.01, 0.2), start.moved(0.5, 0.2)] {
    expect moved.slope == -2.0 and moved.intercept.is_near(-0.386294, 1e-6)
    expect moved.probability(0.5).is_near(0.2, 1e-6)
    expect moved.probability(F64.infinity()) == 0.0 and moved.probability(-F64.infinity()) == 1.0
    expect moved.probability(F64.nan()) fails ScoreIsNan {}
  }
}
