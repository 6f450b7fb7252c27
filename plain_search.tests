import ./frame { raw_frame }
import ./targets { Fraction }
import ./tests/sets { Percent, group }

// The targets are 2/3 and 1/3, which a slope of ln 2 meets exactly.
const pair: List<Example> = [
  Example { score: -1.0, is_positive: false },
  Example { score: 1.0, is_positive: true },
]

test "a step that overshoots is cut back" {
  targets = plain_set.check(pair).targets()
  line = Line { slope: 6.0, intercept: 0.0 }
  from = Point { line, loss: mean_loss(pair, targets, line) }
  step = newton_step(derivatives(pair, targets, line, raw_frame), raw_frame)
  expect mean_loss(pair, targets, line + step.change) > from.loss

  expect backtrack(pair, targets, from, step) is some(next)
    and next.line == line + step.change / 16.0
    and next.loss < from.loss
}

test "the minimum is reached from far away, even where there's no curvature" {
  start = Line { slope: each(0.0, 6.0, -40.0, 5000.0), intercept: each(0.0, -30.0, 900.0) }
  path = minimize(pair, plain_set.check(pair).targets(), start, 100)
  end = path[path.size - 1].line
  expect end.slope.is_near(F64(2).ln(), 1e-7) and end.intercept.is_near(0.0, 1e-7)
  for i in 1..path.size { expect path[i].loss < path[i - 1].loss }
}

test "the limit on steps is exact" {
  targets = plain_set.check(pair).targets()
  start = Line { slope: 0.0, intercept: 0.0 }
  steps = minimize(pair, targets, start, 100).size - 1
  expect minimize(pair, targets, start, steps).size == steps + 1
  expect minimize(pair, targets, start, steps - 1) fails :out_of_steps
}

// The step is real, but its promise is made up, so that its gain is just the share that's wanted.
test "a step is taken only if it gains a ten-thousandth of what it promised" {
  targets = plain_set.check(pair).targets()
  line = Line { slope: 0.0, intercept: 0.0 }
  from = Point { line, loss: mean_loss(pair, targets, line) }
  change = Line { slope: 1.2, intercept: 0.0 }
  gain = (from.loss - mean_loss(pair, targets, change)) * F64(pair.size)

  (share, fraction) = each((1.01e-4, 1.0), (0.99e-4, 0.5))
  step = Step { frame: raw_frame, change, decrement: gain / share }
  expect backtrack(pair, targets, from, step) is some(next) and next.line == change * fraction
}

// From this slope, a full step lands on the far side of the minimum, and only just lower.
test "a Newton step that overshoots to almost the same loss is cut back" {
  targets = plain_set.check(pair).targets()
  line = Line { slope: 2.33062, intercept: 0.0 }
  from = Point { line, loss: mean_loss(pair, targets, line) }
  step = newton_step(derivatives(pair, targets, line, raw_frame), raw_frame)
  expect mean_loss(pair, targets, line + step.change) < from.loss
  expect backtrack(pair, targets, from, step) is some(next)
    and next.line == line + step.change / 2.0
}

test "the frame's origin is the score of even odds, or the end of the range that's nearest to it" {
  scores = range_of([3.0, 12.0, 2.0, 5.0].map(score => Example { score, is_positive: true }))
  slope = each(2.0, -2.0)
  (even_odds, origin) = each((7.0, 7.0), (-50.0, 2.0), (50.0, 12.0))
  line = Line { slope, intercept: -slope * even_odds }
  expect frame_for(scores, line) == Frame { origin, unit: 8.0 }
}

test "a step is cut back however far it overshoots" {
  targets = plain_set.check(pair).targets()
  line = Line { slope: 0.0, intercept: 0.0 }
  from = Point { line, loss: mean_loss(pair, targets, line) }
  huge = F64(1).ldexp(1023)
  step = Step {
    frame: raw_frame,
    change: Line { slope: huge, intercept: 0.0 },
    decrement: huge / 3.0,
  }

  expect backtrack(pair, targets, from, step) is some(next) and next.line.slope == 1.0
}

type Few = Int where 1 <= it <= 40
type Bits = Int where 24 <= it <= 48

// Each set is built from its answer: an outlier is put just far enough out to cancel a given share
// of the gap between two groups. Targets this close to 0 and 1 let a small set act like a huge one.
test "the search ends at the minimum, however much of the slope an outlier cancels" (
  low: (Few, Few),
  high: (Few, Few),
  bits: Bits,
  canceled: Percent,
  is_positive: Bool,
  is_mirrored: Bool,
) {
  targets = Targets {
    positive: Fraction { numerator: (1 << bits) - 1, denominator: 1 << bits },
    negative: Fraction { numerator: 1, denominator: 1 << bits },
  }

  side = if is_mirrored { -1.0 } else { 1.0 }
  lows = group(-side, low.0 + low.1, low.0)
  highs = group(side, high.0, high.0 + high.1)
  (low_size, high_size) = (F64(lows.size), F64(highs.size))
  (low_rate, high_rate) = (F64(low.0) / low_size, 1.0 - F64(high.0) / high_size)

  // The outlier moves this many expected positives from the high group to the low one.
  pull = F64(canceled) / 100.0 * (high_rate - low_rate) / (1.0 / low_size + 1.0 / high_size)
  reach = 2.0 * pull / targets.negative.value()
  outlier = Example { score: side * if is_positive { reach } else { -reach }, is_positive }

  path = minimize(lows + highs + [outlier], targets, Line { slope: 0.0, intercept: 0.0 }, 100)
  end = path[path.size - 1].line
  for (score, best) in [(-side, low_rate + pull / low_size), (side, high_rate - pull / high_size)] {
    expect end.at(score).is_near((best / (1.0 - best)).ln(), 1e-3)
  }
}

test "the starting point is finite, whatever the counts" (counts: ClassCounts) {
  expect best_flat_line(counts).is_finite()
}

test "the starting point is finite at the largest and most lopsided counts" {
  counts = ClassCounts { positives: each(1, 1 << 48), negatives: each(1, 1 << 48) }
  expect best_flat_line(counts).is_finite()
}
