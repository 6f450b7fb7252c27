import ./plain_loss
import ./tests/sets { written_out }

const sample: List<WeightedExample> = [
  WeightedExample { score: -1.0, is_positive: true, weight: 2 },
  WeightedExample { score: 0.5, is_positive: false, weight: 5 },
  WeightedExample { score: 3.0, is_positive: true, weight: 1 },
]

test "the loss and its derivatives are those of the set written out in full" {
  frame = Frame { origin: each(0.0, 1.5), unit: each(1.0, 4.0) }
  here = FramedLine { frame, line: Line { slope: each(0.0, 2.0, -0.7), intercept: each(0.0, 2.0) } }
  line = frame.to_raw(here.line)
  targets = weighted_set.check(sample).counts.targets()
  full = written_out(sample)
  found = derivatives(sample, targets, here)
  expected = plain_loss.derivatives(full, targets, line, frame)
  expect mean_loss(sample, targets, line).is_near(plain_loss.mean_loss(full, targets, line), 1e-14)
  expect found.gradient.slope.is_near(expected.gradient.slope, 1e-13)
  expect found.gradient.intercept.is_near(expected.gradient.intercept, 1e-13)
  expect found.hessian.slope.is_near(expected.hessian.slope, 1e-13)
  expect found.hessian.mixed.is_near(expected.hessian.mixed, 1e-13)
  expect found.hessian.intercept.is_near(expected.hessian.intercept, 1e-13)
}

test "a gain is the fall in the summed loss" {
  targets = weighted_set.check(sample).counts.targets()
  line = Line { slope: each(0.0, 2.0, -900.0), intercept: each(0.0, -1.0) }
  change = Line { slope: each(0.0, 0.3, -0.9, 800.0), intercept: each(0.0, 0.1, -40.0) }
  fall = 8.0 * (mean_loss(sample, targets, line) - mean_loss(sample, targets, line + change))
  expect gain(sample, targets, FramedLine { frame: raw_frame, line }, change).is_near(fall, 1e-11)
}

test "the rate of gain is that of a tiny part of the change" {
  targets = weighted_set.check(sample).counts.targets()
  line = Line { slope: each(0.0, 2.0, -900.0), intercept: each(0.0, -1.0) }
  from = FramedLine { frame: Frame { origin: 1.5, unit: 4.0 }, line }
  change = Line { slope: each(0.0, 0.3, -8.0), intercept: each(0.1, -4.0) }
  expected = gain(sample, targets, from, change * 1e-9) / 1e-9
  expect rate_of_gain(sample, targets, from, change).is_near(expected, 1e-6)
}

fn pair(score: F64, weight: Int) -> List<WeightedExample> {
  [
    WeightedExample { score: -score, is_positive: false, weight },
    WeightedExample { score, is_positive: true, weight },
  ]
}

// At the minimum, a change of c in the log-odds costs each case c^2 / 8.
test "a gain keeps its digits where the loss can't show it" {
  examples = pair(0.0, 500_000_000_000)
  targets = weighted_set.check(examples).counts.targets()
  best = FramedLine { frame: raw_frame, line: Line { slope: 0.0, intercept: 0.0 } }
  change = Line { slope: 0.0, intercept: 1e-10 }
  expect gain(examples, targets, best, change).is_near(-1.25e-9, 1e-13)
}

// This far out, the loss is the log-odds times the target's distance from 0 or 1.
test "a target near 1 keeps its digits" {
  examples = pair(1.0, 500_000_000_000)
  found = mean_loss(examples, weighted_set.check(examples).counts.targets(), Line {
    slope: 1e3,
    intercept: 0.0,
  })

  expect (found * 500_000_000_002.0).is_near(1e3, 1e-12)
}

test "a gain keeps its digits at log-odds that would round the change away" {
  examples = pair(1.0, 1)
  (slope, expected) = each((1e22, -4.0), (-1e22, 8.0))
  from = FramedLine { frame: raw_frame, line: Line { slope, intercept: 0.0 } }
  change = Line { slope: 6.0, intercept: 0.0 }
  expect gain(examples, weighted_set.check(examples).counts.targets(), from, change)
    .is_near(expected, 1e-14)
}
