import ./frame { raw_frame }
import ./loss { Hessian }

// The targets are 3/4 and 1/3.
const sample: List<Example> = [
  Example { score: -1.0, is_positive: true },
  Example { score: 0.5, is_positive: false },
  Example { score: 3.0, is_positive: true },
]

test "the loss and its derivatives match the textbook's formulas" {
  // Some of these put a score at log-odds of exactly 0, where the loss switches branches.
  line = Line { slope: each(0.0, 2.0, -0.7), intercept: each(0.0, -1.0, 2.0) }
  frame = Frame { origin: each(0.0, 1.5), unit: each(1.0, 4.0) }

  var loss = 0.0, gradient = Line { slope: 0.0, intercept: 0.0 }
  var hessian = Hessian { slope: 0.0, mixed: 0.0, intercept: 0.0 }
  for example in sample {
    t = if example.is_positive { 3.0 / 4.0 } else { 1.0 / 3.0 }
    p = 1.0 / (1.0 + (-line.slope * example.score - line.intercept).exp())
    x = (example.score - frame.origin) / frame.unit
    loss -= t * p.ln() + (1.0 - t) * (1.0 - p).ln()
    gradient += Line { slope: x, intercept: 1.0 } * (p - t)
    hessian.slope += p * (1.0 - p) * x * x
    hessian.mixed += p * (1.0 - p) * x
    hessian.intercept += p * (1.0 - p)
  }

  targets = plain_set.check(sample).targets()
  found = derivatives(sample, targets, line, frame)
  expect mean_loss(sample, targets, line).is_near(loss / 3.0, 1e-12)
  expect found.gradient.slope.is_near(gradient.slope, 1e-12)
  expect found.gradient.intercept.is_near(gradient.intercept, 1e-12)
  expect found.hessian.slope.is_near(hessian.slope, 1e-12)
  expect found.hessian.mixed.is_near(hessian.mixed, 1e-12)
  expect found.hessian.intercept.is_near(hessian.intercept, 1e-12)
}

test "huge log-odds give a finite loss and finite derivatives" {
  targets = plain_set.check(sample).targets()
  line = Line { slope: 1e6, intercept: 0.0 }
  expected = (1e6 * 3.0 / 4.0 + 0.5e6 * 2.0 / 3.0 + 3e6 / 4.0) / 3.0
  expect mean_loss(sample, targets, line).is_near(expected, 1e-6)

  found = derivatives(sample, targets, line, raw_frame)
  expect found.gradient.intercept.is_near(-3.0 / 4.0 + 2.0 / 3.0 + 1.0 / 4.0, 1e-12)
  expect found.hessian == Hessian { slope: 0.0, mixed: 0.0, intercept: 0.0 }
}

// A running sum would be off by thousands of epsilons here, and would hide the last steps of a fit.
test "the mean loss doesn't drift as the set grows" {
  targets = plain_set.check(sample).targets()
  line = Line { slope: 0.7, intercept: -0.3 }
  many = List.filled_by(30_000, i => sample[i % 3])
  expect mean_loss(many, targets, line).is_near(mean_loss(sample, targets, line), F64.epsilon())
}
