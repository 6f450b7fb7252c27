// The log-loss of a line against the softened targets, and its derivatives.
import math
import extra/dual { Dual, Elementary }
import ./sigmoid { Line }
import ./targets { Example, Targets }

// Returns -t ln(p) - (1 - t) ln(1 - p), where p is the probability for these log-odds. Each branch
// takes `exp` of a number that isn't positive, so that it can't overflow.
pub fn log_loss<T: Elementary>(log_odds: T, target: F64) -> T {
  if log_odds.real() < 0.0 {
    log_odds.exp().log1p() - log_odds * target
  } else {
    (-log_odds).exp().log1p() + log_odds * (1.0 - target)
  }
}

fn target_for(example: Example, targets: Targets) -> F64 {
  if example.is_positive { targets.positive.value() } else { targets.negative.value() }
}

pub fn mean_loss(examples: [Example], targets: Targets, line: Line) -> F64 {
  // The last steps of a fit gain less than a plain sum would lose to rounding.
  var total = math.ExactSum.new()
  for example in examples {
    total.add(log_loss(line.at(example.score), target_for(example, targets)))
  }

  total.value() / F64(examples.size)
}

// Measures a score as (score - origin) / unit. Derivatives are taken in such a frame, since raw
// scores that are huge, tiny or far from 0 would make the Hessian overflow, vanish or cancel out.
// The unit is a power of two, so dividing by it is exact.
pub data Frame { origin: F64, unit: F64 }

// This divides first, since the difference of two scores may overflow.
pub fn Frame.position(self, score: F64) -> F64 { score / @unit - @origin / @unit }

// Converts a line over this frame's positions to the same line over raw scores.
pub fn Frame.to_raw(self, line: Line) -> Line {
  Line { slope: line.slope / @unit, intercept: line.intercept + line.slope * @position(0.0) }
}

// Second derivatives: twice by the slope, once by each parameter, and twice by the intercept.
pub data Hessian { slope: F64, mixed: F64, intercept: F64 }

pub data Derivatives { gradient: Line, hessian: Hessian }

// Differentiates the summed loss at `line`, with respect to a change that's measured in `frame`.
// These judge a fit, so they use the log-odds that the parameters stand for, and not `Line.at`.
pub fn derivatives(examples: [Example], targets: Targets, line: Line, frame: Frame) -> Derivatives {
  [slope_change, intercept_change] = Dual.variables(Dual.variables([0.0, 0.0]))
  total = math.sum_of(examples, example => {
    change = slope_change * frame.position(example.score) + intercept_change
    log_odds = line.slope.mul_add(example.score, line.intercept)
    log_loss(change + log_odds, target_for(example, targets))
  })

  Derivatives.of(total)
}

// Reads the derivatives out of a loss whose two variables are the slope and the intercept.
pub fn Derivatives.of(total: Dual<Dual<F64, 2>, 2>) -> Derivatives {
  [by_slope, by_intercept] = total.d
  Derivatives {
    gradient: Line { slope: by_slope.v, intercept: by_intercept.v },
    hessian: Hessian { slope: by_slope.d[0], mixed: by_slope.d[1], intercept: by_intercept.d[1] },
  }
}
