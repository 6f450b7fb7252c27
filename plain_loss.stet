// The log-loss of a plain set, in which each example is one case. weighted_loss.stet has the same
// formulas in forms for 10^12 cases. They round differently, so neither can stand in for the other.
import math
import extra/dual { Dual }
import ./frame { Frame }
import ./loss { Derivatives, log_loss }
import ./plain_set { Example }
import ./sigmoid { Line }
import ./targets { Targets }

fn target_for(example: Example, targets: Targets) -> F64 {
  if example.is_positive { targets.positive.value() } else { targets.negative.value() }
}

pub fn mean_loss(examples: [Example], targets: Targets, line: Line) -> F64 {
  // The last steps of a fit gain less than a running sum would lose to rounding.
  var total = math.ExactSum.new()
  for example in examples {
    total.add(log_loss(line.at(example.score), target_for(example, targets)))
  }

  total.value() / F64(examples.size)
}

// Differentiates the summed loss at `line`, with respect to a change that's measured in `frame`.
// These judge a fit, so they use the log-odds that the parameters stand for, and not `Line.at`.
pub fn derivatives(examples: [Example], targets: Targets, line: Line, frame: Frame) -> Derivatives {
  [slope_change, intercept_change] = Dual.variables(Dual.variables([0.0, 0.0]))
  total = math.sum_of(examples, example => {
    change = slope_change * frame.position(example.score) + intercept_change
    log_odds = line.slope.mul_add(example.score, line.intercept)
    log_loss(change + log_odds, target_for(example, targets))
  })

  Derivatives.of(total)
}
