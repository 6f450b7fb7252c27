// Works out a Newton step from the loss's derivatives, and says when a line is close enough to the
// minimum. The plain and the weighted search both use these.
import ./frame { Frame }
import ./loss { Derivatives }
import ./sigmoid { Line }

// A step has to gain at least this share of what the gradient promised (Armijo's condition).
pub const sufficient_share = 1e-4

// A fit's line has to be this close to the minimum. It's a tenth of a standard error, which is far
// less than another sample of the same size would move it.
const tolerance = 0.1
const max_decrement = tolerance * tolerance

// What being that far from the minimum adds to the summed loss.
pub const max_loss_added = max_decrement / 2.0

// A line, with its mean loss.
pub data Point { line: Line, loss: F64 }

// Why a search gave up.
pub type Unfinished = out_of_steps | out_of_precision

// A full Newton step, in a frame. Its decrement is what the gradient promises that the summed loss
// will fall by, and also estimates the squared distance to the minimum, in standard errors.
pub data Step { frame: Frame, change: Line, decrement: F64 }

// Judges a line by the Newton step that starts from it.
pub fn is_close_enough(step: Step) -> Bool {
  claim result == (step.decrement <= 0.1 * 0.1)

  step.decrement <= max_decrement
}

// The derivatives by the slope, for a line that turns about the center of the curvature. Such a
// turn leaves the derivative by the intercept alone, so the two can be solved for separately.
data Turn { center: F64, gradient: F64, curvature: F64 }

fn turn_of(found: Derivatives) -> Turn {
  Derivatives { gradient, hessian } = found
  center = hessian.mixed / with_ridge(hessian.intercept)

  // Only rounding can make this difference negative, and a step would then go uphill.
  curvature = with_ridge(max(hessian.slope - center * hessian.mixed, 0.0))
  Turn { center, gradient: gradient.slope - center * gradient.intercept, curvature }
}

// Solves hessian * change = -gradient, by eliminating the intercept.
pub fn newton_step(found: Derivatives, frame: Frame) -> Step {
  turn = turn_of(found)
  gradient = found.gradient.intercept
  curvature = with_ridge(found.hessian.intercept)
  slope = -turn.gradient / turn.curvature
  intercept = -gradient / curvature - turn.center * slope

  // This is -gradient . change, as a sum of squares so that nothing can cancel.
  decrement = turn.gradient.powi(2) / turn.curvature + gradient.powi(2) / curvature
  Step { frame, change: Line { slope, intercept }, decrement }
}

// Adds a little to a curvature, so that there's a step even where the loss has none, as when all
// the scores are equal. It has to stay far below a real curvature, or the steps would crawl. That
// can be as low as 1 / n^3 for n examples, when one far outlier sets the frame's unit.
fn with_ridge(curvature: F64) -> F64 { curvature + (curvature * 1e-6).clamp(1e-40, 1e-12) }

// Returns the change that turns a line downhill by a tenth of a standard error.
pub fn downhill_turn(found: Derivatives) -> Line {
  turn = turn_of(found)
  slope = -turn.gradient.sign() * tolerance / turn.curvature.sqrt()
  Line { slope, intercept: -turn.center * slope }
}
