// Minimizes a plain set's loss by Newton's method, with backtracking. It judges each step by the
// mean loss, and stops when that can't show a gain.
import ./frame { Frame, ScoreRange, empty_range }
import ./loss { Derivatives }
import ./newton {
  Point, Step, Unfinished, downhill_turn, is_close_enough, newton_step, sufficient_share,
}
import ./plain_loss { derivatives, mean_loss }
import ./plain_set { Example }
import ./sigmoid { Line }
import ./targets { ClassCounts, Targets }

// After this many halvings, an F64 of 1 has become 0.
const max_halvings = 1075

// Returns the starting point, followed by the point after each step.
pub fn minimize(examples: [Example], targets: Targets, start: Line, max_steps: Size) -> List<Point>
    fails Unfinished {
  require not examples.is_empty(), start.is_finite()

  claim if succeeds {
    1 <= result.size <= max_steps + 1 and is_descent(examples, targets, result)
  }

  claim if succeeds {
    is_near_minimum(examples, targets, result[result.size - 1].line)
  }

  claim if fails :out_of_precision { is_close_enough returned false }

  scores = range_of(examples)
  var path: List<Point> = [Point { line: start, loss: mean_loss(examples, targets, start) }]
  loop {
    // The steps so far are within the limit, and each has lowered the loss.
    invariant 1 <= path.size <= max_steps + 1 and is_descent(examples, targets, path)
    decreases max_steps + 1 - path.size

    here = path[path.size - 1]
    frame = frame_for(scores, here.line)
    found = derivatives(examples, targets, here.line, frame)
    step = newton_step(found, frame)
    lower =
      backtrack(examples, targets, here, step) else tilt(examples, targets, here, found, frame)
    next = lower else {
      if is_close_enough(step) { return path }
      fail :out_of_precision
    }

    if path.size > max_steps { fail :out_of_steps }
    path.push(next)
  }
}

// Each point has a finite line and that line's true loss, which is lower than the one before.
pub spec fn is_descent(examples: [Example], targets: Targets, path: [Point]) -> Bool {
  (every point in path { is_true_point(examples, targets, point) })
    and every i in 1..path.size { path[i].loss < path[i - 1].loss }
}

spec fn is_true_point(examples: [Example], targets: Targets, point: Point) -> Bool {
  point.line.is_finite() and identical(point.loss, mean_loss(examples, targets, point.line))
}

// Newton's estimate puts the minimum within a tenth of a standard error. The numbers are written
// out, so that a change to the code's constants doesn't change the rule with them.
pub spec fn is_near_minimum(examples: [Example], targets: Targets, line: Line) -> Bool {
  frame = frame_for(range_of(examples), line)
  newton_step(derivatives(examples, targets, line, frame), frame).decrement <= 0.1 * 0.1
}

// Judges a line that the search didn't end at, by the same estimate.
pub fn is_best(examples: [Example], targets: Targets, line: Line) -> Bool {
  claim result == is_near_minimum(examples, targets, line)

  frame = frame_for(range_of(examples), line)
  is_close_enough(newton_step(derivatives(examples, targets, line, frame), frame))
}

// Halves the step until it lowers the loss by enough. Returns none once the promised gain is too
// small for the loss to show.
fn backtrack(examples: [Example], targets: Targets, from: Point, step: Step) -> Point? {
  claim if result is some(next) {
    is_true_point(examples, targets, next) and next.loss < from.loss
  }

  var fraction = 1.0
  for _ in 0..max_halvings {
    promised = fraction * step.decrement / F64(examples.size)
    if promised <= from.loss * F64.epsilon() { break }

    line = from.line + step.frame.to_raw(step.change * fraction)
    if line.is_finite() {
      loss = mean_loss(examples, targets, line)
      if loss < from.loss and from.loss - loss >= sufficient_share * promised {
        return Point { line, loss }
      }
    }

    fraction /= 2.0
  }

  none
}

// Turns the line downhill by a tenth of a standard error, and returns it if that lowers the loss.
// A far outlier can supply nearly all of the curvature, which then vanishes a little further on, so
// that Newton's steps look finished while the minimum is far away. The loss is convex, so if this
// doesn't lower it, no longer turn would.
fn tilt(
  examples: [Example],
  targets: Targets,
  from: Point,
  found: Derivatives,
  frame: Frame,
) -> Point? {
  claim if result is some(next) {
    is_true_point(examples, targets, next) and next.loss < from.loss
  }

  line = from.line + frame.to_raw(downhill_turn(found))
  if not line.is_finite() { return none }
  loss = mean_loss(examples, targets, line)
  if loss < from.loss { Point { line, loss } } else { none }
}

fn range_of(examples: [Example]) -> ScoreRange {
  var scores = empty_range
  for example in examples { scores.include(example.score) }
  scores
}

// The curvature comes from the scores near even odds, so that's where the origin goes. From an
// origin that's far from them, the Hessian would look singular.
fn frame_for(scores: ScoreRange, line: Line) -> Frame {
  even_odds = if line.slope == 0.0 { scores.low } else { line.even_odds() }
  Frame { origin: min(max(even_odds, scores.low), scores.high), unit: scores.unit() }
}

// The best that can be done without the scores is to predict the mean target every time. This takes
// the negative label's share from the total, which the weighted version can't afford to. The two
// differ in their last digits, and so would every fit that started from the other one.
pub fn best_flat_line(counts: ClassCounts) -> Line {
  claim result.is_finite()

  targets = counts.targets()
  positives = F64(counts.positives)
  negatives = F64(counts.negatives)
  total = positives * targets.positive.value() + negatives * targets.negative.value()
  log_odds = (total / (positives + negatives - total)).ln()
  if not log_odds.is_finite() { panic("the mean target is strictly between 0 and 1") }
  Line { slope: 0.0, intercept: log_odds }
}
