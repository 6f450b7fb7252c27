// Minimizes a weighted set's loss by Newton's method.
//
// The plain search stops where the mean loss can't show a gain. At 10^12 cases, that hides whole
// steps: it would stop at a flat line whenever one light, far example supplies the curvature. So
// this one differs in three ways. It judges a step by `gain`, it shortens a step by bisection and
// not by halving, and it only rounds its line to a raw slope and intercept to report it.
import ./frame { Frame, ScoreRange, score_range }
import ./newton {
  Point, Step, Unfinished, downhill_turn, is_close_enough, newton_step, sufficient_share,
}
import ./sigmoid { Line }
import ./targets { ClassCounts, Targets }
import ./weighted_loss { FramedLine, derivatives, gain, mean_loss, rate_of_gain }
import ./weights { WeightedExample }

// A smaller gain in the summed loss is worth under 1e-8 standard errors, and may be only rounding.
const min_gain = 1e-16

// No part of a step can gain more than its decrement. Near the minimum, the whole step gains half.
const good_share = 0.1

// The loss has leveled out once it's this share as steep as where the step started (Wolfe's strong
// condition).
const level_share = 0.1

// This is enough to bisect a step down to the last digit of an F64.
const max_tries = 64

// Steps that the mean loss can't show aren't reported, so they don't count against `max_steps`.
const max_unseen_steps = 100

// A mean loss can fall by this share through rounding alone. If that counted as a step, the search
// could end above it, and the best line couldn't then be reported.
const loss_rounding = 16.0 * F64.epsilon()

// Returns the starting point, followed by the point after each step that the mean loss shows.
pub fn minimize(
  examples: [WeightedExample],
  targets: Targets,
  start: Line,
  max_steps: Size,
) -> List<Point> fails Unfinished {
  require start.is_finite()

  claim if succeeds {
    1 <= result.size <= max_steps + 1 and is_descent(examples, targets, result)
  }

  claim if succeeds {
    is_near_minimum(examples, targets, result[result.size - 1].line)
  }

  claim if fails :out_of_precision { is_best returned false }
  claim before search(max_steps: limit) { limit == max_steps }

  var (path, best) = search(examples, targets, start, max_steps)
  if not is_best(examples, targets, best) { fail :out_of_precision }

  // Any unseen steps at the end are reported as part of the last step, or as one more. No step is
  // ever dropped, since a lower limit has already refused the fit for it.
  end = Point { line: best, loss: mean_loss(examples, targets, best) }
  last = path.size - 1
  if end.loss < path[last].loss {
    if path.size > max_steps { fail :out_of_steps }
    path.push(end)
  } else if last > 0 and end.loss < path[last - 1].loss {
    path[last] = end
  } else if not is_best(examples, targets, path[last].line) {
    // The end can't be reported, so the last point had to do.
    fail :out_of_precision
  }

  path
}

// Each point has a finite line and that line's true loss, which is lower than the one before.
pub spec fn is_descent(examples: [WeightedExample], targets: Targets, path: [Point]) -> Bool {
  (every point in path {
    point.line.is_finite() and identical(point.loss, mean_loss(examples, targets, point.line))
  }) and every i in 1..path.size { path[i].loss < path[i - 1].loss }
}

// Newton's estimate puts the minimum within a tenth of a standard error.
pub spec fn is_near_minimum(examples: [WeightedExample], targets: Targets, line: Line) -> Bool {
  here = centered(examples, score_range(examples, e => e.score), FramedLine.of(line))
  newton_step(derivatives(examples, targets, here), here.frame).decrement <= 0.1 * 0.1
}

// Judges a line as it will be returned, which rounding may have taken away from the minimum.
pub fn is_best(examples: [WeightedExample], targets: Targets, line: Line) -> Bool {
  claim result == (line.is_finite() and is_near_minimum(examples, targets, line))

  if not line.is_finite() { return false }
  here = centered(examples, score_range(examples, e => e.score), FramedLine.of(line))
  is_close_enough(newton_step(derivatives(examples, targets, here), here.frame))
}

// Takes steps until none gains anything. Returns the starting point and those after the steps that
// count, and the line where it ended.
fn search(
  examples: [WeightedExample],
  targets: Targets,
  start: Line,
  max_steps: Size,
) -> (List<Point>, Line) fails Unfinished {
  require start.is_finite()

  claim if succeeds {
    1 <= result.0.size <= max_steps + 1 and is_descent(examples, targets, result.0)
  }

  // No step is begun once more than `max_steps` have counted, or more than 100 haven't.
  claim before next_change {
    point_below.calls.count(call => call.result is some(some(_))) <= max_steps
      and point_below.calls.count(call => call.result is some(none)) <= 100
      and point_below.calls.size == next_change.calls.size
  }

  scores = score_range(examples, e => e.score)
  var path: List<Point> = [Point { line: start, loss: mean_loss(examples, targets, start) }]
  var here = FramedLine.of(start), line = start, unseen = 0
  loop {
    invariant 1 <= path.size <= max_steps + 1 and is_descent(examples, targets, path)
    invariant point_below.calls.count(call => call.result is some(some(_))) == path.size - 1
    invariant point_below.calls.count(call => call.result is some(none)) == unseen
    decreases max_steps + 1 - path.size + max_unseen_steps - unseen

    here = centered(examples, scores, here)
    change = next_change(examples, targets, here) else return (path, line)
    here.line += change
    line = here.to_raw()
    if point_below(examples, targets, line, path[path.size - 1].loss) is some(point) {
      if path.size > max_steps { fail :out_of_steps }
      path.push(point)
    } else {
      if unseen == max_unseen_steps { fail :out_of_steps }
      unseen += 1
    }
  }
}

// Returns the line with its mean loss, if that's visibly below the last one.
fn point_below(examples: [WeightedExample], targets: Targets, line: Line, last: F64) -> Point? {
  if not line.is_finite() { return none }
  loss = mean_loss(examples, targets, line)
  if loss < last and last - loss > last * loss_rounding { Point { line, loss } } else { none }
}

// Follows a Newton step, or else tilts the line, as a plain fit does.
fn next_change(examples: [WeightedExample], targets: Targets, here: FramedLine) -> Line? {
  found = derivatives(examples, targets, here)
  step = newton_step(found, here.frame)
  if follow(examples, targets, here, step) is some(change) { return change }

  turn = downhill_turn(found)
  if gain(examples, targets, here, turn) > min_gain { turn } else { none }
}

// Returns a part of the step that makes real progress: it gains a good share of the decrement, or
// ends where the loss levels out. One that merely gains could jump a narrow valley, whose curvature
// can't be seen from either side, and the steps would then cross it back and forth.
fn follow(examples: [WeightedExample], targets: Targets, here: FramedLine, step: Step) -> Line? {
  var too_short = min_gain / step.decrement, too_long = 1.0
  var fraction = 1.0, chosen: Line? = none
  for _ in 0..max_tries {
    if not (too_long - too_short) * step.decrement > min_gain { break }

    change = step.change * fraction
    gained = gain(examples, targets, here, change)
    if gained >= good_share * step.decrement { return change }
    if gained >= sufficient_share * fraction * step.decrement {
      chosen = change
      there = FramedLine { ..here, line: here.line + change }
      rate = rate_of_gain(examples, targets, there, step.change)
      if rate.abs() <= level_share * step.decrement { break }
      if rate > 0.0 { too_short = fraction } else { too_long = fraction }
    } else {
      too_long = fraction
    }

    // A step can be 1e50 times too long, so this tries 1/2, 1/8, 1/128 and so on, and then bisects.
    fraction = max(too_long * too_long / 2.0, (too_short * too_long).sqrt())
  }

  chosen
}

// Returns the same line, measured from the example that has the most curvature. From anywhere else,
// the rounding of one heavy example's curvature could swamp that of all the light ones.
fn centered(examples: [WeightedExample], scores: ScoreRange, here: FramedLine) -> FramedLine {
  var origin = 0.0, most = -F64.infinity()
  for example in examples {
    log_curvature = F64(example.weight).ln() - here.at(example.score).abs()
    if log_curvature > most {
      origin = example.score
      most = log_curvature
    }
  }

  frame = Frame { origin, unit: scores.unit() }
  slope = here.line.slope * (frame.unit / here.frame.unit)
  FramedLine { frame, line: Line { slope, intercept: here.at(origin) } }
}

// The best that can be done without the scores is to predict the mean target every time. Each
// label's share is added up by itself, since one taken from a total of 10^12 would keep only four
// digits.
pub fn best_flat_line(counts: ClassCounts) -> Line {
  claim result.is_finite()

  Targets { positive, negative } = counts.targets()
  (positives, negatives) = (F64(counts.positives), F64(counts.negatives))
  yes = positives * positive.value() + negatives * negative.value()
  no = positives * positive.complement() + negatives * negative.complement()
  log_odds = (yes / no).ln()
  if not log_odds.is_finite() { panic("the mean target is strictly between 0 and 1") }
  Line { slope: 0.0, intercept: log_odds }
}
