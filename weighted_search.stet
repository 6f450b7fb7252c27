// Minimizes a weighted set's loss by Newton's method.
//
// The plain search stops where the mean loss can't show a gain. At 10^12 cases, that hides whole
// steps: it would stop at a flat line whenever one light, far example supplies the curvature. So
// this one differs in three ways. It judges a step by `gain`, it shortens a step by bisection and
// not by halving, and it only rounds its line to a raw slope and intercept to report it.
import ./frame { Frame, empty_range }
import ./newton {
  Point, Step, Unfinished, downhill_turn, is_close_enough, newton_step, sufficient_share,
}
import ./sigmoid { Line }
import ./targets { ClassCounts, Targets }
import ./weighted_loss { FramedLine, derivatives, gain, mean_loss, rate_of_gain }
import ./weighted_set { WeightedExample }
import ./weighted_step_log { StepLog, max_uncounted }

// A smaller gain in the summed loss is worth about 1e-8 standard errors at most, and may be
// rounding.
const min_gain = 1e-16

// No part of a step can gain more than its decrement. Near the minimum, the whole step gains half.
const good_share = 0.1

// The loss has leveled out once it's this share as steep as where the step started (Wolfe's strong
// condition).
const level_share = 0.1

// This is about enough to bisect a step down to the last digit of an F64.
const max_tries = 64

// Returns the starting point, followed by the point after each counted step.
pub fn minimize(
  examples: [WeightedExample],
  targets: Targets,
  start: Line,
  max_steps: Size,
) -> List<Point> fails Unfinished {
  require start.is_finite()

  claim if succeeds {
    1 <= result.size <= max_steps + 1 and is_descent(examples, targets, result)
  }

  claim if succeeds {
    is_near_minimum(examples, targets, result[result.size - 1].line)
  }

  claim if fails :out_of_precision { is_best returned false }
  claim before search(max_steps: limit) { limit == max_steps }

  var (steps, best) = search(examples, targets, start, max_steps)
  if not is_best(examples, targets, best) { fail :out_of_precision }

  // If the path can't end at the best line, its own last line has to be good enough.
  ends_at_best = steps.end_at(point_at(examples, targets, best))
  if not ends_at_best and not is_best(examples, targets, steps.last().line) {
    fail :out_of_precision
  }

  steps.path
}

// Each point has a finite line and that line's true loss, which is lower than the one before.
pub spec fn is_descent(examples: [WeightedExample], targets: Targets, path: [Point]) -> Bool {
  (every point in path {
    point.line.is_finite() and identical(point.loss, mean_loss(examples, targets, point.line))
  }) and every i in 1..path.size { path[i].loss < path[i - 1].loss }
}

// Newton's estimate puts the minimum within a tenth of a standard error.
pub spec fn is_near_minimum(examples: [WeightedExample], targets: Targets, line: Line) -> Bool {
  here = centered(examples, FramedLine.of(line))
  newton_step(derivatives(examples, targets, here), here.frame).decrement <= 0.1 * 0.1
}

// Judges a line as it will be returned, which rounding may have taken away from the minimum.
pub fn is_best(examples: [WeightedExample], targets: Targets, line: Line) -> Bool {
  claim result == (line.is_finite() and is_near_minimum(examples, targets, line))

  if not line.is_finite() { return false }
  here = centered(examples, FramedLine.of(line))
  is_close_enough(newton_step(derivatives(examples, targets, here), here.frame))
}

// Takes steps until none gains anything. Returns the log of those, and the line where they ended.
fn search(
  examples: [WeightedExample],
  targets: Targets,
  start: Line,
  max_steps: Size,
) -> (StepLog, Line) fails Unfinished {
  require start.is_finite()

  claim if succeeds {
    result.0.max_steps == max_steps and is_descent(examples, targets, result.0.path)
  }

  // No step is begun once more than `max_steps` are counted, or more than 100 are uncounted.
  claim before next_change {
    StepLog.add_counted.calls.size <= max_steps
      and StepLog.add_uncounted.calls.size <= 100
      and StepLog.add_counted.calls.size + StepLog.add_uncounted.calls.size
        == next_change.calls.size
  }

  var steps = StepLog.new(point_at(examples, targets, start), max_steps)
  var here = FramedLine.of(start), line = start
  loop {
    // Each counted step has lowered the loss, and the log has a record of every step.
    invariant steps.max_steps == max_steps and is_descent(examples, targets, steps.path)
    invariant StepLog.add_counted.calls.size == steps.path.size - 1
    invariant StepLog.add_uncounted.calls.size == steps.uncounted
    decreases steps.max_steps + 1 - steps.path.size + max_uncounted - steps.uncounted

    here = centered(examples, here)
    change = next_change(examples, targets, here) else return (steps, line)
    here.line += change
    line = here.to_raw()
    steps.add(if line.is_finite() { point_at(examples, targets, line) } else { none })
  }
}

fn point_at(examples: [WeightedExample], targets: Targets, line: Line) -> Point {
  Point { line, loss: mean_loss(examples, targets, line) }
}

// Returns part of a Newton step, or else a tilt, for the reason that the plain search's `tilt`
// gives. Returns none if neither gains anything.
fn next_change(examples: [WeightedExample], targets: Targets, here: FramedLine) -> Line? {
  found = derivatives(examples, targets, here)
  step = newton_step(found, here.frame)
  if part_to_take(examples, targets, here, step) is some(change) { return change }

  turn = downhill_turn(found)
  if gain(examples, targets, here, turn) > min_gain { turn } else { none }
}

// Searches for a part of the step that's good enough. Failing that, it settles for the last one
// that met Armijo's condition, and returns none if no part did.
fn part_to_take(
  examples: [WeightedExample],
  targets: Targets,
  here: FramedLine,
  step: Step,
) -> Line? {
  var bracket = Bracket { too_short: min_gain / step.decrement, too_long: 1.0 }
  var fallback: Line? = none
  for attempt in 0..max_tries {
    if not bracket.width() * step.decrement > min_gain { break }

    fraction = if attempt == 0 { 1.0 } else { bracket.next_fraction() }
    trial = try_fraction(examples, targets, here, step, fraction)
    if trial is :good_enough { return step.change * fraction }
    if trial is not :gains_too_little { fallback = step.change * fraction }
    if trial is :falls_short { bracket.too_short = fraction } else { bracket.too_long = fraction }
  }

  fallback
}

// The fractions of a step between which the search goes on.
data Bracket { too_short: F64, too_long: F64 }

fn Bracket.width(self) -> F64 { @too_long - @too_short }

// A step can be 1e50 times too long, so this tries 1/2, 1/8, 1/128 and so on, and then bisects.
fn Bracket.next_fraction(self) -> F64 {
  max(@too_long * @too_long / 2.0, (@too_short * @too_long).sqrt())
}

type Trial =
  | good_enough       // It gains a good share of the decrement, or ends where the loss levels out.
  | falls_short       // It gains a little, but the loss is still falling steeply.
  | overshoots        // It gains a little, but the loss is rising steeply again.
  | gains_too_little  // It went so far that it misses Armijo's condition.

// Merely gaining isn't good enough. Such a step could jump a narrow valley, whose curvature can't
// be seen from either side, and the steps would then cross it back and forth.
fn try_fraction(
  examples: [WeightedExample],
  targets: Targets,
  here: FramedLine,
  step: Step,
  fraction: F64,
) -> Trial {
  change = step.change * fraction
  gained = gain(examples, targets, here, change)
  if gained >= good_share * step.decrement { return :good_enough }
  if not gained >= sufficient_share * fraction * step.decrement { return :gains_too_little }

  there = FramedLine { ..here, line: here.line + change }
  rate = rate_of_gain(examples, targets, there, step.change)
  if rate.abs() <= level_share * step.decrement { return :good_enough }
  if rate > 0.0 { :falls_short } else { :overshoots }
}

// Returns the same line, measured from the example that has the most curvature. From anywhere else,
// the rounding of one heavy example's curvature could swamp that of all the light ones.
fn centered(examples: [WeightedExample], here: FramedLine) -> FramedLine {
  var scores = empty_range, origin = 0.0, most = -F64.infinity()
  for example in examples {
    scores.include(example.score)
    log_curvature = F64(example.weight).ln() - here.at(example.score).abs()
    if log_curvature > most {
      origin = example.score
      most = log_curvature
    }
  }

  frame = Frame { origin, unit: scores.unit() }
  slope = here.line.slope * (frame.unit / here.frame.unit)
  FramedLine { frame, line: Line { slope, intercept: here.at(origin) } }
}

// The best that can be done without the scores is to predict the mean target every time. Each
// label's share is added up by itself, since one taken from a total of 10^12 would keep only four
// digits.
pub fn best_flat_line(counts: ClassCounts) -> Line {
  claim result.is_finite()

  Targets { positive, negative } = counts.targets()
  (positives, negatives) = (F64(counts.positives), F64(counts.negatives))
  yes = positives * positive.value() + negatives * negative.value()
  no = positives * positive.complement() + negatives * negative.complement()
  log_odds = (yes / no).ln()
  if not log_odds.is_finite() { panic("the mean target is strictly between 0 and 1") }
  Line { slope: 0.0, intercept: log_odds }
}
