// The log-loss of a weighted set, in forms that keep their digits at 10^12 cases. They round
// differently from those in plain_loss.stet, so neither can stand in for the other.
import math
import extra/dual { Dual, Elementary }
import ./frame { Frame, raw_frame }
import ./loss { Derivatives, log_loss }
import ./sigmoid { Line }
import ./targets { Targets }
import ./weighted_set { WeightedExample }

// An example's loss is worked out for the label that it doesn't have, whose target is the small
// one. As an F64, a target that's within 1e-12 of 1 would hold only four digits of that gap.
data OtherLabel { sign: F64, target: F64 }

fn other_label(example: WeightedExample, targets: Targets) -> OtherLabel {
  if example.is_positive {
    OtherLabel { sign: -1.0, target: targets.positive.complement() }
  } else {
    OtherLabel { sign: 1.0, target: targets.negative.value() }
  }
}

// Returns the summed loss of the cases that an example stands for.
fn loss_of<T: Elementary>(example: WeightedExample, targets: Targets, log_odds: T) -> T {
  other = other_label(example, targets)
  log_loss(log_odds * other.sign, other.target) * F64(example.weight)
}

pub fn mean_loss(examples: [WeightedExample], targets: Targets, line: Line) -> F64 {
  var total = math.ExactSum.new()
  for example in examples { total.add(loss_of(example, targets, line.at(example.score))) }
  total.value() / examples.sum(example => F64(example.weight))
}

// A line over a frame's positions. Unlike one over raw scores, it loses no digits to their offset.
pub data FramedLine { frame: Frame, line: Line }

pub fn FramedLine.of(raw: Line) -> FramedLine { FramedLine { frame: raw_frame, line: raw } }

// Rounds the line to one over raw scores. At a huge offset the intercept is coarse, but each of the
// next few slopes rounds it differently, so this takes the one that's truest at the origin.
pub fn FramedLine.to_raw(self) -> Line {
  nearest = @line.slope / @frame.unit
  var best = @through_origin(nearest)
  for i in 1..slopes_to_try {
    other = @through_origin(nearest * (1.0 + F64(i) * F64.epsilon()))
    if @miss_of(other) < @miss_of(best) { best = other }
  }

  best
}

// With this many, a weighted fit gives up at about the same offsets as a plain one.
const slopes_to_try = 64

fn FramedLine.through_origin(self, slope: F64) -> Line {
  Line { slope, intercept: slope.mul_add(-@frame.origin, @line.intercept) }
}

fn FramedLine.miss_of(self, raw: Line) -> F64 {
  (raw.slope.mul_add(@frame.origin, raw.intercept) - @line.intercept).abs()
}

pub fn FramedLine.at(self, score: F64) -> F64 {
  @line.slope.mul_add(@frame.position(score), @line.intercept)
}

// Differentiates the summed loss at `here`, with respect to a change that's measured in its frame.
pub fn derivatives(examples: [WeightedExample], targets: Targets, here: FramedLine) -> Derivatives {
  [slope_change, intercept_change] = Dual.variables(Dual.variables([0.0, 0.0]))
  Derivatives.of(math.sum_of(examples, example => {
    change = slope_change * here.frame.position(example.score) + intercept_change
    loss_of(example, targets, change + here.at(example.score))
  }))
}

// Returns how much a change to the line lowers the summed loss. Subtracting two losses of 1e11
// would hide any gain under 1e-5, so this works out each example's gain from its change in
// log-odds.
pub fn gain(examples: [WeightedExample], targets: Targets, from: FramedLine, change: Line) -> F64 {
  shift = FramedLine { ..from, line: change }
  math.sum_of(examples, example => {
    OtherLabel { sign, target } = other_label(example, targets)
    (start, rise) = (sign * from.at(example.score), sign * shift.at(example.score))

    // The first flip chose the label, and this one makes the log-odds negative, as `case_gain`
    // needs. Negating them and taking the target from 1 leaves the loss as it was.
    each_case = if start > 0.0 {
      case_gain(-start, -rise, 1.0 - target)
    } else {
      case_gain(start, rise, target)
    }

    each_case * F64(example.weight)
  })
}

// The loss at log-odds z is ln(1 + e^z) - target * z. The second term's change is taken straight
// from the rise, which a huge z would round away. The first term would round it away too if z were
// large and positive, so z mustn't be above 0.
fn case_gain(log_odds: F64, rise: F64, target: F64) -> F64 {
  growth = if rise.abs() < 1.0 {
    (rise.expm1() / (1.0 + (-log_odds).exp())).log1p()
  } else {
    log_loss(log_odds + rise, 0.0) - log_loss(log_odds, 0.0)
  }

  target * rise - growth
}

// Returns how fast the summed loss falls as the line starts to change, for each unit of `change`.
pub fn rate_of_gain(
  examples: [WeightedExample],
  targets: Targets,
  from: FramedLine,
  change: Line,
) -> F64 {
  shift = FramedLine { ..from, line: change }
  [fraction] = Dual.variables([0.0])
  -math.sum_of(examples, example => {
    loss_of(example, targets, fraction * shift.at(example.score) + from.at(example.score)).d[0]
  })
}
