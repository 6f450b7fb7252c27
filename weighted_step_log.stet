// Decides which of a weighted search's steps count, and holds the search to its limits.
//
// Every step lowers the summed loss, but some by too little for the mean loss to show. A step is
// counted if it lowers the mean loss by more than rounding could. Only counted steps are reported,
// and only they use up `max_steps`. The others are uncounted, and have a limit of their own.
import ./newton { Point, Unfinished }

pub const max_uncounted = 100

// A mean loss can fall by this share through rounding alone. If that counted as a step, the search
// could end above it, and the best line couldn't then be reported.
const loss_rounding = 16.0 * F64.epsilon()

pub type StepLog {
  // The starting point, followed by the point after each counted step.
  pub readonly path: List<Point>,
  pub readonly uncounted: Size,
  pub readonly max_steps: Size,
} where 1 <= path.size <= max_steps + 1 and uncounted <= max_uncounted

pub fn StepLog.new(start: Point, max_steps: Size) -> StepLog {
  StepLog { path: [start], uncounted: 0, max_steps }
}

pub fn StepLog.last(self) -> Point { @path[@path.size - 1] }

// Records a step. `reached` is none if no finite slope and intercept hold the line that it led to.
// This and the two that it calls are inline, so that the compiler sees why the search's loop ends.
pub inline fn StepLog.add(edit self, reached: Point?) fails Unfinished {
  if reached is some(point) and is_counted(@last().loss, point.loss) {
    @add_counted(point)
  } else {
    @add_uncounted()
  }
}

fn is_counted(from: F64, to: F64) -> Bool { to < from and from - to > from * loss_rounding }

// Ends the path at the search's last point, which uncounted steps may have led to. Together they're
// one more counted step if they lowered the mean loss at all, and otherwise part of the last one.
// Returns false, and changes nothing, if the path's losses would then no longer fall. No counted
// step is dropped to make room, since a lower limit would already have refused the fit for it.
pub fn StepLog.end_at(edit self, end: Point) -> Bool fails Unfinished {
  last = @path.size - 1
  if end.loss < @path[last].loss {
    @add_counted(end)
  } else if last > 0 and end.loss < @path[last - 1].loss {
    @path[last] = end
  } else {
    return false
  }

  true
}

// This and the next are `pub` only so that the search's claims can count their calls.
pub inline fn StepLog.add_counted(edit self, point: Point) fails Unfinished {
  if @path.size > @max_steps { fail :out_of_steps }
  @path.push(point)
}

pub inline fn StepLog.add_uncounted(edit self) fails Unfinished {
  if @uncounted == max_uncounted { fail :out_of_steps }
  @uncounted += 1
}
