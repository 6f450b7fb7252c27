// Rescales scores for taking derivatives. Plain and weighted fits get their unit here, and each
// search chooses its own origin.
import ./sigmoid { Line }

// Measures a score as (score - origin) / unit. Derivatives are taken in such a frame, since raw
// scores that are huge, tiny or far from 0 would make the Hessian overflow, vanish or cancel out.
// The unit is a power of two, so dividing by it is exact.
pub data Frame { origin: F64, unit: F64 }

// In this frame, a score's position is the score itself.
pub const raw_frame = Frame { origin: 0.0, unit: 1.0 }

// This divides first, since the difference of two scores may overflow.
pub fn Frame.position(self, score: F64) -> F64 { score / @unit - @origin / @unit }

// Converts a line over this frame's positions to the same line over raw scores.
pub fn Frame.to_raw(self, line: Line) -> Line {
  Line { slope: line.slope / @unit, intercept: line.intercept + line.slope * @position(0.0) }
}

pub data ScoreRange { low: F64, high: F64 }

// A range that holds no scores yet.
pub const empty_range = ScoreRange { low: F64.infinity(), high: -F64.infinity() }

pub fn ScoreRange.include(edit self, score: F64) {
  @low = min(@low, score)
  @high = max(@high, score)
}

// Returns the largest power of two that fits in the range, or 1 if all the scores are equal.
pub fn ScoreRange.unit(self) -> F64 {
  if @low == @high { return 1.0 }

  (_, exponent) = min(@high - @low, F64.max_value()).frexp()
  F64(1).ldexp(exponent - 1)
}
