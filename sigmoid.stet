// The two parameters, and the mapping from scores to probabilities that they define.
import ./logistic { logistic, logistic_rises }

// A score's log-odds are slope * score + intercept. This is also the type of a change to the two.
pub data Line { slope: F64, intercept: F64 }
pub Line is vector

pub fn Line.is_finite(self) -> Bool { @slope.is_finite() and @intercept.is_finite() }

// Returns the log-odds, by measuring from the score of even odds. In slope * score + intercept, a
// large intercept would cancel all but the product's rounding error. One `mul_add` would be as
// accurate as this, but the prover can't show that it keeps every two scores in order.
pub fn Line.at(self, score: F64) -> F64 {
  // A flat line ignores even an infinite score, where the product would be NaN.
  if @slope == 0.0 { return @intercept }

  origin = @even_odds()
  at_origin = @slope.mul_add(origin, @intercept)

  // This is always finite, but the prover can't see why. Falling back on the direct formula, and
  // not on a panic, keeps it proved that every score has a probability.
  if not at_origin.is_finite() { return @slope * score + @intercept }
  rise(@slope, origin, score) + at_origin
}

// Returns the finite score that's nearest to even odds, for a line that isn't flat.
pub fn Line.even_odds(self) -> F64 {
  (-@intercept / @slope).clamp(-F64.max_value(), F64.max_value())
}

// Returns slope * (to - from). It halves first, since the difference of two scores may overflow.
fn rise(slope: F64, from: F64, to: F64) -> F64 { slope * (to / 2.0 - from / 2.0) * 2.0 }

// Maps a score to the probability 1 / (1 + e^-(slope * score + intercept)).
pub type Sigmoid { pub readonly slope: F64, pub readonly intercept: F64 }
  claim @slope.is_finite() and @intercept.is_finite()

pub data ParameterNotFinite {}

ParameterNotFinite is Shown {
  fn text(self) -> Text { "the slope and the intercept must be finite" }
}

pub data ScoreIsNan {}

ScoreIsNan is Shown {
  fn text(self) -> Text { "the score is NaN, so it has no probability" }
}

// Rebuilds a mapping from the parameters of an earlier fit.
pub fn Sigmoid.new(slope: F64, intercept: F64) -> Sigmoid fails ParameterNotFinite {
  claim succeeds == (slope.is_finite() and intercept.is_finite())
  claim if succeeds { identical(result.line(), Line { slope, intercept }) }

  if not slope.is_finite() or not intercept.is_finite() { fail ParameterNotFinite {} }
  Sigmoid { slope, intercept }
}

internal fn Line.to_sigmoid(self) -> Sigmoid {
  proved require @is_finite()

  Sigmoid { slope: @slope, intercept: @intercept }
}

internal fn Sigmoid.line(self) -> Line { Line { slope: @slope, intercept: @intercept } }

// Returns the probability that a case with this score is positive. A NaN is refused, since passing
// it on would silently fail every comparison with a threshold.
pub fn Sigmoid.probability(self, score: F64) -> F64 fails ScoreIsNan {
  claim fails == score.is_nan()
  claim if succeeds { 0.0 <= result <= 1.0 }

  if score.is_nan() { fail ScoreIsNan {} }
  log_odds = @line().at(score)
  proof follows_slope(@line(), score, score)
  proof logistic_rises(log_odds, log_odds)
  logistic(log_odds)
}

pub type MoveError = old_rate_out_of_range | new_rate_out_of_range | out_of_precision

MoveError is Shown {
  fn text(self) -> Text {
    match self {
      :old_rate_out_of_range => "the old base rate isn't strictly between 0 and 1"
      :new_rate_out_of_range => "the new base rate isn't strictly between 0 and 1"
      :out_of_precision => "the intercept is too large for an F64 to hold the move to within 0.01"
    }
  }
}

// The most that rounding may cost a moved intercept.
const max_miss = 0.01

// Returns the mapping for a population whose share of positives is `new_rate`, where this one's is
// `old_rate`. That's only right if each class's scores are spread the same way in both.
pub fn Sigmoid.moved(self, old_rate: F64, new_rate: F64) -> Sigmoid fails MoveError {
  claim (fails :old_rate_out_of_range) == not 0.0 < old_rate < 1.0
  claim (fails :new_rate_out_of_range) == (0.0 < old_rate < 1.0 and not 0.0 < new_rate < 1.0)
  claim if 0.0 < old_rate < 1.0 and old_rate == new_rate { succeeds and identical(result, self) }
  claim if succeeds {
    identical(result.slope, @slope) and result.intercept.is_finite()
  }

  // The move is refused just when the sum, as it's rounded, is more than 0.01 off.
  spec wanted = (new_rate / (1.0 - new_rate)).ln() - (old_rate / (1.0 - old_rate)).ln()
  claim if 0.0 < old_rate < 1.0 and 0.0 < new_rate < 1.0 and old_rate != new_rate {
    succeeds == ((@intercept + wanted - @intercept - wanted).abs() <= 0.01)
      and if succeeds { identical(result.intercept, @intercept + wanted) }
  }

  if not 0.0 < old_rate < 1.0 { fail :old_rate_out_of_range }
  if not 0.0 < new_rate < 1.0 { fail :new_rate_out_of_range }
  if old_rate == new_rate { return self }  // Adding 0 would change an intercept of -0.

  shift = log_odds_of(new_rate) - log_odds_of(old_rate)
  intercept = @intercept + shift

  // Where rounding could matter, the two intercepts are so close that their difference is exact.
  if not (intercept - @intercept).is_near(shift, max_miss) { fail :out_of_precision }
  Sigmoid { slope: @slope, intercept }
}

fn log_odds_of(rate: F64) -> F64 { (rate / (1.0 - rate)).ln() }

// The rest of this file proves that `Line.at` is monotone.

pub proof fn follows_slope(line: Line, low: F64, high: F64) {
  require line.is_finite(), low <= high

  claim if line.slope > 0.0 { line.at(low) <= line.at(high) }
  claim if line.slope < 0.0 { line.at(low) >= line.at(high) }

  if line.slope == 0.0 { return }
  origin = line.even_odds()
  at_origin = line.slope.mul_add(origin, line.intercept)
  if at_origin.is_finite() {
    rise_follows_slope(line.slope, origin, low, high)
    a = rise(line.slope, origin, low)
    b = rise(line.slope, origin, high)
    prove identical(line.at(low), a + at_origin)
    prove identical(line.at(high), b + at_origin)
    if line.slope > 0.0 { sum_rises(a, b, at_origin) } else { sum_rises(b, a, at_origin) }
  } else {
    a = line.slope * low
    b = line.slope * high
    prove identical(line.at(low), a + line.intercept)
    prove identical(line.at(high), b + line.intercept)
    if line.slope > 0.0 { sum_rises(a, b, line.intercept) } else { sum_rises(b, a, line.intercept) }
  }
}

proof fn sum_rises(low: F64, high: F64, added: F64) {
  require low <= high, added.is_finite()

  claim low + added <= high + added
}

proof fn rise_follows_slope(slope: F64, from: F64, low: F64, high: F64) {
  require slope.is_finite(), from.is_finite(), low <= high

  claim if slope > 0.0 { rise(slope, from, low) <= rise(slope, from, high) }
  claim if slope < 0.0 { rise(slope, from, low) >= rise(slope, from, high) }

  a = low / 2.0 - from / 2.0
  b = high / 2.0 - from / 2.0
  prove a <= b
  prove if slope > 0.0 { slope * a <= slope * b }
  prove if slope < 0.0 { slope * a >= slope * b }
}
