// The two parameters, and the mapping from scores to probabilities that they define.
import ./logistic { logistic, logistic_rises }

// A score's log-odds are slope * score + intercept. This is also the type of a change to the two.
pub data Line { slope: F64, intercept: F64 }
pub Line is vector

pub fn Line.is_finite(self) -> Bool { @slope.is_finite() and @intercept.is_finite() }

pub fn Line.at(self, score: F64) -> F64 {
  // A flat line ignores even an infinite score, where the product would be NaN.
  if @slope == 0.0 { @intercept } else { @slope * score + @intercept }
}

// Maps a score to the probability 1 / (1 + e^-(slope * score + intercept)).
pub type Sigmoid { pub readonly slope: F64, pub readonly intercept: F64 }
  claim @slope.is_finite() and @intercept.is_finite()

pub data ParameterNotFinite {}

ParameterNotFinite is Shown {
  fn text(self) -> Text { "the slope and the intercept must be finite" }
}

pub data ScoreIsNan {}

ScoreIsNan is Shown {
  fn text(self) -> Text { "the score is NaN, so it has no probability" }
}

// Rebuilds a mapping from the parameters of an earlier fit.
pub fn Sigmoid.new(slope: F64, intercept: F64) -> Sigmoid fails ParameterNotFinite {
  claim succeeds == (slope.is_finite() and intercept.is_finite())
  claim if succeeds { identical(result.line(), Line { slope, intercept }) }

  if not slope.is_finite() or not intercept.is_finite() { fail ParameterNotFinite {} }
  Sigmoid { slope, intercept }
}

internal fn Line.to_sigmoid(self) -> Sigmoid {
  proved require @is_finite()

  Sigmoid { slope: @slope, intercept: @intercept }
}

internal fn Sigmoid.line(self) -> Line { Line { slope: @slope, intercept: @intercept } }

// Returns the probability that a case with this score is positive. A NaN is refused, since passing
// it on would silently fail every comparison with a threshold.
pub fn Sigmoid.probability(self, score: F64) -> F64 fails ScoreIsNan {
  claim fails == score.is_nan()
  claim if succeeds { 0.0 <= result <= 1.0 }

  if score.is_nan() { fail ScoreIsNan {} }
  log_odds = @line().at(score)
  proof logistic_rises(log_odds, log_odds)
  logistic(log_odds)
}
