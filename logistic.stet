// The logistic function, 1 / (1 + e^-x), in a form that's monotone even after rounding.
//
// The usual e^x / (1 + e^x) often swaps the order of two neighboring floats, and `exp` itself only
// promises to be close. So this form builds e^x from sums and products of numbers that aren't
// negative, which rounding keeps in order.

// e^x overflows past x = 710. Below that, 16 halvings leave a number so small that six terms of its
// series are enough.
const halvings = 16
const reduction = F64(1 << halvings)
const terms = 6

// Turns log-odds into a probability.
pub fn logistic(log_odds: F64) -> F64 {
  if log_odds < 0.0 { tail(-log_odds) } else { 1.0 - tail(log_odds) }
}

// Returns 1 / (1 + e^x), for an x that isn't negative.
fn tail(x: F64) -> F64 { 1.0 / (2.0 + exp_minus_one(x)) }

// Returns e^x - 1. Leaving out the 1 keeps the digits that it would round away while x is small.
fn exp_minus_one(x: F64) -> F64 {
  claim identical(result, doubled(series(x / reduction, 1), halvings))

  small = x / reduction
  var y = 0.0
  for k in reverse 1..terms + 1 {
    invariant identical(y, series(small, k))

    y = small / F64(k) * (1.0 + y)
  }

  for done in 0..halvings {
    invariant identical(y, doubled(series(small, 1), done))

    y *= 2.0 + y  // If y is e^x - 1, this makes it e^2x - 1.
  }

  y
}

// The rest of this file proves that `logistic` is monotone, one operation at a time.

pub proof fn logistic_rises(low: F64, high: F64) {
  require low <= high

  claim 0.0 <= logistic(low) <= logistic(high) <= 1.0

  if low >= 0.0 {
    tail_falls(low, high)
  } else if high < 0.0 {
    tail_falls(-high, -low)
  } else {
    tail_falls(-low, -low)
    tail_falls(high, high)
  }
}

proof fn tail_falls(low: F64, high: F64) {
  require 0.0 <= low <= high

  claim 0.0 <= tail(high) <= tail(low) <= 0.5

  series_rises(low / reduction, high / reduction, 1)
  doubled_rises(series(low / reduction, 1), series(high / reduction, 1), halvings)
  reciprocal_falls(exp_minus_one(low), exp_minus_one(high))
}

// The Taylor series of e^x - 1 by Horner's rule, from its term k on.
spec fn series(x: F64, k: Int) -> F64 {
  if k < 1 or k > terms { 0.0 } else { x / F64(k) * (1.0 + series(x, k + 1)) }
}

proof fn series_rises(low: F64, high: F64, k: Int) {
  require 0.0 <= low <= high, 1 <= k

  claim 0.0 <= series(low, k) <= series(high, k)

  if k <= terms {
    series_rises(low, high, k + 1)
    product_rises(low / F64(k), high / F64(k), 1.0 + series(low, k + 1), 1.0 + series(high, k + 1))
  }
}

// What y = e^x - 1 becomes when x is doubled that many times.
spec fn doubled(y: F64, times: Int) -> F64 {
  if times <= 0 { return y }
  before = doubled(y, times - 1)
  before * (2.0 + before)
}

proof fn doubled_rises(low: F64, high: F64, times: Int) {
  require 0.0 <= low <= high

  claim 0.0 <= doubled(low, times) <= doubled(high, times)

  if times > 0 {
    doubled_rises(low, high, times - 1)
    a = doubled(low, times - 1)
    b = doubled(high, times - 1)
    product_rises(a, b, 2.0 + a, 2.0 + b)
  }
}

proof fn product_rises(a: F64, b: F64, c: F64, d: F64) {
  require 0.0 <= a <= b, 1.0 <= c <= d
  require a > 0.0 or c.is_finite(), b > 0.0 or d.is_finite()  // 0 times infinity is NaN.

  claim 0.0 <= a * c <= b * d

  if b.is_finite() and d.is_finite() {
    prove a * c <= b * c
    prove b * c <= b * d
  }
}

proof fn reciprocal_falls(low: F64, high: F64) {
  require 0.0 <= low <= high

  claim 0.0 <= 1.0 / (2.0 + high) <= 1.0 / (2.0 + low) <= 0.5
}
