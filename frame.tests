test "a line in a frame converts to the same line over raw scores" {
  frame = Frame { origin: 10.0, unit: 4.0 }
  expect frame.to_raw(Line { slope: 2.0, intercept: 1.0 }) == Line { slope: 0.5, intercept: -4.0 }
}

test "the range of scores needn't include 0" {
  (low, high) = each((2.0, 3.0), (-3.0, -2.0))
  var scores = empty_range
  for score in [high, low] { scores.include(score) }
  expect scores == ScoreRange { low, high }
}

test "the unit is a finite power of two, even if the spread is 0 or overflows" {
  expect ScoreRange { low: 2.0, high: 12.0 }.unit() == 8.0
  expect ScoreRange { low: 7.0, high: 7.0 }.unit() == 1.0
  expect ScoreRange { low: -F64.max_value(), high: F64.max_value() }.unit() == F64(1).ldexp(1023)
}
