import ./calibration
import ./plain_search
import ./tests/sets { examples_of }

test "a number goes to the nearest decimal" {
  sign = each(1.0, -1.0)
  expect rounded(sign * 0.693147, 4) == sign * 0.6931
  expect rounded(sign * 0.693147, 1) == sign * 0.7
  expect rounded(sign * 9.9996, 3) == sign * 10.0
  expect rounded(sign * 0.1234567890126, 12) == sign * 0.123456789013
}

test "a tie goes away from zero" {
  sign = each(1.0, -1.0)
  expect rounded(sign * 0.5, 0) == sign and rounded(sign * 2.5, 0) == sign * 3.0
  expect rounded(sign * 0.125, 2) == sign * 0.13
  expect rounded(sign / 8192.0, 12) == sign * 0.000122070313
  expect rounded(sign * 4503599627370494.5, 0) == sign * 4503599627370495.0
}

test "a number that's just short of a tie isn't taken for one" {
  sign = each(1.0, -1.0)
  expect rounded(sign * 2.675, 2) == sign * 2.67
  expect rounded(sign * 0.49999999999999994, 0) == 0.0
}

test "a number that rounds to zero is 0, and never -0" {
  expect rounded(each(-0.0, 0.0, -5e-324, -4e-13, 4e-13), each(0, 4, 12)).bits() == 0
}

test "a number whose neighbors are further apart than the last place stays as it is" {
  value = each(1.0, -1.0) * each(79545826781.28123, 1e21, 1.2345678901234567e300, F64.max_value())
  expect rounded(value, 12) == value
}

// A whole number over a power of two is exact as an F64, and can be rounded in integers. Small
// powers give ties.
type Numerator = Int where -(1 << 53) <= it <= 1 << 53
type Halvings = Int where 0 <= it <= 70

test "rounding agrees with exact arithmetic" (top: Numerator, halvings: Halvings, places: Places) {
  bottom = i128(1) << halvings
  digits = (i128(top.abs()) * i128(Int(10).pow(places)) * 2 + bottom) / (bottom * 2)
  sign = if top < 0 and digits > 0 { "-" } else { "" }
  expected = "{sign}{digits}e-{places}".to_float() else panic("that's a number")
  expect rounded(F64(top).ldexp(-halvings), places).bits() == expected.bits()
}

fn survives_text(value: F64, places: Places) -> Bool {
  held = rounded(value, places)
  held.to_fixed(places).to_float()?.bits() == held.bits()
}

test "any rounded number is read back from its text" (value: F64, places: Places) {
  if value.is_finite() { expect survives_text(value, places) }
}

// F64s are unevenly spaced around a power of two, and at some of these, about one place apart.
test "a rounded number next to a power of two is read back from its text" {
  for exponent in -42..=54 {
    power = F64(1).ldexp(exponent)
    for value in [power.nextafter(0.0), power, power.nextafter(F64.infinity())] {
      for places in 0..=12 {
        expect survives_text(value, places) and survives_text(-value, places)
      }
    }
  }
}

// The best slope is about 0.3, which is over a standard error from 0.
test "a far score doesn't hide that rounding has lost the slope" {
  negatives = List.filled(19, -1.0) + List.filled(8, 1.0)
  examples = examples_of(negatives, List.filled(2003, -1.0) + List.filled(2003, 1.0) + [1e4])
  usual = calibration.fit(examples)
  flat = rounded_line(usual.mapping.line(), 0)
  expect usual.mapping.slope > 0.25 and flat.slope == 0.0
  expect plain_search.is_best(examples, usual.targets, flat)  // Newton's estimate is fooled.
  expect calibration.fit_rounded(examples, 0) fails :too_few_places
}
