// Rounds a fit's parameters to a number of decimal places.
import ./sigmoid { Line }

pub type Places = Int where 0 <= it <= 12

pub type PlacesError = places_out_of_range | too_few_places

PlacesError is Shown {
  fn text(self) -> Text {
    match self {
      :places_out_of_range => "the number of places isn't from 0 to 12"
      :too_few_places =>
        "that's too few places to hold the best fit: ask for more, or shift or rescale the scores"
    }
  }
}

pub fn rounded_line(line: Line, places: Places) -> Line {
  Line { slope: rounded(line.slope, places), intercept: rounded(line.intercept, places) }
}

// Returns the F64 that's nearest to the nearest decimal, with a tie going away from zero. It goes
// through text because that's exact. `round_to` rounds a product first, which can make a false tie,
// change a large number's last digit or overflow.
fn rounded(value: F64, places: Places) -> F64 {
  claim result.is_finite() and not identical(result, -0.0)

  nearest = value.to_fixed(places).to_float() else panic("a finite number's text can be read")
  if nearest == 0.0 { 0.0 } else { nearest }  // This turns -0 into 0.
}
