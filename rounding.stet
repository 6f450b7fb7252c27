// Rounds a fit's parameters to a number of decimal places, and judges whether it's still the best
// one.
import ./fit_result { Fit }
import ./newton { max_loss_added }
import ./sigmoid { Line }

pub type Places = Int where 0 <= it <= 12

pub type PlacesError = places_out_of_range | too_few_places

PlacesError is Shown {
  fn text(self) -> Text {
    match self {
      :places_out_of_range => "the number of places isn't from 0 to 12"
      :too_few_places =>
        "that's too few places to hold the best fit: ask for more, or shift or rescale the scores"
    }
  }
}

// Returns the fit with its mapping rounded, unless that takes it too far from the best one. The two
// functions judge a line on the set that was fitted, in the arithmetic of that kind of fit.
pub fn rounded_fit(
  usual: Fit,
  places: Places,
  is_best: fn(Line) -> Bool,
  mean_loss: fn(Line) -> F64,
) -> Fit fails PlacesError {
  line = rounded_line(usual.mapping.line(), places)
  if not is_best(line) { fail :too_few_places }

  // Newton's estimate isn't enough here: if the slope rounds to 0, one far score's curvature can
  // hide all that was lost.
  loss = mean_loss(line)
  added = (loss - usual.loss) * F64(usual.counts.positives + usual.counts.negatives)
  if not added <= max_loss_added { fail :too_few_places }
  Fit { ..usual, mapping: line.to_sigmoid(), loss }
}

pub fn rounded_line(line: Line, places: Places) -> Line {
  Line { slope: rounded(line.slope, places), intercept: rounded(line.intercept, places) }
}

// Returns the F64 that's nearest to the nearest decimal, with a tie going away from zero. It goes
// through text because that's exact. `round_to` rounds a product first, which can make a false tie,
// change a large number's last digit or overflow.
fn rounded(value: F64, places: Places) -> F64 {
  claim result.is_finite() and not identical(result, -0.0)

  nearest = value.to_fixed(places).to_float() else panic("a finite number's text can be read")
  if nearest == 0.0 { 0.0 } else { nearest }  // This turns -0 into 0.
}
