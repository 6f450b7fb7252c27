// Checks the weights of a set whose examples each stand for many cases, and counts its classes.
import ./targets { ClassCounts }

// The weight is the number of held-out cases that have this score and this label.
pub data WeightedExample { score: F64, is_positive: Bool, weight: Int }

const max_total = 1_000_000_000_000

// An index is that of the first such example, counting those of weight 0.
pub type WeightedFitError =
  | negative_weight(Size)
  | score_not_finite(Size)
  | total_too_large
  | no_positives
  | no_negatives
  | out_of_steps
  | out_of_precision

WeightedFitError is Shown {
  fn text(self) -> Text {
    match self {
      :negative_weight(index) => "the weight at index {index} is negative"
      :score_not_finite(index) => "the score at index {index} isn't finite"
      :total_too_large => "the weights add up to more than 10^12"
      :no_positives => "no positive example has a weight above 0"
      :no_negatives => "no negative example has a weight above 0"
      :out_of_steps => "the fit needs more steps than max_steps allows"
      :out_of_precision =>
        "the scores are too close together for an F64 slope and intercept: shift or rescale them"
    }
  }
}

pub fn count_cases(examples: [WeightedExample]) -> ClassCounts fails WeightedFitError {
  if examples.find_where(e => e.weight < 0) is some(index) { fail :negative_weight(index) }
  if examples.find_where(e => e.weight > 0 and not e.score.is_finite()) is some(index) {
    fail :score_not_finite(index)
  }

  var positives = 0, negatives = 0
  for example in examples {
    // This subtracts, since adding a huge weight would overflow.
    if example.weight > max_total - positives - negatives { fail :total_too_large }
    if example.is_positive { positives += example.weight } else { negatives += example.weight }
  }

  if positives == 0 { fail :no_positives }
  if negatives == 0 { fail :no_negatives }
  ClassCounts { positives, negatives }
}
