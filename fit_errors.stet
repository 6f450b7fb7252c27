// Why a plain or a weighted fit is refused.

// An index is that of the first such example.
pub type FitError =
  | score_not_finite(Size)
  | no_positives
  | no_negatives
  | out_of_steps
  | out_of_precision

FitError is Shown {
  fn text(self) -> Text {
    match self {
      :score_not_finite(index) => "the score at index {index} isn't finite"
      :no_positives => "there are no positive examples"
      :no_negatives => "there are no negative examples"
      :out_of_steps => "the fit needs more steps than max_steps allows"
      :out_of_precision =>
        "the scores are too close together for an F64 slope and intercept: shift or rescale them"
    }
  }
}

// An index is that of the first such example, counting those of weight 0.
pub type WeightedFitError =
  | negative_weight(Size)
  | score_not_finite(Size)
  | total_too_large
  | no_positives
  | no_negatives
  | out_of_steps
  | out_of_precision

WeightedFitError is Shown {
  fn text(self) -> Text {
    match self {
      :negative_weight(index) => "the weight at index {index} is negative"
      :score_not_finite(index) => FitError.score_not_finite(index).text()
      :total_too_large => "the weights add up to more than 10^12"
      :no_positives => "no positive example has a weight above 0"
      :no_negatives => "no negative example has a weight above 0"
      :out_of_steps => FitError.out_of_steps.text()
      :out_of_precision => FitError.out_of_precision.text()
    }
  }
}
