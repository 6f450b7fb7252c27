// Checks a plain set, in which each example is one case, and counts its classes.
import ./fit_errors { FitError }
import ./targets { ClassCounts }

// A classifier's raw score for one held-out case, and that case's true label.
pub data Example { score: F64, is_positive: Bool }

// Refuses a set that can't be fitted, and otherwise returns its counts.
pub fn check(examples: [Example]) -> ClassCounts fails FitError {
  claim succeeds
    == (examples.all(e => e.score.is_finite())
      and examples.any(e => e.is_positive)
      and examples.any(e => not e.is_positive))

  claim if succeeds {
    result.positives == examples.count(e => e.is_positive)
      and result.negatives == examples.count(e => not e.is_positive)
      and result.positives + result.negatives == examples.size
  }

  if examples.find_where(e => not e.score.is_finite()) is some(index) {
    fail :score_not_finite(index)
  }

  positives = examples.count(e => e.is_positive)
  if positives == 0 { fail :no_positives }
  if positives == examples.size { fail :no_negatives }
  ClassCounts { positives, negatives: examples.size - positives }
}
