// Checks a weighted set, in which each example stands for many cases, and counts its classes.
import ./fit_errors { WeightedFitError }
import ./targets { ClassCounts }

// The weight is the number of held-out cases that have this score and this label.
pub data WeightedExample { score: F64, is_positive: Bool, weight: Int }

const max_total = 1_000_000_000_000

// The number of cases that have this label.
pub spec fn cases_with(examples: [WeightedExample], label: Bool) -> Int {
  examples.sum(e => if e.is_positive == label { e.weight } else { 0 })
}

// Whether a fit may end this way: with the first refusal that applies to the set, or, if none does,
// with whatever the search finds. The limit is written out, so that a change to the code's constant
// doesn't change the rule with it.
pub spec fn is_verdict(examples: [WeightedExample], refusal: WeightedFitError?) -> Bool {
  (positives, negatives) = (cases_with(examples, true), cases_with(examples, false))
  if not examples.all(e => e.weight >= 0) {
    refusal is some(:negative_weight(index))
      and index < examples.size
      and examples[index].weight < 0
      and examples[..index].all(e => e.weight >= 0)
  } else if not examples.all(e => e.weight == 0 or e.score.is_finite()) {
    refusal is some(:score_not_finite(index))
      and index < examples.size
      and examples[index].weight > 0
      and not examples[index].score.is_finite()
      and examples[..index].all(e => e.weight == 0 or e.score.is_finite())
  } else if positives + negatives > 1_000_000_000_000 {
    refusal is some(:total_too_large)
  } else if positives == 0 {
    refusal is some(:no_positives)
  } else if negatives == 0 {
    refusal is some(:no_negatives)
  } else {
    refusal is none or refusal is some(:out_of_steps | :out_of_precision)
  }
}

// `kept` leaves out the examples of weight 0, whose scores may be anything.
pub data CheckedSet { counts: ClassCounts, kept: List<WeightedExample> }

// Refuses a set that can't be fitted, and otherwise returns its counts and the examples to fit.
pub fn check(examples: [WeightedExample]) -> CheckedSet fails WeightedFitError {
  claim if fails refusal {
    is_verdict(examples, refusal) and refusal is not (:out_of_steps | :out_of_precision)
  }

  claim if succeeds {
    is_verdict(examples, none)
      and result.counts.positives == cases_with(examples, true)
      and result.counts.negatives == cases_with(examples, false)
      and identical(result.kept, examples.filter(e => e.weight > 0))
  }

  if examples.find_where(e => e.weight < 0) is some(index) { fail :negative_weight(index) }
  if examples.find_where(e => e.weight > 0 and not e.score.is_finite()) is some(index) {
    fail :score_not_finite(index)
  }

  var positives = 0, negatives = 0
  for i, example in examples {
    invariant positives == cases_with(examples[..i], true)
    invariant negatives == cases_with(examples[..i], false)
    invariant 0 <= positives and 0 <= negatives and positives + negatives <= max_total

    // This subtracts, since adding a huge weight would overflow.
    if example.weight > max_total - positives - negatives { fail :total_too_large }
    if example.is_positive { positives += example.weight } else { negatives += example.weight }
  }

  if positives == 0 { fail :no_positives }
  if negatives == 0 { fail :no_negatives }
  CheckedSet {
    counts: ClassCounts { positives, negatives },
    kept: examples.filter(e => e.weight > 0),
  }
}
