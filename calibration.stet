// Turns a classifier's raw scores into probabilities, by fitting a sigmoid to held-out examples
// (Platt scaling).
//
//     fit = calibration.fit(examples)
//     probability = fit.mapping.probability(score)

pub module

must only panic explicitly

import ./fit_errors
import ./fit_result { fit_from }
import ./plain_loss
import ./plain_search
import ./plain_set
import ./rounding { Places, rounded_fit, rounded_line }
import ./sigmoid
import ./targets
import ./weighted_loss
import ./weighted_search
import ./weighted_set { CheckedSet, cases_with, is_verdict }

pub type Example = plain_set.Example
pub type WeightedExample = weighted_set.WeightedExample
pub type Fit = fit_result.Fit
pub type Count = targets.Count
pub type ClassCounts = targets.ClassCounts
pub type Fraction = targets.Fraction
pub type Targets = targets.Targets
pub type Sigmoid = sigmoid.Sigmoid
pub type FitError = fit_errors.FitError
pub type WeightedFitError = fit_errors.WeightedFitError
pub type ParameterNotFinite = sigmoid.ParameterNotFinite
pub type ScoreIsNan = sigmoid.ScoreIsNan
pub type MoveError = sigmoid.MoveError
pub type PlacesError = rounding.PlacesError

// Finds the sigmoid with the lowest log-loss on these examples. Most fits take under 10 steps.
pub fn fit(examples: [Example], max_steps: Size = 100) -> Fit fails FitError {
  spec positives = examples.count(e => e.is_positive)
  spec negatives = examples.count(e => not e.is_positive)
  spec all_finite = examples.all(e => e.score.is_finite())

  claim terminates
  claim (fails :score_not_finite(_)) == not all_finite
  claim if fails :score_not_finite(index) {
    index < examples.size
      and not examples[index].score.is_finite()
      and examples[..index].all(e => e.score.is_finite())
  }

  claim (fails :no_positives) == (all_finite and positives == 0)
  claim (fails :no_negatives) == (all_finite and positives > 0 and negatives == 0)

  claim if succeeds {
    result.counts.positives == positives
      and result.counts.negatives == negatives
      and result.counts.positives + result.counts.negatives == examples.size
      and result.targets == result.counts.targets()
  }

  claim if succeeds {
    result.steps <= max_steps
      and result.losses.size == result.steps + 1
      and every i in 1..result.losses.size { result.losses[i] < result.losses[i - 1] }
  }

  claim if succeeds {
    identical(result.loss, result.losses[result.steps])
      and identical(
        result.loss,
        plain_loss.mean_loss(examples, result.targets, result.mapping.line()),
      )
  }

  claim if succeeds {
    plain_search.is_near_minimum(examples, result.targets, result.mapping.line())
  }

  // The search gets all of the steps that the caller allows, and its reason for stopping is kept.
  claim before plain_search.minimize(max_steps: limit) { limit == max_steps }
  claim if fails :out_of_precision { plain_search.minimize failed :out_of_precision }
  claim if fails :out_of_steps { plain_search.minimize failed :out_of_steps }

  counts = plain_set.check(examples)
  start = plain_search.best_flat_line(counts)
  path = plain_search.minimize(examples, counts.targets(), start, max_steps) catch e {
    fail match e {
      :out_of_steps => FitError.out_of_steps
      :out_of_precision => FitError.out_of_precision
    }
  }

  fit_from(path, counts)
}

// Finds what `fit` would for the set written out in full, with each example repeated as many times
// as its weight. The weights may add up to 10^12. A step's time goes by the number of examples, but
// a heavier set can need more steps. Those too small for the mean loss to show are uncounted, and
// the fit is refused as soon as it has counted more than `max_steps`.
pub fn fit_weighted(examples: [WeightedExample], max_steps: Size = 100) -> Fit
    fails WeightedFitError {
  spec kept = examples.filter(e => e.weight > 0)

  claim terminates
  claim if fails refusal { is_verdict(examples, refusal) }
  claim if succeeds {
    is_verdict(examples, none)
      and result.counts.positives == cases_with(examples, true)
      and result.counts.negatives == cases_with(examples, false)
      and result.targets == result.counts.targets()
  }

  claim if succeeds {
    result.steps <= max_steps
      and result.losses.size == result.steps + 1
      and every i in 1..result.losses.size { result.losses[i] < result.losses[i - 1] }
  }

  claim if succeeds {
    identical(result.loss, result.losses[result.steps])
      and identical(
        result.loss,
        weighted_loss.mean_loss(kept, result.targets, result.mapping.line()),
      )
  }

  claim if succeeds {
    weighted_search.is_near_minimum(kept, result.targets, result.mapping.line())
  }

  // The search gets all of the steps that the caller allows, and its reason for stopping is kept.
  claim before weighted_search.minimize(max_steps: limit) { limit == max_steps }
  claim if fails :out_of_precision { weighted_search.minimize failed :out_of_precision }
  claim if fails :out_of_steps { weighted_search.minimize failed :out_of_steps }

  fit_checked(weighted_set.check(examples), max_steps)
}

// Both weighted fits start here, so that a rounded one checks and filters its set only once.
fn fit_checked(set: CheckedSet, max_steps: Size) -> Fit fails WeightedFitError {
  CheckedSet { counts, kept } = set
  start = weighted_search.best_flat_line(counts)
  path = weighted_search.minimize(kept, counts.targets(), start, max_steps) catch e {
    fail match e {
      :out_of_steps => WeightedFitError.out_of_steps
      :out_of_precision => WeightedFitError.out_of_precision
    }
  }

  fit_from(path, counts)
}

// Returns what `fit` does, with the slope and the intercept rounded to 0 to 12 decimal places. It
// fails if that leaves a mapping that's no longer the best one.
pub fn fit_rounded(examples: [Example], places: Int, max_steps: Size = 100) -> Fit
    fails PlacesError | FitError {
  claim terminates
  claim (fails :places_out_of_range) == not 0 <= places <= 12
  claim if 0 <= places <= 12 and fit(examples, max_steps) fails refusal {
    fails FitError(same) and same == refusal
  }

  claim if 0 <= places <= 12 and fit(examples, max_steps) returns usual {
    line = rounded_line(usual.mapping.line(), places)
    loss = plain_loss.mean_loss(examples, usual.targets, line)
    if plain_search.is_near_minimum(examples, usual.targets, line) and is_as_good(loss, usual) {
      succeeds and identical(result, Fit { ..usual, mapping: line.to_sigmoid(), loss })
    } else {
      fails :too_few_places
    }
  }

  claim if succeeds {
    identical(result.loss, plain_loss.mean_loss(examples, result.targets, result.mapping.line()))
      and plain_search.is_near_minimum(examples, result.targets, result.mapping.line())
  }

  wanted = Places.of(places) else fail PlacesError.places_out_of_range
  usual = fit(examples, max_steps)
  rounded_fit(
    usual,
    wanted,
    is_best: line => plain_search.is_best(examples, usual.targets, line),
    mean_loss: line => plain_loss.mean_loss(examples, usual.targets, line),
  )
}

// Returns what `fit_weighted` does, rounded as by `fit_rounded`.
pub fn fit_weighted_rounded(examples: [WeightedExample], places: Int, max_steps: Size = 100) -> Fit
    fails PlacesError | WeightedFitError {
  spec kept = examples.filter(e => e.weight > 0)

  claim terminates
  claim (fails :places_out_of_range) == not 0 <= places <= 12
  claim if 0 <= places <= 12 and fit_weighted(examples, max_steps) fails refusal {
    fails WeightedFitError(same) and same == refusal
  }

  claim if 0 <= places <= 12 and fit_weighted(examples, max_steps) returns usual {
    line = rounded_line(usual.mapping.line(), places)
    loss = weighted_loss.mean_loss(kept, usual.targets, line)
    if weighted_search.is_near_minimum(kept, usual.targets, line) and is_as_good(loss, usual) {
      succeeds and identical(result, Fit { ..usual, mapping: line.to_sigmoid(), loss })
    } else {
      fails :too_few_places
    }
  }

  claim if succeeds {
    identical(result.loss, weighted_loss.mean_loss(kept, result.targets, result.mapping.line()))
      and weighted_search.is_near_minimum(kept, result.targets, result.mapping.line())
  }

  wanted = Places.of(places) else fail PlacesError.places_out_of_range
  set = weighted_set.check(examples)
  usual = fit_checked(set, max_steps)
  rounded_fit(
    usual,
    wanted,
    is_best: line => weighted_search.is_best(set.kept, usual.targets, line),
    mean_loss: line => weighted_loss.mean_loss(set.kept, usual.targets, line),
  )
}

// This mean loss is within a tenth of a standard error's worth of the usual fit's. The numbers are
// written out, so that a change to the code's constants doesn't change the rule with them.
spec fn is_as_good(loss: F64, usual: Fit) -> Bool {
  (loss - usual.loss) * F64(usual.counts.positives + usual.counts.negatives) <= 0.1 * 0.1 / 2.0
}
