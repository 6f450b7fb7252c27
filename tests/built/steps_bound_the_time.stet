// Times weighted fits of large sets. Each time is compared with another, and not with a
// number of seconds, so that a slow machine passes too.
import calibration { Fit, WeightedExample, WeightedFitError, fit_weighted, fit_weighted_rounded }
import random
import ../sets { billion, no, valley, weighted, yes }

// Splits each example into 500,000 of equal weight.
fn split(examples: [WeightedExample]) -> List<WeightedExample> {
  examples.flat_map(e => List.filled(500_000, WeightedExample { ..e, weight: e.weight / 500_000 }))
}

fn large_valley(light: Int) -> List<WeightedExample> {
  examples = valley(light)
  split(examples.filter(e => not e.is_positive)) + examples.filter(e => e.is_positive)
}

fn valley_is_as_quick_as_its_neighbor() -> Bool {
  start = Clock.monotonic()
  _ = fit_weighted(large_valley(129))
  middle = Clock.monotonic()
  mapping = fit_weighted(large_valley(130)).mapping
  (neighbor, taken) = (middle - start, Clock.monotonic() - middle)

  Log.line("the valley took {taken} and its neighbor {neighbor}")
  Log.line("its slope is {mapping.slope} and its intercept {mapping.intercept}")
  taken < neighbor * 3
    and (mapping.slope / 0.00068970441).is_near(1.0, 1e-6)
    and (mapping.intercept / -23.4301517).is_near(1.0, 1e-6)
}

fn separated() -> List<WeightedExample> {
  split(weighted([(-1.0, no, 500 * billion), (1.0, yes, 500 * billion)]))
}

fn no_steps_are_refused_quickly() -> Bool {
  examples = separated()
  start = Clock.monotonic()
  mapping = fit_weighted(examples).mapping
  middle = Clock.monotonic()
  limited: Fit? = fit_weighted(examples, max_steps: 0) catch :out_of_steps { none }
  (whole, taken) = (middle - start, Clock.monotonic() - middle)

  Log.line("the separated set took {whole}, or {taken} with a limit of 0 steps")
  Log.line("its slope is {mapping.slope} and its intercept {mapping.intercept}")
  limited is none
    and taken < whole / 4
    and (mapping.slope / 26.937874).is_near(1.0, 1e-6)
    and mapping.intercept.is_near(0.0, 1e-6)
}

// The classes are `gap` standard deviations apart.
fn drawn(gap: F64, max_weight: Int) -> List<WeightedExample> {
  var rng = random.new(max_weight)
  List.filled_by(20_000, _ => {
    is_positive = rng.chance(0.2)
    score = rng.normal() + if is_positive { gap } else { 0.0 }
    WeightedExample { score, is_positive, weight: rng.between(1, max_weight) }
  })
}

// Returns the shortest of five runs, since other work on the machine can only add to a time.
fn time_to_answer(examples: [WeightedExample], is_rounded: Bool, max_steps: Size) -> Duration {
  var shortest = 1h
  for _ in 0..5 {
    start = Clock.monotonic()
    _: Fit? = if is_rounded {
      fit_weighted_rounded(examples, 12, max_steps) catch WeightedFitError.out_of_steps { none }
    } else {
      fit_weighted(examples, max_steps) catch :out_of_steps { none }
    }

    shortest = min(shortest, Clock.monotonic() - start)
  }

  shortest
}

// A refusal may cost the steps that were allowed, one more, and about one to start. This allows
// three times that, since steps differ and times are noisy.
fn the_limit_bounds_the_wait(examples: [WeightedExample], is_rounded: Bool) -> Bool {
  one_step = time_to_answer(examples, is_rounded, 100) / fit_weighted(examples).steps
  for limit in [0, 1, 2, 5] {
    taken = time_to_answer(examples, is_rounded, limit)
    if taken > one_step * 3 * (limit + 2) {
      Log.line("a limit of {limit} steps took {taken}, where one step takes {one_step}")
      return false
    }
  }

  true
}

fn main() -> u8 {
  var passed: List<Bool> = [valley_is_as_quick_as_its_neighbor(), no_steps_are_refused_quickly()]
  for (gap, max_weight) in [(5.0, 10), (7.0, 1000), (20.0, 1), (20.0, 50_000_000)] {
    for is_rounded in [false, true] {
      passed.push(the_limit_bounds_the_wait(drawn(gap, max_weight), is_rounded))
    }
  }

  if passed.has(false) { 1 } else { 0 }
}
