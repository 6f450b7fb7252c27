// Searches for the weighted sets that take the most steps. They're too rare to draw at random, so
// this changes a set a little at a time, and keeps each change that slows its fit down.
import calibration { Fit, WeightedExample, fit_weighted }
import random

// This is well under the default limit, since a longer search would find slower sets.
const max_steps = 60

// Returns a number that's spread evenly over the powers of ten from `low` to `high`.
fn magnitude(edit rng: random.Rng, low: F64, high: F64) -> F64 {
  F64(10).pow(low + (high - low) * rng.float())
}

fn example(score: F64, is_positive: Bool, weight: F64) -> WeightedExample {
  WeightedExample { score, is_positive, weight: weight.round().to_int_clamped(1, 1 << 40) }
}

// Light and heavy examples, each further out than the last.
fn any_set(edit rng: random.Rng, is_separated: Bool) -> List<WeightedExample> {
  size = rng.between(3, 8)
  negatives = rng.between(1, size - 1)
  var examples = List<WeightedExample>(), score = 0.0
  for i in 0..size {
    is_positive = if is_separated { i >= negatives } else { i % 2 == 0 }
    examples.push(example(score, is_positive, magnitude(edit rng, 0.0, 11.0)))
    score = max(score, 1.0) * magnitude(edit rng, 0.0, 4.0)
  }

  examples
}

// A light example between two heavy classes gives the loss a narrow valley.
fn valley(edit rng: random.Rng) -> List<WeightedExample> {
  [
    example(0.0, false, magnitude(edit rng, 11.0, 11.7)),
    example(magnitude(edit rng, 0.5, 1.5), false, magnitude(edit rng, 11.0, 11.6)),
    example(magnitude(edit rng, 4.0, 5.0), true, magnitude(edit rng, 1.5, 2.5)),
    example(magnitude(edit rng, 6.0, 7.0), true, magnitude(edit rng, 6.0, 7.0)),
  ]
}

fn nudged(edit rng: random.Rng, examples: [WeightedExample]) -> List<WeightedExample> {
  reach = magnitude(edit rng, -4.0, 0.0)
  examples.map(
    e => example(
      e.score * magnitude(edit rng, -reach, reach),
      e.is_positive,
      F64(e.weight) * magnitude(edit rng, -reach, reach),
    )
  )
}

// Roughly counts the steps that got nowhere. Unlike a whole number, it tells the search which small
// changes to keep.
fn slowness(fit: Fit) -> F64 {
  var total = 0.0
  for i in 1..fit.losses.size {
    total += ((fit.losses[i] - fit.loss) / (fit.losses[i - 1] - fit.loss)).powi(4)
  }

  total
}

// Returns a set that's refused, if the search from this seed finds one.
fn refused_set(seed: Int) -> List<WeightedExample>? {
  var rng = random.new(seed), most = 0.0
  var slowest = if seed % 3 == 0 { valley(edit rng) } else { any_set(edit rng, seed % 3 == 1) }
  for _ in 0..2000 {
    examples = nudged(edit rng, slowest)
    if examples.sum(e => e.weight) > 1_000_000_000_000 { continue }
    fit = fit_weighted(examples, max_steps) catch _ { return examples }
    if slowness(fit) > most {
      most = slowness(fit)
      slowest = examples
    }
  }

  none
}

fn main() -> u8 {
  refused = List.filled_by(60, refused_set).filter_map(found => found)
  for examples in refused {
    Log.line("this isn't fitted in {max_steps} steps: {examples}")
  }

  if refused.is_empty() { 0 } else { 1 }
}
