// Checks, through the public interface alone, that a plain fit is the best one.
import calibration { Example, fit }
import random
import ./helpers { expect_best, textbook_loss }
import ./sets { examples_of, overlapping }
import ./solver { distance_from_best }

fn rescored(examples: [Example], change: fn(F64) -> F64) -> List<Example> {
  examples.map(example => Example { ..example, score: change(example.score) })
}

fn expect_fit(examples: [Example], slope: F64, intercept: F64, loss: F64) {
  found = fit(examples)
  expect found.mapping.slope.is_near(slope, 1e-7)
  expect found.mapping.intercept.is_near(intercept, 1e-7)
  expect found.loss.is_near(loss, 1e-14)
  expect 1 <= found.steps <= 8
}

test "it agrees with mpmath's root finder, working to 50 digits" {
  expect_fit(overlapping(), 0.7666725655646582, -0.3383607642128277, 0.5967279056296529)
  separated = examples_of([0.02, 0.05, 0.1, 0.11, 0.2, 0.31, 0.35], [0.8, 0.97])
  expect_fit(separated, 4.134946229195629, -2.7352241537074504, 0.40966946690910033)
  surrounded = examples_of([3.0], [-4.0, 1.5])
  expect_fit(surrounded, -0.19940064066508797, 0.5337226291841091, 0.6304967551305577)
}

test "any set with both classes gets its best fit" (
  negative: i32,
  positive: i32,
  others: List<(i32, Bool)>,
) {
  examples = examples_of([F64(negative) / 10.0], [F64(positive) / 10.0])
    + others.map(((score, is_positive)) => Example { score: F64(score) / 10.0, is_positive })

  expect_best_or_true_refusal(examples)

  // A large intercept rounds the log-odds, and the loss can then no longer show a miss of 1e-7.
  found = fit(examples)
  if found.mapping.intercept.abs() <= 100.0 { expect_best(examples, found) }
}

test "a fit may stop where rounded log-odds hide the last of the gain" {
  examples = examples_of([121613418.1, 121613418.0], [121613418.2, 121613418.0])
  expect distance_from_best(examples, fit(examples).mapping) <= 1e-5
}

test "it recovers the sigmoid that drew the labels" {
  var rng = random.new(7), examples = List<Example>()
  for _ in 0..20_000 {
    score = rng.float() * 8.0 - 4.0
    examples.push(Example {
      score,
      is_positive: rng.float() < 1.0 / (1.0 + (2.0 - 1.5 * score).exp()),
    })
  }

  found = fit(examples)
  expect_best(examples, found)
  expect found.mapping.slope.is_near(1.5, 0.08) and found.mapping.intercept.is_near(-2.0, 0.12)
}

test "the scores' unit doesn't matter" {
  unit = each(1e-307, 1e-150, 1e-9, -1.0, 1e9, 1e150, 7e307)
  original = fit(overlapping())
  scaled = fit(rescored(overlapping(), score => score * unit))
  expect (scaled.mapping.slope * unit).is_near(original.mapping.slope, 1e-7)
  expect scaled.mapping.intercept.is_near(original.mapping.intercept, 1e-7)
}

test "an offset matters only as far as it rounds the scores" {
  offset = each(1e3, -1e6, 1e9, 1e12)
  original = fit(overlapping())
  shifted = fit(rescored(overlapping(), score => score + offset))
  for score in [-2.0, 0.0, 2.0] {
    expected = original.mapping.probability(score)
    expect shifted.mapping.probability(score + offset)
      .is_near(expected, (offset.abs() * F64.epsilon()).sqrt())
  }
}

test "scores that no F64 slope and intercept can tell apart are refused" {
  // The first needs a slope past the largest F64. The second needs an intercept that's finer than
  // F64s of its size are.
  (low, high) = each((0.0, 5e-324), (1.0 - F64.epsilon(), 1.0 - F64.epsilon() / 2.0))
  expect fit(examples_of(List.filled(50, low), List.filled(50, high))) fails :out_of_precision
}

// Whether the scores are so close together that an F64 slope and intercept may not hold their fit.
fn is_cramped(examples: [Example]) -> Bool {
  scores = examples.map(example => example.score).sorted_by(score => score)
  spread = scores[scores.size - 1] - scores[0]
  spread < 1e-300 or spread < scores[0].abs() * 1e-12
}

fn expect_best_or_true_refusal(examples: [Example]) {
  found = fit(examples) catch e {
    match e {
      :no_positives => expect examples.all(example => not example.is_positive)
      :no_negatives => expect examples.all(example => example.is_positive)
      :out_of_precision => expect is_cramped(examples)
      :score_not_finite(_) | :out_of_steps => fail e
    }

    return
  }

  (slope, intercept) = (found.mapping.slope, found.mapping.intercept)
  expect 0.0 < found.loss <= F64(2).ln() + 1e-15
  expect found.loss.is_near(textbook_loss(examples, slope, intercept), 1e-13)

  // The limit of a tenth is on Newton's estimate, which can itself be off by a few percent.
  distance = distance_from_best(examples, found.mapping)
  expect distance <= 0.11

  // Given room, a fit only stops where the rounding of the summed loss hides the next gain, or
  // where the two parameters can't be rounded any closer.
  size = F64(examples.size)
  limit = 4.0 * (size * F64.epsilon()).sqrt() + F64.epsilon() * intercept.abs() * size.sqrt()
  if not is_cramped(examples) { expect distance <= limit }
}

test "any floats at all give the best fit or a true refusal" (rows: List<(F64, Bool)>) {
  expect_best_or_true_refusal(
    rows
      .filter(row => row.0.is_finite())
      .map(((score, is_positive)) => Example { score, is_positive })
  )
}

// Closely spaced classes need the steepest slope, and so the most steps.
test "a large separated set gets its best fit, however rare one class is" {
  size = 50_000
  positives = each(1, size / 2, size - 1)
  examples =
    List.filled_by(size, i => Example { score: F64(i), is_positive: i >= size - positives })
  found = fit(examples)
  expect_best(examples, found)
  expect found.mapping.slope > 0.0 and found.steps <= 25
}
