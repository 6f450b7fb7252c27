// Checks, through the public interface alone, how many steps a weighted fit takes, and its limit on
// them.
import calibration { ClassCounts, Sigmoid, WeightedExample, fit_weighted, fit_weighted_rounded }
import random
import ./sets { billion, no, rare_positives, valley, weighted, yes }

fn expect_line(mapping: Sigmoid, slope: F64, intercept: F64) {
  expect (mapping.slope / slope).is_near(1.0, 1e-6)
  expect (mapping.intercept / intercept).is_near(1.0, 1e-6)
}

test "a separated set whose loss has a narrow valley is fitted" {
  (light, slope, intercept, at_light) =
    each((130, 0.00068970441, -23.4301517, 0.670291), (131, 0.00069003049, -23.4301534, 0.672808))
  found = fit_weighted(valley(light))
  expect_line(found.mapping, slope, intercept)
  expect found.counts == ClassCounts { positives: 5_900_000 + light, negatives: 640 * billion }
  expect found.mapping.probability(35_000.0).is_near(at_light, 1e-6)
}

test "the valley is fitted with its labels swapped" {
  swapped = valley(130).map(e => WeightedExample { ..e, is_positive: not e.is_positive })
  mapping = fit_weighted(swapped).mapping
  expect_line(mapping, -0.00068970441, 23.4301517)
  expect mapping.probability(35_000.0).is_near(0.329709, 1e-6)
}

test "the valley is fitted with its scores shifted and rescaled" {
  examples = weighted([(5.0, no, 430 * billion), (5.015, no, 210 * billion)])
    + weighted([(40.0, yes, 130), (1505.0, yes, 5_900_000)])
  expect_line(fit_weighted(examples).mapping, 0.68970441, -26.8786737)
}

test "the valley is fitted to a number of places" {
  mapping = fit_weighted_rounded(valley(130), 8).mapping
  expect mapping.slope == 0.00068970 and mapping.intercept == -23.43015166
  expect_line(fit_weighted_rounded(valley(130), 12).mapping, 0.00068970441, -23.4301517)
}

test "one case more or less doesn't make the valley slow" {
  expect fit_weighted(valley(each(100..=200))).steps <= 35
}

// Here it's whole Newton steps that cross the valley, each landing just below the one before.
test "a set whose Newton steps almost go round in a circle is fitted" {
  examples = weighted([
    (-916447739177291300.0, no, 35),
    (-3497750276.9827924, no, 14757),
    (-12060070.465804767, no, 1845191800),
    (-3621.300431145977, no, 3513),
    (0.0, no, 62894815362),
    (0.0005502693032313094, no, 246825),
    (0.0018975301441558122, no, 10287),
    (122.37048873487117, yes, 98853279),
    (165686.58696046632, yes, 1),
    (4611934.1669253055, yes, 1),
    (2023365363.6733248, yes, 835507529157),
    (1943177960891.6108, yes, 95466731),
    (8893678084220.111, yes, 878510587),
  ])

  // This answer was worked out to 120 digits. The reference solver loses too many on these scores.
  found = fit_weighted(examples)
  expect found.mapping.slope.is_near(3.89449260448699e-5, 1e-11)
  expect found.mapping.intercept.is_near(-6.45559391983861, 1e-9)
  expect found.steps <= 50
}

test "a set that needs no steps is fitted with a limit of 0" {
  examples = weighted([(3.0, yes, 200 * billion), (3.0, no, 600 * billion)])
  found = fit_weighted(examples, max_steps: 0)
  expect found.steps == 0 and found.mapping.slope == 0.0
  expect (found.mapping.intercept / -1.0986123).is_near(1.0, 1e-6)
}

test "equal scores give a flat mapping in no steps, however lopsided the weights" {
  score = each(0.0, 0.1, 5e-324, F64.max_value())
  weights = [1, 7, 300 * billion, 500 * billion]
  examples = weighted([(score, yes, weights[each(0..4)]), (score, no, weights[each(0..4)])])
  found = fit_weighted(examples, max_steps: 0)
  expect found.steps == 0 and found.mapping.slope == 0.0
}

test "max_steps allows exactly that many steps, and doesn't change the fit" {
  scale = each(1, 800_000_000)
  examples = rare_positives().map(e => WeightedExample { ..e, weight: e.weight * scale })
  found = fit_weighted(examples)
  expect fit_weighted(examples, max_steps: found.steps).losses == found.losses
  expect fit_weighted(examples, max_steps: found.steps - 1) fails :out_of_steps
}

// Light and heavy examples, perhaps with a far one, which makes steps go uncounted, and perhaps at
// an offset, where rounding makes the loss rise and fall.
fn draw_set(edit rng: random.Rng) -> List<WeightedExample> {
  offset = if rng.chance(0.5) { F64(10).powi(rng.between(6, 14)) } else { 0.0 }
  reach = if rng.chance(0.5) { F64(10).powi(rng.between(3, 24)) } else { 1.0 }
  bulk = List.filled_by(rng.between(2, 5), i => WeightedExample {
    score: offset + F64(rng.below(4)),
    is_positive: if i < 2 { i == 0 } else { rng.chance(0.5) },
    weight: rng.between(1, 19) * Int(10).pow(rng.between(0, 10)),
  })

  bulk + weighted([(offset + reach, rng.chance(0.5), 1)])
}

test "a fit of N steps is unchanged by a limit of N, and refused by any lower one" (seed: Int) {
  var rng = random.new(seed)
  for _ in 0..10 {
    examples = draw_set(edit rng)
    found = fit_weighted(examples) catch :out_of_precision { continue }
    expect fit_weighted(examples, max_steps: found.steps) == found
    if found.steps > 0 {
      expect fit_weighted(examples, max_steps: found.steps - 1) fails :out_of_steps
      expect fit_weighted(examples, max_steps: rng.below(found.steps)) fails :out_of_steps
    }
  }
}

test "a rounded fit is refused for its steps before it's refused for its places" {
  mapping = fit_weighted_rounded(valley(130), 8, max_steps: 19).mapping
  expect mapping.slope == 0.00068970 and mapping.intercept == -23.43015166
  expect fit_weighted_rounded(valley(130), 2, max_steps: 19) fails :too_few_places
  expect fit_weighted_rounded(valley(130), each(8, 2), max_steps: 18) fails :out_of_steps
}
