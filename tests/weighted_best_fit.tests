// Checks that a weighted fit is the best one, against plain fits, the plain solver and known
// answers.
import calibration { Fit, WeightedExample, fit, fit_weighted }
import ./plain { distance_from_best, weighted_distance_from_best }
import ./sets { billion, weighted, written_out }

fn expect_descent(found: Fit) {
  expect found.losses.size == found.steps + 1 and found.losses[found.steps] == found.loss
  for i in 1..found.losses.size { expect found.losses[i] < found.losses[i - 1] }
}

type Few = Int where 0 <= it <= 9

test "a weighted set gets what it would if it were written out in full" (
  rows: List<(i16, Bool, Few)>,
) {
  examples = weighted(rows.map(row => (F64(row.0) / 10.0, row.1, row.2)))
  full = written_out(examples)
  expected = fit(full) catch e {
    match e {
      :no_positives => expect fit_weighted(examples) fails :no_positives
      :no_negatives => expect fit_weighted(examples) fails :no_negatives
      else => fail e
    }

    return
  }

  found = fit_weighted(examples)
  expect found.counts == expected.counts and found.targets == expected.targets
  expect found.base_rate() == expected.base_rate()
  expect found.losses[0].is_near(expected.losses[0], 1e-14)
  expect found.loss.is_near(expected.loss, 1e-14)
  expect distance_from_best(full, found.mapping) <= 1e-6
  expect_descent(found)
}

// A weight is drawn as a digit and a power of ten, so that light and heavy examples meet. Five of
// them add up to at most 10^12.
type Weight = (Few, Power)
type Power = Int where 0 <= it <= 11

fn weight_of(drawn: Weight) -> Int { min((drawn.0 + 1) * Int(10).pow(drawn.1), 200 * billion) }

// Where the best line is flat to within what the loss can show, it's up to 0.03 standard errors
// away.
fn expect_best(examples: [WeightedExample]) {
  found = fit_weighted(examples)
  limit = if found.steps == 0 { 0.03 } else { 1e-4 }
  expect weighted_distance_from_best(examples, found.mapping) <= limit
  expect found.steps <= 50
  expect_descent(found)
}

test "any mix of light and heavy examples gets its best fit" (
  rows: [(i8, Weight); 5],
  labels: [Bool; 3],
  unit: i8,
) {
  expect_best(List.filled_by(5, i => WeightedExample {
    score: F64(rows[i].0) * F64(10).powi(2 * Int(unit)),
    is_positive: if i < 2 { i == 0 } else { labels[i - 2] },
    weight: weight_of(rows[i].1),
  }))
}

type Reach = Int where 0 <= it <= 30

test "a set with far scores gets its best fit" (bulk: [Weight; 4], far: [(Reach, Bool, Bool); 2]) {
  near = List.filled_by(4, i => (F64(i / 2), i % 2 == 0, weight_of(bulk[i])))
  outliers = far.map(((reach, is_high, is_positive)) => {
    (F64(10).powi(reach) * if is_high { 1.0 } else { -1.0 }, is_positive, 1)
  })

  expect_best(weighted(near + outliers))
}

// The outlier cancels this share of the bulk's pull on the slope. Until its log-odds are large, its
// curvature hides the rest, behind steps that gain far less than the mean loss can show.
test "one light, far example doesn't hide the slope of 10^12 cases" {
  (canceled, side) = (each(1e-9, 1e-3, 0.5, 0.999, 1.0 - 1e-6), each(1.0, -1.0))
  (many, few) = (374 * billion, 125 * billion)
  bulk =
    weighted([(-side, false, many), (-side, true, few), (side, false, few), (side, true, many)])
  reach = canceled * F64(many - few) * F64(many + few + 3)
  mapping = fit_weighted(bulk + weighted([(side * reach, true, 1)])).mapping

  // A standard error of the slope is at least 2e-6.
  gap = (1.0 - canceled) * F64(many - few) / F64(many + few)
  expect mapping.slope.is_near(side * ((1.0 + gap) / (1.0 - gap)).ln(), 1e-9)
}

// The first step overshoots the lone example's target by so cheap a margin that the loss hides it.
test "a lone example at its own score gets its target, beside any bulk" {
  positives = each(1, 1000, billion, 20 * billion, 99 * billion)
  bulk = weighted([(0.0, false, 900 * billion), (0.0, true, positives)])
  mapping = fit_weighted(bulk + weighted([(1.0, true, 1)])).mapping

  // A standard error of these log-odds is the square root of the count.
  best = F64(positives + 2).ln()
  expect (mapping.slope + mapping.intercept).is_near(best, 1e-7 * F64(positives).sqrt())
}

// These would run out of steps if the rounding of the far example's loss were taken for a gain.
test "the search ends although a far example's log-odds round its steps away" {
  expect_best(weighted([
    (-0.19346574302551275, false, 226954491145),
    (1.3527990477991862, true, 773045508833),
    (2.742080084650037e21, true, 1),
  ]))

  expect_best(weighted([
    (-1.0, false, 117501015253),
    (-1.0, true, 1567682792),
    (1.0, false, 1082054770),
    (1.0, true, 1003848834),
    (2.2589710765973788e18, true, 1),
  ]))
}

// Newton's first steps gain less than rounding costs, as 0.3 isn't 0. Beyond them, the best slope
// is one that tells the two neighboring scores apart, and no F64 intercept is fine enough for that.
test "a best fit that's hidden behind rounding isn't mistaken for a flatter one" {
  bulk = weighted([(0.3, false, 500 * billion), (0.3, true, 400 * billion)])
  examples = bulk + weighted([(0.1 + 0.2, true, 1_000_000), (1.0, true, 1)])
  expect fit_weighted(examples) fails :out_of_precision
}
