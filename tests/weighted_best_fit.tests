// Checks that a weighted fit is the best one, against plain fits, the reference solver and known
// answers.
import calibration { WeightedExample, fit, fit_weighted }
import ./helpers { expect_descent, expect_weighted_best }
import ./sets { Digit, Weight, billion, weight_of, weighted, written_out }
import ./solver { distance_from_best }

test "a weighted set gets what it would if it were written out in full" (
  rows: List<(i16, Bool, Digit)>,
) {
  examples = weighted(rows.map(row => (F64(row.0) / 10.0, row.1, row.2)))
  full = written_out(examples)
  expected = fit(full) catch e {
    match e {
      :no_positives => expect fit_weighted(examples) fails :no_positives
      :no_negatives => expect fit_weighted(examples) fails :no_negatives
      else => fail e
    }

    return
  }

  found = fit_weighted(examples)
  expect found.counts == expected.counts and found.targets == expected.targets
  expect found.base_rate() == expected.base_rate()
  expect found.losses[0].is_near(expected.losses[0], 1e-14)
  expect found.loss.is_near(expected.loss, 1e-14)
  expect distance_from_best(full, found.mapping) <= 1e-6
  expect_descent(found)
}

test "any mix of light and heavy examples gets its best fit" (
  rows: [(i8, Weight); 5],
  labels: [Bool; 3],
  unit: i8,
) {
  expect_weighted_best(List.filled_by(5, i => WeightedExample {
    score: F64(rows[i].0) * F64(10).powi(2 * Int(unit)),
    is_positive: if i < 2 { i == 0 } else { labels[i - 2] },
    weight: weight_of(rows[i].1),
  }))
}

// The first step overshoots the lone example's target by so cheap a margin that the loss hides it.
test "a lone example at its own score gets its target, beside any bulk" {
  positives = each(1, 1000, billion, 20 * billion, 99 * billion)
  bulk = weighted([(0.0, false, 900 * billion), (0.0, true, positives)])
  mapping = fit_weighted(bulk + weighted([(1.0, true, 1)])).mapping

  // A standard error of these log-odds is the square root of the count.
  best = F64(positives + 2).ln()
  expect (mapping.slope + mapping.intercept).is_near(best, 1e-7 * F64(positives).sqrt())
}

// Newton's first steps gain less than rounding costs, as 0.3 isn't 0. Beyond them, the best slope
// is one that tells the two neighboring scores apart, and no F64 intercept is fine enough for that.
test "a best fit that's hidden behind rounding isn't mistaken for a flatter one" {
  bulk = weighted([(0.3, false, 500 * billion), (0.3, true, 400 * billion)])
  examples = bulk + weighted([(0.1 + 0.2, true, 1_000_000), (1.0, true, 1)])
  expect fit_weighted(examples) fails :out_of_precision
}
