// Checks sets in which a score is far from all the others, as a sentinel or a glitch would be. Two
// more such tests need the package's insides, and are in plain_search.tests and rounding.tests.
import calibration { Example, fit, fit_weighted, fit_weighted_rounded }
import ./helpers { expect_best, expect_weighted_best }
import ./sets { Weight, billion, examples_of, no, overlapping, weight_of, weighted, yes }
import ./solver { distance_from_best }

test "one far score flattens the mapping, and isn't refused" {
  bulk = examples_of(
    List.filled(450, -1.0) + List.filled(50, 1.0),
    List.filled(50, -1.0) + List.filled(450, 1.0),
  )

  mapping = fit(bulk).mapping
  expect mapping.slope.is_near(2.179642, 1e-6) and mapping.probability(1.0).is_near(0.898406, 1e-6)
  expect fit(bulk + examples_of([], [999_999.0])).mapping.probability(1.0).is_near(0.500003, 1e-6)
}

test "an outlier on either side doesn't stop the fit short" {
  outlier = Example { score: each(1e3, -1e8, 1e30, -1e300), is_positive: each(true, false) }
  examples = overlapping() + [outlier]
  expect_best(examples, fit(examples))
}

// In a set this large, the bulk outweighs the outlier and keeps its steep slope. All of the
// curvature then comes from a ten-billionth of the range, at one end of it or the other.
test "a large set with a far outlier gets its best fit in a few steps" {
  set_time_limit(120s)
  side = each(1.0, -1.0)
  bulk = examples_of(
    List.filled(150_000, -side) + List.filled(50_000, side),
    List.filled(50_000, -side) + List.filled(150_000, side),
  )

  examples = bulk + [Example { score: side * 1e10, is_positive: true }]
  found = fit(examples)
  expect distance_from_best(examples, found.mapping) <= 1e-4
  expect found.steps <= 20
}

type Reach = Int where 0 <= it <= 30

test "a set with far scores gets its best fit" (bulk: [Weight; 4], far: [(Reach, Bool, Bool); 2]) {
  near = List.filled_by(4, i => (F64(i / 2), i % 2 == 0, weight_of(bulk[i])))
  outliers = far.map(((reach, is_high, is_positive)) => {
    (F64(10).powi(reach) * if is_high { 1.0 } else { -1.0 }, is_positive, 1)
  })

  expect_weighted_best(weighted(near + outliers))
}

// The outlier cancels this share of the bulk's pull on the slope. Until its log-odds are large, its
// curvature hides the rest, behind steps that gain far less than the mean loss can show.
test "one light, far example doesn't hide the slope of 10^12 cases" {
  (canceled, side) = (each(1e-9, 1e-3, 0.5, 0.999, 1.0 - 1e-6), each(1.0, -1.0))
  (many, few) = (374 * billion, 125 * billion)
  bulk =
    weighted([(-side, false, many), (-side, true, few), (side, false, few), (side, true, many)])
  reach = canceled * F64(many - few) * F64(many + few + 3)
  mapping = fit_weighted(bulk + weighted([(side * reach, true, 1)])).mapping

  // A standard error of the slope is at least 2e-6.
  gap = (1.0 - canceled) * F64(many - few) / F64(many + few)
  expect mapping.slope.is_near(side * ((1.0 + gap) / (1.0 - gap)).ln(), 1e-9)
}

// These would run out of steps if the rounding of the far example's loss were taken for a gain.
test "the search ends although a far example's log-odds round its steps away" {
  expect_weighted_best(weighted([
    (-0.19346574302551275, false, 226954491145),
    (1.3527990477991862, true, 773045508833),
    (2.742080084650037e21, true, 1),
  ]))

  expect_weighted_best(weighted([
    (-1.0, false, 117501015253),
    (-1.0, true, 1567682792),
    (1.0, false, 1082054770),
    (1.0, true, 1003848834),
    (2.2589710765973788e18, true, 1),
  ]))
}

test "a far score doesn't hide that rounding has lost a weighted fit's slope" {
  examples = weighted([(-1.0, no, 19), (1.0, no, 8), (-1.0, yes, 2003), (1.0, yes, 2003)])
  expect fit_weighted_rounded(examples + weighted([(1e4, yes, 1)]), 0) fails :too_few_places
}
