// Checks sets in which one score is far from all the others, as a sentinel or a glitch would be.
import calibration { Example, fit }
import ./plain { distance_from_best }
import ./sets { examples_of }

// In a set this large, the bulk outweighs the outlier and keeps its steep slope. All of the
// curvature then comes from a ten-billionth of the range, at one end of it or the other.
test "a large set with a far outlier gets its best fit in a few steps" {
  set_time_limit(120s)
  side = each(1.0, -1.0)
  bulk = examples_of(
    List.filled(150_000, -side) + List.filled(50_000, side),
    List.filled(50_000, -side) + List.filled(150_000, side),
  )

  examples = bulk + [Example { score: side * 1e10, is_positive: true }]
  found = fit(examples)
  expect distance_from_best(examples, found.mapping) <= 1e-4
  expect found.steps <= 20
}

test "one far score flattens the mapping, and isn't refused" {
  bulk = examples_of(
    List.filled(450, -1.0) + List.filled(50, 1.0),
    List.filled(50, -1.0) + List.filled(450, 1.0),
  )

  mapping = fit(bulk).mapping
  expect mapping.slope.is_near(2.179642, 1e-6) and mapping.probability(1.0).is_near(0.898406, 1e-6)
  expect fit(bulk + examples_of([], [999_999.0])).mapping.probability(1.0).is_near(0.500003, 1e-6)
}
