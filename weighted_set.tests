import ./tests/sets { weighted }

test "each class's count is the sum of its weights" {
  counts = check(weighted([(0.0, true, 2), (0.0, false, 900), (1.0, true, 10)])).counts
  expect counts == ClassCounts { positives: 12, negatives: 900 }
}

test "an example of weight 0 supplies no class" {
  expect check(weighted([(1.0, true, 0), (-1.0, false, 5)])) fails :no_positives
  expect check(weighted([(1.0, true, 5), (-1.0, false, 0)])) fails :no_negatives
  expect check(weighted([(1.0, true, 0), (-1.0, false, 0)])) fails :no_positives
  expect check([]) fails :no_positives
}

test "an example of weight 0 keeps its index, but its score doesn't matter" {
  examples = weighted([(F64.nan(), true, 0), (1.0, true, 2), (F64.infinity(), false, 1)])
  expect check(examples) fails :score_not_finite(2)
  expect check(examples + weighted([(0.0, false, -1)])) fails :negative_weight(3)
}

test "the weights may add up to 10^12, and no more" {
  half = 500_000_000_000
  examples = weighted([(-1.0, false, half), (1.0, true, half)])
  expect check(examples).counts == ClassCounts { positives: half, negatives: half }
  expect check(examples + weighted([(0.0, each(true, false), 1)])) fails :total_too_large
}

test "a total that would overflow is refused, but only after any bad weight or score" {
  huge = weighted(List.filled(3, (1.0, true, Int.max_value())))
  expect check(huge) fails :total_too_large
  expect check(huge + weighted([(F64.nan(), true, 1)])) fails :score_not_finite(3)
  negative = weighted([(0.0, true, Int.min_value()), (0.0, true, -1)])
  expect check(huge + negative) fails :negative_weight(3)
}
