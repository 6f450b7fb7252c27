fn labeled(labels: [Bool]) -> List<Example> {
  labels.map(is_positive => Example { score: 0.0, is_positive })
}

test "each class is counted" {
  counts = check(labeled([true, false, false, true, false]))
  expect counts == ClassCounts { positives: 2, negatives: 3 }
}

test "a set that lacks a class is refused" {
  expect check(labeled([true, true])) fails :no_negatives
  expect check(labeled([false])) fails :no_positives
  expect check([]) fails :no_positives
}
