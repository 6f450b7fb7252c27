fn labeled(labels: [Bool]) -> List<Example> {
  labels.map(is_positive => Example { score: 0.0, is_positive })
}

test "each class is counted" {
  counts = count_classes(labeled([true, false, false, true, false]))
  expect counts == ClassCounts { positives: 2, negatives: 3 }
}

test "a set that lacks a class is refused" {
  expect count_classes(labeled([true, true])) fails :no_negatives
  expect count_classes(labeled([false])) fails :no_positives
  expect count_classes([]) fails :no_positives
}

test "the targets are Platt's" {
  targets = ClassCounts { positives: 3, negatives: 8 }.targets()
  expect targets.positive == Fraction { numerator: 4, denominator: 5 }
  expect targets.negative == Fraction { numerator: 1, denominator: 10 }
  expect targets.positive.value() == 0.8 and targets.negative.value() == 0.1
}
