test "the targets are Platt's" {
  targets = ClassCounts { positives: 3, negatives: 8 }.targets()
  expect targets.positive == Fraction { numerator: 4, denominator: 5 }
  expect targets.negative == Fraction { numerator: 1, denominator: 10 }
  expect targets.positive.value() == 0.8 and targets.negative.value() == 0.1
}
