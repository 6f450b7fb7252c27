test "even odds are a half, and the ends are 0 and 1" {
  expect logistic(0.0) == 0.5 and logistic(-0.0) == 0.5
  far = each(750.0, 1e10, F64.max_value(), F64.infinity())
  expect logistic(-far) == 0.0 and logistic(far) == 1.0
}

// Rounding x itself changes the answer by up to |x| / 2 epsilons, so the bound grows in that way.
test "it agrees with the textbook formula, even for tiny probabilities" {
  for i in -70_000..=70_000 {
    x = F64(i) / 100.0
    expected = 1.0 / (1.0 + (-x).exp())
    expect logistic(x).is_near(expected, expected * 8.0 * F64.epsilon() * max(-x, 1.0))
  }
}

test "neighboring floats stay in order" {
  var x = each(-700.0, -30.0, -1.3, -0.4, -1e-320, 0.4, 1.3, 30.0)
  for _ in 0..10_000 {
    next = x.nextafter(F64.infinity())
    expect logistic(x) <= logistic(next)
    x = next
  }
}
