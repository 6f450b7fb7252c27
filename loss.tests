// In a large separated set, nearly all of the loss comes from terms like these.
test "a tiny loss keeps its digits" {
  (log_odds, target) = each((-40.0, 0.0), (40.0, 1.0))
  expect (log_loss(log_odds, target) / F64(-40).exp()).is_near(1.0, 1e-15)
}
