import system { FakeLog, FakeStdout }

test "the demo prints its fit and a decision for each new score" {
  var stdout = FakeStdout.new()
  code = with Console = edit stdout, Log = FakeLog.new() { main() }
  expect code == 0
  expect stdout.out.utf8_lossy().lines() == [
    "slope 0.7667, intercept -0.3384",
    "loss 0.5967 after 4 steps",
    "score -3: probability 0.067, allow",
    "score 0: probability 0.416, review",
    "score 3: probability 0.877, review",
  ]
}
