import ./sigmoid { Line }

fn point(loss: F64) -> Point { Point { line: Line { slope: 0.0, intercept: 0.0 }, loss } }

fn StepLog.losses(self) -> List<F64> { @path.map(reached => reached.loss) }

const just_under_half = 0.5 - F64.epsilon()

test "a step is counted only if the mean loss falls by more than rounding" {
  var steps = StepLog.new(point(1.0), 1)
  steps.add(point(0.5))
  steps.add(point(each(just_under_half, 0.5, 0.6)))
  steps.add(none)
  expect steps.losses() == [1.0, 0.5] and steps.uncounted == 2
  expect steps.add(point(0.5 - 9.0 * F64.epsilon())) fails :out_of_steps
}

test "100 uncounted steps are allowed, whatever the limit is" {
  var steps = StepLog.new(point(1.0), each(0, 1000))
  for _ in 0..100 { steps.add(point(1.0)) }
  expect steps.add(point(1.0)) fails :out_of_steps
}

test "an end that's lower by any amount is one more counted step" {
  var steps = StepLog.new(point(0.5), 1), full = StepLog.new(point(0.5), 0)
  expect steps.end_at(point(just_under_half))
  expect steps.losses() == [0.5, just_under_half]
  expect full.end_at(point(just_under_half)) fails :out_of_steps
}

test "any other end is part of the last step, if the losses still fall" {
  var steps = StepLog.new(point(1.0), 1)
  expect not steps.end_at(point(1.0))
  steps.add(point(0.5))
  expect not steps.end_at(point(1.0))
  expect steps.losses() == [1.0, 0.5]
  expect steps.end_at(point(0.6))
  expect steps.losses() == [1.0, 0.6]
}
