import ./frame { raw_frame }
import ./loss { Hessian }

test "a Newton step solves the Hessian's equation" {
  gradient = Line { slope: -5.0, intercept: -1.0 }
  hessian = Hessian { slope: 3.0, mixed: 1.0, intercept: 1.0 }
  step = newton_step(Derivatives { gradient, hessian }, raw_frame)
  expect step.change.slope.is_near(2.0, 1e-10) and step.change.intercept.is_near(-1.0, 1e-10)
  expect step.decrement.is_near(9.0, 1e-10)
}

test "a tiny curvature still gets a full Newton step" {
  gradient = Line { slope: -2e-27, intercept: 0.0 }
  hessian = Hessian { slope: 1e-27, mixed: 0.0, intercept: 1.0 }
  expect newton_step(Derivatives { gradient, hessian }, raw_frame).change.slope.is_near(2.0, 1e-5)
}

test "a Hessian that rounding has made indefinite still gives a step downhill" {
  gradient = Line { slope: 1.0, intercept: 0.0 }
  hessian = Hessian { slope: 1.0 - 1e-9, mixed: 1.0, intercept: 1.0 }
  step = newton_step(Derivatives { gradient, hessian }, raw_frame)
  expect step.change.slope < 0.0 and step.decrement > 0.0
}
