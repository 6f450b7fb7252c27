// One case's log-loss, and the types for a set's derivatives. Plain and weighted fits both use
// these.
import extra/dual { Dual, Elementary }
import ./sigmoid { Line }

// Returns -t ln(p) - (1 - t) ln(1 - p), where p is the probability for these log-odds. Each branch
// takes `exp` of a number that isn't positive, so that it can't overflow.
pub fn log_loss<T: Elementary>(log_odds: T, target: F64) -> T {
  if log_odds.real() < 0.0 {
    log_odds.exp().log1p() - log_odds * target
  } else {
    (-log_odds).exp().log1p() + log_odds * (1.0 - target)
  }
}

// Second derivatives: twice by the slope, once by each parameter, and twice by the intercept.
pub data Hessian { slope: F64, mixed: F64, intercept: F64 }

pub data Derivatives { gradient: Line, hessian: Hessian }

// Reads the derivatives out of a loss whose two variables are the slope and the intercept.
pub fn Derivatives.of(total: Dual<Dual<F64, 2>, 2>) -> Derivatives {
  [by_slope, by_intercept] = total.d
  Derivatives {
    gradient: Line { slope: by_slope.v, intercept: by_intercept.v },
    hessian: Hessian { slope: by_slope.d[0], mixed: by_slope.d[1], intercept: by_intercept.d[1] },
  }
}
