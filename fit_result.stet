// What every kind of fit returns.
import ./newton { Point }
import ./sigmoid { Sigmoid }
import ./targets { ClassCounts, Targets }

pub data Fit {
  // Holds the fitted slope and intercept, and maps new scores to probabilities.
  mapping: Sigmoid,
  // The mapping's mean log-loss against the softened targets, in nats.
  loss: F64,
  // The number of steps that were taken. A weighted fit leaves out its uncounted ones.
  steps: Size,
  // The loss at the start, and after each step. Rounding to a number of places isn't a step.
  losses: List<F64>,
  counts: ClassCounts,
  targets: Targets,
}

// Returns the share of positives in the set that was fitted, which is the rate to move from.
pub fn Fit.base_rate(self) -> F64 {
  claim 0.0 < result < 1.0

  F64(@counts.positives) / F64(@counts.positives + @counts.negatives)
}

// Reports a search, whose path is its starting point and the point after each step.
pub fn fit_from(path: [Point], counts: ClassCounts) -> Fit {
  proved require not path.is_empty() and path[path.size - 1].line.is_finite()

  end = path[path.size - 1]
  Fit {
    mapping: end.line.to_sigmoid(),
    loss: end.loss,
    steps: path.size - 1,
    losses: path.map(point => point.loss),
    counts,
    targets: counts.targets(),
  }
}
