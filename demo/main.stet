// Calibrates a fraud model's scores, and uses them to decide which payments are worth a review.
import calibration { Example }

const review_cost = 5.0
const fraud_cost = 20.0

fn held_out() -> List<Example> {
  honest = [-2.1, -1.3, -0.8, -0.2, 0.4, 1.1].map(score => Example { score, is_positive: false })
  fraud = [-0.5, 0.3, 0.9, 1.7, 2.4].map(score => Example { score, is_positive: true })
  honest + fraud
}

fn main() {
  fit = calibration.fit(held_out())
  mapping = fit.mapping
  Console.print("slope {mapping.slope.to_fixed(4)}, intercept {mapping.intercept.to_fixed(4)}")
  Console.print("loss {fit.loss.to_fixed(4)} after {fit.steps.with_noun("step", "steps")}")

  for score in [-3.0, 0.0, 3.0] {
    probability = mapping.probability(score)
    action = if probability * fraud_cost > review_cost { "review" } else { "allow" }
    Console.print("score {score}: probability {probability.to_fixed(3)}, {action}")
  }
}
