// Checks that a far score doesn't hide the slope of a million weighted examples that stand for
// 10^12 cases, rounded or not.
import calibration { WeightedExample }

// At each of 500,000 scores, the weights are split as a known sigmoid says. One light, far example
// hides that slope at first, but pulls on it only a billionth as hard as the rest.
fn main() -> u8 {
  var examples = List<WeightedExample>()
  for i in 0..500_000 {
    score = F64(i) / 62_500.0 - 4.0
    share = 1.0 / (1.0 + (2.0 - 1.5 * score).exp())
    positives = (share * 2e6).round().to_int() else panic("a share is between 0 and 1")
    examples.push(WeightedExample { score, is_positive: true, weight: positives })
    examples.push(WeightedExample { score, is_positive: false, weight: 2_000_000 - positives })
  }

  examples[1].weight -= 1
  examples.push(WeightedExample { score: 1e14, is_positive: true, weight: 1 })
  rounded = calibration.fit_weighted_rounded(examples, 6).mapping
  if rounded.slope != 1.5 or rounded.intercept != -2.0 {
    Log.line("6 places gave {rounded.slope} and {rounded.intercept}, not 1.5 and -2")
    return 1
  }

  fit = calibration.fit_weighted(examples)
  (slope, intercept) = (fit.mapping.slope, fit.mapping.intercept)

  // A standard error of either is over 2e-6.
  is_best = slope.is_near(1.5, 1e-7) and intercept.is_near(-2.0, 1e-7)
  if is_best and fit.counts.positives + fit.counts.negatives == 1_000_000_000_000 { return 0 }
  Log.line("{fit.counts} gave a slope of {slope} and an intercept of {intercept}, not 1.5 and -2")
  1
}
