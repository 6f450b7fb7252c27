// Checks that a far score doesn't hide the slope of four million plain examples, rounded or not.
import calibration
import ../sets { group }

// The outlier cancels all but 0.03% of the bulk's pull on the slope. Until its log-odds are large,
// its curvature hides the rest, and a nearly flat mapping looks like the best one.
fn main() -> u8 {
  bulk = group(-1.0, 1_500_000, 500_000) + group(1.0, 500_000, 1_500_000)
  examples = bulk + group(1.9994e12, 0, 1)
  slope = calibration.fit(examples).mapping.slope
  rounded = calibration.fit_rounded(examples, 4).mapping.slope

  // This is mpmath's answer, working to 80 digits. A standard error of it is 0.001.
  best = 0.0003004995512619354
  if slope.is_near(best, 1e-6) and rounded == 0.0003 { return 0 }
  Log.line("the slope is {slope}, or {rounded} to 4 places, but the best one is {best}")
  1
}
