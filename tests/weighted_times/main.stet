// Times weighted fits of a million examples. Each time is compared with another, and not with a
// number of seconds, so that a slow machine passes too.
import calibration { WeightedExample, fit_weighted }

fn group(size: Size, score: F64, is_positive: Bool, weight: Int) -> List<WeightedExample> {
  List.filled(size, WeightedExample { score, is_positive, weight })
}

// This is the set of that name in weighted_steps.tests, with its negatives split up.
fn valley(light: Int) -> List<WeightedExample> {
  group(500_000, 0.0, false, 860_000)
    + group(500_000, 15.0, false, 420_000)
    + group(1, 35_000.0, true, light)
    + group(1, 1_500_000.0, true, 5_900_000)
}

fn valley_is_as_quick_as_its_neighbor() -> Bool {
  start = Clock.monotonic()
  _ = fit_weighted(valley(129))
  middle = Clock.monotonic()
  mapping = fit_weighted(valley(130)).mapping
  (neighbor, taken) = (middle - start, Clock.monotonic() - middle)

  Log.line("the valley took {taken} and its neighbor {neighbor}")
  Log.line("its slope is {mapping.slope} and its intercept {mapping.intercept}")
  taken < neighbor * 3
    and (mapping.slope / 0.00068970441).is_near(1.0, 1e-6)
    and (mapping.intercept / -23.4301517).is_near(1.0, 1e-6)
}

fn main() -> u8 {
  if valley_is_as_quick_as_its_neighbor() { 0 } else { 1 }
}
