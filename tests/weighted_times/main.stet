// Times weighted fits of a million examples. Each time is compared with another, and not with a
// number of seconds, so that a slow machine passes too.
import calibration { Fit, WeightedExample, fit_weighted }

fn group(size: Size, score: F64, is_positive: Bool, weight: Int) -> List<WeightedExample> {
  List.filled(size, WeightedExample { score, is_positive, weight })
}

// This is the set of that name in weighted_steps.tests, with its negatives split up.
fn valley(light: Int) -> List<WeightedExample> {
  group(500_000, 0.0, false, 860_000)
    + group(500_000, 15.0, false, 420_000)
    + group(1, 35_000.0, true, light)
    + group(1, 1_500_000.0, true, 5_900_000)
}

fn valley_is_as_quick_as_its_neighbor() -> Bool {
  start = Clock.monotonic()
  _ = fit_weighted(valley(129))
  middle = Clock.monotonic()
  mapping = fit_weighted(valley(130)).mapping
  (neighbor, taken) = (middle - start, Clock.monotonic() - middle)

  Log.line("the valley took {taken} and its neighbor {neighbor}")
  Log.line("its slope is {mapping.slope} and its intercept {mapping.intercept}")
  taken < neighbor * 3
    and (mapping.slope / 0.00068970441).is_near(1.0, 1e-6)
    and (mapping.intercept / -23.4301517).is_near(1.0, 1e-6)
}

fn separated() -> List<WeightedExample> {
  group(500_000, -1.0, false, 1_000_000) + group(500_000, 1.0, true, 1_000_000)
}

fn no_steps_are_refused_quickly() -> Bool {
  examples = separated()
  start = Clock.monotonic()
  mapping = fit_weighted(examples).mapping
  middle = Clock.monotonic()
  limited: Fit? = fit_weighted(examples, max_steps: 0) catch :out_of_steps { none }
  (whole, taken) = (middle - start, Clock.monotonic() - middle)

  Log.line("the separated set took {whole}, or {taken} with a limit of 0 steps")
  Log.line("its slope is {mapping.slope} and its intercept {mapping.intercept}")
  limited is none
    and taken < whole / 4
    and (mapping.slope / 26.937874).is_near(1.0, 1e-6)
    and mapping.intercept.is_near(0.0, 1e-6)
}

fn main() -> u8 {
  if valley_is_as_quick_as_its_neighbor() and no_steps_are_refused_quickly() { 0 } else { 1 }
}
