// Helpers that several files of tests use. The sets that they fit are in sets.stet.
import calibration { Sigmoid }

// Writes both parameters out, and restores a mapping from that text.
pub fn through_text(mapping: Sigmoid, places: Int) -> Sigmoid {
  slope = mapping.slope.to_fixed(places).to_float() else panic("the slope is finite")
  intercept = mapping.intercept.to_fixed(places).to_float() else panic("the intercept is finite")
  Sigmoid.new(slope, intercept)
}
