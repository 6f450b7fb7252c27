// Builds the sets that tests fit. It isn't a .tests file, since built programs can't import those.
import calibration { Example, WeightedExample }

pub const yes = true
pub const no = false
pub const billion = 1_000_000_000

pub type Percent = Int where 1 <= it <= 99

pub fn examples_of(negatives: [F64], positives: [F64]) -> List<Example> {
  negatives.map(score => Example { score, is_positive: false })
    + positives.map(score => Example { score, is_positive: true })
}

// Returns this many examples of each class, all with the same score.
pub fn group(score: F64, negatives: Size, positives: Size) -> List<Example> {
  List.filled(negatives, Example { score, is_positive: false })
    + List.filled(positives, Example { score, is_positive: true })
}

pub fn overlapping() -> List<Example> {
  examples_of([-2.1, -1.3, -0.8, -0.2, 0.4, 1.1], [-0.5, 0.3, 0.9, 1.7, 2.4])
}

// Each row is a score, a label and a weight.
pub fn weighted(rows: [(F64, Bool, Int)]) -> List<WeightedExample> {
  rows.map(((score, is_positive, weight)) => WeightedExample { score, is_positive, weight })
}

// Repeats each example as many times as its weight.
pub fn written_out(examples: [WeightedExample]) -> List<Example> {
  examples.flat_map(e => List.filled(e.weight, Example {
    score: e.score,
    is_positive: e.is_positive,
  }))
}

// The loss has a narrow valley where the light example is at even odds, and long steps cross it.
pub fn valley(light: Int) -> List<WeightedExample> {
  weighted([(0.0, no, 430 * billion), (15.0, no, 210 * billion)])
    + weighted([(35_000.0, yes, light), (1_500_000.0, yes, 5_900_000)])
}

pub type Digit = Int where 0 <= it <= 9

// A weight is drawn as a digit and a power of ten, so that light and heavy examples meet. Five of
// them add up to at most 10^12.
pub type Weight = (Digit, Power)
type Power = Int where 0 <= it <= 11

pub fn weight_of(drawn: Weight) -> Int { min((drawn.0 + 1) * Int(10).pow(drawn.1), 200 * billion) }

// Counts for each of three scores, with few positives.
pub fn rare_positives() -> List<WeightedExample> {
  weighted([(0.0, yes, 2), (1.0, yes, 10), (2.0, yes, 28)])
    + weighted([(0.0, no, 900), (1.0, no, 250), (2.0, no, 50)])
}
