// Counts the two classes, and works out the softened targets that the fit trains against.

// A classifier's raw score for one held-out case, and that case's true label.
pub data Example { score: F64, is_positive: Bool }

// The upper limit is the most items that a list can hold.
pub type Count = Int where 1 <= it <= 1 << 48

pub data ClassCounts { positives: Count, negatives: Count }

pub data Fraction { numerator: Int, denominator: Int }

// What the fit aims for in place of 1 and 0.
pub data Targets { positive: Fraction, negative: Fraction }

pub type MissingClass = no_positives | no_negatives

pub fn count_classes(examples: [Example]) -> ClassCounts fails MissingClass {
  claim succeeds == (examples.any(e => e.is_positive) and examples.any(e => not e.is_positive))
  claim if succeeds {
    result.positives == examples.count(e => e.is_positive)
      and result.negatives == examples.count(e => not e.is_positive)
      and result.positives + result.negatives == examples.size
  }

  positives = examples.count(e => e.is_positive)
  if positives == 0 { fail :no_positives }
  if positives == examples.size { fail :no_negatives }
  ClassCounts { positives, negatives: examples.size - positives }
}

// Platt's targets. Each class is treated as if it had one more example of each label.
pub fn ClassCounts.targets(self) -> Targets {
  claim result.positive == Fraction { numerator: @positives + 1, denominator: @positives + 2 }
  claim result.negative == Fraction { numerator: 1, denominator: @negatives + 2 }
  claim 0 < result.positive.numerator < result.positive.denominator
  claim 0 < result.negative.numerator < result.negative.denominator
  claim result.positive.numerator * result.negative.denominator
    > result.negative.numerator * result.positive.denominator

  // A target that rounded to 0 or 1 would let the slope run away again.
  claim 0.0 < result.negative.value() < result.positive.value() < 1.0

  Targets {
    positive: Fraction { numerator: @positives + 1, denominator: @positives + 2 },
    negative: Fraction { numerator: 1, denominator: @negatives + 2 },
  }
}

// For a target, this is the nearest F64, since both parts convert exactly.
pub fn Fraction.value(self) -> F64 { F64(@numerator) / F64(@denominator) }

// Returns 1 minus the fraction. For a target, this too is the nearest F64.
internal fn Fraction.complement(self) -> F64 {
  (F64(@denominator) - F64(@numerator)) / F64(@denominator)
}
