// The softened targets that a fit trains against, which follow from the size of each class.

// The upper limit is the most items that a list can hold.
pub type Count = Int where 1 <= it <= 1 << 48

pub data ClassCounts { positives: Count, negatives: Count }

pub data Fraction { numerator: Int, denominator: Int }

// What the fit aims for in place of 1 and 0.
pub data Targets { positive: Fraction, negative: Fraction }

// Platt's targets. Each class is treated as if it had one more example of each label.
pub fn ClassCounts.targets(self) -> Targets {
  claim result.positive == Fraction { numerator: @positives + 1, denominator: @positives + 2 }
  claim result.negative == Fraction { numerator: 1, denominator: @negatives + 2 }
  claim 0 < result.positive.numerator < result.positive.denominator
  claim 0 < result.negative.numerator < result.negative.denominator
  claim result.positive.numerator * result.negative.denominator
    > result.negative.numerator * result.positive.denominator

  // A target that rounded to 0 or 1 would let the slope run away again.
  claim 0.0 < result.negative.value() < result.positive.value() < 1.0

  Targets {
    positive: Fraction { numerator: @positives + 1, denominator: @positives + 2 },
    negative: Fraction { numerator: 1, denominator: @negatives + 2 },
  }
}

// For a target, this is the nearest F64, since both parts convert exactly.
pub fn Fraction.value(self) -> F64 { F64(@numerator) / F64(@denominator) }

// Returns 1 minus the fraction. For a target, this too is the nearest F64.
internal fn Fraction.complement(self) -> F64 {
  (F64(@denominator) - F64(@numerator)) / F64(@denominator)
}
