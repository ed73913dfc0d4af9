// A series as a power of q times an ordinary power series, and what can prevent writing it so.
import ./field { Residue }
import ./formulas { Formula }
import ./fractions { Fraction }

// The series q^start times the formula. Its start is exact if the lead isn't zero, and otherwise it
// may begin later. But a negative start is exact, unless the series is zero as far as it's known.
pub data Shape {
  formula: Formula,
  start: Fraction,
  lead: Residue,            // the formula's constant term
  known: Fraction? = none,  // if it's made from lists, it's known to O(q^known)
}

pub type Problem = zero_divisor | too_deep | mixed_exponents | fractional_sign

// The prime divides a denominator, or a coefficient that isn't zero.
pub data UnluckyPrime {}

// Returns the lower of two orders. None stands for a series that never ends.
pub fn least(a: Fraction?, b: Fraction?) -> Fraction? {
  if a is none or (a is some(x) and b is some(y) and y.is_below(x)) { b } else { a }
}
