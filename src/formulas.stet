// Ordinary power series, with no poles or fractional exponents, written in terms of each other.
import big { Integer }
import ./classical { Progression }
import ./fractions { Fraction }
import ./series { Sign }

pub type Formula =
  | number(Integer)
  | earlier(index: Size, sign: Sign, step: Size)  // a formula before this, at q^step or -q^step
  | list(Frozen<List<Fraction>>)
  | divisor_sum(power: Size, a: List<Fraction>, b: List<Fraction>)
  | infinite_product(Progression)
  | sum(List<Formula>)
  | product(List<Formula>)
  | negated(Formula)
  | inverse(Formula)  // of one whose constant term isn't zero
  | power(Formula, Size)
  | derivative(Formula, start: Fraction)  // multiplies the coefficient of q^n by start + n
  | raised(Formula, steps: Size)          // times q^steps
  | lowered(Formula, steps: Size)         // divided by q^steps, which has to leave no pole

// No search can reach the largest Size, so that stands for any more steps.
pub fn capped(steps: Integer) -> Size {
  Size.of(steps.to_int() else Int.max_value()) else Size.largest()
}

// Returns how many coefficients `size` of a raised formula's take. Even one that's out of reach
// gives one, so that a prime which suits a formula at one size suits it at all.
pub fn before_raising(size: Size, steps: Size) -> Size { max(size - steps, 1) }

// Returns how many coefficients of each earlier formula it takes to work out `size` of this one's.
pub fn Formula.needs(self, earlier: [Formula], size: Size) -> List<Size> {
  var sizes = List.filled(earlier.size, Size(0))
  @note_needs(size, edit sizes)
  complete_needs(earlier, edit sizes)
  sizes
}

// Returns how many of each formula's coefficients go into the first of those at these positions.
// That's 0 just for the formulas that they don't use.
pub fn least_sizes(all: [Formula], positions: [Size]) -> List<Size> {
  var sizes = List.filled(all.size, Size(0))
  for at in positions { sizes[at] = 1 }
  complete_needs(all, edit sizes)
  sizes
}

// Takes the coefficients that are wanted of each formula, and adds what those take of the others.
pub fn complete_needs(all: [Formula], edit sizes: [Size]) {
  for index, formula in reverse all {
    size = sizes[index]
    if size > 0 { formula.note_needs(size, edit sizes) }
  }
}

fn Formula.note_needs(self, size: Size, edit sizes: [Size]) {
  match self {
    :number(_) | :list(_) | :divisor_sum(_, _, _) | :infinite_product(_) => {}
    :earlier(index, _, step) => sizes[index] = max(sizes[index], size.ceil_div(step))
    :sum(parts) | :product(parts) => for part in parts { part.note_needs(size, edit sizes) }
    :negated(inner) | :inverse(inner) | :power(inner, _) | :derivative(inner, _) => {
      inner.note_needs(size, edit sizes)
    }
    :raised(inner, steps) => inner.note_needs(before_raising(size, steps), edit sizes)
    :lowered(inner, steps) => inner.note_needs(size + steps, edit sizes)
  }
}

// The count of zeros in a formula that has no terms at all.
const endless = Int.max_value()

// Counts the zeros that the formula is written to begin with, and not those that come of canceling.
// It takes that count for each earlier formula.
pub fn Formula.written_zeros(self, earlier: [Int]) -> Int {
  match self {
    :number(n) => if n.is_zero() { endless } else { 0 }
    :earlier(index, _, step) => earlier[index].saturating_mul(step)
    :list(entries) => first_term(entries) else entries.size
    :divisor_sum(_, a, b) => match (first_term(a), first_term(b)) {
      (some(divisor), some(cofactor)) => (divisor + 1) * (cofactor + 1)
      else => endless
    }
    :infinite_product(_) | :inverse(_) => 0
    :sum(parts) =>
      parts.map(part => part.written_zeros(earlier)).min() else panic("a sum has parts")
    :product(factors) => {
      var total = 0
      for factor in factors { total = factor.written_zeros(earlier).saturating_add(total) }
      total
    }
    :negated(inner) | :derivative(inner, _) => inner.written_zeros(earlier)
    :power(base, exponent) => base.written_zeros(earlier).saturating_mul(exponent)
    :raised(inner, steps) => inner.written_zeros(earlier).saturating_add(steps)
    :lowered(inner, steps) => max(inner.written_zeros(earlier) - steps, 0)
  }
}

fn first_term(all: [Fraction]) -> Size? { all.find_where(each => not each.numerator.is_zero()) }

// Returns how many entries its own shortest list of coefficients has, if it has any list.
pub fn Formula.shortest_list(self) -> Size? {
  match self {
    :number(_) | :earlier(_, _, _) | :divisor_sum(_, _, _) | :infinite_product(_) => none
    :list(entries) => entries.size
    :sum(parts) | :product(parts) => parts.filter_map(part => part.shortest_list()).min()
    :negated(inner) | :inverse(inner) | :power(inner, _) | :derivative(inner, _) => {
      inner.shortest_list()
    }
    :raised(inner, _) | :lowered(inner, _) => inner.shortest_list()
  }
}
