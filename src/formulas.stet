// Ordinary power series, with no poles or fractional exponents, written in terms of each other.
import big { Integer }
import ./classical { Progression }
import ./fractions { Fraction }
import ./frames { Frame }
import ./series { Sign }

pub type Formula =
  | number(Integer)
  | earlier(index: Size, sign: Sign, step: Size)  // a formula before this, at q^step or -q^step
  | list(List<Fraction>)
  | divisor_sum(power: Size, a: List<Fraction>, b: List<Fraction>)
  | infinite_product(Progression)
  | sum(List<Formula>)
  | product(List<Formula>)
  | negated(Formula)
  | inverse(Formula)  // of one whose constant term isn't zero
  | power(Formula, Size)
  | derivative(Formula, start: Fraction)  // multiplies the coefficient of q^n by start + n
  | raised(Formula, steps: Size)          // times q^steps
  | lowered(Formula, steps: Size)         // divided by q^steps, which has to leave no pole

// A file's series, with a formula for each definition until it's thinned.
pub data Layout {
  formulas: Frozen<List<Formula>>,
  searched: List<Searched>,
  frame: Frame,
  least_known: Known?,  // none if no searched series ever ends

  // What each definition raises to the power 0, which its formula leaves out.
  dropped_bases: Map<Size, List<Formula>> = Map(),
}

pub fn Layout.new(
  take formulas: Frozen<List<Formula>>,
  take searched: List<Searched>,
  spacing: Size = 1,
) -> Layout {
  var least_known: Known? = none
  for each in searched {
    known = each.known else continue
    if least_known.map(least => known.order.is_below(least.order)) else true { least_known = known }
  }

  frame = Frame(searched.map(each => each.start), spacing)
  Layout { formulas, searched, frame, least_known }
}

// Lays out the searched series at these positions as if they were searched alone.
pub fn Layout.with_only(self, positions: [Size]) -> Layout {
  Layout(@formulas, positions.map(at => @searched[at]), @frame.spacing)
}

// What the poles cost the lists in a search up to the degree.
pub fn Layout.pole_cost(self, degree: Size) -> Fraction { @frame.deepest_pole().times(degree - 1) }

// Returns the most terms that the lists allow, or none if no search could reach the end of one.
pub fn Layout.terms_allowed(self, degree: Size) -> Size? {
  left = (try @least_known).order.minus(@pole_cost(degree)).floor()
  if left.negative { 0 } else { Size.of(try left.to_int()) }
}

// Returns how many of each formula's coefficients go into the searched series' first. That's 0 just
// for those that aren't used.
pub fn Layout.least_sizes(self) -> List<Size> {
  var sizes = List.filled(@formulas.size, Size(0))
  for searched in @searched { sizes[searched.index] = 1 }
  complete_needs(@formulas, edit sizes)
  sizes
}

pub fn Layout.dropped_bases_of(self, index: Size) -> [Formula] {
  if @dropped_bases.get(index) is some(bases) { bases } else { [] }
}

// A searched series is q^start times its formula, with the frame's step for q.
pub data Searched { index: Size, start: Fraction, known: Known? }

// A searched series that comes from a list, and so is only known to O(q^order).
pub data Known { name: Text, order: Fraction }

// No search can reach the largest Size, so that stands for any more steps.
pub fn capped(steps: Integer) -> Size {
  Size.of(steps.to_int() else Int.max_value()) else Size.largest()
}

// Returns how many coefficients `size` of a raised formula's take. Even one that's out of reach
// gives one, so that a prime which suits a formula at one size suits it at all.
pub fn before_raising(size: Size, steps: Size) -> Size { max(size - steps, 1) }

// Returns how many coefficients of each earlier formula it takes to work out `size` of this one's.
pub fn Formula.needs(self, earlier: [Formula], size: Size) -> List<Size> {
  var sizes = List.filled(earlier.size, Size(0))
  @note_needs(size, edit sizes)
  complete_needs(earlier, edit sizes)
  sizes
}

// Takes the coefficients that are wanted of each formula, and adds what those take of the others.
pub fn complete_needs(all: [Formula], edit sizes: [Size]) {
  for index, formula in reverse all {
    size = sizes[index]
    if size > 0 { formula.note_needs(size, edit sizes) }
  }
}

pub fn Formula.note_needs(self, size: Size, edit sizes: [Size]) {
  match self {
    :number(_) | :list(_) | :divisor_sum(_, _, _) | :infinite_product(_) => {}
    :earlier(index, _, step) => sizes[index] = max(sizes[index], size.ceil_div(step))
    :sum(parts) | :product(parts) => for part in parts { part.note_needs(size, edit sizes) }
    :negated(inner) | :inverse(inner) | :power(inner, _) | :derivative(inner, _) => {
      inner.note_needs(size, edit sizes)
    }
    :raised(inner, steps) => inner.note_needs(before_raising(size, steps), edit sizes)
    :lowered(inner, steps) => inner.note_needs(size + steps, edit sizes)
  }
}

// The count of zeros in a formula that has no terms at all.
const endless = Int.max_value()

// Counts the zeros that the formula is written to begin with, and not those that come of canceling.
// It takes that count for each earlier formula.
pub fn Formula.written_zeros(self, earlier: [Int]) -> Int {
  match self {
    :number(n) => if n.is_zero() { endless } else { 0 }
    :earlier(index, _, step) => earlier[index].saturating_mul(step)
    :list(entries) => first_term(entries) else entries.size
    :divisor_sum(_, a, b) => match (first_term(a), first_term(b)) {
      (some(divisor), some(cofactor)) => (divisor + 1) * (cofactor + 1)
      else => endless
    }
    :infinite_product(_) | :inverse(_) => 0
    :sum(parts) =>
      parts.map(part => part.written_zeros(earlier)).min() else panic("a sum has parts")
    :product(factors) => {
      var total = 0
      for factor in factors { total = factor.written_zeros(earlier).saturating_add(total) }
      total
    }
    :negated(inner) | :derivative(inner, _) => inner.written_zeros(earlier)
    :power(base, exponent) => base.written_zeros(earlier).saturating_mul(exponent)
    :raised(inner, steps) => inner.written_zeros(earlier).saturating_add(steps)
    :lowered(inner, steps) => max(inner.written_zeros(earlier) - steps, 0)
  }
}

fn first_term(all: [Fraction]) -> Size? { all.find_where(each => not each.numerator.is_zero()) }
