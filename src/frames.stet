// Lines up series that have poles or fractional exponents, so that they multiply as power series.
//
// A searched series is held as its coefficients a step apart, from the least exponent that it could
// have without passing the deepest pole. A product is held from the sum of those exponents. With no
// poles and exponents that are whole steps, everything is held from q^0.
//
// A step is k terms if every series goes up in powers of q^k, and otherwise 1. Slot n is from n
// steps up to n + 1. Orders are given in terms whatever the step, and term n is from q^n up to
// q^(n + 1).
import big { Integer, Nat }
import ./fractions { Fraction }
import ./monomials { Monomial }

// Exponents are counted in parts of a term. Only they are fine, and not the coefficients.
pub type Frame {
  pub readonly step: Size where it > 0,  // how many terms make a step
  unit: Integer,                         // how many parts make a term
  parts: Integer,                        // how many make a step
  pole: Integer,                         // the order of the deepest pole, or 0 if there's none
  offsets: List<Integer>,                // the exponent that each searched series is held from
  is_plain: Bool,                        // whether those are all 0
}
  claim @unit.value() > 0 and @parts.value() > 0 and @pole.value() >= 0
  claim @parts.value() == @unit.value() * @step
  claim every offset in @offsets { 0 <= offset.value() + @pole.value() < @parts.value() }
  claim if @is_plain {
    every offset in @offsets { offset.value() == 0 }
  }

// The exponent of `slot + phase / parts` steps. Products can only be related if their phases are
// equal.
pub data Place { slot: Int, phase: Integer }

// The exponent that a product of these series is held from, in parts.
spec fn Frame.held_from(self, factors: [Size]) -> Int {
  factors.sum(factor => if @offsets.get(factor) is some(offset) { offset.value() } else { 0 })
}

// The slot that a product is held from.
pub spec fn Frame.first_slot(self, product: Monomial) -> Int {
  @held_from(product.factors).floor_div(@parts.value())
}

pub spec fn Frame.phase(self, product: Monomial) -> Int {
  @held_from(product.factors).floor_mod(@parts.value())
}

// The term that the product's coefficient in slot n is in.
pub spec fn Frame.term_in(self, product: Monomial, n: Int) -> Int {
  (n * @parts.value() + @phase(product)).floor_div(@unit.value())
}

// The product's coefficients below q^terms are just those before slot n.
pub spec fn Frame.is_first_past(self, product: Monomial, n: Int, terms: Int) -> Bool {
  @term_in(product, n - 1) < terms <= @term_in(product, n)
}

// A mistake in slot n of a relation could move below q^terms in a multiple up to the degree.
pub spec fn Frame.matters(self, lead: Monomial, n: Int, terms: Int, degree: Int) -> Bool {
  n * @parts.value() + @phase(lead) - (degree - lead.degree) * @pole.value() < terms * @unit.value()
}

pub spec fn Frame.is_without_poles(self) -> Bool { @pole.value() == 0 }

// Takes where each searched series begins. Any but a pole may really begin steps later.
pub fn Frame.new(starts: [Fraction], step: Size = 1) -> Frame {
  require step > 0
  claim if starts.all(start => start.numerator.value() >= 0) { result.is_without_poles() }

  unit = fractions.common_denominator(starts).to_integer()
  if unit.is_zero() { panic("no denominator is zero") }

  parts = unit.mul_int(step)
  exponents = starts.map(start => start.numerator_over(unit.magnitude))
  var pole = Integer.from_int(0)
  for exponent in exponents {
    if exponent.neg().compare(pole) > 0 { pole = exponent.neg() }
  }

  offsets = exponents.map(exponent => divide(exponent.add(pole), parts).remainder.sub(pole))
  Frame { step, unit, parts, pole, offsets, is_plain: offsets.all(offset => offset.is_zero()) }
}

fn divide(n: Integer, parts: Integer) -> big.Division {
  n.div_rem_floor(parts) else panic("a step or a term has at least one part")
}

fn as_int(steps: Integer) -> Int { steps.to_int() else panic("no series is held that far") }

fn Frame.round_up(self, exponent: Integer) -> Int {
  claim (result - 1) * @parts.value() < exponent.value() <= result * @parts.value()

  -as_int(divide(exponent.neg(), @parts).quotient)
}

pub fn Frame.has_pole(self) -> Bool { not @pole.is_zero() }

pub fn Frame.deepest_pole(self) -> Fraction { Fraction.reduced(@pole, @unit.magnitude) }

// Returns how many zeros are held before a searched series that begins here.
pub fn Frame.zeros_before(self, start: Fraction) -> Integer {
  divide(start.numerator_over(@unit.magnitude).add(@pole), @parts).quotient
}

// Returns the exponent that the product is held from.
pub fn Frame.place(self, product: Monomial) -> Place {
  claim result.slot == @first_slot(product) and result.phase.value() == @phase(product)

  var exponent = Integer.from_int(0)
  if @is_plain { return Place { slot: 0, phase: exponent } }

  for at, factor in product.factors {
    invariant exponent.value() == @held_from(product.factors[..at])

    exponent = @offsets[factor].add(exponent)
  }

  steps = divide(exponent, @parts)
  Place { slot: as_int(steps.quotient), phase: steps.remainder }
}

pub fn Frame.term(self, product: Monomial, slot: Int) -> Int {
  claim result == @term_in(product, slot)

  as_int(divide(@parts.mul_int(slot).add(@place(product).phase), @unit).quotient)
}

// Returns the exponent that the product has in this term, which is from q^term up to q^(term + 1).
pub fn Frame.exponent(self, product: Monomial, term: Int) -> Fraction {
  within = divide(@place(product).phase, @unit).remainder
  Fraction.reduced(@unit.mul_int(term).add(within), @unit.magnitude)
}

// The exponent that's some terms, and some times the deepest pole, above q^0.
fn Frame.beyond(self, terms: Size, poles: Int) -> Integer {
  @unit.mul_int(terms).add(@pole.mul_int(poles))
}

// Returns how many coefficients hold any product up to the degree, to O(q^terms).
pub fn Frame.size(self, terms: Size, degree: Size) -> Size {
  claim if @is_without_poles() { (result - 1) * @step < terms <= result * @step }

  @round_up(@beyond(terms, degree))
}

// Returns how many of a searched series' coefficients can reach those. It's `size`, or one less.
pub fn Frame.needed(self, series: Size, terms: Size, degree: Size) -> Size {
  claim result * @parts.value() + @held_from([series])
    >= terms * @unit.value() + (degree - 1) * @pole.value()

  @round_up(@beyond(terms, degree - 1).sub(@offsets[series]))
}

// Returns the first slot in which the products of this phase are past O(q^terms).
pub fn Frame.slot_past(self, phase: Integer, terms: Size) -> Int {
  claim every product: Monomial {
    if @phase(product) == phase.value() { @is_first_past(product, result, terms) }
  }

  slot = @round_up(@unit.mul_int(terms).sub(phase))
  prove every product: Monomial {
    if @phase(product) == phase.value() { @is_first_past(product, slot, terms) }
  } by {
    counts_in_parts(self, product, slot - 1, terms)
    counts_in_parts(self, product, slot, terms)
  }

  slot
}

// A relation has to hold below this slot, for its multiples up to the degree to hold to O(q^terms).
pub fn Frame.end(self, lead: Monomial, terms: Size, degree: Size) -> Int {
  claim every n: Int { (n < result) == @matters(lead, n, terms, degree) }
  claim every n: Int {
    if @term_in(lead, n) < terms { n < result }
  }

  if lead.degree > degree { panic("no product is above the degree") }
  end = @round_up(@beyond(terms, degree - lead.degree).sub(@place(lead).phase))
  prove every n: Int {
    if @term_in(lead, n) < terms { n < end }
  } by {
    counts_in_parts(self, lead, n, terms)
  }

  end
}

proof fn counts_in_parts(frame: Frame, product: Monomial, n: Int, terms: Int) {
  claim (frame.term_in(product, n) < terms)
    == (n * frame.parts.value() + frame.phase(product) < terms * frame.unit.value())
}

pub proof fn terms_are_in_order(frame: Frame, product: Monomial, first: Int, second: Int) {
  claim if first <= second {
    frame.term_in(product, first) <= frame.term_in(product, second)
  }

  counts_in_parts(frame, product, first, frame.term_in(product, second) + 1)
}

// Each slot that matters comes from coefficients that `needed` counts, in every product that the
// relation can have. So it rests on nothing that's beyond the end of a list.
pub proof fn nothing_is_made_up(
  frame: Frame,
  lead: Monomial,
  product: Monomial,
  n: Int,
  terms: Size,
  degree: Size,
) {
  require product.factors.size <= lead.degree <= degree
  require frame.phase(product) == frame.phase(lead) and frame.matters(lead, n, terms, degree)
  claim every factor in product.factors {
    if frame.needed(factor, terms, degree) returns count { n - frame.first_slot(product) < count }
  }

  // The product's other factors can each bring a coefficient down by the deepest pole at most.
  others_cost_a_pole_each(frame, product.factors)
  (parts, pole) = (frame.parts.value(), frame.pole.value())
  place = n - frame.first_slot(product)
  prove place * parts + frame.held_from(product.factors) == n * parts + frame.phase(lead)
  prove (lead.degree - product.factors.size) * pole >= 0
}

proof fn others_cost_a_pole_each(frame: Frame, factors: [Size]) {
  decreases factors.size
  claim frame.held_from(factors) >= -factors.size * frame.pole.value()
  claim every factor in factors {
    frame.held_from(factors) >= frame.held_from([factor]) - (factors.size - 1) * frame.pole.value()
  }

  if not factors.is_empty() { others_cost_a_pole_each(frame, factors[1..]) }
}
