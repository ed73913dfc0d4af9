// Lines up series that have poles or fractional exponents, so that they multiply as power series.
//
// A searched series is held as its coefficients a whole step apart, from the least exponent that it
// could have without passing the deepest pole. A product is held from the sum of those exponents.
// With no poles and whole exponents, everything is held from q^0.
import big { Integer, Nat }
import ./fractions { Fraction }
import ./monomials { Monomial }

// Exponents are counted in parts of a whole step. Only they are fine, and not the coefficients.
pub type Frame {
  parts: Integer,          // how many make a step
  pole: Integer,           // the order of the deepest pole, or 0 if there's none
  offsets: List<Integer>,  // the exponent that each searched series is held from
  is_plain: Bool,          // whether those are all 0
}
  claim @parts.value() > 0 and @pole.value() >= 0
  claim every offset in @offsets { 0 <= offset.value() + @pole.value() < @parts.value() }
  claim if @is_plain {
    every offset in @offsets { offset.value() == 0 }
  }

// The exponent `term + phase / parts`. Products can only be related if their phases are equal.
pub data Place { term: Int, phase: Integer }

// The exponent that a product of these series is held from, in parts.
spec fn Frame.held_from(self, factors: [Size]) -> Int {
  factors.sum(factor => if @offsets.get(factor) is some(offset) { offset.value() } else { 0 })
}

// The term that a product is held from. Term n is from q^n up to q^(n + 1).
pub spec fn Frame.first_term(self, product: Monomial) -> Int {
  @held_from(product.factors).floor_div(@parts.value())
}

pub spec fn Frame.phase(self, product: Monomial) -> Int {
  @held_from(product.factors).floor_mod(@parts.value())
}

// A mistake in term n of a relation could move below q^terms in a multiple up to the degree.
pub spec fn Frame.matters(self, lead: Monomial, n: Int, terms: Int, degree: Int) -> Bool {
  n * @parts.value() + @phase(lead) - (degree - lead.degree) * @pole.value()
    < terms * @parts.value()
}

pub spec fn Frame.is_without_poles(self) -> Bool { @pole.value() == 0 }

// Takes where each searched series begins. Any but a pole may really begin whole steps later.
pub fn Frame.new(starts: [Fraction]) -> Frame {
  claim if starts.all(start => start.numerator.value() >= 0) { result.is_without_poles() }

  parts = fractions.common_denominator(starts).to_integer()
  if parts.is_zero() { panic("no denominator is zero") }

  exponents = starts.map(start => start.numerator_over(parts.magnitude))
  var pole = Integer.from_int(0)
  for exponent in exponents {
    if exponent.neg().compare(pole) > 0 { pole = exponent.neg() }
  }

  offsets = exponents.map(exponent => divide(exponent.add(pole), parts).remainder.sub(pole))
  Frame { parts, pole, offsets, is_plain: offsets.all(offset => offset.is_zero()) }
}

fn divide(n: Integer, parts: Integer) -> big.Division {
  n.div_rem_floor(parts) else panic("a step has at least one part")
}

fn as_int(steps: Integer) -> Int { steps.to_int() else panic("no series is held that far") }

fn Frame.round_up(self, exponent: Integer) -> Int {
  claim (result - 1) * @parts.value() < exponent.value() <= result * @parts.value()

  -as_int(divide(exponent.neg(), @parts).quotient)
}

pub fn Frame.has_pole(self) -> Bool { not @pole.is_zero() }

pub fn Frame.deepest_pole(self) -> Fraction { Fraction.reduced(@pole, @parts.magnitude) }

// Returns how many zeros are held before a searched series that begins here.
pub fn Frame.zeros_before(self, start: Fraction) -> Integer {
  divide(start.numerator_over(@parts.magnitude).add(@pole), @parts).quotient
}

// Returns the exponent that the product is held from.
pub fn Frame.place(self, product: Monomial) -> Place {
  claim result.term == @first_term(product) and result.phase.value() == @phase(product)

  var exponent = Integer.from_int(0)
  if @is_plain { return Place { term: 0, phase: exponent } }

  for at, factor in product.factors {
    invariant exponent.value() == @held_from(product.factors[..at])

    exponent = @offsets[factor].add(exponent)
  }

  steps = divide(exponent, @parts)
  Place { term: as_int(steps.quotient), phase: steps.remainder }
}

// Returns the exponent that the product has in this term, which is from q^term up to q^(term + 1).
pub fn Frame.exponent(self, product: Monomial, term: Int) -> Fraction {
  Fraction.reduced(@parts.mul_int(term).add(@place(product).phase), @parts.magnitude)
}

// The exponent that's some whole steps, and some times the deepest pole, above q^0.
fn Frame.beyond(self, terms: Size, poles: Int) -> Integer {
  @parts.mul_int(terms).add(@pole.mul_int(poles))
}

// Returns how many coefficients hold any product up to the degree, to O(q^terms).
pub fn Frame.size(self, terms: Size, degree: Size) -> Size {
  claim if @is_without_poles() { result == terms }

  @round_up(@beyond(terms, degree))
}

// Returns how many of a searched series' coefficients can reach those. It's `size`, or one less.
pub fn Frame.needed(self, series: Size, terms: Size, degree: Size) -> Size {
  claim result * @parts.value() + @held_from([series])
    >= terms * @parts.value() + (degree - 1) * @pole.value()

  @round_up(@beyond(terms, degree - 1).sub(@offsets[series]))
}

// A relation has to hold below this term, for its multiples up to the degree to hold to O(q^terms).
pub fn Frame.end(self, lead: Monomial, terms: Size, degree: Size) -> Int {
  claim every n: Int { (n < result) == @matters(lead, n, terms, degree) }
  claim result >= terms

  if lead.degree > degree { panic("no product is above the degree") }
  @round_up(@beyond(terms, degree - lead.degree).sub(@place(lead).phase))
}

// Each term that matters comes from coefficients that `needed` counts, in every product that the
// relation can have. So it rests on nothing that's beyond the end of a list.
pub proof fn nothing_is_made_up(
  frame: Frame,
  lead: Monomial,
  product: Monomial,
  n: Int,
  terms: Size,
  degree: Size,
) {
  require product.factors.size <= lead.degree <= degree
  require frame.phase(product) == frame.phase(lead) and frame.matters(lead, n, terms, degree)
  claim every factor in product.factors {
    if frame.needed(factor, terms, degree) returns count { n - frame.first_term(product) < count }
  }

  // The product's other factors can each bring a coefficient down by the deepest pole at most.
  others_cost_a_pole_each(frame, product.factors)
  (parts, pole) = (frame.parts.value(), frame.pole.value())
  place = n - frame.first_term(product)
  prove place * parts + frame.held_from(product.factors) == n * parts + frame.phase(lead)
  prove (lead.degree - product.factors.size) * pole >= 0
}

proof fn others_cost_a_pole_each(frame: Frame, factors: [Size]) {
  decreases factors.size
  claim frame.held_from(factors) >= -factors.size * frame.pole.value()
  claim every factor in factors {
    frame.held_from(factors) >= frame.held_from([factor]) - (factors.size - 1) * frame.pole.value()
  }

  if not factors.is_empty() { others_cost_a_pole_each(frame, factors[1..]) }
}
