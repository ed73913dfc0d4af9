// Lines up series that have poles or fractional exponents, so that they multiply as power series.
//
// A searched series is held as its coefficients a whole step apart, from the least exponent that it
// could have without passing the deepest pole. A product is held from the sum of those exponents.
// With no poles and whole exponents, everything is held from q^0.
import big { Integer, Nat }
import ./fractions { Fraction }
import ./monomials { Monomial }

// Exponents are counted in parts of a whole step. Only they are fine, and not the coefficients.
pub type Frame {
  parts: Integer,          // how many make a step
  pole: Integer,           // the order of the deepest pole, or 0 if there's none
  offsets: List<Integer>,  // the exponent that each searched series is held from
  is_plain: Bool,          // whether those are all 0
}

// The exponent `term + phase / parts`. Products can only be related if their phases are equal.
pub data Place { term: Int, phase: Integer }

// Takes where each searched series begins. Any but a pole may really begin whole steps later.
pub fn Frame.new(starts: [Fraction]) -> Frame {
  parts = fractions.common_denominator(starts).to_integer()
  exponents = starts.map(start => start.numerator_over(parts.magnitude))
  var pole = Integer.from_int(0)
  for exponent in exponents {
    if exponent.neg().compare(pole) > 0 { pole = exponent.neg() }
  }

  offsets = exponents.map(exponent => divide(exponent.add(pole), parts).remainder.sub(pole))
  Frame { parts, pole, offsets, is_plain: offsets.all(offset => offset.is_zero()) }
}

fn divide(n: Integer, parts: Integer) -> big.Division {
  n.div_rem_floor(parts) else panic("a step has at least one part")
}

fn as_int(steps: Integer) -> Int { steps.to_int() else panic("no series is held that far") }

fn Frame.round_up(self, exponent: Integer) -> Int {
  -as_int(divide(exponent.neg(), @parts).quotient)
}

pub fn Frame.has_pole(self) -> Bool { not @pole.is_zero() }

pub fn Frame.deepest_pole(self) -> Fraction { Fraction.reduced(@pole, @parts.magnitude) }

// Returns the exponent that the product is held from.
pub fn Frame.place(self, product: Monomial) -> Place {
  var exponent = Integer.from_int(0)
  if @is_plain { return Place { term: 0, phase: exponent } }

  for factor in product.factors { exponent = @offsets[factor].add(exponent) }
  steps = divide(exponent, @parts)
  Place { term: as_int(steps.quotient), phase: steps.remainder }
}

// Returns the exponent that the product has in this term, which is from q^term up to q^(term + 1).
pub fn Frame.exponent(self, product: Monomial, term: Int) -> Fraction {
  Fraction.reduced(@parts.mul_int(term).add(@place(product).phase), @parts.magnitude)
}

// The exponent that's some whole steps, and some times the deepest pole, above q^0.
fn Frame.beyond(self, terms: Size, poles: Int) -> Integer {
  @parts.mul_int(terms).add(@pole.mul_int(poles))
}

// Returns how many coefficients hold any product up to the degree, to O(q^terms).
pub fn Frame.size(self, terms: Size, degree: Size) -> Size { @round_up(@beyond(terms, degree)) }

// Returns how many of a searched series' coefficients can reach those. It's `size`, or one less.
pub fn Frame.needed(self, series: Size, terms: Size, degree: Size) -> Size {
  @round_up(@beyond(terms, degree - 1).sub(@offsets[series]))
}

// A relation has to hold below this term, for its multiples up to the degree to hold to O(q^terms).
pub fn Frame.end(self, lead: Monomial, terms: Size, degree: Size) -> Int {
  @round_up(@beyond(terms, degree - lead.degree).sub(@place(lead).phase))
}
