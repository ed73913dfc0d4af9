// Fractions of any size, and their reconstruction from residues.
import big { Integer, Nat }
import ./field { Field, Residue }

pub data Fraction { numerator: Integer, denominator: Nat } where not denominator.is_zero()

pub Fraction is Shown {
  fn text(self) -> Text {
    if @denominator == Nat.from_u64(1) { "{@numerator}" } else { "{@numerator}/{@denominator}" }
  }
}

pub fn Fraction.whole(n: Integer) -> Fraction {
  Fraction { numerator: n, denominator: Nat.from_u64(1) }
}

pub fn Fraction.of(n: Int) -> Fraction { Fraction.whole(Integer.from_int(n)) }

// Cancels what the two have in common.
pub fn Fraction.reduced(numerator: Integer, denominator: Nat) -> Fraction {
  if denominator.bit_length() == 1 { return Fraction { numerator, denominator } }

  common = numerator.magnitude.gcd(denominator)
  Fraction {
    numerator: exact_quotient(numerator, common),
    denominator: exact_quotient(denominator.to_integer(), common).magnitude,
  }
}

pub fn exact_quotient(n: Integer, divisor: Nat) -> Integer {
  division = n.magnitude.div_rem(divisor) else panic("a common divisor isn't zero")
  Integer.from_sign_and_magnitude(n.negative, division.quotient)
}

pub fn common_denominator(all: [Fraction]) -> Nat {
  var common = Nat.from_u64(1)
  for each in all {
    missing = exact_quotient(each.denominator.to_integer(), common.gcd(each.denominator))
    common = missing.magnitude.mul(common)
  }

  common
}

// Takes a multiple of the denominator.
pub fn Fraction.numerator_over(self, denominator: Nat) -> Integer {
  @numerator.mul(exact_quotient(denominator.to_integer(), @denominator))
}

pub fn Fraction.plus(self, other: Fraction) -> Fraction {
  mine = @numerator.mul(other.denominator.to_integer())
  theirs = other.numerator.mul(@denominator.to_integer())
  Fraction.reduced(mine.add(theirs), @denominator.mul(other.denominator))
}

pub fn Fraction.minus(self, other: Fraction) -> Fraction {
  @plus(Fraction { ..other, numerator: other.numerator.neg() })
}

pub fn Fraction.times(self, n: Int) -> Fraction {
  Fraction.reduced(@numerator.mul_int(n), @denominator)
}

pub fn Fraction.is_below(self, other: Fraction) -> Bool { @minus(other).numerator.negative }

// It has to be in lowest terms.
pub fn Fraction.is_whole(self) -> Bool { @denominator == Nat.from_u64(1) }

pub fn Fraction.floor(self) -> Integer {
  (@numerator.div_rem_floor(@denominator.to_integer()) else panic("it isn't zero")).quotient
}

pub fn Fraction.abs(self) -> Fraction { Fraction { ..self, numerator: @numerator.abs() } }

// Returns none if the prime divides the denominator.
pub fn Fraction.residue(self, field: Field) -> Residue? {
  size = field.multiply(
    residue_of(field, @numerator.magnitude),
    try field.inverse(residue_of(field, @denominator)),
  )

  if @numerator.negative { field.negate(size) } else { size }
}

fn residue_of(field: Field, n: Nat) -> Residue {
  var residue: Residue = 0
  for limb in reverse n.limbs {
    residue = field.of((Int(residue) << 32) + Int(limb >> 32))
    residue = field.of((Int(residue) << 32) + Int(limb & 0xffff_ffff))
  }

  residue
}

// The product of the primes whose residues have been combined, by the Chinese remainder theorem.
pub type Lifting { modulus: Nat }

pub fn Lifting.new() -> Lifting { Lifting { modulus: Nat.from_u64(1) } }

// Adds a prime. Each value keeps its residues modulo the earlier primes, and gets the given one.
pub fn Lifting.add(edit self, field: Field, edit values: [Nat], residues: [Residue]) {
  require values.size == residues.size

  inverse = field.inverse(residue_of(field, @modulus)) else panic("no prime is used twice")
  for index, edit value in values {
    missing = field.add(residues[index], field.negate(residue_of(field, value)))
    value = value.add(@modulus.mul(Nat.from_u64(field.multiply(missing, inverse))))
  }

  @modulus = @modulus.mul(Nat.from_u64(u64(field.prime)))
}

// Most residues are some fraction whose parts are near the modulus's square root. Leaving these
// bits spare makes such an accident rare, which saves checks that would fail.
const spare_bits = 12

// The largest numerator or denominator that can be reconstructed so far.
pub fn Lifting.reach(self) -> Nat { @modulus.shr(spare_bits).sqrt() }

// Returns the fraction in lowest terms that has this value, if both its parts are at most `bound`.
// Within `reach` there's at most one. This is Wang's half of the extended Euclidean algorithm.
pub fn Lifting.fraction(self, value: Nat, bound: Nat) -> Fraction? {
  var previous = @modulus, remainder = value
  var previous_factor = Integer.from_int(0), factor = Integer.from_int(1)
  while remainder.compare(bound) > 0 {
    division = previous.div_rem(remainder) else panic("a remainder above the bound isn't zero")
    next_factor = previous_factor.sub(factor.mul(division.quotient.to_integer()))
    previous = replace(edit remainder, division.remainder)
    previous_factor = replace(edit factor, next_factor)
  }

  denominator = factor.magnitude
  if denominator.compare(bound) > 0 or remainder.gcd(denominator) != Nat.from_u64(1) { return none }
  Fraction { numerator: Integer.from_sign_and_magnitude(factor.negative, remainder), denominator }
}
