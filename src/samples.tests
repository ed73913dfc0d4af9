// Small series and relations, for the tests of the finder and the checker.
import ./field { Residue }
import ./fractions { Fraction }
import ./frames { Frame }
import ./monomials { Monomial }
import ./relations { Relation, Summand }
import ./series { Series }

// These are 1 + q, its square, and its square with a change at q^7.
pub const searched: List<Series> = [
  [1, 1, 0, 0, 0, 0, 0, 0],
  [1, 2, 1, 0, 0, 0, 0, 0],
  [1, 2, 1, 0, 0, 0, 0, 5],
]

pub fn summand(coefficient: Residue, factors: [Size]) -> Summand {
  Summand { monomial: Monomial(factors), coefficient }
}

pub fn equality(lead: [Size], other: [Size]) -> Relation {
  Relation { lead: Monomial(lead), summands: [summand(1, other)] }
}

pub fn plain_frame(count: Size) -> Frame { Frame(List.filled(count, Fraction.of(0))) }
