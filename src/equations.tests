import big { Integer, Nat }
import ./beginnings
import ./checker { Mismatch }
import ./definitions

const largest_prime = 8_388_593

fn summand(numerator: Int, denominator: u64, factors: [Size]) -> ExactSummand {
  coefficient = Fraction {
    numerator: Integer.from_int(numerator),
    denominator: Nat.from_u64(denominator),
  }

  ExactSummand { monomial: Monomial(factors), coefficient }
}

fn shown(summands: [ExactSummand]) -> Text {
  Equation { lead: Monomial([1, 1]), summands }.show(["f", "g"])
}

expect shown([]) == "g^2 = 0"

expect shown([summand(1, 1, []), summand(-3, 4, [0]), summand(1, 1, [0, 1])])
  == "g^2 = f*g - 3/4*f + 1"

expect shown([summand(-1, 1, []), summand(-1, 1, [1])]) == "g^2 = -g - 1"

// Checks that g is this multiple of f, on 40 coefficients.
fn check_multiple(text: Str, numerator: Int, denominator: u64) -> Checked {
  var primes = Primes(0)
  equation = Equation { lead: Monomial([1]), summands: [summand(numerator, denominator, [0])] }
  defined = definitions.parse(text)
  check(
    beginnings.translate(defined, 0).layout(),
    [equation],
    budget.split(3, 0, 40) else panic("40 is enough"),
    1,
    edit primes,
  )
}

test "the check reaches the last coefficient, and no further" {
  expect check_multiple("f = sigma(1)\ng = f/2 + q^40", 1, 2).field.prime == largest_prime
  expect check_multiple("f = sigma(1)\ng = f/2 + q^39", 1, 2) fails Mismatch { term: 39, .. }
  expect check_multiple("f = sigma(1)\ng = f/2", 1, 3) fails Mismatch { term: 1, .. }
}

test "the check passes over a prime that divides a denominator" {
  text = "f = {largest_prime}*g0\ng = g0"
  expect check_multiple("let g0 = sigma(1)\n{text}", 1, largest_prime).field.prime == 8_388_587
}
