import ./beginnings { lay_out }
import ./definitions
import ./formulas { Known }

const prime = 8_388_593

// Returns the first series' coefficients, as the small whole numbers that they stand for.
fn whole_numbers(text: Str, size: Size) -> List<Int> {
  found = definitions.parse(text)
  expand(Field(prime), lay_out(found, 0), size, 1)[0]
    .map(value => if value > prime / 2 { Int(value) - prime } else { Int(value) })
}

test "well-known series have their published coefficients" {
  expect whole_numbers("E4 = 1 + 240*sigma(3)", 5) == [1, 240, 2160, 6720, 17_520]
  expect whole_numbers("Delta = q*prod(1-q^n)^24", 7) == [0, 1, -24, 252, -1472, 4830, -6048]
  expect whole_numbers("partitions = 1/prod(1-q^n)", 9) == [1, 1, 2, 3, 5, 7, 11, 15, 22]
  expect whole_numbers("two_squares = 1 + 4*sigma(0, [1, 0, -1, 0])", 6) == [1, 4, 4, 0, 4, 8]
  expect whole_numbers("G = 1/prod(1-q^(5n-4))/prod(1-q^(5n-1))", 9) == [1, 1, 1, 1, 2, 2, 3, 3, 4]
}

expect whole_numbers("let f = [1/2, 3, 5]\ng = 2*f(-q^2) - D(q^3)", 6) == [1, 0, -6, -3, 10, 0]

test "exactly the coefficients that are called known can be worked out" {
  (formula, terms) = each(
    ("f", 3),
    ("f(q^4)", 12),
    ("f(q^2) + [1, 2, 3, 4, 5, 6, 7]", 6),
    ("-D(sigma(1)/f(q^3))^2", 9),
  )

  found = definitions.parse("let unused = [1]\nlet f = [1, 2, 3]\ng = {formula}\nh = f(q^9)")
  layout = lay_out(found, 0)
  expect layout.least_known == Known { name: "g", order: Fraction.of(terms) }
  expect coefficients(Field(prime), layout.formulas[2], layout.formulas, 100)?.size == terms
}

test "a helper that isn't used limits nothing" {
  found = definitions.parse("let f = [1]\ng = sigma(1)")
  expect lay_out(found, 0).least_known is none
}

test "a prime that divides a denominator is passed over" {
  var primes = Primes(0)
  found = definitions.parse(each("f = 1/({prime} + q)", "f = [1, 2, 1/{prime}]"))
  expect draw_field(lay_out(found, 0), edit primes).prime == 8_388_587
}

// Returns the name of the first definition that can't be taken modulo the prime, which P stands
// for. That's also the first prime that `lay_out` tries.
fn unsuited(text: Str) -> Text? {
  found = definitions.parse(text.replace("P", "{prime}"))
  copy found[try first_unsuited(Field(prime), lay_out(found, 0))].name
}

test "a denominator or a divisor's first coefficient counts wherever it's used" {
  part = each(
    "1/P",
    "P/P",
    "[1, 2, 3, 1/P]",
    "[P/P]",
    "sigma(1, [1, 1/P])",
    "sigma(1, [1], [1, 1/P])",
    "1/(2*P*q^3 + q^4)",
    "((1 + q)^P - 1)^-2",
    "q^(-1/P)*D(q^(1/P))",
  )

  use = each("h", "0*h", "q^5000*h + 1", "h^0", "(1 + h^0)^0")
  expect unsuited("f = q\ng = {use.replace("h", "({part})")}") == "g"
  expect unsuited("let h = {part}\nlet k = {use}\nf = q\ng = k(q^9)") == "h"
  expect unsuited("let h = {part}\nlet k = {use}\nf = q") is none
}

test "any other multiple of the prime does no harm" {
  formula = each("P", "[P, 1]", "1/(1 + P*q)", "P/q + 1", "1/(P + q - P)", "q^(1/P)", "D(q^P)")
  expect unsuited("f = {formula}") is none
}

test "a product's second factor may be as late as the notation allows" {
  expect whole_numbers("f = prod(1 - q^(72057594037927936n - 72057594037927935))", 3) == [1, -1, 0]
}

test "no number that's accepted is too large to expand" (offsets: [u8; 2], size: u8) {
  a = each(1, (1 << 55) - 128, (1 << 56) - 255) + Int(offsets[0])
  b = each(0, (1 << 56) - 255) + Int(offsets[1])
  formula = each(
    "prod(1 - q^({a}n))",
    "prod(1 + q^({a}n - {b}))",
    "prod(1 - q^({a}n + {b}))",
    "sigma({a})^{b}",
    "f(-q^{a})^-{b}",
    "(q^{a})^{b}",
  )

  found = definitions.parse("let f = [2, 3]\ng = {formula}") catch _ { return }
  layout = lay_out(found, 0)
  terms = min(1 + Int(size), layout.least_known?.order.floor().to_int() else 256)
  expect expand(Field(prime), layout, terms, 1)[0].size == terms
}
