import ./beginnings
import ./definitions { Definition }
import ./layouts { Known }

const prime = 8_388_593

fn layout_of(found: [Definition]) -> Layout { beginnings.translate(found, 0).layout() }

// Returns the first series' coefficients, as the small whole numbers that they stand for.
fn whole_numbers(text: Str, size: Size) -> List<Int> {
  found = definitions.parse(text)
  expand(Field(prime), layout_of(found), size, 1)[0]
    .map(value => if value > prime / 2 { Int(value) - prime } else { Int(value) })
}

test "well-known series have their published coefficients" {
  expect whole_numbers("E4 = 1 + 240*sigma(3)", 5) == [1, 240, 2160, 6720, 17_520]
  expect whole_numbers("Delta = q*prod(1-q^n)^24", 7) == [0, 1, -24, 252, -1472, 4830, -6048]
  expect whole_numbers("partitions = 1/prod(1-q^n)", 9) == [1, 1, 2, 3, 5, 7, 11, 15, 22]
  expect whole_numbers("two_squares = 1 + 4*sigma(0, [1, 0, -1, 0])", 6) == [1, 4, 4, 0, 4, 8]
  expect whole_numbers("G = 1/prod(1-q^(5n-4))/prod(1-q^(5n-1))", 9) == [1, 1, 1, 1, 2, 2, 3, 3, 4]
}

expect whole_numbers("let f = [1/2, 3, 5]\ng = 2*f(-q^2) - D(q^3)", 6) == [1, 0, -6, -3, 10, 0]

test "exactly the coefficients that are called known can be worked out" {
  (formula, terms) = each(
    ("f", 3),
    ("f(q^4)", 12),
    ("f(q^2) + [1, 2, 3, 4, 5, 6, 7]", 6),
    ("-D(sigma(1)/f(q^3))^2", 9),
  )

  found = definitions.parse("let unused = [1]\nlet f = [1, 2, 3]\ng = {formula}\nh = f(q^9)")
  layout = layout_of(found)
  expect layout.least_known == Known { name: "g", order: Fraction.of(terms) }
  formula_of_g = layout.formulas[layout.searched[0].index]
  expect coefficients(Field(prime), formula_of_g, layout.formulas, 100)?.size == terms
}

test "a helper that isn't used limits nothing" {
  found = definitions.parse("let f = [1]\ng = sigma(1)")
  expect layout_of(found).least_known is none
}

test "a prime that divides a denominator is passed over" {
  var primes = Primes(0)
  found = definitions.parse(each("f = 1/({prime} + q)", "f = [1, 2, 1/{prime}]"))
  expect draw_field(layout_of(found), edit primes).prime == 8_388_587
}

test "a product's second factor may be as late as the notation allows" {
  expect whole_numbers("f = prod(1 - q^(72057594037927936n - 72057594037927935))", 3) == [1, -1, 0]
}

test "no number that's accepted is too large to expand" (offsets: [u8; 2], size: u8) {
  a = each(1, (1 << 55) - 128, (1 << 56) - 255) + Int(offsets[0])
  b = each(0, (1 << 56) - 255) + Int(offsets[1])
  formula = each(
    "prod(1 - q^({a}n))",
    "prod(1 + q^({a}n - {b}))",
    "prod(1 - q^({a}n + {b}))",
    "sigma({a})^{b}",
    "f(-q^{a})^-{b}",
    "(q^{a})^{b}",
  )

  found = definitions.parse("let f = [2, 3]\ng = {formula}") catch _ { return }
  layout = layout_of(found)
  terms = min(1 + Int(size), layout.least_known?.order.floor().to_int() else 256)
  expect expand(Field(prime), layout, terms, 1)[0].size == terms
}
