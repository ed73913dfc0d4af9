import ./layouts { Layout }

// These are the first primes that the seed 0 chooses.
const unlucky = "8388593*8388587*8388581*8388571*8388547*8388539*8388473*8388461*8388451*8388449"

const forms = """
  let E4 = 1 + 240*sigma(3)
  let E6 = 1 - 504*sigma(5)
  let zero = E4^2 - 1 - 480*sigma(7)
  let Delta = (E4^3 - E6^2)/1728
  let j = E4^3/Delta
  let eta = q^(1/24)*prod(1 - q^n)
  let s = sigma(1)
  let f = [1, 2, 3, 4, 5, 6, 7, 8, 9, 10]

  """

fn layout_of(formula: Str) -> Layout {
  translate(definitions.parse("{forms}g = {formula}"), 0).layout()
}

fn pole_of(formula: Str) -> Text { "{layout_of(formula).frame.deepest_pole()}" }

test "a divisor may begin anywhere" {
  (formula, pole) = each(
    ("q^-1", "1"),
    ("1/(1 - 3/3 + q)", "1"),
    ("j", "1"),
    ("(E4^3 - E6^2)^-3", "3"),
    ("1/(q^2000 + q^2001)", "2000"),
    ("1/(0 + q^2000)", "2000"),
    ("1/(s(q^2000) - s(q^3000))", "2000"),
    ("1/Delta(q^1500)", "1500"),
    ("1/Delta^1200", "1200"),
    ("q^-700/(s(q^1500)/q^2000)", "200"),
    ("1/sigma(1, [0, 0, 5], [0, 1])", "6"),
    ("1/D(E4(q^7))", "7"),
    ("1/[0, 0, 1]", "2"),
    ("1/(j - 1/q - 744)", "1"),
    ("1/(zero + q^3)", "3"),
    ("q^(-2/6)", "1/3"),
    ("1/eta(q^9)", "3/8"),
    ("1/(eta - q^(1/24))", "25/24"),
    ("1/D(eta)", "1/24"),
    ("1/D(q^(1/8388593))", "1/8388593"),
  )

  expect pole_of(formula) == pole
}

test "a pole that cancels isn't one" {
  (formula, pole) = each(
    ("j - 1/q", "0"),
    ("j - j", "0"),
    ("j(q^2) - j^2", "1"),
    ("s^2/q^5", "3"),
    ("[0, 0, 1, 0, 0, 0]/q^5", "3"),
    ("j(q^1500) - q^-1500 + 1/q", "1"),
    ("1/j", "0"),
    ("1/eta - q^(-1/24)", "0"),
  )

  expect pole_of(formula) == pole
}

test "a divisor may cancel for 999 terms, and not for 1000" {
  first = each(-2000, -1000, -7, 0, 3, 2000)
  expect pole_of("q^{first}/(q^{first} + q^{first + 999} - q^{first})") == "999"
  expect layout_of("1/(q^{first} + q^{first + 1000} - q^{first})") fails Invalid {
    name: "g",
    problem: :zero_divisor,
  }
}

test "a pole that canceled for 1000 terms can't be a divisor's factor, but may be part of a sum" {
  divisor = each("h", "-h^2", "D(h)", "(q*h(q^2))", "(s*h)")
  text = "let h = q^-2000 + q^-1000 - q^-2000\nk = 1/"
  expect layout_of("1\n{text}{divisor}") fails Invalid { name: "k", problem: :zero_divisor }
  expect pole_of("1\n{text}({divisor} + 1)") == "0"
}

test "a divisor that's zero as far as it's known is bad input" {
  divisor = each(
    "0",
    "(0/q)",
    "(1 - 3/3)",
    "zero",
    "(zero + q^1200)",
    "((1 - 1 + q^1500)/q^2000)",
    "(s*zero(q^2))",
    "D(7)",
    "sigma(1, [0])",
    "[0, 0]",
    "(f - f)",
    "(f - f + q^10)",
    "(q^10*f)",
    "((f - f)/q^20)",
    "(s(q^5000)*f(q^150) + q^6000)",
  )

  expect layout_of("1/{divisor}") fails Invalid { name: "g", problem: :zero_divisor }
}

test "no run of unlucky primes changes where a series begins" {
  (formula, pole) = each(
    ("1/({unlucky} + q)", "0"),
    ("1/({unlucky}*q + q^2)", "1"),
    ("1/({unlucky}*E4)", "0"),
    ("1/(E4^3 - E6^2 + ({unlucky} - 1728)*q)", "1"),
    ("1/(q^2/({unlucky}) + q^3)", "2"),
    ("{unlucky}/q^2 + 1/q", "2"),
    ("{unlucky}/q^2000000000000*q^1999999999999", "1"),
    ("j(q^2) - j^2 + ({unlucky} + 1488)/q", "1"),
  )

  expect pole_of(formula) == pole
}

test "poles cost what's known of a list" {
  (formula, order) = each(
    ("q^3*f", 10),
    ("q^-3*f", 7),
    ("j*f", 9),
    ("(j - 1/q)*f", 10),
    ("q/q*f", 10),
    ("f*q/q", 9),
    ("(f/q)*(f/q^2)", 7),
    ("(f/q)^4", 6),
    ("(f/q)^0", 9),
    ("1/(f - 1 - 2*q)", 6),
    ("1/(f/q^3)", 13),
    ("(q*f)^-3", 6),
    ("D(f/q) + f(q^2)/q^10", 9),
    ("f/q^30", -20),
  )

  expect layout_of(formula).least_known == Known { name: "g", order: Fraction.of(order) }
}

test "a pole that no machine could hold is bad input" {
  formula = each("q^-1000000000001", "0/q^72057594037927936", "1/s(q^72057594037927935)")
  expect layout_of(formula) fails Invalid { name: "g", problem: :too_deep }
  expect pole_of("(q^-72057594037927936)^9*(q^72057594037927936)^9/q") == "1"
}

test "a fractional pole costs just its order" {
  (formula, order) = each(("eta*f", "10"), ("f/eta", "239/24"), ("1/(q^(1/3)*f)", "28/3"))
  expect layout_of(formula).least_known.map(known => "{known.order}") == order
}

test "the parts of a sum have exponents that differ by whole numbers" {
  expect pole_of("eta(q^25) + eta - q^(-23/24) + D(eta)") == "23/24"
  expect layout_of(each("eta + eta(q^2)", "1 - eta", "1/(q + q^(1/2))", "f + eta")) fails Invalid {
    name: "g",
    problem: :mixed_exponents,
  }
}

test "only whole exponents take -q" {
  expect pole_of("q^(-1/2)\nlet h = g^2\nk = h(-q)") == "1"
  expect layout_of(each("eta(-q)", "eta(-q^24)")) fails Invalid {
    name: "g",
    problem: :fractional_sign,
  }
}
