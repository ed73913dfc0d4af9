import ./beginnings

const prime = 8_388_593

// Returns the name of the first definition that can't be taken modulo the prime, which P stands
// for. That's also the first prime that `translate` tries.
fn unsuited(text: Str) -> Text? {
  found = definitions.parse(text.replace("P", "{prime}"))
  refuse_definitions(found, beginnings.translate(found, 0), Field(prime)) catch obstacle {
    if obstacle is :unsuited_prime(_, name) { return name }
  }

  none
}

test "a denominator or a divisor's first coefficient counts wherever it's used" {
  part = each(
    "1/P",
    "P/P",
    "[1, 2, 3, 1/P]",
    "[P/P]",
    "sigma(1, [1, 1/P])",
    "sigma(1, [1], [1, 1/P])",
    "1/(2*P*q^3 + q^4)",
    "((1 + q)^P - 1)^-2",
    "q^(-1/P)*D(q^(1/P))",
  )

  use = each("h", "0*h", "q^5000*h + 1", "h^0", "(1 + h^0)^0")
  expect unsuited("f = q\ng = {use.replace("h", "({part})")}") == "g"
  expect unsuited("let h = {part}\nlet k = {use}\nf = q\ng = k(q^9)") == "h"
  expect unsuited("let h = {part}\nlet k = {use}\nf = q") is none
}

test "any other multiple of the prime does no harm" {
  formula = each("P", "[P, 1]", "1/(1 + P*q)", "P/q + 1", "1/(P + q - P)", "q^(1/P)", "D(q^P)")
  expect unsuited("f = {formula}") is none
}
