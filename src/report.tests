import random

// Defines four polynomials in one series, which have many relations.
fn any_definitions(seed: u64) -> Text {
  var rng = random.new(seed), text = "let x = sigma(1)\n"
  for name in ["a", "b", "c", "d"] {
    text.add("{name} = x^{2 + rng.below(4)} + {rng.below(30)}*x^{rng.below(3)}\n")
  }

  text
}

fn identities(text: Str, digits: Size) -> List<Text> {
  output = run(text, Request { degree: 3, terms: 100, digits })
  output.lines().filter_map(line => if line[0] == '#' { none } else { copy line.cut('#').0 })
}

test "--digits has to cover the identities that are printed, and no more" (seed: u64) {
  text = any_definitions(seed)
  shown = identities(text, 1000)
  longest = shown.join("").bytes
      .split_where(byte => not byte.is_digit())
      .map(part => part.size)
      .max()
    else 0
  expect identities(text, max(longest, 1)) == shown
  if longest > 1 {
    expect identities(text, longest - 1) fails Failure.refused(_)
  }
}

// Returns what's printed, or the message.
fn outcome(text: Str, prime: Field?) -> Text {
  run(text, Request { degree: 3, terms: 100, digits: 100, prime }) catch failure {
    match failure {
      :invalid(message) | :refused(message) => message
    }
  }
}

test "naming a prime changes only the prime in the closing comment" (seed: u64, start: u64) {
  text = any_definitions(seed)
  (before, some(rest)) =
    outcome(text, none).cut_text("fresh prime ") else panic("it has identities")

  // The search itself would draw the last two of these.
  var anywhere = Primes(start), own = Primes(fnv.hash_64(text))
  drawn = Field(rest.trim_chars(ascii_set(".\n")).to_int() else panic("it's a number"))
  for named in [Field(1_000_003), anywhere.draw(), own.draw(), drawn] {
    expect outcome(text, named) == "{before}fresh prime {named.prime}.\n"
  }
}

// Returns the message of a refusal, or none if there's an answer.
fn refusal(text: Str, degree: Size, terms: Size? = none) -> Text? {
  _ = run(text, Request { degree, terms, digits: 100 }) catch failure {
    :refused(message) = failure else panic("the input is good")
    return message
  }

  none
}

// Each is a way to use x, and begins with a constant term if x does.
const uses: List<Text> = [
  "x",
  "x(q^24)",
  "x(-q^2)",
  "1/x",
  "x^3",
  "x^0",
  "1 + 0*x",
  "1 + q^5000*x",
  "1 - q*D(x)",
  "prod(1 - q^n)*(-x)",
]

test "a list needs 20 entries just if a searched series uses it" (path: [u8; 3], is_used: Bool) {
  (size, terms) = (each(1, 19, 20), each(none, some(Size(20))))
  var text = "let h0 = 2*[{"1, ".repeat(size)}]\n"
  for at, choice in path {
    text.add("let h{at + 1} = {uses[Int(choice) % uses.size].replace("x", "h{at}")}\n")
  }

  text.add("f = {if is_used { "h3" } else { "1" }} + sigma(1, [1, 2], [3])")
  expected = "too few coefficients: a list needs 20 entries, but one in h0 has only {size}"
  expect refusal(text, 1, terms) == if is_used and size < 20 { some(expected) } else { none }
}

test "no power of q makes a list that has a term pass for zero" (zeros: u8, power: u8, way: u8) {
  (first, shift) = (Int(zeros) % 20, Int(power) % 30)
  ways: List<Text> = [
    "q^{shift}*x",
    "x*q^({2 * shift + 1}/2)",
    "(q*prod(1 - q^n))^{shift}*x",
    "h(q^3)",
    "h - q^50*x",
    "x/q^-{shift}",
  ]

  list = "[{"0, ".repeat(first)}{"1, ".repeat(20 - first)}]"
  text = "let x = {list}\nlet h = q^{shift}*x\nf = {ways[Int(way) % ways.size]}"
  message = refusal(text, 1, each(none, some(Size(20)))) else ""
  expect message.contains("powers of q make f begin") == (first + shift >= 20)
}

test "a series that's zero as far as it's known is still found to be" {
  formula = each("zeros", "q^3*zeros", "0*q*x", "q*x - q*x", "q^5*x - q^5/(1 - q)")
  text = "let zeros = [{"0, ".repeat(20)}]\nlet x = [{"1, ".repeat(20)}]\nf = {formula}"
  expect run(text, Request { degree: 1, terms: none, digits: 100 }, is_brief: true)
    == "f = 0  # 20 terms checked\n"
}
