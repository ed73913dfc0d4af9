import random
import ./field { Field }

// Defines four polynomials in one series, which have many relations.
fn any_definitions(seed: u64) -> Text {
  var rng = random.new(seed), text = "let x = sigma(1)\n"
  for name in ["a", "b", "c", "d"] {
    text.add("{name} = x^{2 + rng.below(4)} + {rng.below(30)}*x^{rng.below(3)}\n")
  }

  text
}

fn identities(text: Str, digits: Size) -> List<Text> {
  output = run(text, Request { degree: 3, terms: 100, digits })
  output.lines().filter_map(line => if line[0] == '#' { none } else { copy line.cut('#').0 })
}

test "--digits has to cover the identities that are printed, and no more" (seed: u64) {
  text = any_definitions(seed)
  shown = identities(text, 1000)
  longest = shown.join("").bytes
      .split_where(byte => not byte.is_digit())
      .map(part => part.size)
      .max()
    else 0
  expect identities(text, max(longest, 1)) == shown
  if longest > 1 {
    expect identities(text, longest - 1) fails Failure.refused(_)
  }
}

// Returns what's printed, or the message.
fn outcome(text: Str, prime: Field?) -> Text {
  run(text, Request { degree: 3, terms: 100, digits: 100, prime }) catch failure {
    match failure {
      :invalid(message) | :refused(message) => message
    }
  }
}

test "naming a prime changes only the prime in the closing comment" (seed: u64, start: u64) {
  text = any_definitions(seed)
  (before, some(rest)) =
    outcome(text, none).cut_text("fresh prime ") else panic("it has identities")

  // The search itself would draw the last two of these.
  var anywhere = Primes(start), own = Primes(fnv.hash_64(text))
  drawn = Field(rest.trim_chars(ascii_set(".\n")).to_int() else panic("it's a number"))
  for named in [Field(1_000_003), anywhere.draw(), own.draw(), drawn] {
    expect outcome(text, named) == "{before}fresh prime {named.prime}.\n"
  }
}

// Returns the message of a refusal, or none if there's an answer.
fn refusal(text: Str, degree: Size, terms: Size? = none, prime: Field? = none) -> Text? {
  _ = run(text, Request { degree, terms, digits: 100, prime }) catch failure {
    :refused(message) = failure else panic("the input is good")
    return message
  }

  none
}

// Each is a way to use x, and begins with a constant term if x does.
const uses: List<Text> = [
  "x",
  "x(q^24)",
  "x(-q^2)",
  "1/x",
  "x^3",
  "x^0",
  "1 + 0*x",
  "1 + q^5000*x",
  "1 - q*D(x)",
  "prod(1 - q^n)*(-x)",
]

test "a list needs 20 entries just if a searched series uses it" (path: [u8; 3], is_used: Bool) {
  (size, terms) = (each(1, 19, 20), each(none, some(Size(20))))
  var text = "let h0 = 2*[{"1, ".repeat(size)}]\n"
  for at, choice in path {
    text.add("let h{at + 1} = {uses[Int(choice) % uses.size].replace("x", "h{at}")}\n")
  }

  text.add("f = {if is_used { "h3" } else { "1" }} + sigma(1, [1, 2], [3])")
  expected = "too few coefficients: a list needs 20 entries, but one in h0 has only {size}"
  expect refusal(text, 1, terms) == if is_used and size < 20 { some(expected) } else { none }
}

test "no power of q makes a list that has a term pass for zero" (zeros: u8, power: u8, way: u8) {
  (first, shift) = (Int(zeros) % 20, Int(power) % 30)
  ways: List<Text> = [
    "q^{shift}*x",
    "x*q^({2 * shift + 1}/2)",
    "(q*prod(1 - q^n))^{shift}*x",
    "h(q^3)",
    "h - q^50*x",
    "x/q^-{shift}",
  ]

  list = "[{"0, ".repeat(first)}{"1, ".repeat(20 - first)}]"
  text = "let x = {list}\nlet h = q^{shift}*x\nf = {ways[Int(way) % ways.size]}"
  message = refusal(text, 1, each(none, some(Size(20)))) else ""
  expect message.contains("powers of q make f begin") == (first + shift >= 20)
}

test "a series that's zero as far as it's known is still found to be" {
  formula = each("zeros", "q^3*zeros", "0*q*x", "q*x - q*x", "q^5*x - q^5/(1 - q)")
  text = "let zeros = [{"0, ".repeat(20)}]\nlet x = [{"1, ".repeat(20)}]\nf = {formula}"
  expect run(text, Request { degree: 1, terms: none, digits: 100 }, is_brief: true)
    == "f = 0  # 20 terms checked\n"
}

// A list that has no relation with the other series here, and limits a search to its length.
fn short_list(size: Size) -> Text {
  "short = {List.filled_by(size, n => (n * n * n + 7) % 101)}\n"
}

// Defines two series that are equal until q^fault, and are known as far as `entries` take them.
fn near_miss(name: Str, power: Int, start: Str, entries: Size?, fault: Int) -> Text {
  base = entries.map(size => "[{"1, ".repeat(size)}]") else "1"
  "{name} = q^({start})*{base}*(1 + sigma({power}))\n{name}2 = 3*{name} + q^({start})*q^{fault}\n"
}

test "each identity has to hold as far as its own series go" (seed: u64) {
  var rng = random.new(seed), text = short_list(40), earliest: Int? = none
  for power, name in ["a", "b", "c"] {
    entries: Size? = if rng.below(3) == 0 { none } else { 41 + rng.below(3) * 600 + rng.below(3) }
    (pole, known) = (rng.below(2), entries else 2000)
    order = min(known - pole, 1000)
    fault = if rng.below(4) == 0 { 40 + rng.below(1000) } else { max(order - 1 + rng.below(4), 40) }
    text.add(near_miss(name, power, "{-pole}", entries, fault + pole))
    if fault < min(order, earliest else order) { earliest = fault }
  }

  prime = if rng.below(2) == 0 { none } else { some(Field(1_000_003)) }
  request = Request { degree: 1, terms: none, digits: 100, prime }
  lines = ["a", "b", "c"].map(name => "{name}2 = 3*{name}  # 40 terms checked\n").join("")
  expect run(text, Request { ..request, terms: 40 }, is_brief: true) == lines
  if earliest is some(fault) {
    miss = "holds until q^{fault} and fails there, and short "
    expect refusal(text, 1, prime: prime)?.contains(miss) == true
  } else {
    expect run(text, request, is_brief: true) == lines
  }
}

test "an identity's own pole takes it as far as it would alone, but not past q^1000" {
  // At degree 2, a list of 90 with a double pole allows 86 terms, and this identity goes 2 further.
  (start, entries, fault, place) = each<(Str, Size?, Int, Str?)>(
    ("-2", 90, 89, "q^87"),
    ("-2", 90, 90, none),
    ("-2", none, 1001, "q^999"),
    ("-2", none, 1002, none),
    ("-1/3", none, 1000, "q^(2999/3)"),
    ("-1/3", none, 1001, none),
  )

  text = short_list(60) + near_miss("a", 1, start, entries, fault)
  expect refusal(text, 2).map(message => message.contains("a2 holds until {place else ""} and"))
    == place.map(_ => true)
}

test "a later fault is named ahead of --digits or --prime, even if that prime divides it" {
  factor = each("1", "10^200", "1000003")
  text = short_list(40) + "f = {factor}*sigma(1)\ng = sigma(1) + 1000003*q^70"
  miss = "a relation for g holds until q^70 and fails there"
  expect refusal(text, 1, prime: Field(1_000_003))?.contains(miss) == true
}
