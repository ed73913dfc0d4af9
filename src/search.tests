import ./beginnings
import ./definitions

// These are the first primes that `Primes(0)` draws.
const first_primes = [8_388_593, 8_388_587, 8_388_581, 8_388_571, 8_388_547]

const eisenstein = "E4 = 1 + 240*sigma(3)\nE6 = 1 - 504*sigma(5)\n"

fn run(
  text: Str,
  degree: Size,
  terms: Size? = none,
  digits: Size = 100,
  prime: Field? = none,
) -> Checked {
  var primes = Primes(0, reserved: prime)
  defined = definitions.parse(text)
  find(
    beginnings.translate(defined, 0).layout(),
    Request { degree, terms, digits, prime },
    terms,
    edit primes,
  )
}

fn found(text: Str, degree: Size, terms: Size? = none, digits: Size = 100) -> List<Text> {
  names = definitions.parse(text).filter(each => each.is_searched).map(each => each.name)
  run(text, degree, terms, digits).equations.map(equation => equation.show(names))
}

test "classical identities are found, once each" {
  expect found(eisenstein + "Delta = q*prod(1-q^n)^24", 6) == ["E4^3 = E6^2 + 1728*Delta"]
  expect found(eisenstein + "E12 = 1 + 65520/691*sigma(11)", 3)
    == ["E4^3 = -250/441*E6^2 + 691/441*E12"]
}

expect found(eisenstein, 8) == []
expect found("zero = q - q\nhalf = 1/2", 1_000_000) == ["zero = 0", "half = 1/2"]

test "no choice of unlucky prime changes the answer" {
  p = first_primes[each(0..5)]
  base = "f = sigma(1)\ng = sigma(3)\n"
  expect found(base + "h = 1000*f + {p}*g", 1) == ["h = {p}*g + 1000*f"]
  expect found(base + "h = (f + g)/{p}", 1) == ["h = 1/{p}*g + 1/{p}*f"]
  expect found("f = {p}*sigma(1)\ng = sigma(1)", 2) == ["g = 1/{p}*f"]
  expect found(base + "h = 1000*f + {p}*q^5", 1) == []
}

// No modular check can see a multiple of the check's own prime, which here is the second. The
// command guards against that by choosing its primes from the input, and main.tests tries that
// case.
test "a fraction that looks small modulo the first prime isn't believed" {
  disguised = 3 + first_primes[0] * each(1, first_primes[2])
  expect found("f = sigma(1)\ng = {disguised}*f", 1) == ["g = {disguised}*f"]
}

test "series that agree for a long time are still told apart" {
  expect found("f = sigma(1)\ng = f + q^{each(20, 38, 39, 100, 999)}", 1) == []
}

test "a power that begins after the searched coefficients isn't taken for zero" {
  expect found("f = q^300", 5) == []
  expect found("f = sigma(1)\ng = f + q^100", 4) == []
}

test "sparse series get as many coefficients as they need" {
  expect found("let f = sigma(3)\nE4 = 1 + 240*f(q^40)\nlet g = sigma(7)\nE8 = 1 + 480*g(q^40)", 4)
    == ["E4^2 = E8"]
}

test "multiples are tried again if a relation goes away at a later degree" {
  // Degree 1 is screened on 50 coefficients, where g = f, and degree 2 searches 55.
  others = [2, 4, 6, 8].map(k => "s{k} = sigma({k})\n").join("")
  expect found(others + "e = 1 + sigma(0)\nf = sigma(10)\ng = f + q^52\nh = e*g", 2) == ["e*g = h"]
}

test "too few coefficients are refused" {
  expect run(eisenstein, 5, terms: 42).split.unused() == 21
  expect run(eisenstein, 5, terms: 41) fails Refusal.too_few(5, 21)
  expect run("f = q", 1, terms: 19) fails Refusal.too_few(1, 2)
  expect run("f = q^30", 2, terms: 100) fails Refusal.unsettled(Mismatch { term: 30 | 60, .. })
  expect run("f = sigma(1)\ng = f + q^99", 1, terms: 100) fails Refusal.unsettled(Mismatch {
    term: 99,
    ..,
  })
}

test "multiples of a dependent product need no coefficients" {
  expect found("f = sigma(1)\ng = 2*f\nh = 3*f", 19, terms: 44) == ["g = 2*f", "h = 3*f"]
}

test "a coefficient may have as many digits as were asked for, and no more" {
  expect found("f = sigma(1)\ng = (10^30 - 1)*f", 1, digits: 30) == ["g = {"9".repeat(30)}*f"]
  expect run("f = sigma(1)\ng = f/10^30", 1, digits: 30) fails Refusal.too_many_digits
}

test "a refusal doesn't wait for the products of the next degree" {
  many = List.filled_by(20_000, i => "f{i} = q\n").join("")
  expect run(many, 2, terms: 100) fails Refusal.too_few(1, 20_001)
}

test "the search sees the last coefficient that it reports as used, and not the next" {
  seen = run("f = sigma(1)\ng = f + q^19", 1, terms: 40)
  expect seen.split.searched == 20 and seen.equations.is_empty()
  expect run("f = sigma(1)\ng = f + q^20", 1, terms: 40) fails Refusal.unsettled(Mismatch {
    term: 20,
    ..,
  })
}

test "an identity that follows modulo only one prime isn't left out" {
  var primes = Primes(0), unlucky = 0
  for _ in 0..12 {
    // The first two identities give b*c + p*b*e = a*d, which is the third only modulo p.
    p = primes.draw().prime
    shown = found(
      """
        a = sigma(1)
        b = sigma(3)
        c = a^2 - {p}*sigma(5)
        d = a*b
        e = sigma(5)
        g = b*e
        """,
      2,
    )

    expect shown[..3] == ["a^2 = {p}*e + c", "a*b = d", "b*c = a*d - {p}*g"]

    // The last follows from those three, except modulo p.
    if shown.size > 3 {
      expect shown[3..] == ["b*e = g"]
      unlucky += 1
    }
  }

  // That shows if p is the second prime. If it's the first, a term is missing, and we start again.
  expect unlucky == 1
}

test "a relation that fails on later coefficients doesn't need any digits" {
  // Until q^101, g is 101^59 times f, and that number has 119 digits.
  expect found("f = sigma(59)\ng = 101^59*f - f(q^101)", 1) == []
}

test "no run of unlucky primes changes an inverse" {
  p = first_primes[..each(1..=5)].map(prime => "{prime}").join("*")
  shown = found("let d = {p}*q + q^2\nf = 1/d\ng = (1/q - q*f)/({p})", 1)
  expect shown == ["g = f"]
}

test "a pole's terms are searched and checked" {
  expect found("f = sigma(1)/q^60\ng = f + q^{each(-70, -59, -1)}", 1) == []
}

test "an identity isn't left out as following if a pole makes it fail" {
  // The two that hold to O(q^70) give b*c = a^2, which fails a term sooner.
  text = "let x = q^(-1/2)*prod(1 - q^n)\na = x^2 + q^70\nb = x\nc = a*b"
  expect found(text, 2, terms: 69) == ["a*b = c", "b^2 = a"]
  expect run(text, 2, terms: 70) fails Refusal.unsettled(Mismatch { term: 69, .. })
}

test "a named prime is the check's, even if the search would have drawn it" {
  p = first_primes[each(0..5)]
  text = "f = sigma(1)\ng = sigma(3)\nh = g + {p}*f\nk = 7^30*f"
  checked = run(text, 1, prime: Field(p))
  expect checked.field == Field(p)
  expect checked.equations == run(text, 1).equations
}

test "a named prime hides no error that it divides" {
  named = Field(1_000_003)
  expect run("f = sigma(1)\ng = f + 1000003*q^{each(5, 500)}", 1, prime: named).equations == []

  // Modulo the first prime and the named one, this is 3.
  text = "f = sigma(1)\ng = (3 + {first_primes[0]}*1000003)*f"
  expect run(text, 1, prime: named).equations == run(text, 1).equations
}

test "a named prime catches an error that the drawn one divides" {
  text = "f = sigma(1)\ng = f + {first_primes[1]}*q^500"
  expect found(text, 1) == ["g = f"]
  expect run(text, 1, prime: Field(1_000_003)).equations == []
}

test "only the denominators of identities that are printed count against a named prime" {
  named = Field(1_000_003)
  base = "f = 1000003*sigma(1)\n"
  expect run(base + "g = sigma(1)", 1, prime: named) fails Refusal.divides_denominator(_)

  // This relation fails on later coefficients.
  expect run(base + "g = sigma(1) + q^500", 1, prime: named).equations == []

  // Modulo each of the first three primes, this coefficient is 1/1000003.
  text = "f = sigma(1)\ng = 246377437023314111155*f"
  expect run(text, 1, prime: named).equations == run(text, 1).equations

  // Here b*c = a*d/1000003 is left out, since it follows from the two that are printed.
  left_out = "a = 1000003*sigma(1)\nb = sigma(3)\nc = a*sigma(1)\nd = a*b"
  expect run(left_out, 2, prime: named).equations.size == 2
}
