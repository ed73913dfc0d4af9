import random
import ./beginnings
import ./definitions
import ./equations { Checked }
import ./expansion
import ./field { Field, Primes, Residue }
import ./generated { any_formula }
import ./monomials { Monomial }
import ./search { Refusal, Request }

const helpers = """
  let E4 = 1 + 240*sigma(3)
  let eta = q^(1/24)*prod(1 - q^n)
  let list = [2, 1/2, -3, 0, 5, 1, 1/7, 2, 9, 4, 4, 6]
  let late = (E4(q^3) - 1)/q

  """

fn layout_of(text: Str) -> Layout {
  beginnings.translate(definitions.parse(helpers + text), 0).layout()
}

test "the step is the longest that the series are written with" {
  (text, step) = each(
    ("f = E4(q^24)\ng = 7 + list(q^36)", 12),
    ("f = E4(q^24)\ng = E4", 1),
    ("f = eta(q^24)\ng = q^5", 24),
    ("f = E4(q^24) + q^6", 6),
    ("f = prod(1 + q^(12n - 8))", 4),
    ("f = 1/eta(q^24) - 1/q", 24),
    ("f = D(late(-q^2))^3", 6),
    ("f = q^10\ng = q^(-15/2)", 5),
    ("f = 3", 1),
    ("let h = E4(q^72057594037927936)\nf = h(q^9)", 1 << 56),
  )

  expect thin(layout_of(text)).frame.step == step
}

// Each goes up in powers of q^3, from wherever it begins.
const leaves: List<Text> = [
  "7/3",
  "q^-3",
  "E4(-q^3)",
  "list(q^6)",
  "(late(-q)/q^2)",
  "(late(-q^2)/q)",
  "prod(1 + q^(9n - 3))",
  "(q*(1/eta(q^24) - 1/q))",
]

// Returns the first series' terms below q^terms, each with its exponent.
fn terms_of(layout: Layout, terms: Size) -> List<(Fraction, Residue)> {
  (frame, series) = (layout.frame, Monomial([0]))
  var all = List<(Fraction, Residue)>()
  for at, value in expansion.expand(Field(8_388_593), layout, terms, 1)[0] {
    term = frame.term(series, frame.place(series).slot + at)
    if value != 0 and term < terms { all.push((frame.exponent(series, term), value)) }
  }

  all
}

test "thinning changes no term, as far as a series is known" (seed: u64) {
  var rng = random.new(seed)
  formula = any_formula(edit rng, leaves, 3, 3)
  text = "let h = {formula}\nf = q^({rng.below(9) - 4}/2)*h({each("q", "-q^5")})"
  layout = layout_of(text) catch beginnings.Invalid(_) { return }
  terms = min(layout.terms_allowed(1) else 200, 200)
  if terms == 0 { return }

  thinned = thin(layout)
  expect terms_of(thinned, terms) == terms_of(layout, terms)
  expect thinned.frame.deepest_pole() == layout.frame.deepest_pole()
}

test "a prime that divides the step still suits a derivative" {
  layout = thin(layout_of("f = D(q*E4(q^1000003))"))
  expect expansion.expand(Field(1_000_003), layout, 2_000_000, 1) == [[1, 240]]
}

type Outcome = checked(Checked) | refused(Refusal)

fn outcome(layout: Layout, terms: Size) -> Outcome {
  var primes = Primes(0)
  request = Request { degree: 2, terms, digits: 100 }
  :checked(search.find(layout, request, terms, edit primes) catch refusal {
    return :refused(refusal)
  })
}

test "thinning changes no small search, wherever its order falls" (seed: u64) {
  var rng = random.new(seed)
  (step, terms) = (2 + rng.below(11), 20 + rng.below(400))
  (first, second) = (rng.below(7) - 3, "({rng.below(7) - 3}/2)")
  fault = first + (terms + rng.below(4 * step) - step) / step * step
  layout = layout_of("""
    a = q^{first}*E4(q^{step})
    b = q^{second}*prod(1 - q^({step}n))
    c = a + q^{fault}
    d = b*c
    """)

  thinned = thin(layout)
  expect thinned.frame.step == step
  expect outcome(thinned, terms) == outcome(layout, terms)
}
