import random

// Searches up to degree 2, with the primes that `Primes(0)` draws.
fn new_identities(text: Str) -> List<Text> {
  var primes = Primes(0)
  found = definitions.parse(text)
  names = found.map(each => each.name)
  request = Request { degree: 2, terms: none, digits: 100 }
  find_new(found, request, edit primes).equations.map(equation => equation.show(names))
}

test "an identity that follows modulo only one prime isn't left out" {
  var primes = Primes(0), unlucky = 0
  for _ in 0..12 {
    // The first two identities give b*c + p*b*e = a*d, which is the third only modulo p.
    p = primes.draw().prime
    shown = new_identities("""
      a = sigma(1)
      b = sigma(3)
      c = a^2 - {p}*sigma(5)
      d = a*b
      e = sigma(5)
      g = b*e
      """)

    expect shown[..3] == ["a^2 = {p}*e + c", "a*b = d", "b*c = a*d - {p}*g"]

    // The last follows from those three, except modulo p.
    if shown.size > 3 {
      expect shown[3..] == ["b*e = g"]
      unlucky += 1
    }
  }

  expect unlucky == 2
}

// Defines four polynomials in one series, which have many relations.
fn any_definitions(seed: u64) -> Text {
  var rng = random.new(seed), text = "let x = sigma(1)\n"
  for name in ["a", "b", "c", "d"] {
    text.add("{name} = x^{2 + rng.below(4)} + {rng.below(30)}*x^{rng.below(3)}\n")
  }

  text
}

fn identities(text: Str, digits: Size) -> List<Text> {
  output = run(text, Request { degree: 3, terms: 100, digits })
  output.lines().filter_map(line => if line[0] == '#' { none } else { copy line.cut('#').0 })
}

test "--digits has to cover the identities that are printed, and no more" (seed: u64) {
  text = any_definitions(seed)
  shown = identities(text, 1000)
  longest = shown.join("").bytes
      .split_where(byte => not byte.is_digit())
      .map(part => part.size)
      .max()
    else 0
  expect identities(text, max(longest, 1)) == shown
  if longest > 1 {
    expect identities(text, longest - 1) fails Failure.refused(_)
  }
}
