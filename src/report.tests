// Searches up to degree 2, with the primes that `Primes(0)` draws.
fn new_identities(text: Str) -> List<Text> {
  var primes = Primes(0)
  found = definitions.parse(text)
  names = found.map(each => each.name)
  request = Request { degree: 2, terms: none, digits: 100 }
  find_new(found, request, edit primes).equations.map(equation => equation.show(names))
}

test "an identity that follows modulo only one prime isn't left out" {
  var primes = Primes(0), unlucky = 0
  for _ in 0..12 {
    // The first two identities give b*c + p*b*e = a*d, which is the third only modulo p.
    p = primes.draw().prime
    shown = new_identities("""
      a = sigma(1)
      b = sigma(3)
      c = a^2 - {p}*sigma(5)
      d = a*b
      e = sigma(5)
      g = b*e
      """)

    expect shown[..3] == ["a^2 = {p}*e + c", "a*b = d", "b*c = a*d - {p}*g"]

    // The last follows from those three, except modulo p.
    if shown.size > 3 {
      expect shown[3..] == ["b*e = g"]
      unlucky += 1
    }
  }

  expect unlucky == 2
}
