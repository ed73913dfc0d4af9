import random

// Defines four polynomials in one series, which have many relations.
fn any_definitions(seed: u64) -> Text {
  var rng = random.new(seed), text = "let x = sigma(1)\n"
  for name in ["a", "b", "c", "d"] {
    text.add("{name} = x^{2 + rng.below(4)} + {rng.below(30)}*x^{rng.below(3)}\n")
  }

  text
}

fn identities(text: Str, digits: Size) -> List<Text> {
  output = run(text, Request { degree: 3, terms: 100, digits })
  output.lines().filter_map(line => if line[0] == '#' { none } else { copy line.cut('#').0 })
}

test "--digits has to cover the identities that are printed, and no more" (seed: u64) {
  text = any_definitions(seed)
  shown = identities(text, 1000)
  longest = shown.join("").bytes
      .split_where(byte => not byte.is_digit())
      .map(part => part.size)
      .max()
    else 0
  expect identities(text, max(longest, 1)) == shown
  if longest > 1 {
    expect identities(text, longest - 1) fails Failure.refused(_)
  }
}
