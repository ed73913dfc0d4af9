// Generates definitions for the tests of several modules.
import random

// Combines the leaves at random. If each goes up in powers of q^step, so does the result.
pub fn any_formula(edit rng: random.Rng, leaves: [Text], step: Int, depth: Int) -> Text {
  if depth == 0 { return copy leaves[rng.below(leaves.size)] }

  a = any_formula(edit rng, leaves, step, depth - 1)
  b = any_formula(edit rng, leaves, step, rng.below(depth))
  match rng.below(6) {
    0 => "({a} + {b})"
    1 => "({a} - q^{step * rng.below(3)}*{b})"
    2 => "({a}*{b})"
    3 => "({a})^{rng.below(7) - 3}"
    4 => "(({a} - {b})/q^2 + {b}/q^2)^3"
    else => {
      root = 2 + rng.below(2)
      "(D(q^(1/{root})*{a})*q^({step * root - 1}/{root}))"
    }
  }
}
