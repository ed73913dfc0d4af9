// These are 1 + q, its square, and its square with a change at q^7.
const searched: List<Series> = [
  [1, 1, 0, 0, 0, 0, 0, 0],
  [1, 2, 1, 0, 0, 0, 0, 0],
  [1, 2, 1, 0, 0, 0, 0, 5],
]

fn equality(lead: [Size], other: [Size]) -> Relation {
  Relation { lead: Monomial(lead), terms: [Term { monomial: Monomial(other), coefficient: 1 }] }
}

test "multiples of a dependent product get no relation of their own" {
  all: List<List<Size>> = [[], [0], [1], [0, 0], [0, 1], [0, 0, 0]]
  expect find(Field(101), searched, all.map(factors => Monomial(factors)), 8)
    == [equality([0, 0], [1])]
}

test "a relation that fits the first coefficients is caught by the last one" {
  relations = find(Field(101), searched, [Monomial([1]), Monomial([2]), Monomial([0, 0])], 4)
  expect relations == [equality([2], [1]), equality([0, 0], [1])]
  expect first_mismatch(Field(101), searched, relations, 7) is none
  expect first_mismatch(Field(101), searched, relations, 8)
    == Mismatch { lead: Monomial([2]), exponent: 7 }
}

test "the earliest mismatch is reported, whichever relation has it" {
  relations = [equality([2], [1]), equality([0, 0], [0])]
  expect first_mismatch(Field(101), searched, relations, 8)?.exponent == 1
}
