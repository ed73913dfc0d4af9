// These are 1 + q, its square, and its square with a change at q^7.
const searched: List<Series> = [
  [1, 1, 0, 0, 0, 0, 0, 0],
  [1, 2, 1, 0, 0, 0, 0, 0],
  [1, 2, 1, 0, 0, 0, 0, 5],
]

fn term(coefficient: Residue, factors: [Size]) -> Term {
  Term { monomial: Monomial(factors), coefficient }
}

fn equality(lead: [Size], other: [Size]) -> Relation {
  Relation { lead: Monomial(lead), terms: [term(1, other)] }
}

test "multiples of a dependent product get no relation of their own" {
  all: List<List<Size>> = [[], [0], [1], [0, 0], [0, 1], [0, 0, 0]]
  expect find(Field(101), searched, all.map(factors => Monomial(factors)), 8)
    == [equality([0, 0], [1])]
}

test "a relation that fits the first coefficients is caught by the last one" {
  relations = find(Field(101), searched, [Monomial([1]), Monomial([2]), Monomial([0, 0])], 4)
  expect relations == [equality([2], [1]), equality([0, 0], [1])]
  expect first_mismatch(Field(101), searched, relations, 7) is none
  expect first_mismatch(Field(101), searched, relations, 8)
    == Mismatch { lead: Monomial([2]), exponent: 7 }
}

test "the earliest mismatch is reported, whichever relation has it" {
  relations = [equality([2], [1]), equality([0, 0], [0])]
  expect first_mismatch(Field(101), searched, relations, 8)?.exponent == 1
}

test "relations are grouped if a chain of shared terms links them" {
  both = Relation { lead: Monomial([7]), terms: equality([], [0]).terms + equality([], [1]).terms }
  expect groups([equality([4], [0]), equality([5], [2]), equality([6], [1]), both])
    == [[0, 2, 3], [1]]
}

test "a sum of many parts is compared at every place" (size: u8, count: u8, changed: u8) {
  field = Field(8_388_593)
  values = List.filled_by(size, n => field.of(-1 - n))
  right = List.filled(count, Part { coefficient: field.of(-1), values })
  left = List.filled_by(size, n => field.of(Int(count) * (n + 1) + Int(n == changed)))
  expect first_difference(field, left, right)
    == if changed < size { some(Size(changed)) } else { none }
}

test "a sum of the largest values doesn't wrap, however many parts and places it has" {
  (field, largest) = (Field(8_388_593), u32.max_value())
  (count, size) = each((3 * most_products + 1, 9), (3, 2 * stretch + 1))
  coefficient = each(field.of(-1), largest)
  values = List.filled_by(size, n => largest - u32(n))
  expect add_up(field, List.filled(count, Part { coefficient, values }), size)
    == values.map(value => field.multiply(field.of(count * Int(coefficient)), field.of(value)))
}

test "a relation whose terms share a tail is compared at every place" {
  // With f = 1 + q and g = f^2, this is h = 5*f + (2 + 3*f)*g.
  terms = [term(5, [0]), term(2, [1]), term(3, [0, 1])]
  expect factor(terms).brackets.size == 1

  var h: Series = [10, 18, 11, 3, 0, 0, 0, 0]
  changed = each(0..=8)
  if changed < 8 { h[changed] += 1 }
  found =
    first_mismatch(Field(101), searched[..2] + [h], [Relation { lead: Monomial([2]), terms }], 8)
  expect (found?.exponent else 8) == changed
}

test "what's found depends on the last of `size` coefficients, and on none after it" {
  expect find(Field(101), searched, [Monomial([1]), Monomial([2])], 7) == [equality([2], [1])]
  expect find(Field(101), searched, [Monomial([1]), Monomial([2])], 8) == []
}
