// These are 1 + q, its square, and its square with a change at q^7.
const searched: List<Series> = [
  [1, 1, 0, 0, 0, 0, 0, 0],
  [1, 2, 1, 0, 0, 0, 0, 0],
  [1, 2, 1, 0, 0, 0, 0, 5],
]

fn equality(lead: [Size], other: [Size]) -> Relation {
  Relation { lead: Monomial(lead), terms: [Term { monomial: Monomial(other), coefficient: 1 }] }
}

test "multiples of a dependent product get no relation of their own" {
  all: List<List<Size>> = [[], [0], [1], [0, 0], [0, 1], [0, 0, 0]]
  expect find(Field(101), searched, all.map(factors => Monomial(factors)), 8)
    == [equality([0, 0], [1])]
}

test "a relation that fits the first coefficients is caught by the last one" {
  relations = find(Field(101), searched, [Monomial([1]), Monomial([2]), Monomial([0, 0])], 4)
  expect relations == [equality([2], [1]), equality([0, 0], [1])]
  expect first_mismatch(Field(101), searched, relations, 7) is none
  expect first_mismatch(Field(101), searched, relations, 8)
    == Mismatch { lead: Monomial([2]), exponent: 7 }
}

test "the earliest mismatch is reported, whichever relation has it" {
  relations = [equality([2], [1]), equality([0, 0], [0])]
  expect first_mismatch(Field(101), searched, relations, 8)?.exponent == 1
}

test "relations are grouped if a chain of shared terms links them" {
  both = Relation { lead: Monomial([7]), terms: equality([], [0]).terms + equality([], [1]).terms }
  expect groups([equality([4], [0]), equality([5], [2]), equality([6], [1]), both])
    == [[0, 2, 3], [1]]
}

test "a sum of many parts is compared at every place" (size: u8, count: u8, changed: u8) {
  field = Field(8_388_593)
  values = List.filled_by(size, n => field.of(-1 - n))
  right = List.filled(count, Part { coefficient: field.of(-1), values })
  left = List.filled_by(size, n => field.of(Int(count) * (n + 1) + Int(n == changed)))
  expect first_difference(field, left, right)
    == if changed < size { some(Size(changed)) } else { none }
}

test "a sum of the largest values doesn't wrap, however many parts and places it has" {
  (field, largest) = (Field(8_388_593), u32.max_value())
  (count, size) = each((3 * most_products + 1, 9), (3, 2 * stretch + 1))
  coefficient = each(field.of(-1), largest)
  values = List.filled_by(size, n => largest - u32(n))
  expect add_up(field, List.filled(count, Part { coefficient, values }), size)
    == values.map(value => field.multiply(field.of(count * Int(coefficient)), field.of(value)))
}
