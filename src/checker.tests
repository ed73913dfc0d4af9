import ./fractions { Fraction }
import ./samples { equality, plain_frame, searched, summand }

fn plain_mismatch(all: [Series], relations: [Relation], terms: Size) -> Mismatch? {
  first_mismatch(Field(101), plain_frame(all.size), all, relations, terms, 3)
}

test "a relation that fits the first coefficients is caught by the last one" {
  relations = [equality([2], [1]), equality([0, 0], [1])]
  expect plain_mismatch(searched, relations, 7) is none
  expect plain_mismatch(searched, relations, 8) == Mismatch { lead: Monomial([2]), term: 7 }
}

test "the earliest mismatch is reported, whichever relation has it" {
  relations = [equality([2], [1]), equality([0, 0], [0])]
  expect plain_mismatch(searched, relations, 8)?.term == 1
}

test "relations are grouped if a chain of shared summands links them" {
  both = Relation {
    lead: Monomial([7]),
    summands: equality([], [0]).summands + equality([], [1]).summands,
  }

  expect groups([equality([4], [0]), equality([5], [2]), equality([6], [1]), both])
    == [[0, 2, 3], [1]]
}

test "a sum of many parts is compared at every place" (size: u8, count: u8, changed: u8) {
  field = Field(8_388_593)
  values = List.filled_by(size, n => field.of(-1 - n))
  right = List.filled(count, Part { coefficient: field.of(-1), values })
  left = List.filled_by(size, n => field.of(Int(count) * (n + 1) + Int(n == changed)))
  expect first_difference(field, left, right)
    == if changed < size { some(Size(changed)) } else { none }
}

test "a sum of the largest values doesn't wrap, however many parts and places it has" {
  (field, largest) = (Field(8_388_593), u32.max_value())
  (count, size) = each((3 * most_products + 1, 9), (3, 2 * stretch + 1))
  coefficient = each(field.of(-1), largest)
  values = List.filled_by(size, n => largest - u32(n))
  expect add_up(field, List.filled(count, Part { coefficient, values }), size)
    == values.map(value => field.multiply(field.of(count * Int(coefficient)), field.of(value)))
}

test "a relation whose summands share a tail is compared at every place" {
  // With f = 1 + q and g = f^2, this is h = 5*f + (2 + 3*f)*g.
  summands = [summand(5, [0]), summand(2, [1]), summand(3, [0, 1])]
  relation = Relation { lead: Monomial([2]), summands }
  expect bracket_tails(Aligned(plain_frame(3), relation).summands).brackets.size == 1

  var h: Series = [10, 18, 11, 3, 0, 0, 0, 0]
  changed = each(0..=8)
  if changed < 8 { h[changed] += 1 }
  found = plain_mismatch(searched[..2] + [h], [relation], 8)
  expect (found?.term else 8) == changed
}

test "a part that's moved is added from its place on" {
  (field, size, shift) =
    (Field(101), 2 * stretch + 9, each(0, 1, stretch - 1, stretch, 3 * stretch))
  values = List.filled_by(size, n => field.of(n + 1))
  expect add_up(field, [Part { coefficient: 1, values, shift }], size)
    == List.filled_by(size, n => field.of(max(n + 1 - shift, 0)))
}

test "a relation is compared from its deepest pole up, whether alone or in a group" {
  // With f = 1/q + 1 and g = 1/q^2 + 3/q + 7, held from q^-2, this is f^2 = g - f - 5.
  frame = Frame([Fraction.of(-1), Fraction.of(-2)])
  relation = Relation {
    lead: Monomial([0, 0]),
    summands: [summand(96, []), summand(100, [0]), summand(1, [1])],
  }

  var g: Series = [1, 3, 7, 0, 0, 0, 0, 0, 0]
  changed = each(0..9)
  g[changed] += 1
  all = [[0, 1, 1, 0, 0, 0, 0, 0, 0], g]
  found = first_mismatch(Field(101), frame, all, List.filled(each(1, 2), relation), 5, 2)
  expect (found?.term else 5) == min(changed - 2, 5)
}

test "a relation is compared as much further as a pole can cost its multiples" {
  // These are 1/q^2, and the same with a change at q^9.
  frame = Frame([Fraction.of(-2), Fraction.of(-2)])
  var g = series.constant(1, 20)
  g[11] = 1
  (terms, degree) = (each(5, 6, 7, 8, 9, 10), each(1, 2, 3))
  all = [series.constant(1, 20), g]
  found = first_mismatch(Field(101), frame, all, [equality([1], [0])], terms, degree)
  expect found?.term == if 9 - 2 * (degree - 1) < terms { some(9) } else { none }
}

test "in q^24, the earliest mismatch goes by its power of q, and none is past the order" {
  // Each pair differs in its second coefficient, which is at q^31 for one and q^26 for the other.
  frame = Frame([7, 7, 2, 2].map(start => Fraction.of(start)), 24)
  all: List<Series> = [[1, 1], [1, 2], [1, 1], [1, 2]]
  both = [equality([1], [0]), equality([3], [2])]
  terms = each(25..=48)
  expect first_mismatch(Field(101), frame, all, both, terms, 1)
    == if terms > 26 { some(Mismatch { lead: Monomial([3]), term: 26 }) } else { none }
}
