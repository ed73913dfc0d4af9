import big { Nat }
import ./fractions { Fraction }
import ./samples { equality, plain_frame, searched }

test "multiples of a dependent product get no relation of their own" {
  all: List<List<Size>> = [[], [0], [1], [0, 0], [0, 1], [0, 0, 0]]
  expect find(Field(101), plain_frame(3), searched, all.map(factors => Monomial(factors)), 8)
    == [equality([0, 0], [1])]
}

test "what's found depends on the last of `size` coefficients, and on none after it" {
  expect find(Field(101), plain_frame(3), searched, [Monomial([1]), Monomial([2])], 7)
    == [equality([2], [1])]
  expect find(Field(101), plain_frame(3), searched, [Monomial([1]), Monomial([2])], 8) == []
}

test "products are only related if their exponents differ by whole numbers" {
  // These are q^(1/2), the same again, and q.
  half = Fraction.reduced(Integer.from_int(1), Nat.from_u64(2))
  frame = Frame([half, half, Fraction.of(1)])
  all: List<Series> = [[1, 0, 0, 0], [1, 0, 0, 0], [0, 1, 0, 0]]
  wanted: List<List<Size>> = [[], [0], [1], [2], [0, 0], [0, 1], [0, 2]]
  expect find(Field(101), frame, all, wanted.map(factors => Monomial(factors)), 4)
    == [equality([1], [0]), equality([0, 0], [2])]
}

test "with a pole, what's found depends on every term from there to the last, and on no other" {
  // These are 1/q, and the same with a change at some term.
  frame = Frame([Fraction.of(-1), Fraction.of(-1)])
  changed = each(-1..=6)
  var g = series.constant(1, 8)
  g[changed + 1] += 1
  wanted = [Monomial([0]), Monomial([1]), Monomial([0, 0])]
  found = find(Field(101), frame, [series.constant(1, 8), g], wanted, 5)
  expect found.is_empty() == (0 <= changed < 5)
  expect (found == [equality([1], [0])]) == (changed >= 5)
}

test "a relation is found if it fits the first coefficients" {
  wanted = [Monomial([1]), Monomial([2]), Monomial([0, 0])]
  expect find(Field(101), plain_frame(3), searched, wanted, 4)
    == [equality([2], [1]), equality([0, 0], [1])]
}

test "in q^24, a relation is found just if it holds to the order" {
  // Each pair differs in its second coefficient, which is at q^31 for one and q^26 for the other.
  frame = Frame([7, 7, 2, 2].map(start => Fraction.of(start)), 24)
  all: List<Series> = [[1, 1], [1, 2], [1, 1], [1, 2]]
  both = [equality([1], [0]), equality([3], [2])]
  terms = each(25..=48)
  expect find(Field(101), frame, all, relations.support(both), terms)
    == both[..Int(terms <= 31) + Int(terms <= 26)]
}
