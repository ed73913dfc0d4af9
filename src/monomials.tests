type Factor = Int where 0 <= it < 3

fn monomial_of(factors: [Factor]) -> Monomial { Monomial(factors.map(factor => factor)) }

fn exponent(monomial: Monomial, factor: Int) -> Int { monomial.factors.count(f => f == factor) }

test "each monomial of a degree comes once, in order" {
  var level: List<Monomial> = [Monomial([])]
  for degree in 1..=6 {
    level = next_degree(level, 3)
    expect level.size == (degree + 1) * (degree + 2) / 2
    for i in 1..level.size { expect level[i - 1] < level[i] and level[i].degree == degree }
  }
}

test "multiplying keeps the order" (a: List<Factor>, b: List<Factor>, c: List<Factor>) {
  (x, y, z) = (monomial_of(a), monomial_of(b), monomial_of(c))
  expect (x < y) == (x.times(z) < y.times(z))
}

test "division compares exponents" (a: List<Factor>, b: List<Factor>) {
  (x, y) = (monomial_of(a), monomial_of(b))
  expect x.divides(y) == [0, 1, 2].all(factor => exponent(x, factor) <= exponent(y, factor))
  expect y.is_above_any([x]) == (x.divides(y) and x != y)
  for factor in 0..3 {
    expect exponent(x.without(y), factor) == max(exponent(x, factor) - exponent(y, factor), 0)
    expect exponent(x.lcm(y), factor) == max(exponent(x, factor), exponent(y, factor))
  }

  expect x.lcm_degree(y) == x.lcm(y).degree
}

test "keys never contradict the order" (a: List<Factor>, b: List<Factor>) {
  (shift, padding) = each((0, 0), (254, 0), (0, 253))
  x = Monomial(a.map(factor => factor + shift) + List.filled(padding, 9))
  y = Monomial(b.map(factor => factor + shift) + List.filled(padding, 9))
  if x.order_key() != y.order_key() { expect (x < y) == (x.order_key() < y.order_key()) }
}

expect Monomial([1, 0, 0]).show(["E4", "E6"]) == "E4^2*E6"
expect Monomial([]).show(["E4"]) == "1"

test "a tail is the power of the last series" {
  (head, tail) = (Monomial(each([], [0], [0, 0, 1])), Monomial(each([2], [2, 2, 2])))
  expect head.times(tail).head() == head and head.times(tail).tail() == tail
}
