fn fraction(numerator: Int, denominator: u64) -> Fraction {
  Fraction.reduced(Integer.from_int(numerator), Nat.from_u64(denominator))
}

test "power series are held from q^0, however late they begin" {
  frame = Frame([Fraction.of(0), Fraction.of(300)])
  product = Monomial([0, 1, 1])
  expect frame.place(product) == Place { slot: 0, phase: Integer.from_int(0) }
  expect [frame.size(50, 9), frame.needed(1, 50, 9), frame.end(product, 50, 9)] == [50, 50, 50]
}

test "a fine exponent takes no more coefficients" {
  frame = Frame([fraction(1, 24), fraction(25, 12)])
  expect frame.size(50, 30) == 50 and frame.needed(1, 50, 30) == 50
  expect frame.place(Monomial(List.filled(26, 0))).slot == 1
  expect frame.place(Monomial(List.filled(26, 0))).phase == frame.place(Monomial([1])).phase
  expect frame.exponent(Monomial([0, 1]), -2) == fraction(-15, 8)
}

test "the deepest pole is paid for at each degree" {
  frame = Frame([Fraction.of(-1), Fraction.of(-23)])
  expect frame.deepest_pole() == Fraction.of(23)
  expect frame.place(Monomial([0, 1])).slot == -46
  expect frame.size(100, 3) == 169
  expect frame.end(Monomial([0]), 100, 3) == 146 and frame.end(Monomial([0, 0, 0]), 100, 3) == 100
}

test "a series is needed to a fraction of a step, and not beyond" {
  // Products of two reach O(q^10) from O(q^(31/3)), which is after q^(41/4) and before q^(21/2).
  frame = Frame([fraction(-1, 3), fraction(1, 4), fraction(1, 2)])
  expect frame.size(10, 2) == 11
  expect [0, 1, 2].map(series => frame.needed(series, 10, 2)) == [11, 11, 10]
}

test "denominators may have a common multiple of any size" {
  frame = Frame([fraction(1, 1 << 56), fraction(1, (1 << 56) - 1), fraction(-1, 1 << 56)])
  expect frame.place(Monomial([0, 2])) == frame.place(Monomial([]))
  expect frame.place(Monomial([1, 2])) != frame.place(Monomial([]))
}

test "series in q^24 take a coefficient for each 24 terms, and stop at the order" {
  // These are held from q^-1, q^0 and q^22.
  frame = Frame([Fraction.of(-1), Fraction.of(48), Fraction.of(22)], 24)
  expect [0, 1, 2].map(series => frame.needed(series, 47, 1)) == [2, 2, 2]
  expect [0, 1, 2].map(series => frame.needed(series, 48, 1)) == [3, 2, 2]
  expect [0, 1, 2].map(series => frame.needed(series, 22, 1)) == [1, 1, 0]
  expect frame.size(47, 1) == 2 and frame.size(47, 2) == 3
  expect frame.zeros_before(Fraction.of(48)) == Integer.from_int(2)

  product = Monomial([2, 2])
  expect frame.place(product) == Place { slot: 1, phase: Integer.from_int(20) }
  expect frame.term(product, 2) == 68 and frame.exponent(product, 68) == Fraction.of(68)
  expect [frame.end(product, 68, 2), frame.end(product, 69, 2), frame.end(product, 68, 3)]
    == [2, 3, 3]
}
