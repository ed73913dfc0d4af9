const a: Formula = :earlier(0, :plus, 1)
const b: Formula = :earlier(1, :plus, 1)
const c: Formula = :earlier(2, :plus, 1)

test "products that end alike are regrouped, from the earliest of them" {
  parts: List<Formula> = [:raised(:negated(:product([a, c])), 5), c, :raised(:product([b, c]), 2)]
  expect regroup(parts) == [c, :raised(:product([:sum([b, :raised(:negated(a), 3)]), c]), 2)]
}

test "all the factors that they end in come out at once, however many there are" {
  many = List.filled(100_000, c)
  expect regroup([:product([a] + many), :product([b, a] + many)])
    == [:product([Formula.sum([a, :product([b, a])])] + many)]
}
