const one = [Fraction.of(1)]

fn number(n: Int) -> Formula { :number(Integer.from_int(n)) }

fn shown(formula: Formula, earlier: [Formula], size: Size) -> Text {
  found = expand(formula, earlier, size)
  found.numerators.map(each => "{Fraction.reduced(each, found.denominator)}").join(" ")
}

test "well-known series have their published coefficients" {
  euler: Formula = :infinite_product(Progression { sign: :minus, first: 1, step: 1 })
  e4: Formula = :sum([number(1), :product([number(240), :divisor_sum(3, one, one)])])
  expect shown(:inverse(euler), [], 9) == "1 1 2 3 5 7 11 15 22"
  expect shown(:product([:power(:earlier(0, :plus, 1), 3), :inverse(:power(euler, 24))]), [e4], 5)
    == "1 744 196884 21493760 864299970"
}

test "fractions are exact, and a list gives no more than it has" {
  entries = [
    Fraction.of(0),
    Fraction.of(-3),
    Fraction.reduced(Integer.from_int(1), Nat.from_u64(2)),
  ]
  earlier: List<Formula> = [:list(entries), :lowered(:earlier(0, :plus, 1), 1)]
  expect shown(:inverse(:earlier(1, :plus, 1)), earlier, 9) == "-1/3 -1/18"
  expect shown(:raised(:negated(:earlier(1, :minus, 2)), 1), earlier, 9) == "0 3 0 1/2 0"
  expect shown(:derivative(:earlier(0, :plus, 1), entries[2]), earlier, 9) == "0 -9/2 5/4"
}

test "only coefficients that are known can vanish" {
  late: Formula = :raised(number(8_388_593), 5)
  expect vanishes(late, [], 5) and not vanishes(late, [], 6)

  entries = [Fraction.of(0), Fraction.of(0)]
  expect vanishes(:list(entries), [], 2) and not vanishes(:list(entries), [], 3)
}
