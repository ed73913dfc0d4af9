import random
import ../beginnings
import ../definitions
import ../expansion
import ../field { Field }
import ../generated { any_formula }

const one = [Fraction.of(1)]

fn number(n: Int) -> Formula { :number(Integer.from_int(n)) }

fn shown(formula: Formula, earlier: [Formula], size: Size) -> Text {
  found = expand(formula, earlier, size)
  found.numerators.map(each => "{Fraction.reduced(each, found.denominator)}").join(" ")
}

test "well-known series have their published coefficients" {
  euler: Formula = :infinite_product(Progression { sign: :minus, first: 1, step: 1 })
  e4: Formula = :sum([number(1), :product([number(240), :divisor_sum(3, one, one)])])
  expect shown(:inverse(euler), [], 9) == "1 1 2 3 5 7 11 15 22"
  expect shown(:product([:power(:earlier(0, :plus, 1), 3), :inverse(:power(euler, 24))]), [e4], 5)
    == "1 744 196884 21493760 864299970"
}

test "fractions are exact, and a list gives no more than it has" {
  entries = [
    Fraction.of(0),
    Fraction.of(-3),
    Fraction.reduced(Integer.from_int(1), Nat.from_u64(2)),
  ]
  earlier: List<Formula> = [:list(Frozen.of(entries)), :lowered(:earlier(0, :plus, 1), 1)]
  expect shown(:inverse(:earlier(1, :plus, 1)), earlier, 9) == "-1/3 -1/18"
  expect shown(:raised(:negated(:earlier(1, :minus, 2)), 1), earlier, 9) == "0 3 0 1/2 0"
  expect shown(:derivative(:earlier(0, :plus, 1), entries[2]), earlier, 9) == "0 -9/2 5/4"
}

test "only coefficients that are known can vanish" {
  late: Formula = :raised(number(8_388_593), 5)
  expect vanishes(late, [], 5) and not vanishes(late, [], 6)

  entries = [Fraction.of(0), Fraction.of(0)]
  expect vanishes(:list(Frozen.of(entries)), [], 2)
    and not vanishes(:list(Frozen.of(entries)), [], 3)
}

const leaves: List<Text> = [
  "7/3",
  "q^-2",
  "h(-q^2)",
  "[0, 1/2, -3, 0, 5, 1, 1/7, 2, 9, 4, 4, 6]",
  "sigma(2, [0, 1/2, -1], [3, 0])",
  "prod(1 + q^(3n-1))",
  "prod(1 - q^(2n))",
]

test "exact coefficients have the residues that the search works with" (seed: u64) {
  var rng = random.new(seed)
  text = "let h = 1/(q + 2*sigma(1))\nf = {any_formula(edit rng, leaves, 1, 3)}"
  all = (beginnings.translate(definitions.parse(text), seed) catch beginnings.Invalid(_) {
    return
  }).formulas

  (field, size) = (Field(8_388_593), 1 + rng.below(16))
  found = expand(all[1], all, size)
  expect expansion.coefficients(field, all[1], all, size) == found.numerators.filter_map(
    numerator => Fraction { numerator, denominator: found.denominator }.residue(field)
  )
}

const common_factors: List<Text> = [
  "h^2", "h^3", "h^7", "h^-2", "h(-q^2)^2", "list^2", "list", "q^3", "2/3",
]

test "so do those of a sum whose parts share factors and powers" (seed: u64) {
  var rng = random.new(seed), sum = "0"
  for _ in 0..12 {
    factors =
      List.filled_by(1 + rng.below(4), _ => copy common_factors[rng.below(3 + Int(seed % 7))])
    sum.add([" + ", " - "][rng.below(2)] + factors.join("*"))
  }

  text = "let h = 1/(q + 2*sigma(1))\nlet list = {leaves[3]}\nf = {sum}"
  all = beginnings.translate(definitions.parse(text), seed).formulas
  (field, size) = (Field(8_388_593), 1 + rng.below(30))
  found = expand(all[2], all, size)
  expect expansion.coefficients(field, all[2], all, size) == found.numerators.filter_map(
    numerator => Fraction { numerator, denominator: found.denominator }.residue(field)
  )
}
