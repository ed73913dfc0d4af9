import random
import ./field { Residue }

test "a product is built even if its prefixes weren't asked for" {
  searched: List<Series> = [[1, 1, 0, 0, 0], [0, 2, 0, 0, 0]]
  all = [Monomial([]), Monomial([1]), Monomial([0, 0, 0]), Monomial([0, 1, 1])]
  expect multiply_out(Field(101), searched, all, 4).values()
    == [[1, 0, 0, 0], [0, 2, 0, 0], [1, 3, 3, 1], [0, 0, 4, 4]]
}

test "products equal their factors multiplied one by one" (seed: u64) {
  (field, size) = (Field(8_388_593), 170)
  var rng = random.new(seed)
  searched: List<Series> = List.filled_by(3, _ => {
    (start, step) = (rng.below(2) * rng.below(40), 1 + rng.below(3) / 2)
    List.filled_by(size, n => if n < start or n % step > 0 {
      0
    } else {
      Residue(rng.below(field.prime))
    })
  })

  all = List.filled_by(14, _ => Monomial(List.filled_by(rng.below(6), _ => rng.below(3))))
  columns = multiply_out(field, searched, all, size)
  for monomial in all {
    var plain = series.constant(1, size)
    for factor in monomial.factors { plain = series.multiply(field, plain, searched[factor]) }
    expect columns[monomial] == plain

    // The shortcut `of_staircase` relies on knowing exactly where each product begins.
    var recipes = Recipes()
    number = recipes.add(monomial)
    expect recipes.starts(searched, size)[number] == series.start_of(plain)
  }
}
