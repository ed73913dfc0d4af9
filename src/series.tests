import random

const prime = 8_388_593

fn random_series(size: Size, seed: u64) -> Series {
  var rng = random.new(seed)
  List.filled_by(size, _ => Residue(if rng.below(2) == 0 { prime - 1 } else { rng.below(prime) }))
}

fn plain_multiply(a: [Residue], b: [Residue]) -> Series {
  List.filled_by(min(a.size, b.size), n => {
    var total = 0
    for k in 0..=n { total = (total + Int(a[k]) * Int(b[n - k])) % prime }
    Residue(total)
  })
}

test "fast multiplication equals plain multiplication" (size: u8, other: u8, seed: u64) {
  (a, b) = (random_series(size, seed), random_series(other, seed ^ 1))
  expect multiply(Field(prime), a, b) == plain_multiply(a, b)
}

test "they're equal at the edges of blocks" {
  size = each(1, 64, 65, 128, 129, 191, 192, 193, 256, 257, 384, 385, 800, 1025)
  (a, b) = (random_series(size, 1), random_series(size, 2))
  expect multiply(Field(prime), a, b) == plain_multiply(a, b)
}

test "they're equal when an operand is a polynomial" {
  var polynomial = random_series(each(0, 1, 2, 97, 98, 161, 162, 300), 1)
  polynomial.grow_to(400, 0)
  other = random_series(400, 2)
  expected = plain_multiply(polynomial, other)
  expect multiply(Field(prime), polynomial, other) == expected
  expect multiply(Field(prime), other, polynomial) == expected
}

test "they're equal for squares, and for series that begin late or skip terms" (seed: u64) {
  var rng = random.new(seed)
  var operands = List<Series>()
  for _ in 0..2 {
    spread = substitute(Field(prime), random_series(500, seed), :plus, 1 + rng.below(5), 500)
    operands.push(with_zeros_before(spread[..500 - rng.below(2) * rng.below(400)], 500))
  }

  expect multiply(Field(prime), operands[0], operands[1])
    == plain_multiply(operands[0], operands[1])
}

test "a late term that's out of step isn't lost" {
  even = substitute(Field(prime), random_series(300, 1), :plus, 2, 600)
  var almost = copy even
  almost[501] = 1
  expect multiply(Field(prime), even, almost) == plain_multiply(even, almost)
}

test "a series times its inverse is 1" (extra: u8, seed: u64) {
  var a = random_series(1 + Int(extra), seed)
  if each(false, true) { a[0] = 0 }
  match inverse(Field(prime), a) {
    some(b) => expect plain_multiply(a, b) == constant(1, a.size)
    none => expect a[0] == 0
  }
}

expect inverse(Field(prime), [0, 1]) is none
expect power(Field(prime), [1, 1, 0, 0], 5) == [1, 5, 10, 10]
expect power(Field(prime), [0, 1], 0) == [1, 0]
expect add(Field(7), [5, 1, 1], [4, 1]) == [2, 2]
expect derivative(Field(7), [5, 1, 4], 0) == [0, 1, 1]
expect derivative(Field(7), [5, 1, 4], 6) == [2, 0, 4]

test "a substitution knows as many coefficients as its operand determines" {
  expect substitute(Field(7), [1, 2, 3], :minus, 2, 100) == [1, 0, 5, 0, 3, 0]
  expect substitute(Field(7), [1, 2, 3], :plus, 2, 3) == [1, 0, 2]
  expect substitute(Field(7), [1, 2, 3], :plus, 1 << 55, 2) == [1, 0]
}
