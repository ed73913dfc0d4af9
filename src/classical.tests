const prime = 8_388_593

type Small = Int where 1 <= it <= 6
type Weights = List<u8> where it.size > 0

fn by_trial_division(power: Size, a: [Residue], b: [Residue], n: Size) -> Residue {
  var total = 0
  for d in 1..=n {
    if n % d != 0 { continue }
    total += d.pow(power) * a[(d - 1) % a.size] * b[(n / d - 1) % b.size]
  }

  Residue(total % prime)
}

test "a divisor sum equals one by trial division" (power: Small, a: Weights, b: Weights, size: u8) {
  (left, right) = (a.map(w => Residue(w)), b.map(w => Residue(w)))
  expect divisor_sum(Field(prime), power - 1, left, right, size)
    == List.filled_by(size, n => by_trial_division(power - 1, left, right, n))
}

test "they're equal on both sides of a segment's end" {
  (a, b) = ([Residue(2), 0, 7], [Residue(1), 5, 3, 0, 4])
  sums = divisor_sum(Field(prime), 2, a, b, 2 * segment + 20)
  for end in [segment, 2 * segment] {
    for n in end - 20..end + 20 { expect sums[n] == by_trial_division(2, a, b, n) }
  }
}

test "an infinite product equals its factors multiplied out" (
  sign: Sign,
  first: Small,
  step: Small,
  size: u8,
) {
  var expected = List.filled_by(size, n => Int(n == 0))
  for exponent in first..Int(size) by step {
    for n in reverse exponent..Int(size) {
      expected[n] = (expected[n] + sign.value * expected[n - exponent]).floor_mod(prime)
    }
  }

  expect infinite_product(Field(prime), Progression { sign, first, step }, size)
    == expected.map(value => Residue(value))
}

expect divisor_sum(Field(prime), 3, [1], [1], 5) == [0, 1, 9, 28, 73]

// These are Euler's pentagonal numbers.
expect infinite_product(Field(7), Progression { sign: :minus, first: 1, step: 1 }, 8)
  == [1, 6, 6, 0, 0, 1, 0, 1]
