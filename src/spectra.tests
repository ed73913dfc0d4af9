import random
import ./field { Primes }

// Of the primes in the top quarter, this needs the largest d, which makes its numbers large.
const worst_prime = 6_429_671

// Of all that --prime takes, this has the largest numbers.
const worst_named_prime = 5_473_991

fn plain_coefficient(field: Field, a: [Residue], b: [Residue], n: Size) -> Residue {
  var total: Residue = 0
  for k in max(n + 1 - b.size, 0)..min(n + 1, a.size) {
    total = field.add(total, field.multiply(a[k], b[n - k]))
  }

  total
}

test "products of blocks add up to the plain product" (sizes: [u8; 3], pairs: u8, seed: u64) {
  var primes = Primes(seed), rng = random.new(seed)
  field = each(Field(2), Field(3), Field(5), Field(worst_prime), primes.draw())
  plan = Plan { ..Plan(field, 1), most_pairs: 1 + pairs % 4 }
  a = List.filled_by(sizes[0], _ => Residue(rng.below(field.prime)))
  b = List.filled_by(sizes[1], _ => Residue(rng.below(field.prime)))
  expect plan.multiply(plan.transform(a), plan.transform(b), sizes[2])
    == List.filled_by(sizes[2], n => plain_coefficient(field, a, b, n))
}

test "a long product is exact even if every number is as large as can be found" {
  field = Field(each(worst_prime, worst_named_prime, 1_000_003, 8_388_593))
  size = 70_000
  plan = Plan(field, size)
  largest = List.filled_by(5000, n => field.of(n * 1663)).max_by(residue => {
    (re, im) = plan.lattice.number(residue)
    expect re * re + im * im <= F64(plan.lattice.largest_norm)
    re * re + im * im
  }) else panic("some were tried")

  spectrum = plan.transform(List.filled(size, largest))
  square = field.multiply(largest, largest)
  expect plan.multiply(spectrum, spectrum, size)
    == List.filled_by(size, n => field.multiply(square, field.of(n + 1)))
}

// This is theorem 5.1 of Percival's "Rapid multiplication modulo the sum and difference of highly
// composite numbers" (2003), in units of 2^-53.
test "Percival's bound is below 1/2 for the longest transform" {
  levels = F64((2 * fourier.longest).trailing_zeros())
  transforms = 3.0 * levels * (1.0 + fourier.root_error) + (3.0 * levels + 1.0) * 5.0.sqrt()

  // Each operand's square root and its product, the sum of the pairs, and dividing by the scale.
  ours = F64(2 * 2 + most_blocks + 2)

  // The 1 is far more than the terms of higher order.
  expect transforms + ours + 1.0 < F64(error_factor)
  expect F64(exact_norms) * F64(error_factor) <= 0.5 * F64(1 << 53)
}

test "a coefficient that's far from a whole number isn't rounded" {
  lattice = Lattice(Field(101))
  (zeros, scale) = (List.filled(8, Cell {}), 128.0)
  (place, is_real) = (each(0, 29, 63), each(false, true))
  for error in [0.2, -0.2, 0.3, -0.3, F64.infinity()] {
    var cells = copy zeros
    edit cell = cells[place / lanes]
    if is_real {
      cell.re[place % lanes] = error * scale
    } else {
      cell.im[place % lanes] = error * scale
    }

    expect read_back(lattice, cells, zeros, 128)
      == if error.abs() < 0.25 { some(List.filled(128, Residue(0))) } else { none }
  }
}

test "a product is exact when the plan is at its limit" {
  field = Field(each(worst_prime, worst_named_prime))
  plan = Plan(field, 1 << 30)
  expect 2 * plan.most_pairs * plan.block * plan.lattice.largest_norm > exact_norms

  var rng = random.new(1)
  large = List.filled_by(100_000, _ => Residue(rng.below(field.prime))).filter(residue => {
    (re, im) = plan.lattice.number(residue)
    re * re + im * im > 0.9 * F64(plan.lattice.largest_norm)
  })

  size = plan.most_pairs * plan.block + 1
  a = List.filled_by(size, _ => large[rng.below(large.size)])
  b = a.reversed()
  product = plan.multiply(plan.transform(a), plan.transform(b), 2 * size)
  for n in [0, size / 2, size - 2, size - 1, size, 2 * size - 2] {
    expect product[n] == plain_coefficient(field, a, b, n)
  }
}
