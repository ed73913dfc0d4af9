import random

fn plain_product(a: [Integer], b: [Integer]) -> List<Integer> {
  List.filled_by(min(a.size, b.size), n => {
    var sum = Integer.from_int(0)
    for k in 0..=n { sum = a[k].mul(b[n - k]).add(sum) }
    sum
  })
}

// The coefficients grow or shrink, and are at or beside powers of 2, where a borrow is likeliest.
fn any_series(edit rng: random.Rng, size: Size, step: Size) -> List<Integer> {
  (first, last, signs) = (rng.below(200), rng.below(200), rng.below(3))
  List.filled_by(size, n => {
    if n % step != 0 or rng.below(8) == 0 { return Integer.from_int(0) }

    bits = first + (last - first) * n / size
    value = Integer.from_int(1).shl(bits).add_int(rng.below(3) - 1)
    if signs == 0 or (signs == 1 and rng.below(2) == 0) { value.neg() } else { value }
  })
}

test "packing gives the plain product" (seed: u64) {
  var rng = random.new(seed)
  (size, step) = (1 + rng.below(40), 1 + rng.below(3))
  a = any_series(edit rng, size, step)
  b = any_series(edit rng, size, step)
  expect multiply_packed(a, b, step, product_bits(a, b).ceil_div(64)) == plain_product(a, b)
}

test "the largest sums fit, wherever a limb ends" {
  (size, sign) = (each(1, 2, 7, 8, 9), each(1, -1))
  a = List.filled(size, Integer.from_int(1).shl(each(56..=64)).sub_int(1))
  b = List.filled(size, Integer.from_int(1).shl(64).sub_int(1).mul_int(sign))
  expect multiply_packed(a, b, 1, product_bits(a, b).ceil_div(64)) == plain_product(a, b)
}

test "long and short series, with any steps, have the plain product" {
  var rng = random.new(0)
  (size, steps) = (each(0, 5, 400), each((1, 1), (4, 2), (2, 3), (1, 500)))
  a = any_series(edit rng, size, steps.0)
  b = any_series(edit rng, size + 3, steps.1)
  expect multiply(a, b) == plain_product(a, b)
}
