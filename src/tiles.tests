import ./field { Primes }

test "sums are reduced exactly, even beside a multiple of the prime" (seed: u64, fewer: u32) {
  var primes = Primes(seed)
  field = each(Field(2), Field(3), Field(8_388_593), primes.draw())
  largest = max_steps * (field.prime - 1) * (field.prime - 1)
  multiple = (largest / field.prime - fewer % (largest / field.prime + 1)) * field.prime
  sums = [0, 1, multiple, max(multiple - 1, 0), multiple + 1, multiple + 2, largest - 1, largest]
  start = field.of(each(0, 1, -1))

  var residues = [start; lanes], doubles = [0.0; lanes]
  for k in 0..lanes { doubles[k] = F64(sums[k]) }
  add_sums(field, edit residues, doubles)
  for k in 0..lanes { expect residues[k] == field.of(sums[k] + start) }
}

test "a tile of the largest residues holds exact sums" {
  top = field.prime_limit - 1
  strip = List.filled_by(max_steps * tile_rows, i => F64(top - i % tile_rows))
  factors = List.filled_by(max_steps * tile_columns, i => F64(top - i % tile_columns))
  var count = 0
  multiply(max_steps, strip, tile_rows, factors, tile_columns, 1, (column, row, sums) => {
    for k in 0..lanes {
      expect sums[k].to_int() == max_steps * (top - row - k) * (top - column)
    }

    count += lanes
  })

  expect count == tile_rows * tile_columns
}
