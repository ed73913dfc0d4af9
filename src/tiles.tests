import ./field { Primes }

test "sums are reduced exactly, even beside a multiple of the prime" (seed: u64, fewer: u32) {
  var primes = Primes(seed)
  field = each(Field(2), Field(3), Field(8_388_593), primes.draw())
  largest = max_steps * (field.prime - 1) * (field.prime - 1)
  multiple = (largest / field.prime - fewer % (largest / field.prime + 1)) * field.prime
  sums = [0, 1, multiple, max(multiple - 1, 0), multiple + 1, multiple + 2, largest - 1, largest]
  (start, sign) = (field.of(each(0, 1, -1)), each(1, -1))

  var residues = [start; lanes], doubles = [0.0; lanes]
  for k in 0..lanes { doubles[k] = F64(sign * sums[k]) }
  add_sums(Reducer(field), edit residues, doubles)
  for k in 0..lanes { expect residues[k] == field.of(sign * sums[k] + start) }
}

test "a tile of the largest residues holds exact sums" {
  top = field.prime_limit - 1
  var strip: Strip = [[0.0; tile_rows]; tile_rows]
  for edit column in strip {
    for row in 0..tile_rows { column[row] = F64(top - row) }
  }

  factors = List.filled_by(tile_columns, column => [F64(top - column); tile_rows])
  var count = 0
  multiply(tile_rows, strip, factors, (column, row, sums) => {
    for k in 0..lanes {
      expect sums[k].to_int() == tile_rows * (top - row - k) * (top - column)
    }

    count += lanes
  })

  expect count == tile_rows * tile_columns
}

test "any number of multiples of the largest residues add up exactly" {
  (field, count) = (Field(8_388_593), each(0, 1, max_steps, max_steps + 1, 3 * max_steps))
  values = List.filled_by(run, k => field.of(-1 - k))
  var sums = List.filled(run, field.of(-1))
  add_multiples(Reducer(field), edit sums, count, _ => F64(field.prime - 2), _ => values[..])
  expect sums == List.filled_by(run, k => field.of(2 * count * (k + 1) - 1))
}
