// The vector kernel that elimination and series multiplication share: a tile of sums of products.
//
// The sums are kept in doubles, for their fused multiply-add. Residues are below 2^23, so a residue
// plus `max_steps` products is a whole number below 2^53, and nothing is ever rounded.
import parallel
import cpu/simd512
import ./field { Field, Residue }

pub const lanes = 8
pub const tile_rows = 4 * lanes
pub const tile_columns = 6
pub const max_steps = 128

// A count of the products in each sum.
pub type Steps = Int where 0 <= it <= max_steps

type Stride = Int where 1 <= it <= tile_rows

pub type Sums = [F64; lanes]

// For each row and column of a tile, adds up these products for every step:
//
//     strip[step * strip_stride + row] * factors[step * factor_stride + column * column_stride]
//
// `finish` gets a column, a first row, and the sums of `lanes` rows from there. A quarter of the
// tile fills AVX2's registers, and with AVX-512 the four quarters run side by side.
pub inline fn multiply(
  steps: Steps,
  strip: [F64],
  strip_stride: Stride,
  factors: [F64],
  factor_stride: Stride,
  column_stride: Stride,
  finish: fn(Int, Int, Sums),
) {
  require strip.size >= (steps - 1) * strip_stride + tile_rows
  require factors.size > (steps - 1) * factor_stride + (tile_columns - 1) * column_stride

  simd512.enable()
  parallel.interleave_folds(
    tile_rows / lanes,
    [[0.0; lanes]; tile_columns],
    quarter => quarter * lanes,
    _ => (0, steps),
    (row, step, before) => {
      var sums = before
      at = step * strip_stride + row
      values = strip[at..at + lanes]
      for column in 0..tile_columns {
        factor = factors[step * factor_stride + column * column_stride]
        for k in 0..lanes { sums[column][k] = values[k].mul_add(factor, sums[column][k]) }
      }

      sums
    },
    (quarter, sums) => {
      for column in 0..tile_columns { finish(column, quarter * lanes, sums[column]) }
    },
  )
}

// Adding 2^52 to a small whole number leaves that number in the double's low bits.
const two_to_the_52 = 4_503_599_627_370_496.0

// Adds the sums to the residues, modulo the prime.
pub inline fn add_sums(field: Field, edit residues: [Residue], sums: Sums) {
  require residues.size == lanes

  prime = F64(field.prime)
  reciprocal = 1.0 / prime
  for k in 0..lanes {
    total = sums[k] + to_double(residues[k])

    // The quotient may be one off in either direction, but the remainder that it leaves is exact.
    rest = (total * reciprocal).floor().mul_add(-prime, total)
    reduced = if rest < 0.0 { rest + prime } else if rest >= prime { rest - prime } else { rest }
    residues[k] = u32.wrap((reduced + two_to_the_52).bits())
  }
}

// A residue fits an i32, which AVX2 can convert in one instruction.
pub inline fn to_double(residue: Residue) -> F64 { F64(i32.wrap(residue)) }
