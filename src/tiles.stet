// The vector kernels for elimination and for series, which add up products of residues.
//
// The sums are kept in doubles, for their fused multiply-add. Residues are below 2^23, so a residue
// plus `max_steps` products is a whole number below 2^53, and nothing is ever rounded.
import parallel
import cpu/simd512
import ./field { Field, Residue }

pub const lanes = 8
pub const tile_rows = 4 * lanes
pub const tile_columns = 6
pub const max_steps = 128

pub type Row = [F64; lanes]

// The same `tile_rows` rows of some columns.
pub type Strip = [[F64; tile_rows]; tile_rows]

// For each row and column of a tile, adds up `strip[step][row] * factors[column][step]` for every
// step. A quarter of the tile fills AVX2's registers, and with AVX-512 the four run side by side.
// `finish` gets a column, a first row, and the sums of `lanes` rows from there.
pub inline fn multiply(
  steps: Size,
  strip: [[F64; tile_rows]],
  factors: [[F64; tile_rows]],
  finish: fn(Int, Int, Row),
) {
  require steps <= strip.size <= tile_rows, factors.size == tile_columns

  simd512.enable()
  parallel.interleave_folds(
    tile_rows / lanes,
    [[0.0; lanes]; tile_columns],
    quarter => quarter * lanes,
    _ => (0, steps),
    (row, step, before) => {
      var sums = before
      values = strip[step][row..row + lanes]
      for column in 0..tile_columns {
        factor = factors[column][step]
        for k in 0..lanes { sums[column][k] = values[k].mul_add(factor, sums[column][k]) }
      }

      sums
    },
    (quarter, sums) => {
      for column in 0..tile_columns { finish(column, quarter * lanes, sums[column]) }
    },
  )
}

// Adding this to a number of up to 2^51, of either sign, rounds it into the double's low bits.
const rounder = F64(3 << 51)

// Returns the whole number that's nearest to a * b.
pub inline fn nearest(a: F64, b: F64) -> F64 { a.mul_add(b, rounder) - rounder }

// Takes remainders of whole numbers that are held in doubles.
pub type Reducer { prime: F64, reciprocal: F64 }

pub inline fn Reducer.new(field: Field) -> Reducer {
  Reducer { prime: F64(field.prime), reciprocal: 1.0 / F64(field.prime) }
}

// Returns a remainder of either sign, which is at most a hair over half the prime.
pub inline fn Reducer.centered(self, n: F64) -> F64 { nearest(n, @reciprocal).mul_add(-@prime, n) }

pub inline fn Reducer.residue(self, n: F64) -> Residue {
  rest = @centered(n)
  u32.wrap((rest + (if rest < 0.0 { rounder + @prime } else { rounder })).bits())
}

// Adds the sums to the residues, modulo the prime.
pub inline fn add_sums(reducer: Reducer, edit residues: [Residue], sums: Row) {
  require residues.size == lanes

  for k in 0..lanes {
    residues[k] = reducer.residue(sums[k] + to_double(residues[k]))
  }
}

// A residue fits an i32, which AVX2 can convert in one instruction.
pub inline fn to_double(residue: Residue) -> F64 { F64(i32.wrap(residue)) }

// Adds two residues. If the sum is below the prime, taking that away wraps to a larger number.
pub inline fn add_residues(field: Field, a: Residue, b: Residue) -> Residue {
  min(a +% b, a +% b -% u32(field.prime))
}

pub simd fn add_into(field: Field, edit sums: [Residue], more: [Residue]) {
  require sums.size == more.size

  simd512.enable()
  for n in 0..sums.size { sums[n] = add_residues(field, sums[n], more[n]) }
}

// How many residues `add_multiples` works on.
pub const run = 8 * lanes

// Adds `factor(i)` times `source(i)` to the sums, for each i below the count.
pub inline fn add_multiples(
  reducer: Reducer,
  edit sums: [Residue],
  count: Size,
  factor: fn(Size) -> F64,
  source: fn(Size) -> [Residue],
) {
  require sums.size == run

  simd512.enable()
  for first in 0..count by max_steps {
    var rows = [[0.0; lanes]; run / lanes]
    for i in first..min(first + max_steps, count) {
      (times, values) = (factor(i), source(i)[..run])
      for row in 0..run / lanes {
        for k in 0..lanes {
          rows[row][k] = to_double(values[row * lanes + k]).mul_add(times, rows[row][k])
        }
      }
    }

    for row in 0..run / lanes { add_sums(reducer, edit sums.chunk(row, lanes), rows[row]) }
  }
}
