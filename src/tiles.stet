// The vector kernels for elimination and for series, which add up products of residues.
//
// The sums are kept in doubles, for their fused multiply-add. A double holds every whole number up
// to 2^53, and the types here keep each sum below that, so nothing is ever rounded.
import parallel
import cpu/simd512
import ./field { Field, Residue }

pub const lanes = 8
pub const tile_rows = 4 * lanes
pub const tile_columns = 6
pub const max_steps = 128

pub type Row = [F64; lanes]

const largest_factor = F64(field.prime_limit - 1)

// The number is no larger than a residue can be.
pub spec fn is_factor(n: F64) -> Bool { n.abs() <= largest_factor }

pub spec fn are_factors(line: [F64]) -> Bool {
  every k in 0..line.size { is_factor(line[k]) }
}

pub spec fn hold_factors(lines: [[F64; tile_rows]]) -> Bool {
  every i in 0..lines.size { are_factors(lines[i]) }
}

// A count of the products in a sum.
type Steps = Int where 0 <= it <= max_steps

// The 16 is because the prover supposes that each step may round.
const largest_step = largest_factor * largest_factor + 16.0

// Some sums of products, side by side.
pub type Sums<n> { pub readonly values: [F64; n] = [0.0; n], steps: Steps = 0 }
  claim every k in 0..n { @values[k].abs() <= F64(@steps) * largest_step }

  // There's room to add a residue, and still be below 2^53.
  claim every k in 0..n { @values[k].abs() + largest_factor < F64(1 << 53) }

pub inline fn Sums.new<n>() -> Sums<n> { Sums {} }

pub inline fn Sums.add(edit self, values: [F64], factor: F64) {
  require values.size == n
  proved require is_factor(factor) and are_factors(values)

  spec before = @values
  for k in 0..n {
    invariant every done in 0..k { @values[done].abs() <= F64(@steps + 1) * largest_step }
    invariant every later in k..n { identical(@values[later], before[later]) }

    @values[k] = add_product(@values[k], values[k], factor)
  }

  @steps += 1
}

inline fn add_product(sum: F64, a: F64, b: F64) -> F64 {
  proved require is_factor(a) and is_factor(b)
  claim every steps: Steps {
    if sum.abs() <= F64(steps) * largest_step { result.abs() <= F64(steps + 1) * largest_step }
  }

  a.mul_add(b, sum)
}

// The same `tile_rows` rows of some columns.
pub type Strip = [[F64; tile_rows]; tile_rows]

// For each row and column of a tile, adds up `strip[step][row] * factors[column][step]` for every
// step. A quarter of the tile fills AVX2's registers, and with AVX-512 the four run side by side.
// `finish` gets a column, a first row, and the sums of `lanes` rows from there.
pub inline fn multiply(
  steps: Steps,
  strip: [[F64; tile_rows]],
  factors: [[F64; tile_rows]],
  finish: fn(Int, Int, Row),
) {
  require steps <= strip.size <= tile_rows, factors.size == tile_columns
  proved require hold_factors(strip) and hold_factors(factors)

  simd512.enable()
  parallel.interleave_folds(
    tile_rows / lanes,
    [Sums<lanes>(); tile_columns],
    quarter => quarter * lanes,
    _ => (0, steps),
    (row, step, before) => {
      var sums = before
      values = strip[step][row..row + lanes]
      for column in 0..tile_columns { sums[column].add(values, factors[column][step]) }

      sums
    },
    (quarter, sums) => {
      for column in 0..tile_columns { finish(column, quarter * lanes, sums[column].values) }
    },
  )
}

// Adding this to a number of up to 2^51, of either sign, rounds it into the double's low bits.
const rounder = F64(3 << 51)

// Returns the whole number that's nearest to a * b.
pub inline fn nearest(a: F64, b: F64) -> F64 { a.mul_add(b, rounder) - rounder }

// Takes remainders of whole numbers that are held in doubles.
pub type Reducer { prime: F64, reciprocal: F64 }
  claim 2.0 <= @prime <= largest_factor and @reciprocal == 1.0 / @prime

pub inline fn Reducer.new(field: Field) -> Reducer {
  Reducer { prime: F64(field.prime), reciprocal: 1.0 / F64(field.prime) }
}

// Returns a remainder of either sign, which is at most a hair over half the prime.
pub inline fn Reducer.centered(self, n: F64) -> F64 {
  claim if n.abs() <= F64(1 << 53) { is_factor(result) }

  nearest(n, @reciprocal).mul_add(-@prime, n)
}

pub inline fn Reducer.residue(self, n: F64) -> Residue {
  rest = @centered(n)

  // The rounder puts the residue in the low bits.
  bits = (rest + (if rest < 0.0 { rounder + @prime } else { rounder })).bits()
  u32.wrap(bits) & (field.prime_limit - 1)
}

// Adds the sums to the residues, modulo the prime.
pub inline fn add_sums(reducer: Reducer, edit residues: [Residue], sums: Row) {
  require residues.size == lanes

  for k in 0..lanes {
    residues[k] = reducer.residue(sums[k] + to_double(residues[k]))
  }
}

// A residue fits an i32, which AVX2 can convert in one instruction.
pub inline fn to_double(residue: Residue) -> F64 {
  claim is_factor(result)

  F64(i32.wrap(residue))
}

// Adds two residues. If the sum is below the prime, taking that away wraps to a larger number.
pub inline fn add_residues(field: Field, a: Residue, b: Residue) -> Residue {
  min(a +% b, a +% b -% u32(field.prime))
}

pub simd fn add_into(field: Field, edit sums: [Residue], more: [Residue]) {
  require sums.size == more.size

  simd512.enable()
  for n in 0..sums.size { sums[n] = add_residues(field, sums[n], more[n]) }
}

pub simd fn add_multiple(field: Field, edit sums: [Residue], factor: Residue, more: [Residue]) {
  require sums.size == more.size

  simd512.enable()
  if factor == 0 { return }
  (reducer, times) = (Reducer(field), to_double(factor))
  for n in 0..sums.size {
    sums[n] = reducer.residue(to_double(more[n]).mul_add(times, to_double(sums[n])))
  }
}

// How many residues `add_multiples` works on.
pub const run = 8 * lanes

// Adds `factor(i)` times `source(i)` to the sums, for each i below the count.
pub inline fn add_multiples(
  reducer: Reducer,
  edit sums: [Residue],
  count: Size,
  factor: fn(Size) -> F64,
  source: fn(Size) -> [Residue],
) {
  require sums.size == run

  simd512.enable()
  for first in 0..count by max_steps {
    var rows = [Sums<lanes>(); run / lanes]
    for i in first..min(first + max_steps, count) {
      (times, values) = (factor(i), source(i)[..run])
      for row in 0..run / lanes {
        var doubles = [0.0; lanes]
        for k in 0..lanes { doubles[k] = to_double(values[row * lanes + k]) }
        rows[row].add(doubles, times)
      }
    }

    for row in 0..run / lanes {
      add_sums(reducer, edit sums.chunk(row, lanes), rows[row].values)
    }
  }
}
