// The fast Fourier transform of a complex polynomial, eight coefficients to a vector.
//
// A polynomial modulo z^2n - w^2 splits into its remainders modulo z^n - w and z^n + w, and those
// split again until they're numbers. The moduli form a tree, where node i splits by `root(i)` into
// nodes 2i and 2i + 1. At each level, node 0 is z^n - 1 and node 1 is z^n + 1.
import math { pi }
import cpu/simd512
import ./tiles { Row, lanes }

// Eight complex numbers.
pub data Cell { re: Row = [0.0; lanes], im: Row = [0.0; lanes] }

// These are the fewest and the most coefficients in a transform.
pub const shortest = lanes * lanes
pub const longest = table_size * table_size

// No root is further than this, times 2^-53, from its true value. The tests try them all.
pub const root_error = 5.0

data Complex { re: F64, im: F64 }

const table_size = 1024
const low_roots: List<Complex> = List.filled_by(table_size, node => exact_root(node))
const high_roots: List<Complex> = List.filled_by(table_size, node => exact_root(node * table_size))

// The node's bits, from the lowest, stand for turns of a quarter, an eighth and so on.
fn exact_root(node: Int) -> Complex {
  var turns = 0.0
  for bit in 0..20 { turns += F64((node >> bit) & 1) / F64(4 << bit) }
  Complex { re: (2.0 * pi * turns).cos(), im: (2.0 * pi * turns).sin() }
}

// Returns the node's root in every lane.
inline fn root(node: Size) -> Cell {
  (a, b) = (low_roots[node % table_size], high_roots[node / table_size])
  Cell {
    re: [a.re.mul_add(b.re, -(a.im * b.im)); lanes],
    im: [a.re.mul_add(b.im, a.im * b.re); lanes],
  }
}

// Lane k has the root of node k * step + first.
fn lane_roots(step: Int, first: Int) -> Cell {
  var cell = Cell {}
  for k in 0..lanes {
    Complex { re, im } = exact_root(k * step + first)
    (cell.re[k], cell.im[k]) = (re, im)
  }

  cell
}

// The roots of nodes i, 2i, 4i and 4i + 2, which split node i in eight. The root of an odd node is
// a quarter turn past that of the node before it.
type Roots = [Cell; 4]

const roots_by_lane: Roots = [
  lane_roots(1, 0),
  lane_roots(2, 0),
  lane_roots(4, 0),
  lane_roots(4, 2),
]

inline fn roots_of(node: Size) -> Roots {
  [root(node), root(2 * node), root(4 * node), root(4 * node + 2)]
}

// Returns the roots of the eight nodes that this one splits into, one in each lane.
inline fn roots_below(node: Size) -> Roots {
  finest = root(32 * node)
  [
    root(8 * node).times(roots_by_lane[0]),
    root(16 * node).times(roots_by_lane[1]),
    finest.times(roots_by_lane[2]),
    finest.times(roots_by_lane[3]),
  ]
}

pub inline fn Cell.plus(self, other: Cell) -> Cell {
  var sum = Cell {}
  for k in 0..lanes {
    (sum.re[k], sum.im[k]) = (@re[k] + other.re[k], @im[k] + other.im[k])
  }

  sum
}

pub inline fn Cell.minus(self, other: Cell) -> Cell {
  var rest = Cell {}
  for k in 0..lanes {
    (rest.re[k], rest.im[k]) = (@re[k] - other.re[k], @im[k] - other.im[k])
  }

  rest
}

pub inline fn Cell.times(self, other: Cell) -> Cell {
  var product = Cell {}
  for k in 0..lanes {
    product.re[k] = @re[k].mul_add(other.re[k], -(@im[k] * other.im[k]))
    product.im[k] = @re[k].mul_add(other.im[k], @im[k] * other.re[k])
  }

  product
}

inline fn Cell.conjugate(self) -> Cell { Cell { re: @re, im: negated(@im) } }

inline fn Cell.quarter_turn(self) -> Cell { Cell { re: negated(@im), im: @re } }

inline fn negated(row: Row) -> Row {
  var out = row
  for k in 0..lanes { out[k] = -row[k] }
  out
}

inline fn split(edit x: [Cell; 8], low: Int, high: Int, w: Cell) {
  turned = x[high].times(w)
  (x[low], x[high]) = (x[low].plus(turned), x[low].minus(turned))
}

// Undoes `split`, but for a factor of 2.
inline fn join(edit x: [Cell; 8], low: Int, high: Int, w: Cell) {
  (x[low], x[high]) = (x[low].plus(x[high]), x[low].minus(x[high]).times(w.conjugate()))
}

// Splits the first 2, 4 or 8 cells, which hold the same places in that many parts of a polynomial.
inline fn split_ways(edit x: [Cell; 8], ways: Int, w: Roots) {
  (half, quarter) = (ways / 2, ways / 4)
  for i in 0..half { split(edit x, i, i + half, w[0]) }
  for i in 0..quarter {
    split(edit x, i, i + quarter, w[1])
    split(edit x, half + i, half + i + quarter, w[1].quarter_turn())
  }

  for i in 0..ways / 8 * 2 {
    split(edit x, 4 * i, 4 * i + 1, w[2 + i])
    split(edit x, 4 * i + 2, 4 * i + 3, w[2 + i].quarter_turn())
  }
}

inline fn join_ways(edit x: [Cell; 8], ways: Int, w: Roots) {
  (half, quarter) = (ways / 2, ways / 4)
  for i in 0..ways / 8 * 2 {
    join(edit x, 4 * i, 4 * i + 1, w[2 + i])
    join(edit x, 4 * i + 2, 4 * i + 3, w[2 + i].quarter_turn())
  }

  for i in 0..quarter {
    join(edit x, i, i + quarter, w[1])
    join(edit x, half + i, half + i + quarter, w[1].quarter_turn())
  }

  for i in 0..half { join(edit x, i, i + half, w[0]) }
}

// Three rounds of this transpose the rows.
inline fn interleave(x: [Cell; 8]) -> [Cell; 8] {
  var out = x
  for i in 0..4 {
    (a, b) = (x[i], x[i + 4])
    out[2 * i] = Cell { re: zip(a.re, b.re, 0), im: zip(a.im, b.im, 0) }
    out[2 * i + 1] = Cell { re: zip(a.re, b.re, 4), im: zip(a.im, b.im, 4) }
  }

  out
}

inline fn zip(a: Row, b: Row, at: Int) -> Row {
  [a[at], b[at], a[at + 1], b[at + 1], a[at + 2], b[at + 2], a[at + 3], b[at + 3]]
}

inline fn transposed(x: [Cell; 8]) -> [Cell; 8] { interleave(interleave(interleave(x))) }

// Cuts the cells into `ways` parts, and has `mix` edit the cells at each place in those parts.
inline fn pass(edit cells: [Cell], ways: Int, mix: fn(edit [Cell; 8])) {
  stride = cells.size / ways
  for at in 0..stride {
    var x = [Cell {}; 8]
    for i in 0..ways { x[i] = cells[at + i * stride] }
    mix(edit x)
    for i in 0..ways { cells[at + i * stride] = x[i] }
  }
}

// The first split leaves a power of 8.
inline fn ways_for(cells: Size) -> Int {
  match cells.trailing_zeros() % 3 {
    1 => 2
    2 => 4
    else => 8
  }
}

// Replaces a polynomial modulo the node with its values at that node's roots, in the tree's order.
pub simd fn forward(edit cells: [Cell], node: Size) {
  require cells.size >= 8, cells.size.is_power_of_two()

  simd512.enable()
  w = roots_of(node)
  if cells.size == 8 {
    return pass(edit cells, 8, (edit x) => {
      split_ways(edit x, 8, w)
      x = transposed(x)
      split_ways(edit x, 8, roots_below(node))
    })
  }

  ways = ways_for(cells.size)
  match ways {
    2 => pass(edit cells, 2, (edit x) => split_ways(edit x, 2, w))
    4 => pass(edit cells, 4, (edit x) => split_ways(edit x, 4, w))
    else => pass(edit cells, 8, (edit x) => split_ways(edit x, 8, w))
  }

  for i in 0..ways {
    forward(edit cells.chunk(i, cells.size / ways), ways * node + i)
  }
}

// Undoes `forward`, but leaves each coefficient multiplied by the number of them.
pub simd fn backward(edit cells: [Cell], node: Size) {
  require cells.size >= 8, cells.size.is_power_of_two()

  simd512.enable()
  if cells.size == 8 {
    return pass(edit cells, 8, (edit x) => {
      join_ways(edit x, 8, roots_below(node))
      x = transposed(x)
      join_ways(edit x, 8, roots_of(node))
    })
  }

  ways = ways_for(cells.size)
  for i in 0..ways {
    backward(edit cells.chunk(i, cells.size / ways), ways * node + i)
  }

  w = roots_of(node)
  match ways {
    2 => pass(edit cells, 2, (edit x) => join_ways(edit x, 2, w))
    4 => pass(edit cells, 4, (edit x) => join_ways(edit x, 4, w))
    else => pass(edit cells, 8, (edit x) => join_ways(edit x, 8, w))
  }
}
