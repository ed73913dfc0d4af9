// Multiplies long series modulo a prime, by Fourier transforms.
//
// A long series is cut into blocks, so that a transform fits in the cache and each core has some.
import parallel
import cpu/simd512
import ./field { Field, Residue }
import ./fourier { Cell }
import ./lattice { Lattice, is_near_point }
import ./tiles { lanes }

// How to multiply series of up to some size.
pub type Plan {
  field: Field,
  lattice: Lattice,
  block: Size where it > 0,  // the coefficients in a block

  // How many products of blocks can be added up before rounding.
  most_pairs: Size where 0 < it <= most_blocks,
}
  // The bound on a coefficient's error is at most 1/2, so rounding removes the error.
  claim @most_pairs * @block * @lattice.largest_norm * error_factor <= 1 << 52
  claim @block <= fourier.longest

// A block's transforms modulo z^block - 1 and z^block + 1, which determine a product of two blocks.
type Block = [List<Cell>; 2]

// A series that's ready to be multiplied.
pub type Spectrum { blocks: List<Block> }

// A series is only cut into blocks if it's longer than this.
pub const longest_whole = 16_384
const most_blocks = 8

// The error in a coefficient is less than this, times 2^-53, times the product of the operands'
// Euclidean norms. That's Percival's bound, which spectra.tests works out from our roots' errors.
const error_factor = 1 << 10

// The most that the norms' products may add up to.
const exact_norms = 1 << 42

pub fn Plan.new(field: Field, size: Size) -> Plan {
  lattice = Lattice(field)
  most_terms = exact_norms / lattice.largest_norm
  wanted = if size <= longest_whole { size } else { size.ceil_div(most_blocks) }
  var block = fourier.shortest
  while block < wanted and 2 * block <= min(most_terms, fourier.longest) { block *= 2 }
  Plan { field, lattice, block, most_pairs: min(most_terms / block, most_blocks) }
}

// Coefficients past the end count as zero.
pub fn Plan.transform(self, coefficients: [Residue]) -> Spectrum {
  blocks = parallel.filled_by(coefficients.size.ceil_div(@block), index => {
    cells = embed(@lattice, coefficients[index * @block..].first_items(@block), @block)
    var halves: Block = [cells, cells]
    for node in 0..2 { fourier.forward(edit halves[node], node) }
    halves
  })

  Spectrum { blocks }
}

simd fn embed(lattice: Lattice, residues: [Residue], size: Size) -> List<Cell> {
  simd512.enable()
  var cells = List.filled(size / lanes, Cell {})
  whole = residues.size / lanes
  for index, edit cell in cells[..whole] { cell = cell_of(lattice, residues.chunk(index, lanes)) }

  rest = residues[whole * lanes..]
  if not rest.is_empty() {
    var padded = [Residue(0); lanes]
    padded[..rest.size].copy_from(rest)
    cells[whole] = cell_of(lattice, padded)
  }

  cells
}

inline fn cell_of(lattice: Lattice, residues: [Residue]) -> Cell {
  require residues.size == lanes

  var cell = Cell {}
  for k in 0..lanes { (cell.re[k], cell.im[k]) = lattice.number(residues[k]) }
  cell
}

// Some of the products of blocks that begin at one place: block i of a, for i from `first` up to
// `end`, times block `place - i` of b.
data Pairs { place: Size, first: Size, end: Size }

// Returns the first `size` coefficients of the product. This plan has to have made both spectra.
pub fn Plan.multiply(self, a: Spectrum, b: Spectrum, size: Size) -> List<Residue> {
  var all_pairs = List<Pairs>()
  for place in reverse 0..size.ceil_div(@block) {
    end = min(place + 1, a.blocks.size)
    for first in max(place + 1 - b.blocks.size, 0)..end by @most_pairs {
      all_pairs.push(Pairs { place, first, end: min(first + @most_pairs, end) })
    }
  }

  var parts = parallel.map(all_pairs, pairs => {
    @multiply_pairs(a, b, pairs, min(2 * @block, size - pairs.place * @block))
  })

  if parts.size == 1 and parts[0].size == size { return parts.remove(0) }

  var product = List.filled(size, Residue(0))
  for index, part in parts {
    tiles.add_into(@field, edit product[all_pairs[index].place * @block..][..part.size], part)
  }

  product
}

fn Plan.multiply_pairs(self, a: Spectrum, b: Spectrum, pairs: Pairs, size: Size) -> List<Residue> {
  halves = [sum_of_products(a, b, pairs, 0), sum_of_products(a, b, pairs, 1)]
  read_back(@lattice, halves[0], halves[1], size)
    else panic("a transform's error is far below its bound")
}

// Returns the sum of the pairs' products modulo one of the two nodes.
simd fn sum_of_products(a: Spectrum, b: Spectrum, pairs: Pairs, node: Size) -> List<Cell> {
  simd512.enable()
  var sums = List.filled(a.blocks[0][node].size, Cell {})
  for i in pairs.first..pairs.end {
    left = a.blocks[i][node][..sums.size]
    right = b.blocks[pairs.place - i][node][..sums.size]
    for at, edit sum in sums { sum = sum.plus(left[at].times(right[at])) }
  }

  fourier.backward(edit sums, node)
  sums
}

// A product's low block is half the sum of its two remainders, and its high one half the
// difference. Returns none if a coefficient isn't near a whole number. Errors are spread over all
// the coefficients, so that would almost surely show if the bound were wrong.
simd fn read_back(lattice: Lattice, first: [Cell], second: [Cell], size: Size) -> List<Residue>? {
  require first.size == second.size

  simd512.enable()
  units = lattice.units(F64(2 * lanes * first.size))
  var residues = List.filled(size.round_up(lanes), Residue(0)), strays = [u64(0); lanes]
  for at in 0..residues.size / lanes {
    high = at - first.size
    cell = if high < 0 { first[at].plus(second[at]) } else { first[high].minus(second[high]) }
    edit out = residues.chunk(at, lanes)
    for k in 0..lanes { out[k] = lattice.residue(cell.re[k], cell.im[k], units) }
    for k in 0..lanes {
      strays[k] |= u64(not is_near_point(cell.re[k], cell.im[k], units))
    }
  }

  if strays != [0; lanes] { return none }
  residues.truncate(size)
  residues
}
