// Truncated power series modulo a prime.
import ./field { Field, Residue }
import ./tiles { lanes, max_steps, tile_columns, tile_rows }

// The coefficients that are known, from q^0 up. Those past the end are unknown, and not zero, so an
// operation returns no more of them than its operands determine.
pub type Series = List<Residue>

pub table Sign | value: Int {
  plus         | 1
  minus        | -1
}

pub fn constant(value: Residue, size: Size) -> Series {
  List.filled_by(size, n => if n == 0 { value } else { 0 })
}

pub fn add(field: Field, a: [Residue], b: [Residue]) -> Series {
  claim result.size == min(a.size, b.size)

  List.filled_by(min(a.size, b.size), n => field.add(a[n], b[n]))
}

pub fn negate(field: Field, a: [Residue]) -> Series { a.map(value => field.negate(value)) }

// One tile gives this many coefficients of a product: `tile_rows` in each of its columns.
const block = tile_rows * tile_columns

pub fn multiply(field: Field, a: [Residue], b: [Residue]) -> Series {
  size = min(a.size, b.size)
  padded = size.round_up(block)

  // The kernel can stop at the end of its second operand, which makes a polynomial factor cheap.
  reach = size_without_zeros(b[..size])
  if size_without_zeros(a[..size]) < reach { return multiply(field, b, a) }

  // With one operand reversed, the kernel reads both forward. The zeros cover the tiles' overhang.
  var backward = List.filled(padded + block, 0.0), forward = List.filled(padded + block, 0.0)
  for n in 0..size {
    backward[padded - 1 - n] = tiles.to_double(a[n])
    forward[tile_rows - 1 + n] = tiles.to_double(b[n])
  }

  var product = List.filled(padded, u32(0))
  for start in 0..padded by block {
    end = start + block
    steps = min(end, tile_rows - 1 + reach)
    convolve_block(field, steps, backward[padded - end..], forward, edit product[start..end])
  }

  product.truncate(size)
  product
}

fn size_without_zeros(a: [Residue]) -> Size {
  last = a.find_last_where(value => value != 0) else return 0
  last + 1
}

simd fn convolve_block(
  field: Field,
  all_steps: Size,
  backward: [F64],
  forward: [F64],
  edit out: [Residue],
) {
  require out.size == block

  for done in 0..all_steps by max_steps {
    steps = min(max_steps, all_steps - done)
    tiles.multiply(
      steps,
      forward[done..],
      1,
      backward[done..],
      1,
      tile_rows,
      (column, row, sums) => {
        at = (tile_columns - 1 - column) * tile_rows + row
        tiles.add_sums(field, edit out[at..at + lanes], sums)
      },
    )
  }
}

pub fn power(field: Field, base: [Residue], exponent: Size) -> Series {
  if exponent == 0 { return constant(1, base.size) }
  if exponent == 1 { return copy base }

  root = power(field, base, exponent / 2)
  square = multiply(field, root, root)
  if exponent % 2 == 0 { square } else { multiply(field, square, base) }
}

// Returns none if the constant term is zero.
pub fn inverse(field: Field, a: [Residue]) -> Series? {
  require a.size > 0

  // Each round of Newton's method, x(2 - ax), doubles the coefficients that are right.
  var answer: Series = [try field.inverse(a[0])]
  while answer.size < a.size {
    answer.grow_to(min(2 * answer.size, a.size), 0)
    var correction = negate(field, multiply(field, a, answer))
    correction[0] = field.add(correction[0], 2)
    answer = multiply(field, answer, correction)
  }

  answer
}

// Applies q d/dq.
pub fn derivative(field: Field, a: [Residue]) -> Series {
  List.filled_by(a.size, n => field.multiply(field.of(n), a[n]))
}

// Replaces q by q^step or -q^step, and returns at most `size` coefficients.
pub fn substitute(field: Field, a: [Residue], sign: Sign, step: Size, size: Size) -> Series {
  require step > 0

  known = if a.size >= size.ceil_div(step) { size } else { a.size * step }
  List.filled_by(known, n => {
    if n % step != 0 { return 0 }
    if sign is :minus and n / step % 2 == 1 { field.negate(a[n / step]) } else { a[n / step] }
  })
}
