// Multiplies truncated series of whole numbers, of any size.
import big { Integer, Nat }

// Returns as many coefficients as the shorter of the two has.
pub fn multiply(a: [Integer], b: [Integer]) -> List<Integer> {
  size = min(a.size, b.size)
  (left, right) = (Support(a[..size]), Support(b[..size]))

  // Series in q^step are multiplied without the zeros between their terms.
  step = max(left.step.gcd(right.step), 1)
  width = product_bits(a[..size], b[..size]).ceil_div(64)
  if left.cost * right.cost > packed_cost * size.ceil_div(step) * width {
    return multiply_packed(a[..size], b[..size], step, width)
  }

  var sums = zeros(size)
  for m in left.exponents {
    for n in right.exponents {
      if m + n >= size { break }
      sums[m + n] = a[m].mul(b[n]).add(sums[m + n])
    }
  }

  sums
}

pub fn zeros(size: Size) -> List<Integer> { List.filled(size, Integer.from_int(0)) }

// Multiplying term by term takes about the product of the two costs. These were measured.
const term_cost = 9             // besides one for each of its limbs
const packed_cost = i128(1000)  // for each limb of a packed series

// The terms that aren't zero.
type Support { exponents: List<Size> = [], step: Size = 0, cost: i128 = 0 }

fn Support.new(all: [Integer]) -> Support {
  var terms = Support {}
  for exponent, value in all {
    if value.is_zero() { continue }

    terms.exponents.push(exponent)
    terms.step = terms.step.gcd(exponent)
    terms.cost += term_cost + value.magnitude.limbs.size
  }

  terms
}

// Returns enough bits for any coefficient of either series or their product, and its sign.
fn product_bits(a: [Integer], b: [Integer]) -> Size {
  var longest = 0, most = 0
  for n, value in b {
    longest = max(longest, value.magnitude.bit_length())
    most = max(most, longest + a[a.size - 1 - n].magnitude.bit_length())
  }

  most + u64(a.size).bit_width() + 1
}

// Kronecker's method puts 2^(64 * width) for q^step, and multiplies the two numbers. The product's
// later coefficients may not fit that width, but they only spill into those after them.
fn multiply_packed(a: [Integer], b: [Integer], step: Size, width: Size) -> List<Integer> {
  product = pack(a, step, width).mul(pack(b, step, width))
  limbs = product.magnitude.low_limbs(a.size.ceil_div(step) * width)
  base = Nat.from_u64(1).shl(64 * width).to_integer()

  var all = zeros(a.size), borrowed = 0
  for n in 0..a.size.ceil_div(step) {
    digit = Nat.from_limbs(limbs.chunk(n, width))
    is_negative = digit.has_bit(64 * width - 1)
    var value = digit.to_integer().add_int(borrowed)
    if is_negative { value = value.sub(base) }
    all[n * step] = if product.negative { value.neg() } else { value }
    borrowed = Int(is_negative)
  }

  all
}

fn pack(all: [Integer], step: Size, width: Size) -> Integer {
  count = all.size.ceil_div(step)
  var by_sign = [List.filled(count * width, u64(0)); 2]
  for n in 0..count {
    Integer { negative, magnitude } = all[n * step]
    by_sign[Int(negative)][n * width..][..magnitude.limbs.size].copy_from(magnitude.limbs)
  }

  Nat.from_limbs(by_sign[0]).to_integer().sub(Nat.from_limbs(by_sign[1]).to_integer())
}
