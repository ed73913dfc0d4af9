// A complex number in units of 2^-62, which is 512 times finer than a double's rounding.
data Fixed { re: i128, im: i128 }

const one = i128(1) << 62
const fixed_pi = i128(0xc90f_daa2_2168_c235)

fn Fixed.times(self, other: Fixed) -> Fixed {
  Fixed { re: (@re * other.re - @im * other.im) >> 62, im: (@re * other.im + @im * other.re) >> 62 }
}

// Adds up the series for e^ix, and shares nothing with the code's sines and cosines.
fn true_root(node: Size) -> Fixed {
  var angle = i128(0)
  for bit in 0..20 {
    if (node >> bit) % 2 == 1 { angle += fixed_pi >> (bit + 1) }
  }

  var sum = Fixed { re: one, im: 0 }, term = sum
  for k in 1..40 {
    term = term.times(Fixed { re: 0, im: angle / k })
    sum = Fixed { re: sum.re + term.re, im: sum.im + term.im }
  }

  sum
}

const true_low: List<Fixed> = List.filled_by(1024, node => true_root(node))
const true_high: List<Fixed> = List.filled_by(1024, node => true_root(node * 1024))

// Returns the distance from the node's true root, in units of 2^-53.
fn error_of(node: Size, re: F64, im: F64) -> F64 {
  exact = true_low[node % 1024].times(true_high[node / 1024])
  x = F64(Int(re * F64(1 << 62)) - Int(exact.re))
  y = F64(Int(im * F64(1 << 62)) - Int(exact.im))
  (x * x + y * y).sqrt() / 512.0
}

test "every root that the longest transform uses is accurate" {
  var worst = 0.0
  for node in 0..2 * longest / shortest {
    (own, below) = (roots_of(node), roots_below(node))
    for i, (step, first) in [(1, 0), (2, 0), (4, 0), (4, 2)] {
      worst = max(worst, error_of(step * node + first, own[i].re[0], own[i].im[0]))
      for k in 0..lanes {
        child = step * (8 * node + k) + first
        worst = max(worst, error_of(child, below[i].re[k], below[i].im[k]))
      }
    }
  }

  expect worst + 1.0 <= root_error  // The 1 allows for the errors in `true_root`.
}
