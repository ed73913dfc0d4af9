// Expands divisor sums and infinite products modulo a prime.
import ./field { Field, Residue }
import ./series { Series, Sign }

// The coefficient of q^n is the sum of a(d) * b(n/d) * d^power over the divisors d of n, and the
// constant term is 0. Each list of weights has the values at 1, 2 and so on, and then repeats.
pub fn divisor_sum(field: Field, power: Size, a: [Residue], b: [Residue], size: Size) -> Series {
  require a.size > 0, b.size > 0

  var sums = series.constant(0, size)
  for divisor in 1..size {
    weight = field.multiply(a[(divisor - 1) % a.size], field.power(field.of(divisor), power))
    for cofactor in 1..=(size - 1) / divisor {
      edit sum = sums[divisor * cofactor]
      sum = field.add(sum, field.multiply(weight, b[(cofactor - 1) % b.size]))
    }
  }

  sums
}

// The product of 1 + q^e or 1 - q^e, for e = first, first + step, first + 2 * step and so on.
pub data Progression { sign: Sign, first: Size, step: Size } where first > 0, step > 0

// Euler's identity turns the product into a sum with about sqrt(size) terms. Term k is term k - 1
// times sign * q^(first + (k - 1) * step) / (1 - q^(k * step)).
pub fn infinite_product(field: Field, factors: Progression, size: Size) -> Series {
  var total = series.constant(1, size)

  // The term is q^shift times this series.
  var term = series.constant(1, size), shift = factors.first, gap = factors.step
  while shift < size {
    term.truncate(size - shift)
    if factors.sign is :minus { term = series.negate(field, term) }
    for n in gap..term.size { term[n] = field.add(term[n], term[n - gap]) }
    for n, value in term { total[shift + n] = field.add(total[shift + n], value) }
    shift += factors.first + gap
    gap += factors.step
  }

  total
}
