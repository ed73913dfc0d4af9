// Expands divisor sums and infinite products modulo a prime.
import cpu/simd512
import ./field { Field, Residue }
import ./series { Series, Sign }
import ./tiles { Reducer, run }

// Divisor sums are added up this many at a time, so that they stay in the cache.
const segment = 8192

// The coefficient of q^n is the sum of a(d) * b(n/d) * d^power over the divisors d of n, and the
// constant term is 0. Each list of weights has the values at 1, 2 and so on, and then repeats.
pub fn divisor_sum(field: Field, power: Size, a: [Residue], b: [Residue], size: Size) -> Series {
  require a.size > 0, b.size > 0

  var by_divisor = repeated(a, size.round_up(run))
  multiply_by_powers(field, edit by_divisor, power)
  by_cofactor = repeated(b, b.size + min(size, segment))

  var sums = series.constant(0, size)
  sums.parallel_chunks(segment, (start, edit part) => {
    end = start + part.size
    var totals = List.filled(part.size, u64(0))

    // Each n is small * large, and either of the two may be the divisor.
    for small in 1..=(end - 1).isqrt() {
      large = max(start.ceil_div(small), small + 1)
      small_as_cofactor = by_cofactor[small % b.size]
      if small * small >= start {
        totals[small * small - start] += u64(by_divisor[small]) * u64(small_as_cofactor)
      }

      if small * large >= end { continue }
      add_at_multiples(
        edit totals[small * large - start..],
        small,
        (by_divisor[small], by_cofactor[large % b.size..]),
        (small_as_cofactor, by_divisor[large..]),
      )
    }

    reduce_totals(field, totals, edit part)
  })

  sums
}

// Lists the weights of 0, 1, 2 and so on.
fn repeated(weights: [Residue], size: Size) -> List<Residue> {
  var all = List<Residue>()
  all.reserve(size)
  all.push(weights[weights.size - 1])
  all.extend(weights[..weights.size - 1])
  while all.size < size {
    (done, more) = (all.size, min(all.size, size - all.size))
    all.grow_by(more, 0)
    all.copy_items(0, done, more)
  }

  all.truncate(size)
  all
}

// Multiplies each value by its index to the power.
simd fn multiply_by_powers(field: Field, edit values: [Residue], power: Size) {
  simd512.enable()
  reducer = Reducer(field)
  for first in 0..values.size by run {
    var bases = [0.0; run], powers = [1.0; run]
    offset = field.of(first)
    for k in 0..run { bases[k] = F64(i32.wrap(offset +% u32(k))) }
    for bit in reverse 0..u64(power).bit_width() {
      for k in 0..run { powers[k] = reducer.centered(powers[k] * powers[k]) }
      if (power >> bit) % 2 == 0 { continue }
      for k in 0..run { powers[k] = reducer.centered(powers[k] * bases[k]) }
    }

    edit part = values[first..first + run]
    for k in 0..run {
      part[k] = reducer.residue(powers[k] * tiles.to_double(part[k]))
    }
  }
}

// Adds a multiple of each list's next value to every `step`th total. No number has enough divisors
// for a total to overflow.
fn add_at_multiples(
  edit totals: [u64],
  step: Size,
  a: (Residue, [Residue]),
  b: (Residue, [Residue]),
) {
  count = totals.size.ceil_div(step)
  (a_values, b_values) = (a.1[..count], b.1[..count])
  for i in 0..count {
    totals[i * step] += u64(a.0) * u64(a_values[i]) + u64(b.0) * u64(b_values[i])
  }
}

simd fn reduce_totals(field: Field, totals: [u64], edit residues: [Residue]) {
  require totals.size == residues.size

  simd512.enable()
  (reducer, carry) = (Reducer(field), F64(field.of(1 << 32)))
  for n, total in totals {
    high = reducer.centered(F64(u32(total >> 32)))
    residues[n] = reducer.residue(high.mul_add(carry, F64(u32.wrap(total))))
  }
}

// The product of 1 + q^e or 1 - q^e, for e = first, first + step, first + 2 * step and so on.
pub data Progression { sign: Sign, first: Size, step: Size } where first > 0, step > 0

// Euler's identity turns the product into a sum with about sqrt(size) terms. Term k is term k - 1
// times sign * q^(first + (k - 1) * step) / (1 - q^(k * step)), so Horner's rule adds them in
// place.
pub fn infinite_product(field: Field, factors: Progression, size: Size) -> Series {
  Progression { sign, first, step } = factors
  if sign is :minus and first == step { return pentagonal(field, step, size) }

  var starts: List<Int> = [0], next: Int = first
  while next < size {
    starts.push(next)
    next += first + (starts.size - 1) * step
  }

  var total = series.constant(1, size)
  for k in reverse 1..starts.size {
    total[starts[k]] = field.of(sign.value.pow(k % 2))
    divide_by_binomial(field, edit total[starts[k]..], k * step)
  }

  total
}

// Divides by 1 - q^gap.
fn divide_by_binomial(field: Field, edit a: [Residue], gap: Size) {
  for at in gap..a.size by gap {
    count = min(gap, a.size - at)
    tiles.add_into(field, edit a[at..at + count], a[..at][at - gap..at - gap + count])
  }
}

// The product of 1 - q^(step * n) has a term only at each pentagonal number.
fn pentagonal(field: Field, step: Size, size: Size) -> Series {
  var total = series.constant(1, size)
  count = size.ceil_div(step)
  for k in 1..=count.isqrt() {
    for n in [k * (3 * k - 1) / 2, k * (3 * k + 1) / 2] {
      if n < count {
        total[n * step] = field.of(if k % 2 == 0 { 1 } else { -1 })
      }
    }
  }

  total
}
