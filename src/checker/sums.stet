// The check's last step: adding up a right side, and comparing it with the left.
part of checker

// The values count from place `shift` on.
data Part { coefficient: u32, values: [u32], shift: Size = 0 }

spec fn sum_at(parts: [Part], n: Int) -> Int {
  parts.sum(part => Int(part.coefficient) * (part.values.get(n - part.shift) else 0))
}

spec fn agrees_at(prime: Int, left: [u32], right: [Part], n: Int) -> Bool {
  sum_at(right, n) % prime == left[n]
}

// Adds up the right side afresh, apart from the elimination whose answer it's checking.
fn first_difference(field: Field, left: [u32], right: [Part]) -> Size? {
  require right.all(part => part.values.size == left.size)
  claim every n in 0..(result else left.size) { agrees_at(field.prime, left, right, n) }
  claim if result is some(n) { n < left.size and not agrees_at(field.prime, left, right, n) }

  total = add_up(field, right, left.size)
  if total == left { return none }

  var n: Size = 0
  while total[n] == left[n] { n += 1 }
  n
}

// This many sums are added up together, so that they stay in the cache.
const stretch = 1024

// A u64 has room for a remainder and this many products of a remainder and a u32.
const most_products = 256

// Works in whole numbers, where the search works in doubles, so that it's proved for any values.
fn add_up(field: Field, parts: [Part], size: Size) -> Series {
  require parts.all(part => part.values.size == size)
  claim result.size == size
  claim every n in 0..size { result[n] == sum_at(parts, n) % field.prime }

  var total = Series()
  total.reserve(size)
  while total.size < size {
    total.append(add_up_stretch(field, parts, total.size, min(stretch, size - total.size)))
  }

  total
}

fn add_up_stretch(field: Field, parts: [Part], from: Size, size: Size) -> Series {
  claim result.size == size
  claim every k in 0..size { result[k] == sum_at(parts, from + k) % field.prime }

  prime = u64(field.prime)
  var sums = List.filled(size, u64(0)), products = 0
  for done, part in parts {
    invariant sums.size == size and 0 <= products <= most_products
    invariant every k in 0..size { sums[k] <= (products + 1) << 55 }
    invariant every k in 0..size { sums[k] % prime == sum_at(parts[..done], from + k) % prime }

    if products == most_products {
      for edit sum in sums { sum %= prime }
      products = 0
    }

    if part.shift < from + size {
      begin = max(part.shift, from)
      values = part.values[begin - part.shift..from + size - part.shift]
      add_multiple(edit sums[begin - from..], field.of(part.coefficient), values)
    }

    products += 1
  }

  sums.map(sum => u32(sum % prime))
}

simd fn add_multiple(edit sums: [u64], factor: u32, values: [u32]) {
  require values.size == sums.size
  proved require factor < field.prime_limit and every sum in sums { sum <= most_products << 55 }
  claim every k in 0..sums.size { sums[k] == (old sums)[k] + Int(factor) * values[k] }
  claim every k in 0..sums.size { sums[k] <= (old sums)[k] + (1 << 55) }

  simd512.enable()
  for k in 0..sums.size { sums[k] = sums[k] +% u64(factor) *% u64(values[k]) }
}
