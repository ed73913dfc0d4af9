// Truncated power series modulo a prime.
import cpu/simd512
import ./field { Field, Residue }
import ./spectra { Plan }
import ./tiles { Reducer, run }

// The coefficients that are known, from q^0 up. Those past the end are unknown, and not zero, so an
// operation returns no more of them than its operands determine.
pub type Series = List<Residue>

pub table Sign | value: Int {
  plus         | 1
  minus        | -1
}

pub fn constant(value: Residue, size: Size) -> Series {
  var all = List.filled(size, Residue(0))
  if size > 0 { all[0] = value }
  all
}

pub fn add(field: Field, take a: Series, b: [Residue]) -> Series {
  claim result.size == min(old a.size, b.size)

  a.truncate(b.size)
  tiles.add_into(field, edit a, b[..a.size])
  a
}

pub simd fn scale(field: Field, take a: Series, factor: Residue) -> Series {
  simd512.enable()
  (reducer, times) = (Reducer(field), tiles.to_double(factor))
  for edit value in a { value = reducer.residue(tiles.to_double(value) * times) }
  a
}

pub fn negate(field: Field, take a: Series) -> Series { scale(field, a, field.of(-1)) }

// Returns the exponent of the first term that isn't zero, or the size if there's none.
pub simd fn start_of(a: [Residue]) -> Size { a.find_where(value => value != 0) else a.size }

// Returns the coefficients from `start` that can reach a product of this size, less any zeros at
// their end.
simd fn trimmed(a: [Residue], start: Size, size: Size) -> [Residue] {
  var rest = a[start..].first_items(size)
  while rest.size >= run and count_terms(rest[rest.size - run..]) == 0 {
    rest = rest[..rest.size - run]
  }

  rest
}

inline fn count_terms(a: [Residue]) -> Size { a.count(value => value != 0) }

pub type Term { exponent: Size, coefficient: F64 }
  claim tiles.is_factor(@coefficient)

// Transforms cost about as much as multiplying by this many terms.
const most_sparse_terms = 128

// Returns the terms that aren't zero, or none if there are too many for `multiply_sparse` to pay.
pub simd fn sparse_terms(a: [Residue]) -> List<Term>? {
  var terms = List<Term>(), from = 0
  while a[from..].find_where(value => value != 0) is some(gap) {
    if terms.size == most_sparse_terms { return none }
    terms.push(Term { exponent: from + gap, coefficient: tiles.to_double(a[from + gap]) })
    from += gap + 1
  }

  terms
}

pub fn multiply(field: Field, a: [Residue], b: [Residue]) -> Series {
  claim result.size == min(a.size, b.size)

  size = min(a.size, b.size)
  (a_start, b_start) = (start_of(a), start_of(b))
  rest = max(size - a_start - b_start, 0)
  (left, right) = (trimmed(a, a_start, rest), trimmed(b, b_start, rest))
  product = match (sparse_terms(left), sparse_terms(right)) {
    (some(few), some(more)) if few.size < more.size => multiply_sparse(field, few, right, rest)
    (_, some(terms)) => multiply_sparse(field, terms, left, rest)
    (some(terms), none) => multiply_sparse(field, terms, right, rest)
    (none, none) => multiply_dense(field, left, right, rest)
  }

  with_zeros_before(product, size)
}

fn multiply_dense(field: Field, a: [Residue], b: [Residue], size: Size) -> Series {
  // Two series in q^step are multiplied without the zeros between their terms.
  step = likely_step(a).gcd(likely_step(b))
  if step > 1 and thinned(a, step) is some(left) and thinned(b, step) is some(right) {
    product = multiply_dense(field, left, right, size.ceil_div(step))
    return substitute(field, product, :plus, step, size)
  }

  plan = Plan(field, size)
  spectrum = plan.transform(a)
  if a == b { return plan.multiply(spectrum, spectrum, size) }
  plan.multiply(spectrum, plan.transform(b), size)
}

// Returns the greatest common divisor of the first few terms' exponents.
fn likely_step(a: [Residue]) -> Size {
  var step: Size = 0, seen = 0
  for exponent, value in a {
    if value == 0 { continue }
    (step, seen) = (step.gcd(exponent), seen + 1)
    if step == 1 or seen == most_sparse_terms { break }
  }

  step
}

// Replaces q^step with q, or returns none if that would lose a term.
simd fn thinned(a: [Residue], step: Size) -> Series? {
  kept = List.filled_by(a.size.ceil_div(step), n => a[n * step])
  if count_terms(kept) == count_terms(a) { kept } else { none }
}

// Puts zeros before the coefficients, until there are `size` of them.
pub fn with_zeros_before(take last: Series, size: Size) -> Series {
  if last.size == size { return last }

  var all = List.filled(size, Residue(0))
  all[size - last.size..].copy_from(last)
  all
}

// Returns `size` coefficients of the product. Those past the end of `a` count as zero.
pub simd fn multiply_sparse(field: Field, terms: [Term], a: [Residue], size: Size) -> Series {
  // With zeros at both ends, every term can read a whole run.
  var padded = List.filled(run + size.round_up(run), Residue(0))
  padded[run..][..min(a.size, size)].copy_from(a.first_items(size))

  reducer = Reducer(field)
  var product = List.filled(size.round_up(run), Residue(0)), begun = 0
  for at in 0..size by run {
    while begun < terms.size and terms[begun].exponent < at + run { begun += 1 }
    tiles.add_multiples(
      reducer,
      edit product[at..at + run],
      begun,
      i => terms[i].coefficient,
      i => padded[run + at - terms[i].exponent..],
    )
  }

  product.truncate(size)
  product
}

pub fn power(field: Field, base: [Residue], exponent: Size) -> Series {
  if exponent == 0 { return constant(1, base.size) }
  if exponent == 1 { return copy base }

  var answer = power(field, base, exponent / 2)
  answer = multiply(field, answer, answer)
  if exponent % 2 == 0 { answer } else { multiply(field, answer, base) }
}

// Returns none if the constant term is zero.
pub fn inverse(field: Field, a: [Residue]) -> Series? {
  require a.size > 0

  if a.size == 1 { return [try field.inverse(a[0])] }

  // A round of Newton's method, x - x(ax - 1), doubles the coefficients that are right.
  half = a.size.ceil_div(2)
  var answer = try inverse(field, a[..half])
  answer.grow_to(a.size, 0)
  excess = multiply(field, a, answer)
  correction = negate(field, multiply(field, answer, excess[half..]))
  answer[half..].copy_from(correction)
  answer
}

// Applies q d/dq to q^start times the series, and divides by q^start.
pub fn derivative(field: Field, a: [Residue], start: Residue) -> Series {
  List.filled_by(a.size, n => field.multiply(field.of(n + Int(start)), a[n]))
}

// Replaces q by q^step or -q^step, and returns at most `size` coefficients.
pub fn substitute(field: Field, a: [Residue], sign: Sign, step: Size, size: Size) -> Series {
  require step > 0
  claim result.size == min(size, a.size * step)

  known = if a.size >= size.ceil_div(step) { size } else { a.size * step }
  if step == 1 and sign is :plus { return copy a[..known] }

  var spread = List.filled(known, Residue(0))
  for n in 0..known.ceil_div(step) {
    spread[n * step] = if sign is :minus and n % 2 == 1 { field.negate(a[n]) } else { a[n] }
  }

  spread
}
