// Truncated power series modulo a prime.
import ./field { Field, Residue }
import ./spectra { Plan }
import ./tiles { run }

// The coefficients that are known, from q^0 up. Those past the end are unknown, and not zero, so an
// operation returns no more of them than its operands determine.
pub type Series = List<Residue>

pub table Sign | value: Int {
  plus         | 1
  minus        | -1
}

pub fn constant(value: Residue, size: Size) -> Series {
  List.filled_by(size, n => if n == 0 { value } else { 0 })
}

pub fn add(field: Field, a: [Residue], b: [Residue]) -> Series {
  claim result.size == min(a.size, b.size)

  List.filled_by(min(a.size, b.size), n => field.add(a[n], b[n]))
}

pub fn negate(field: Field, a: [Residue]) -> Series { a.map(value => field.negate(value)) }

// Returns the exponent of the first term that isn't zero, or the size if there's none.
pub simd fn start_of(a: [Residue]) -> Size { a.find_where(value => value != 0) else a.size }

// Returns the coefficients from `start` that can reach a product of this size, less any zeros at
// their end.
simd fn trimmed(a: [Residue], start: Size, size: Size) -> [Residue] {
  var rest = a[start..].first_items(size)
  while rest.size >= run and count_terms(rest[rest.size - run..]) == 0 {
    rest = rest[..rest.size - run]
  }

  rest
}

inline fn count_terms(a: [Residue]) -> Size { a.count(value => value != 0) }

pub data Term { exponent: Size, coefficient: F64 }

// Transforms cost about as much as multiplying by this many terms.
const most_sparse_terms = 128

// Returns the terms that aren't zero, or none if there are too many for `multiply_sparse` to pay.
pub simd fn sparse_terms(a: [Residue]) -> List<Term>? {
  var terms = List<Term>(), from = 0
  while a[from..].find_where(value => value != 0) is some(gap) {
    if terms.size == most_sparse_terms { return none }
    terms.push(Term { exponent: from + gap, coefficient: tiles.to_double(a[from + gap]) })
    from += gap + 1
  }

  terms
}

pub fn multiply(field: Field, a: [Residue], b: [Residue]) -> Series {
  size = min(a.size, b.size)
  (a_start, b_start) = (start_of(a), start_of(b))
  rest = max(size - a_start - b_start, 0)
  (left, right) = (trimmed(a, a_start, rest), trimmed(b, b_start, rest))
  product = match (sparse_terms(left), sparse_terms(right)) {
    (some(few), some(more)) if few.size < more.size => multiply_sparse(field, few, right, rest)
    (_, some(terms)) => multiply_sparse(field, terms, left, rest)
    (some(terms), none) => multiply_sparse(field, terms, right, rest)
    (none, none) => {
      plan = Plan(field, rest)
      spectrum = plan.transform(left)
      if left == right {
        plan.multiply(spectrum, spectrum, rest)
      } else {
        plan.multiply(spectrum, plan.transform(right), rest)
      }
    }
  }

  with_zeros_before(product, size)
}

// Puts zeros before the coefficients, until there are `size` of them.
pub fn with_zeros_before(take last: Series, size: Size) -> Series {
  if last.size == size { return last }

  var all = List.filled(size, u32(0))
  all[size - last.size..].copy_from(last)
  all
}

// Returns `size` coefficients of the product. Those past the end of `a` count as zero.
pub simd fn multiply_sparse(field: Field, terms: [Term], a: [Residue], size: Size) -> Series {
  // With zeros at both ends, every term can read a whole run.
  var padded = List.filled(run + size.round_up(run), u32(0))
  padded[run..][..min(a.size, size)].copy_from(a.first_items(size))

  var product = List.filled(size.round_up(run), u32(0)), begun = 0
  for at in 0..size by run {
    while begun < terms.size and terms[begun].exponent < at + run { begun += 1 }
    tiles.add_multiples(
      field,
      edit product[at..at + run],
      begun,
      i => terms[i].coefficient,
      i => padded[run + at - terms[i].exponent..],
    )
  }

  product.truncate(size)
  product
}

pub fn power(field: Field, base: [Residue], exponent: Size) -> Series {
  if exponent == 0 { return constant(1, base.size) }
  if exponent == 1 { return copy base }

  root = power(field, base, exponent / 2)
  square = multiply(field, root, root)
  if exponent % 2 == 0 { square } else { multiply(field, square, base) }
}

// Returns none if the constant term is zero.
pub fn inverse(field: Field, a: [Residue]) -> Series? {
  require a.size > 0

  // Each round of Newton's method, x(2 - ax), doubles the coefficients that are right.
  var answer: Series = [try field.inverse(a[0])]
  while answer.size < a.size {
    answer.grow_to(min(2 * answer.size, a.size), 0)
    var correction = negate(field, multiply(field, a, answer))
    correction[0] = field.add(correction[0], 2)
    answer = multiply(field, answer, correction)
  }

  answer
}

// Applies q d/dq.
pub fn derivative(field: Field, a: [Residue]) -> Series {
  List.filled_by(a.size, n => field.multiply(field.of(n), a[n]))
}

// Replaces q by q^step or -q^step, and returns at most `size` coefficients.
pub fn substitute(field: Field, a: [Residue], sign: Sign, step: Size, size: Size) -> Series {
  require step > 0

  known = if a.size >= size.ceil_div(step) { size } else { a.size * step }
  List.filled_by(known, n => {
    if n % step != 0 { return 0 }
    if sign is :minus and n / step % 2 == 1 { field.negate(a[n / step]) } else { a[n / step] }
  })
}
