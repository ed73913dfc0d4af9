// What it means to multiply series, in whole numbers. This is only for claims, and never runs.
import ./field { Field, Residue }
import ./frames { Frame }
import ./monomials { Monomial }
import ./products { Columns }
import ./series { Series }

// The coefficient of q^n in the product of the searched series at these positions.
pub spec fn coefficient(searched: [Series], factors: [Size], n: Int) -> Int {
  claim result >= 0
  claim if n < 0 { result == 0 }

  if factors.is_empty() {
    return if n == 0 { 1 } else { 0 }
  }

  first = series_at(searched, factors[0])
  range_list(0, first.size).sum(k => entry(first, k) * coefficient(searched, factors[1..], n - k))
}

// The product's one coefficient in slot n, where n may be negative.
pub spec fn in_slot(frame: Frame, searched: [Series], product: Monomial, n: Int) -> Int {
  coefficient(searched, product.factors, n - frame.first_slot(product))
}

spec fn series_at(searched: [Series], position: Int) -> [Residue] { searched.get(position) else [] }

pub spec fn entry(values: [u32], n: Int) -> Int { values.get(n) else 0 }

// The coefficient of q^n in a times b.
pub spec fn convolution(a: [Residue], b: [Residue], n: Int) -> Int {
  range_list(0, n + 1).sum(k => entry(a, k) * entry(b, n - k))
}

// Each column has the first `size` coefficients of its monomial, modulo the prime.
pub spec fn are_products(field: Field, searched: [Series], size: Int, columns: Columns) -> Bool {
  every monomial, column in columns {
    column.size == size and every n in 0..size {
      column[n] == coefficient(searched, monomial.factors, n) % field.prime
    }
  }
}

pub spec fn is_reduced(field: Field, size: Int, values: [Residue]) -> Bool {
  values.size == size and every value in values { value < field.prime }
}

pub spec fn is_product(field: Field, a: [Residue], b: [Residue], product: [Residue]) -> Bool {
  product.size == a.size
    and every n in 0..a.size { product[n] == convolution(a, b, n) % field.prime }
}

// All that the check's proof takes for granted: the two functions that multiply series get the
// right answers. That rests on the error bound in spectra.stet, and is tested.
pub spec fn multiplies(field: Field, searched: [Series], size: Size) -> Bool {
  multiplies_monomials(field, searched, size) and multiplies_pairs(field, size)
}

pub spec fn multiplies_monomials(field: Field, searched: [Series], size: Size) -> Bool {
  every wanted: List<Monomial> {
    if products.multiply_out(field, searched, wanted, size) returns columns {
      are_products(field, searched, size, columns)
    }
  }
}

pub spec fn multiplies_pairs(field: Field, size: Size) -> Bool {
  every a: Series {
    every b: Series {
      if is_reduced(field, size, a)
          and is_reduced(field, size, b)
          and series.multiply(field, a, b) returns product {
        is_product(field, a, b, product)
      }
    }
  }
}

// The coefficient of q^n in q^shift times the product of two products.
pub spec fn paired(searched: [Series], head: [Size], tail: [Size], shift: Int, n: Int) -> Int {
  range_list(0, n + 1)
    .sum(j => coefficient(searched, head, j - shift) * coefficient(searched, tail, n - j))
}

// A product can be bracketed anywhere.
pub proof fn associates(searched: [Series], head: [Size], tail: [Size], shift: Int, n: Int) {
  require shift >= 0, n >= 0
  decreases head.size
  claim paired(searched, head, tail, shift, n) == coefficient(searched, head + tail, n - shift)

  places = range_list(0, n + 1)
  if head.is_empty() {
    if shift <= n {
      sum_differs_at(
        places,
        shift,
        j => coefficient(searched, head, j - shift) * coefficient(searched, tail, n - j),
        _ => 0,
      )
    }
  } else {
    first = series_at(searched, head[0])
    rest = head[1..]
    exponents = range_list(0, first.size)
    prove every k in exponents {
      entry(first, k) * coefficient(searched, rest + tail, n - shift - k) == places.sum(
        j => entry(first, k) * coefficient(searched, rest, j - shift - k)
          * coefficient(searched, tail, n - j)
      )
    } by {
      associates(searched, rest, tail, shift + k, n)
      sum_scaled(
        places,
        entry(first, k),
        j => coefficient(searched, rest, j - (shift + k)) * coefficient(searched, tail, n - j),
        j => entry(first, k) * coefficient(searched, rest, j - shift - k)
          * coefficient(searched, tail, n - j),
      )
    }

    prove every j in places {
      coefficient(searched, head, j - shift) * coefficient(searched, tail, n - j) == exponents.sum(
        k => entry(first, k) * coefficient(searched, rest, j - shift - k)
          * coefficient(searched, tail, n - j)
      )
    } by {
      sum_scaled(
        exponents,
        coefficient(searched, tail, n - j),
        k => entry(first, k) * coefficient(searched, rest, j - shift - k),
        k => entry(first, k) * coefficient(searched, rest, j - shift - k)
          * coefficient(searched, tail, n - j),
      )
    }

    sum_by_rows_or_columns(
      exponents,
      places,
      (k, j) => entry(first, k) * coefficient(searched, rest, j - shift - k)
        * coefficient(searched, tail, n - j),
      k => entry(first, k) * coefficient(searched, rest + tail, n - shift - k),
      j => coefficient(searched, head, j - shift) * coefficient(searched, tail, n - j),
    )
  }
}

// Sums whose summands have the same remainders have the same remainder.
pub proof fn same_sums<T: Exact>(items: [T], f: fn(T) -> Int, g: fn(T) -> Int, prime: Int) {
  require prime > 0
  require every item in items {
    f(item) >= 0 and g(item) >= 0 and f(item) % prime == g(item) % prime
  }

  decreases items.size
  claim items.sum(f) >= 0 and items.sum(g) >= 0 and items.sum(f) % prime == items.sum(g) % prime

  if not items.is_empty() { same_sums(items[1..], f, g, prime) }
}

// Remainders can be taken before adding and multiplying.
pub proof fn same_remainders(a: Int, x: Int, b: Int, y: Int, c: Int, z: Int, prime: Int) {
  require prime > 0, a >= 0, b >= 0, c >= 0, x >= 0, y >= 0, z >= 0
  require a % prime == x % prime, b % prime == y % prime, c % prime == z % prime
  claim (a + b * c) % prime == (x + y * z) % prime
}
