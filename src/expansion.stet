// Turns definitions into coefficients modulo a prime.
import ./classical
import ./definitions { Definition, Expression }
import ./field { Field, Primes, Residue }
import ./fractions { Fraction }
import ./frames { Frame }
import ./series { Series }

// The named definition divides by a series whose constant term is zero modulo the prime.
pub data DivisionByZero { name: Text }

// A searched series that comes from a list, and how many of its coefficients that determines.
pub data Known { name: Text, terms: Size }

// Returns the searched series that has the fewest coefficients, or none if none of them ever ends.
pub fn least_known(definitions: [Definition]) -> Known? {
  var earlier = List<Size?>(), searched = List<Known>()
  for definition in definitions {
    known = known_terms(definition.expression, earlier)
    earlier.push(known)
    if definition.is_searched and known is some(terms) {
      searched.push(Known { name: definition.name, terms })
    }
  }

  searched.min_by(known => known.terms)
}

fn known_terms(expression: Expression, earlier: [Size?]) -> Size? {
  match expression {
    :number(_) | :q | :divisor_sum(_, _, _) | :infinite_product(_) => none
    :list(entries) => entries.size

    // No search can reach the end of a series whose length overflows.
    :earlier(index, _, step) => Size.of(try (try earlier[index]).checked_mul(step))
    :sum(parts) | :product(parts) => parts.filter_map(part => known_terms(part, earlier)).min()
    :negated(inner) | :inverse(inner) | :power(inner, _) | :derivative(inner) => {
      known_terms(inner, earlier)
    }
  }
}

pub fn frame_of(definitions: [Definition]) -> Frame {
  frames.plain(definitions.count(definition => definition.is_searched))
}

// One prime may divide a constant term by chance. If this many in a row do, it's taken to be zero.
const primes_to_try = 8

// Draws a new prime modulo which every definition makes sense.
pub fn draw_field(definitions: [Definition], edit primes: Primes) -> Field {
  claim primes.below <= old primes.below
  claim if succeeds {
    result.prime < old primes.below and primes.below == result.prime
  }

  var tries = 0
  loop {
    field = primes.draw()
    tries += 1
    _ = expand_all(field, definitions, 1) catch e {
      if tries == primes_to_try { fail e }
      continue
    }

    return field
  }
}

// Returns `size` coefficients of each searched series. The field has to come from `draw_field`, and
// `size` can't be more than `least_known` allows.
pub fn expand(field: Field, definitions: [Definition], size: Size) -> List<Series> {
  require size > 0

  all = expand_all(field, definitions, size) catch _ { panic("the constant terms were tried") }
  var searched = List<Series>()
  for index, coefficients in take all {
    if not definitions[index].is_searched { continue }
    if coefficients.size != size { panic("a search stays within the known coefficients") }
    searched.push(coefficients)
  }

  searched
}

fn expand_all(field: Field, definitions: [Definition], size: Size) -> List<Series> {
  var all = List<Series>()
  for definition in definitions {
    coefficients = evaluate(field, definition.expression, all, size)
      else fail DivisionByZero { name: definition.name }
    all.push(coefficients)
  }

  all
}

// Returns at most `size` coefficients, or none for a division by zero, whatever the size.
fn evaluate(field: Field, expression: Expression, earlier: [Series], size: Size) -> Series? {
  match expression {
    :number(n) => series.constant(try Fraction.whole(n).residue(field), size)
    :q => series.with_zeros_before(series.constant(1, size - 1), size)
    :earlier(index, sign, step) => series.substitute(field, earlier[index], sign, step, size)
    :list(entries) => copy (try residues(field, entries)).first_items(size)
    :divisor_sum(power, a, b) => {
      classical.divisor_sum(field, power, try residues(field, a), try residues(field, b), size)
    }
    :infinite_product(factors) => classical.infinite_product(field, factors, size)
    :sum(terms) => {
      var total = try evaluate(field, terms[0], earlier, size)
      for term in terms[1..] {
        total = series.add(field, total, try evaluate(field, term, earlier, size))
      }

      total
    }
    :product(factors) => evaluate_product(field, factors, earlier, size)
    :negated(inner) => series.negate(field, try evaluate(field, inner, earlier, size))
    :inverse(inner) => series.inverse(field, try evaluate(field, inner, earlier, size))
    :power(base, exponent) =>
      series.power(field, try evaluate(field, base, earlier, size), exponent)
    :derivative(inner) => series.derivative(field, try evaluate(field, inner, earlier, size))
  }
}

fn evaluate_product(field: Field, factors: [Expression], earlier: [Series], size: Size) -> Series? {
  var number: Residue = 1, total: Series? = none
  for factor in factors {
    if is_number(factor) {
      number = field.multiply(number, (try evaluate(field, factor, earlier, 1))[0])
      continue
    }

    value = try evaluate(field, factor, earlier, size)
    total = if total is some(so_far) { series.multiply(field, so_far, value) } else { value }
  }

  series.scale(field, total else series.constant(1, size), number)
}

// Returns whether the expression is made of numbers alone.
fn is_number(expression: Expression) -> Bool {
  match expression {
    :number(_) => true
    :q | :earlier(_, _, _) | :list(_) | :divisor_sum(_, _, _) | :infinite_product(_) => false
    :sum(parts) | :product(parts) => parts.all(is_number)
    :negated(inner) | :inverse(inner) | :power(inner, _) | :derivative(inner) => is_number(inner)
  }
}

fn residues(field: Field, fractions: [Fraction]) -> List<Residue>? {
  var all = List<Residue>()
  for fraction in fractions { all.push(try fraction.residue(field)) }
  all
}
