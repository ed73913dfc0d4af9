// Turns formulas into coefficients modulo a prime.
import ./classical
import ./field { Field, Primes, Residue }
import ./formulas { Formula, before_raising, capped }
import ./fractions { Fraction }
import ./layouts { Layout }
import ./series { Series }

// The prime divides a denominator or a divisor's constant term in the formula at this position.
type Unsuited { index: Size }

// Draws a new prime modulo which every searched series makes sense.
pub fn draw_field(layout: Layout, edit primes: Primes) -> Field {
  claim result.prime < old primes.below and primes.below == result.prime
  claim result != primes.reserved and primes.reserved == old primes.reserved

  sizes = layout.least_sizes()
  loop {
    field = primes.draw()
    if first_unsuited(field, layout.formulas, sizes) is none { return field }
  }
}

// Returns the first formula that can't be taken modulo the prime, of those whose sizes aren't 0.
pub fn first_unsuited(field: Field, all: [Formula], sizes: [Size]) -> Size? {
  _ = expand_all(field, all, sizes) catch Unsuited { index } { return index }
  none
}

// Returns each searched series as the frame holds it, far enough for products up to the degree to
// reach O(q^terms). The prime has to suit the series, and the lists have to go that far.
pub fn expand(field: Field, layout: Layout, terms: Size, degree: Size) -> List<Series> {
  require terms > 0, degree > 0

  needed = List.filled_by(layout.searched.size, at => layout.frame.needed(at, terms, degree))
  zeros = layout.searched.map(searched => capped(layout.frame.zeros_before(searched.start)))
  var sizes = List.filled(layout.formulas.size, Size(0))
  for at, searched in layout.searched {
    sizes[searched.index] = before_raising(needed[at], zeros[at])
  }

  formulas.complete_needs(layout.formulas, edit sizes)
  var all = expand_all(field, layout.formulas, sizes) catch Unsuited(_) {
    panic("the prime was tried")
  }

  size = layout.frame.size(terms, degree)
  List.filled_by(needed.size, at => {
    searched = layout.searched[at]
    var held = raise(replace(edit all[searched.index], []), zeros[at], needed[at])
    if held.size != needed[at] { panic("a search stays within the known coefficients") }

    // A series with a later phase may have one place left over, which reaches no term that's used.
    held.grow_to(size, 0)
    held
  })
}

// Returns at most `size` coefficients, or none if the prime doesn't suit the formula.
pub fn coefficients(field: Field, formula: Formula, earlier: [Formula], size: Size) -> Series? {
  values = expand_all(field, earlier, formula.needs(earlier, size)) catch Unsuited(_) {
    return none
  }

  evaluate(field, formula, values, size)
}

fn expand_all(field: Field, all: [Formula], sizes: [Size]) -> List<Series> {
  var values = List<Series>()
  for index, size in sizes {
    value = if size == 0 { some(Series()) } else { evaluate(field, all[index], values, size) }
    values.push(value else fail Unsuited { index })
  }

  values
}

// Multiplies by q^steps, and returns at most `size` coefficients.
fn raise(take a: Series, steps: Size, size: Size) -> Series {
  zeros = min(steps, size)
  a.truncate(size - zeros)
  series.with_zeros_before(a, zeros + a.size)
}

// Returns at most `size` coefficients. It's none, whatever the size, if the prime divides a
// denominator or a divisor's constant term.
fn evaluate(field: Field, formula: Formula, earlier: [Series], size: Size) -> Series? {
  match formula {
    :number(n) => series.constant(try Fraction.whole(n).residue(field), size)
    :earlier(index, sign, step) => series.substitute(field, earlier[index], sign, step, size)
    :list(entries) => copy (try residues(field, entries)).first_items(size)
    :divisor_sum(power, a, b) => {
      classical.divisor_sum(field, power, try residues(field, a), try residues(field, b), size)
    }
    :infinite_product(factors) => classical.infinite_product(field, factors, size)
    :sum(parts) => {
      var total = try evaluate(field, parts[0], earlier, size)
      for part in parts[1..] {
        total = series.add(field, total, try evaluate(field, part, earlier, size))
      }

      total
    }
    :product(factors) => evaluate_product(field, factors, earlier, size)
    :negated(inner) => series.negate(field, try evaluate(field, inner, earlier, size))
    :inverse(inner) => series.inverse(field, try evaluate(field, inner, earlier, size))
    :power(base, exponent) =>
      series.power(field, try evaluate(field, base, earlier, size), exponent)
    :derivative(inner, start) => {
      series.derivative(field, try evaluate(field, inner, earlier, size), try start.residue(field))
    }
    :raised(inner, steps) => {
      raise(try evaluate(field, inner, earlier, before_raising(size, steps)), steps, size)
    }
    :lowered(inner, steps) => {
      value = try evaluate(field, inner, earlier, size + steps)
      if series.start_of(value) < steps { panic("the terms that are dropped were shown to cancel") }
      copy value[steps..]
    }
  }
}

fn evaluate_product(field: Field, factors: [Formula], earlier: [Series], size: Size) -> Series? {
  var number: Residue = 1, total: Series? = none
  for factor in factors {
    if is_number(factor) {
      number = field.multiply(number, (try evaluate(field, factor, earlier, 1))[0])
      continue
    }

    value = try evaluate(field, factor, earlier, size)
    total = if total is some(so_far) { series.multiply(field, so_far, value) } else { value }
  }

  series.scale(field, total else series.constant(1, size), number)
}

// Returns whether the formula is made of numbers alone.
fn is_number(formula: Formula) -> Bool {
  match formula {
    :number(_) => true
    :earlier(_, _, _) | :list(_) | :divisor_sum(_, _, _) | :infinite_product(_) => false
    :raised(_, _) | :lowered(_, _) => false
    :sum(parts) | :product(parts) => parts.all(is_number)
    :negated(inner) | :inverse(inner) | :power(inner, _) | :derivative(inner, _) => is_number(inner)
  }
}

fn residues(field: Field, fractions: [Fraction]) -> List<Residue>? {
  var all = List<Residue>()
  for fraction in fractions { all.push(try fraction.residue(field)) }
  all
}
