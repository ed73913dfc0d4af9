// Finds where each series begins, and writes it as a power of q times an ordinary power series.
//
// The work is done modulo a prime, but the answer doesn't depend on it. A residue that isn't zero
// proves that its coefficient isn't, and one that is zero is only believed after exact arithmetic.
import big { Integer }
import ./definitions { Definition, Expression }
import ./expansion
import ./field { Field, Primes, Residue }
import ./formulas { Formula, Known, Layout, Searched }
import ./fractions { Fraction }
import ./frames { Frame }
import ./rationals
import ./series { Sign }

pub type Problem = zero_divisor

// The named definition is bad input.
pub data Invalid { name: Text, problem: Problem }

// The prime divides a denominator, or a coefficient that isn't zero.
type UnluckyPrime {}

// The series q^start times the formula.
data Shape {
  formula: Formula,
  start: Fraction,
  lead: Residue,  // the formula's constant term. If it's zero, the series may begin later.
  known: Fraction? = none,  // if it's made from lists, it's known to O(q^known)
}

type Builder {
  field: Field,
  formulas: List<Formula> = [],
  shapes: List<Shape> = [],  // of the definitions so far, each in terms of its formula there
}

// The seed chooses the primes, which can only change how long this takes.
pub fn lay_out(definitions: [Definition], seed: u64) -> Layout {
  var primes = Primes(seed)
  loop {
    return lay_out_modulo(primes.draw(), definitions) catch UnluckyPrime(_) { continue }
  }
}

fn lay_out_modulo(field: Field, definitions: [Definition]) -> Layout {
  var builder = Builder { field }, indexes = List<Size>(), least_known: Known? = none
  for index, definition in definitions {
    var shape = builder.shape_of(definition.expression) catch Problem(problem) {
      fail Invalid { name: definition.name, problem }
    }

    if definition.is_searched {
      indexes.push(index)
      if shape.known is some(order)
          and (least_known.map(known => order.is_below(known.order)) else true) {
        least_known = Known { name: definition.name, order }
      }
    }

    builder.formulas.push(replace(edit shape.formula, :earlier(index, :plus, 1)))
    builder.shapes.push(shape)
  }

  frame = Frame(indexes.map(index => builder.shapes[index].start))
  held_from = frame.deepest_pole().times(-1)
  searched = indexes.map(index => {
    Searched { index, zeros: steps_between(held_from, builder.shapes[index].start) }
  })

  Layout { formulas: builder.formulas, searched, frame, least_known }
}

// None stands for a series that never ends.
fn least(a: Fraction?, b: Fraction?) -> Fraction? {
  if a is none or (a is some(x) and b is some(y) and y.is_below(x)) { b } else { a }
}

// Counts the whole steps up to the higher exponent. No search can reach the largest Size, so that
// stands for any more.
fn steps_between(low: Fraction, high: Fraction) -> Size {
  Size.of(high.minus(low).floor().to_int() else Int.max_value()) else Size.largest()
}

fn Builder.residue(self, number: Fraction) -> Residue {
  number.residue(@field) else fail UnluckyPrime {}
}

fn from_zero(take formula: Formula, lead: Residue) -> Shape {
  Shape { formula, start: Fraction.of(0), lead }
}

fn one() -> Shape { from_zero(:number(Integer.from_int(1)), 1) }

fn Builder.shape_of(edit self, expression: Expression) -> Shape {
  match expression {
    :number(n) => from_zero(:number(n), @residue(Fraction.whole(n)))
    :q => Shape { ..one(), start: Fraction.of(1) }
    :earlier(index, sign, step) => @substituted(index, sign, step)
    :list(entries) => {
      Shape { ..from_zero(:list(entries), @residue(entries[0])), known: Fraction.of(entries.size) }
    }
    :divisor_sum(power, a, b) => from_zero(:divisor_sum(power, a, b), 0)
    :infinite_product(factors) => from_zero(:infinite_product(factors), 1)
    :sum(terms) => {
      parts = terms.map(term => @shape_of(term))
      @sum(parts)
    }
    :product(factors) => {
      var total = @shape_of(factors[0])
      for factor in factors[1..] {
        next = @shape_of(factor)
        total = @product(total, next)
      }

      total
    }
    :negated(inner) => {
      shape = @shape_of(inner)
      @negated(shape)
    }
    :inverse(inner) => {
      shape = @shape_of(inner)
      @inverse(shape)
    }
    :power(base, exponent) => {
      shape = @shape_of(base)
      @power(shape, exponent)
    }
    :derivative(inner) => {
      Shape { formula, start, lead, known } = take @shape_of(inner)
      scaled = @field.multiply(lead, @residue(start))
      Shape { formula: :derivative(formula, start), start, lead: scaled, known }
    }
  }
}

fn Builder.substituted(self, index: Size, sign: Sign, step: Size) -> Shape {
  base = @shapes[index]
  shape = Shape {
    formula: :earlier(index, sign, step),
    start: base.start.times(step),
    lead: base.lead,
    known: base.known.map(order => order.times(step)),
  }

  if sign is :minus and base.start.numerator.magnitude.is_odd() { @negated(shape) } else { shape }
}

fn Builder.negated(self, take shape: Shape) -> Shape {
  shape.formula = :negated(shape.formula)
  shape.lead = @field.negate(shape.lead)
  shape
}

fn Builder.sum(self, take parts: List<Shape>) -> Shape {
  var start = copy parts[0].start
  for part in parts {
    if part.start.is_below(start) { start = part.start }
  }

  var terms = List<Formula>(), lead: Residue = 0, known: Fraction? = none
  for part in take parts {
    steps = steps_between(start, part.start)
    if steps == 0 { lead = @field.add(lead, part.lead) }
    known = least(known, part.known)
    terms.push(if steps == 0 { part.formula } else { :raised(part.formula, steps) })
  }

  Shape { formula: :sum(terms), start, lead, known }
}

fn Builder.product(self, take a: Shape, take b: Shape) -> Shape {
  known = least(a.known, b.known)
  var factors: List<Formula> = match take a.formula {
    :product(all) => all
    other => [other]
  }

  factors.push(b.formula)
  Shape {
    formula: :product(factors),
    start: a.start.plus(b.start),
    lead: @field.multiply(a.lead, b.lead),
    known,
  }
}

fn Builder.power(self, take base: Shape, exponent: Size) -> Shape {
  if exponent == 0 { return Shape { ..one(), known: base.known } }

  Shape {
    formula: :power(base.formula, exponent),
    start: base.start.times(exponent),
    lead: @field.power(base.lead, exponent),
    known: base.known,
  }
}

fn Builder.inverse(edit self, take divisor: Shape) -> Shape {
  if not divisor.start.numerator.is_zero() { fail Problem.zero_divisor }
  if divisor.lead == 0 and @scan(divisor.formula, 1) == 1 { fail Problem.zero_divisor }

  divisor.lead = @field.inverse(divisor.lead) else fail UnluckyPrime {}
  divisor.formula = :inverse(divisor.formula)
  divisor
}

// Counts the zeros that the formula begins with, as far as the limit or the end of its lists.
fn Builder.scan(self, formula: Formula, limit: Size) -> Size {
  var size: Size = 1
  loop {
    residues = expansion.coefficients(@field, formula, @formulas, size) else fail UnluckyPrime {}
    zeros = series.start_of(residues)
    if zeros > 0 and not rationals.vanishes(formula, @formulas, zeros) { fail UnluckyPrime {} }
    if zeros < size or size == limit { return zeros }
    size = min(2 * size, limit)
  }
}
