// Finds where each series begins, and writes it as a power of q times an ordinary power series.
import big { Integer, Nat }
import ./budget
import ./cancellation { Trimmer, most_canceled }
import ./definitions { Definition, Expression }
import ./field { Field, Primes, Residue }
import ./formulas { Formula, capped }
import ./fractions { Fraction }
import ./layouts { Known, Searched }
import ./series { Sign }
import ./shapes { Problem, Shape, UnluckyPrime, least }
import ./translations { Translation }

// The named definition is bad input.
pub data Invalid { name: Text, problem: Problem }

pub fn Invalid.message(self) -> Text {
  what = match @problem {
    :zero_divisor => {
      "divides by a series that's zero as far as it's known, "
        + "or that cancels for {most_canceled} terms"
    }
    :too_deep => "has a pole that's too deep"
    :mixed_exponents => "adds series whose exponents don't differ by whole numbers"
    :fractional_sign => "puts -q into a series whose exponents aren't whole numbers"
  }

  "{@name} {what}"
}

type Builder {
  field: Field,
  trimmer: Trimmer,
  shapes: List<Shape> = [],  // of the definitions so far, each in terms of its formula there
  dropped_bases: Map<Size, List<Formula>> = Map(),
}

// The seed chooses the primes, which can only change how long this takes.
pub fn translate(definitions: [Definition], seed: u64) -> Translation {
  var primes = Primes(seed)
  loop {
    return translate_modulo(primes.draw(), definitions) catch UnluckyPrime(_) { continue }
  }
}

fn translate_modulo(field: Field, definitions: [Definition]) -> Translation {
  var builder = Builder { field, trimmer: Trimmer(field) }, searched = List<Searched>()
  for index, definition in definitions {
    var shape = builder.shape_of(definition.expression) catch Problem(problem) {
      fail Invalid { name: definition.name, problem }
    }

    if definition.is_searched {
      if shape.start.is_below(Fraction.of(-budget.most_terms)) {
        fail Invalid { name: definition.name, problem: :too_deep }
      }

      known = shape.known.map(order => Known { name: definition.name, order })
      searched.push(Searched { index, start: shape.start, known })
    }

    builder.trimmer.define(replace(edit shape.formula, :earlier(index, :plus, 1)), shape.lead)
    builder.shapes.push(shape)
  }

  Builder { trimmer, dropped_bases, .. } = take builder
  Translation { formulas: Frozen.of(trimmer.into_formulas()), searched, dropped_bases }
}

fn Builder.residue(self, number: Fraction) -> Residue {
  number.residue(@field) else fail UnluckyPrime {}
}

fn from_zero(take formula: Formula, lead: Residue) -> Shape {
  Shape { formula, start: Fraction.of(0), lead }
}

fn one() -> Shape { from_zero(:number(Integer.from_int(1)), 1) }

fn Builder.shape_of(edit self, expression: Expression) -> Shape {
  match expression {
    :number(n) => from_zero(:number(n), @residue(Fraction.whole(n)))
    :q => Shape { ..one(), start: Fraction.of(1) }
    :root_of_q(root) => {
      Shape { ..one(), start: Fraction.reduced(Integer.from_int(1), Nat.from_u64(u64(root))) }
    }
    :earlier(index, sign, step) => @substituted(index, sign, step)
    :list(entries) => {
      shape = from_zero(:list(Frozen.of(entries)), @residue(entries[0]))
      Shape { ..shape, known: Fraction.of(entries.size) }
    }
    :divisor_sum(power, a, b) => from_zero(:divisor_sum(power, a, b), 0)
    :infinite_product(factors) => from_zero(:infinite_product(factors), 1)
    :sum(summands) => {
      parts = summands.map(summand => @shape_of(summand))
      @sum(parts)
    }
    :product(factors) => {
      var total = @shape_of(factors[0])
      for factor in factors[1..] {
        next = @shape_of(factor)
        total = @product(total, next)
      }

      total
    }
    :negated(inner) => {
      shape = @shape_of(inner)
      @negated(shape)
    }
    :inverse(inner) => {
      shape = @shape_of(inner)
      @inverse(shape)
    }
    :power(base, exponent) => {
      shape = @shape_of(base)
      @power(shape, exponent)
    }
    :derivative(inner) => {
      var shape = @shape_of(inner)
      shape.formula = :derivative(shape.formula, shape.start)
      shape.lead = @field.multiply(shape.lead, @residue(shape.start))
      shape
    }
  }
}

fn Builder.substituted(self, index: Size, sign: Sign, step: Size) -> Shape {
  base = @shapes[index]
  if sign is :minus and not base.start.is_whole() { fail Problem.fractional_sign }

  shape = Shape {
    formula: :earlier(index, sign, step),
    start: base.start.times(step),
    lead: base.lead,
    known: base.known.map(order => order.times(step)),
  }

  if sign is :minus and base.start.numerator.magnitude.is_odd() { @negated(shape) } else { shape }
}

fn Builder.negated(self, take shape: Shape) -> Shape {
  shape.formula = :negated(shape.formula)
  shape.lead = @field.negate(shape.lead)
  shape
}

fn Builder.sum(self, take parts: List<Shape>) -> Shape {
  var start = copy parts[0].start
  for part in parts {
    if part.start.is_below(start) { start = part.start }
  }

  var summands = List<Formula>(), lead: Residue = 0, known: Fraction? = none
  for part in take parts {
    gap = part.start.minus(start)
    if not gap.is_whole() { fail Problem.mixed_exponents }

    steps = capped(gap.numerator)
    if steps == 0 { lead = @field.add(lead, part.lead) }
    known = least(known, part.known)
    summands.push(if steps == 0 { part.formula } else { :raised(part.formula, steps) })
  }

  @trimmer.trim_pole(Shape { formula: :sum(summands), start, lead, known })
}

fn Builder.product(self, take a: Shape, take b: Shape) -> Shape {
  known = least(known_beside(a, b, 1), known_beside(b, a, 1))
  var factors: List<Formula> = match take a.formula {
    :product(all) => all
    other => [other]
  }

  factors.push(b.formula)
  (start, lead) = (a.start.plus(b.start), @field.multiply(a.lead, b.lead))
  @trimmer.trim_pole(Shape { formula: :product(factors), start, lead, known })
}

// Multiplying never makes a series known further, and each factor with a pole costs it that order.
fn known_beside(shape: Shape, factor: Shape, count: Int) -> Fraction? {
  order = try shape.known
  if factor.start.numerator.negative { order.plus(factor.start.times(count)) } else { order }
}

fn Builder.power(edit self, take base: Shape, exponent: Size) -> Shape {
  if exponent == 0 {
    @dropped_bases.get_or_insert(@shapes.size, []).push(base.formula)
    return Shape { ..one(), known: base.known }
  }

  known = known_beside(base, base, exponent - 1)
  Shape {
    formula: :power(base.formula, exponent),
    start: base.start.times(exponent),
    lead: @field.power(base.lead, exponent),
    known,
  }
}

fn Builder.inverse(edit self, take divisor: Shape) -> Shape {
  Shape { formula, start, lead, known } = take @trimmer.trim_divisor(divisor)
  Shape {
    formula: :inverse(formula),
    start: start.times(-1),
    lead: @field.inverse(lead) else fail UnluckyPrime {},
    known: known.map(order => order.minus(start.times(2))),
  }
}
