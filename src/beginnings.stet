// Finds where each series begins, and writes it as a power of q times an ordinary power series.
//
// The work is done modulo a prime, but the answer doesn't depend on it. A residue that isn't zero
// proves that its coefficient isn't, and one that is zero is only believed after exact arithmetic.
import big { Integer, Nat }
import ./definitions { Definition, Expression }
import ./expansion
import ./field { Field, Primes, Residue }
import ./formulas { Formula, capped }
import ./fractions { Fraction }
import ./layouts { Known, Searched }
import ./rationals
import ./series { Series, Sign }
import ./translations { Translation }

// A divisor may cancel for fewer terms than this.
const most_canceled = 1000

// No machine could hold the terms of a deeper pole.
const deepest = 1_000_000_000_000

pub type Problem = zero_divisor | too_deep | mixed_exponents | fractional_sign

// The named definition is bad input.
pub data Invalid { name: Text, problem: Problem }

pub fn Invalid.message(self) -> Text {
  what = match @problem {
    :zero_divisor => {
      "divides by a series that's zero as far as it's known, "
        + "or that cancels for {most_canceled} terms"
    }
    :too_deep => "has a pole that's too deep"
    :mixed_exponents => "adds series whose exponents don't differ by whole numbers"
    :fractional_sign => "puts -q into a series whose exponents aren't whole numbers"
  }

  "{@name} {what}"
}

// The prime divides a denominator, or a coefficient that isn't zero.
type UnluckyPrime {}

// The series q^start times the formula. Its start is exact if the lead isn't zero, and otherwise it
// may begin later. But a negative start is exact, unless the series is zero as far as it's known.
data Shape {
  formula: Formula,
  start: Fraction,
  lead: Residue,            // the formula's constant term
  known: Fraction? = none,  // if it's made from lists, it's known to O(q^known)

  // False if a pole has been followed through more canceled terms than a divisor may have.
  may_divide: Bool = true,
}

type Builder {
  field: Field,
  formulas: List<Formula> = [],
  shapes: List<Shape> = [],  // of the definitions so far, each in terms of its formula there
  zero_counts: Map<Size, Int> = Map(),  // what `leading_zeros` found for those formulas
  long_canceled: Set<Formula> = Set(),  // poles that were shown to cancel for `most_canceled` terms
  dropped_bases: Map<Size, List<Formula>> = Map(),
}

// The seed chooses the primes, which can only change how long this takes.
pub fn translate(definitions: [Definition], seed: u64) -> Translation {
  var primes = Primes(seed)
  loop {
    return translate_modulo(primes.draw(), definitions) catch UnluckyPrime(_) { continue }
  }
}

fn translate_modulo(field: Field, definitions: [Definition]) -> Translation {
  var builder = Builder { field }, searched = List<Searched>()
  for index, definition in definitions {
    var shape = builder.shape_of(definition.expression) catch Problem(problem) {
      fail Invalid { name: definition.name, problem }
    }

    if definition.is_searched {
      if shape.start.is_below(Fraction.of(-deepest)) {
        fail Invalid { name: definition.name, problem: :too_deep }
      }

      known = shape.known.map(order => Known { name: definition.name, order })
      searched.push(Searched { index, start: shape.start, known })
    }

    builder.formulas.push(replace(edit shape.formula, :earlier(index, :plus, 1)))
    builder.shapes.push(shape)
  }

  dropped_bases = take builder.dropped_bases
  Translation { formulas: Frozen.of(builder.formulas), searched, dropped_bases }
}

// None stands for a series that never ends.
fn least(a: Fraction?, b: Fraction?) -> Fraction? {
  if a is none or (a is some(x) and b is some(y) and y.is_below(x)) { b } else { a }
}

fn Builder.residue(self, number: Fraction) -> Residue {
  number.residue(@field) else fail UnluckyPrime {}
}

fn from_zero(take formula: Formula, lead: Residue) -> Shape {
  Shape { formula, start: Fraction.of(0), lead }
}

fn one() -> Shape { from_zero(:number(Integer.from_int(1)), 1) }

fn Builder.shape_of(edit self, expression: Expression) -> Shape {
  match expression {
    :number(n) => from_zero(:number(n), @residue(Fraction.whole(n)))
    :q => Shape { ..one(), start: Fraction.of(1) }
    :root_of_q(root) => {
      Shape { ..one(), start: Fraction.reduced(Integer.from_int(1), Nat.from_u64(u64(root))) }
    }
    :earlier(index, sign, step) => @substituted(index, sign, step)
    :list(entries) => {
      shape = from_zero(:list(Frozen.of(entries)), @residue(entries[0]))
      Shape { ..shape, known: Fraction.of(entries.size) }
    }
    :divisor_sum(power, a, b) => from_zero(:divisor_sum(power, a, b), 0)
    :infinite_product(factors) => from_zero(:infinite_product(factors), 1)
    :sum(terms) => {
      parts = terms.map(term => @shape_of(term))
      @sum(parts)
    }
    :product(factors) => {
      var total = @shape_of(factors[0])
      for factor in factors[1..] {
        next = @shape_of(factor)
        total = @product(total, next)
      }

      total
    }
    :negated(inner) => {
      shape = @shape_of(inner)
      @negated(shape)
    }
    :inverse(inner) => {
      shape = @shape_of(inner)
      @inverse(shape)
    }
    :power(base, exponent) => {
      shape = @shape_of(base)
      @power(shape, exponent)
    }
    :derivative(inner) => {
      var shape = @shape_of(inner)
      shape.formula = :derivative(shape.formula, shape.start)
      shape.lead = @field.multiply(shape.lead, @residue(shape.start))
      shape
    }
  }
}

fn Builder.substituted(self, index: Size, sign: Sign, step: Size) -> Shape {
  base = @shapes[index]
  if sign is :minus and not base.start.is_whole() { fail Problem.fractional_sign }

  shape = Shape {
    formula: :earlier(index, sign, step),
    start: base.start.times(step),
    lead: base.lead,
    known: base.known.map(order => order.times(step)),
    may_divide: base.may_divide,
  }

  if sign is :minus and base.start.numerator.magnitude.is_odd() { @negated(shape) } else { shape }
}

fn Builder.negated(self, take shape: Shape) -> Shape {
  shape.formula = :negated(shape.formula)
  shape.lead = @field.negate(shape.lead)
  shape
}

fn Builder.sum(edit self, take parts: List<Shape>) -> Shape {
  var start = copy parts[0].start
  for part in parts {
    if part.start.is_below(start) { start = part.start }
  }

  var terms = List<Formula>(), lead: Residue = 0, known: Fraction? = none
  for part in take parts {
    gap = part.start.minus(start)
    if not gap.is_whole() { fail Problem.mixed_exponents }

    steps = capped(gap.numerator)
    if steps == 0 { lead = @field.add(lead, part.lead) }
    known = least(known, part.known)
    terms.push(if steps == 0 { part.formula } else { :raised(part.formula, steps) })
  }

  @with_true_pole(Shape { formula: :sum(terms), start, lead, known })
}

fn Builder.product(edit self, take a: Shape, take b: Shape) -> Shape {
  known = least(a.known_beside(b, 1), b.known_beside(a, 1))
  var factors: List<Formula> = match take a.formula {
    :product(all) => all
    other => [other]
  }

  factors.push(b.formula)
  (start, lead) = (a.start.plus(b.start), @field.multiply(a.lead, b.lead))
  may_divide = a.may_divide and b.may_divide
  @with_true_pole(Shape { formula: :product(factors), start, lead, known, may_divide })
}

// Multiplying never makes a series known further, and each factor with a pole costs it that order.
fn Shape.known_beside(self, factor: Shape, count: Int) -> Fraction? {
  order = try @known
  if factor.start.numerator.negative { order.plus(factor.start.times(count)) } else { order }
}

fn Builder.power(edit self, take base: Shape, exponent: Size) -> Shape {
  if exponent == 0 {
    @dropped_bases.get_or_insert(@formulas.size, []).push(base.formula)
    return Shape { ..one(), known: base.known }
  }

  known = base.known_beside(base, exponent - 1)
  Shape {
    formula: :power(base.formula, exponent),
    start: base.start.times(exponent),
    lead: @field.power(base.lead, exponent),
    known,
    may_divide: base.may_divide,
  }
}

fn Builder.inverse(edit self, take divisor: Shape) -> Shape {
  zeros = if divisor.lead == 0 { @leading_zeros(divisor.formula) } else { 0 }
  if zeros > Size.largest() or not divisor.may_divide { fail Problem.zero_divisor }
  if divisor.known is some(order) and not divisor.start.plus(Fraction.of(zeros)).is_below(order) {
    fail Problem.zero_divisor
  }

  if zeros > deepest { fail Problem.too_deep }
  Shape { formula, start, lead, known, .. } = take @without_zeros(divisor, zeros)
  if lead == 0 and @scan(formula, 1) == 1 { fail Problem.zero_divisor }

  Shape {
    formula: :inverse(formula),
    start: start.times(-1),
    lead: @field.inverse(lead) else fail UnluckyPrime {},
    known: known.map(order => order.minus(start.times(2))),
  }
}

// Drops the terms of a pole that cancel, so that they cost nothing.
fn Builder.with_true_pole(edit self, take shape: Shape) -> Shape {
  if shape.lead != 0 { return shape }

  end = least(Fraction.of(0), shape.known) else panic("0 is an order")
  if not shape.start.is_below(end) { return shape }

  below = capped(shape.start.minus(end).floor().neg())
  if below > deepest and @scan(shape.formula, 1) == 1 { fail Problem.too_deep }
  zeros = @scan(shape.formula, below)
  if zeros >= most_canceled {
    @long_canceled.add(shape.formula)
    if @leading_zeros(shape.formula) < zeros { shape.may_divide = false }
  }

  @without_zeros(shape, zeros)
}

// Moves the start past coefficients that have been shown to be zero.
fn Builder.without_zeros(self, take shape: Shape, count: Size) -> Shape {
  if count == 0 { return shape }

  formula: Formula = :lowered(shape.formula, count)

  // If its lists end here, the lead is beyond what's known, and nothing comes to rest on it.
  lead = @residues(formula, 1).first() else 0
  start = shape.start.plus(Fraction.of(count))
  Shape { formula, start, lead, known: shape.known, may_divide: shape.may_divide }
}

fn Builder.residues(self, formula: Formula, size: Size) -> Series {
  expansion.coefficients(@field, formula, @formulas, size) else fail UnluckyPrime {}
}

// Returns a count of zeros that the formula is sure to begin with. It's all of them, unless a list
// ends there or something cancels for too long.
fn Builder.leading_zeros(edit self, formula: Formula) -> Int {
  match formula {
    :number(_) | :list(_) | :divisor_sum(_, _, _) | :infinite_product(_) | :inverse(_) => {
      formula.written_zeros([])
    }
    :earlier(index, _, step) => @leading_zeros_of(index).saturating_mul(step)
    :sum(parts) => @canceled_zeros(formula, parts)
    :derivative(inner, _) => @canceled_zeros(formula, [inner])
    :product(factors) => {
      var total = 0
      for factor in factors { total = @leading_zeros(factor).saturating_add(total) }
      total
    }
    :negated(inner) => @leading_zeros(inner)
    :power(base, exponent) => @leading_zeros(base).saturating_mul(exponent)
    :raised(inner, steps) => @leading_zeros(inner).saturating_add(steps)
    :lowered(inner, steps) => max(@leading_zeros(inner) - steps, 0)
  }
}

fn Builder.leading_zeros_of(edit self, index: Size) -> Int {
  if @shapes[index].lead != 0 { return 0 }
  if @zero_counts.get(index) is some(count) { return count }

  count = @leading_zeros(copy @formulas[index])
  @zero_counts[index] = count
  count
}

// The terms that cancel are counted from where the earliest part begins.
fn Builder.canceled_zeros(edit self, formula: Formula, parts: [Formula]) -> Int {
  if not @long_canceled.has(formula) {
    early = @scan(formula, most_canceled)
    if early < most_canceled { return early }
  }

  earliest = parts.map(part => @leading_zeros(part)).min() else panic("a sum has parts")
  if earliest == 0 or earliest > deepest { return earliest }

  zeros = @scan(formula, earliest + most_canceled)
  if zeros < earliest + most_canceled { zeros } else { earliest }
}

// Counts the zeros that the formula begins with, as far as the limit or the end of its lists.
fn Builder.scan(self, formula: Formula, limit: Size) -> Size {
  // No prime has the last word on a zero.
  claim if succeeds and result > 0 { rationals.vanishes(formula, @formulas, result) returned true }

  // The sizes double up to the limit exactly, so the last one is most of the work.
  var halvings = u64(limit - 1).bit_width()
  loop {
    size = limit.ceil_div(1 << halvings)
    zeros = series.start_of(@residues(formula, size))
    if zeros > 0 and not rationals.vanishes(formula, @formulas, zeros) { fail UnluckyPrime {} }
    if zeros < size or halvings == 0 { return zeros }
    halvings -= 1
  }
}
