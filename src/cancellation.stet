// Finds where a divisor or a pole really begins, when its first terms cancel.
//
// Nothing could show that a series cancels for ever, so there's a limit for divisors. A sum's terms
// are followed for `most_canceled` from where its earliest part begins, and those of D(f) from
// where f does. If they all cancel, the series is bad input as a divisor, or as a factor of one.
//
// A pole ends at q^0, so its terms are followed all the way, and those that cancel are dropped.
// That doesn't get it past the limit: if more were dropped than a divisor's count would reach, it's
// still bad input to divide by it.
//
// The work is done modulo a prime, but the answer doesn't depend on it. A residue that isn't zero
// proves that its coefficient isn't, and one that is zero is only believed after exact arithmetic.
import ./budget
import ./expansion
import ./field { Field, Residue }
import ./formulas { Formula, capped }
import ./fractions { Fraction }
import ./exact/rationals
import ./series { Series }
import ./shapes { Problem, Shape, UnluckyPrime }

// A divisor may cancel for fewer terms than this.
pub const most_canceled = 1000

// It has a formula for each definition so far, and what it has found out about each.
pub type Trimmer {
  field: Field,
  formulas: List<Formula> = [],
  zero_counts: List<Int?> = [],     // what `leading_zeros` returns, if that's been worked out
  has_long_poles: List<Bool> = [],  // what `has_long_pole` returns
}

pub fn Trimmer.new(field: Field) -> Trimmer { Trimmer { field } }

// Takes the next definition's formula and its constant term.
pub fn Trimmer.define(edit self, take formula: Formula, lead: Residue) {
  is_long = @has_long_pole(formula)
  @has_long_poles.push(is_long)
  @zero_counts.push(if lead == 0 { none } else { 0 })
  @formulas.push(formula)
}

pub fn Trimmer.into_formulas(take self) -> List<Formula> { take @formulas }

// Moves a divisor's start to its first term, or fails with the Problem that makes it bad input.
pub fn Trimmer.trim_divisor(edit self, take divisor: Shape) -> Shape {
  if @has_long_pole(divisor.formula) { fail Problem.zero_divisor }

  zeros = if divisor.lead == 0 { @leading_zeros(divisor.formula) } else { 0 }
  if zeros > Size.largest() { fail Problem.zero_divisor }
  if divisor.known is some(order) and not divisor.start.plus(Fraction.of(zeros)).is_below(order) {
    fail Problem.zero_divisor
  }

  if zeros > budget.most_terms { fail Problem.too_deep }

  // If the next term is zero too, the count gave up at the limit.
  trimmed = @without_zeros(divisor, zeros)
  if trimmed.lead == 0 and @scan(trimmed.formula, 1) == 1 { fail Problem.zero_divisor }
  trimmed
}

// Drops the terms of a pole that cancel, so that they cost nothing.
pub fn Trimmer.trim_pole(self, take shape: Shape) -> Shape {
  if shape.lead != 0 { return shape }

  end = shapes.least(Fraction.of(0), shape.known) else panic("0 is an order")
  if not shape.start.is_below(end) { return shape }

  below = capped(shape.start.minus(end).floor().neg())
  if below > budget.most_terms and @scan(shape.formula, 1) == 1 { fail Problem.too_deep }
  zeros = @scan(shape.formula, below)
  @without_zeros(shape, zeros)
}

// Moves the start past coefficients that have been shown to be zero.
fn Trimmer.without_zeros(self, take shape: Shape, count: Size) -> Shape {
  if count == 0 { return shape }

  formula: Formula = :lowered(shape.formula, count)

  // If its lists end here, the lead is beyond what's known, and nothing comes to rest on it.
  lead = @residues(formula, 1).first() else 0
  Shape { formula, start: shape.start.plus(Fraction.of(count)), lead, known: shape.known }
}

// Returns whether it has a factor from which `trim_pole` dropped more than a divisor could lose.
fn Trimmer.has_long_pole(edit self, formula: Formula) -> Bool {
  match formula {
    :number(_) | :list(_) | :divisor_sum(_, _, _) | :infinite_product(_) => false
    :sum(_) | :inverse(_) => false
    :earlier(index, _, _) => @has_long_poles[index]
    :product(factors) => factors.any(factor => @has_long_pole(factor))
    :negated(inner) | :power(inner, _) | :derivative(inner, _) | :raised(inner, _) => {
      @has_long_pole(inner)
    }
    :lowered(inner, steps) => {
      @has_long_pole(inner) or (steps >= most_canceled and @leading_zeros(inner, steps) < steps)
    }
  }
}

// Counts the zeros that the formula begins with, as a divisor's are counted. That's all of them,
// unless a list ends there or something cancels past the limit. If some have been shown already,
// passing how many saves work.
fn Trimmer.leading_zeros(edit self, formula: Formula, shown: Size = 0) -> Int {
  match formula {
    :number(_) | :list(_) | :divisor_sum(_, _, _) | :infinite_product(_) | :inverse(_) => {
      formula.written_zeros([])
    }
    :earlier(index, _, step) => @leading_zeros_of(index).saturating_mul(step)
    :sum(parts) => @zeros_within_limit(formula, parts, shown)
    :derivative(inner, _) => @zeros_within_limit(formula, [inner], shown)
    :product(factors) => {
      var total = 0
      for factor in factors { total = @leading_zeros(factor).saturating_add(total) }
      total
    }
    :negated(inner) => @leading_zeros(inner)
    :power(base, exponent) => @leading_zeros(base).saturating_mul(exponent)
    :raised(inner, steps) => @leading_zeros(inner).saturating_add(steps)
    :lowered(inner, steps) => max(@leading_zeros(inner, steps) - steps, 0)
  }
}

fn Trimmer.leading_zeros_of(edit self, index: Size) -> Int {
  if @zero_counts[index] is some(count) { return count }

  count = @leading_zeros(copy @formulas[index])
  @zero_counts[index] = count
  count
}

// Counts the zeros of a formula whose parts may cancel. At the limit it gives up, and counts only
// those before its earliest part.
fn Trimmer.zeros_within_limit(edit self, formula: Formula, parts: [Formula], shown: Size) -> Int {
  // A term this early is within the limit, wherever the parts begin.
  if shown < most_canceled {
    early = @scan(formula, most_canceled)
    if early < most_canceled { return early }
  }

  earliest = parts.map(part => @leading_zeros(part)).min() else panic("a sum has parts")
  if earliest == 0 or earliest > budget.most_terms { return earliest }

  zeros = @scan(formula, earliest + most_canceled)
  if zeros < earliest + most_canceled { zeros } else { earliest }
}

// Counts the zeros that the formula begins with, as far as `most` or the end of its lists.
fn Trimmer.scan(self, formula: Formula, most: Size) -> Size {
  // No prime has the last word on a zero.
  claim if succeeds and result > 0 { rationals.vanishes(formula, @formulas, result) returned true }

  // The sizes double up to `most` exactly, so the last one is most of the work.
  var halvings = u64(most - 1).bit_width()
  loop {
    size = most.ceil_div(1 << halvings)
    zeros = series.start_of(@residues(formula, size))
    if zeros > 0 and not rationals.vanishes(formula, @formulas, zeros) { fail UnluckyPrime {} }
    if zeros < size or halvings == 0 { return zeros }
    halvings -= 1
  }
}

fn Trimmer.residues(self, formula: Formula, size: Size) -> Series {
  expansion.coefficients(@field, formula, @formulas, size) else fail UnluckyPrime {}
}
