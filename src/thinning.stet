// Rewrites series that go up in powers of q^k with q in place of q^k, so that the zeros between
// their terms are never held. It goes by how they're written, so no prime has a part in it.
import big { Integer, Nat }
import ./classical { Progression }
import ./formulas { Formula, capped }
import ./fractions { Fraction }
import ./layouts { Layout, Searched }

// The series q^offset times the formula at q^step. A constant's step is 0.
data Thinned { formula: Formula, step: Size, offset: Size = 0 }

type Thinner {
  formulas: List<Formula> = [],
  definitions: Map<Size, Thinned> = Map(),  // each in terms of one of those formulas
}

// Lays out the same series with the longest step that they share. A prime that suits the old
// layout suits the new one.
pub fn thin(take layout: Layout) -> Layout {
  var thinner = Thinner {}
  indexes = Set.of(layout.searched.map(each => each.index))
  for index, size in layout.least_sizes() {
    if size == 0 { continue }

    thinned = thinner.thin(layout.formulas[index])
    if thinned.step == 1 and indexes.has(index) { return layout }

    formula = thinner.shared(thinned.formula)
    thinner.definitions[index] = Thinned { ..thinned, formula }
  }

  all = layout.searched.map(each => thinner.definitions[each.index])
  var step = common_step(all)
  if step == 0 { step = common_power(layout.searched) }
  if step <= 1 { return layout }

  searched = List.filled_by(all.size, at => {
    formula = thinner.spread(all[at], step)
    thinner.formulas.push(formula)
    start = layout.searched[at].start.plus(Fraction.of(all[at].offset))
    Searched { ..layout.searched[at], index: thinner.formulas.size - 1, start }
  })

  Layout(Frozen.of(thinner.formulas), searched, step)
}

fn common_step(all: [Thinned]) -> Size {
  var step: Size = 0
  for each in all { step = step.gcd(each.step) }
  step
}

// Any step would do for powers of q alone, and this one makes them the least that it can.
fn common_power(all: [Searched]) -> Size {
  var power = Nat.zero()
  for each in all { power = power.gcd(each.start.numerator.magnitude) }
  capped(power.to_integer())
}

// A term that's moved as far as the largest Size is out of reach, wherever it really is.
fn times(a: Size, b: Size) -> Size { min(a.saturating_mul(b), Size.largest()) }

fn plus(a: Size, b: Size) -> Size { min(a + b, Size.largest()) }

fn Thinner.thin(edit self, formula: Formula) -> Thinned {
  match formula {
    :number(_) => Thinned { formula, step: 0 }
    :list(_) | :divisor_sum(_, _, _) => Thinned { formula, step: 1 }
    :infinite_product(factors) => {
      step = factors.first.gcd(factors.step)
      closer = Progression { ..factors, first: factors.first / step, step: factors.step / step }
      Thinned { formula: :infinite_product(closer), step }
    }
    :earlier(index, sign, outer_step) => {
      var Thinned { formula: base, step, offset } = copy @definitions[index]
      if sign is :minus {
        if step % 2 == 1 and base is :earlier(at, _, _) { base = :earlier(at, :minus, 1) }
        if offset % 2 == 1 { base = :negated(base) }
      }

      Thinned { formula: base, step: times(step, outer_step), offset: times(offset, outer_step) }
    }
    :sum(parts) => {
      thinned = parts.map(part => @thin(part))
      @sum(thinned)
    }
    :product(factors) => {
      thinned = factors.map(factor => @thin(factor))
      var offset: Size = 0
      for each in thinned { offset = plus(offset, each.offset) }
      step = common_step(thinned)
      Thinned { formula: :product(thinned.map(each => @spread(each, step))), step, offset }
    }
    :negated(inner) => {
      var thinned = @thin(inner)
      thinned.formula = :negated(thinned.formula)
      thinned
    }
    :inverse(inner) => {
      var thinned = @thin(inner)
      if thinned.offset > 0 { panic("a divisor has a constant term") }
      thinned.formula = :inverse(thinned.formula)
      thinned
    }
    :power(base, exponent) => {
      var thinned = @thin(base)
      thinned.formula = :power(thinned.formula, exponent)
      thinned.offset = times(thinned.offset, exponent)
      thinned
    }
    :derivative(inner, start) => {
      thinned = @thin(inner)
      @derivative(thinned, start)
    }
    :raised(inner, steps) => {
      var thinned = @thin(inner)
      thinned.offset = plus(thinned.offset, steps)
      thinned
    }
    :lowered(inner, steps) => lowered(@thin(inner), steps)
  }
}

fn Thinner.sum(edit self, take parts: List<Thinned>) -> Thinned {
  offset = parts.map(part => part.offset).min() else panic("a sum has parts")
  var step = common_step(parts)
  for part in parts { step = step.gcd(part.offset - offset) }

  var summands = List<Formula>()
  for part in take parts {
    gap = part.offset - offset
    formula = @spread(part, step)
    summands.push(if gap == 0 { formula } else { :raised(formula, gap / step) })
  }

  Thinned { formula: :sum(summands), step, offset }
}

// Coefficient n is multiplied by start + offset + step * n. That's done in two parts, since
// dividing by the step would rule out the primes that divide it.
fn Thinner.derivative(edit self, take inner: Thinned, start: Fraction) -> Thinned {
  (step, offset) = (inner.step, inner.offset)
  Fraction { numerator, denominator } = start.plus(Fraction.of(offset))
  base = @shared(take inner.formula)
  formula: Formula = :sum([
    :product([:number(numerator), :inverse(:number(denominator.to_integer())), base]),
    :product([:number(Integer.from_int(step)), :derivative(base, Fraction.of(0))]),
  ])

  Thinned { formula, step, offset }
}

// The terms that are dropped may end between two of the formula's.
fn lowered(take inner: Thinned, steps: Size) -> Thinned {
  if steps <= inner.offset { return Thinned { ..inner, offset: inner.offset - steps } }

  (missing, step) = (steps - inner.offset, max(inner.step, 1))
  formula: Formula = :lowered(inner.formula, missing.ceil_div(step))
  Thinned { formula, step: inner.step, offset: (-missing).floor_mod(step) }
}

// Writes the formula with a step that divides its own, and leaves out its offset.
fn Thinner.spread(edit self, take thinned: Thinned, step: Size) -> Formula {
  if thinned.step == 0 or thinned.step == step { return thinned.formula }

  ratio = thinned.step / step
  if thinned.formula is :earlier(index, sign, 1) { return :earlier(index, sign, ratio) }
  @formulas.push(thinned.formula)
  :earlier(@formulas.size - 1, :plus, ratio)
}

// Adds the formula, and returns one that refers to it.
fn Thinner.shared(edit self, take formula: Formula) -> Formula {
  @formulas.push(formula)
  :earlier(@formulas.size - 1, :plus, 1)
}
