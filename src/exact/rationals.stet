// Works out a formula's first coefficients exactly, since no prime can show that one is zero.
//
// It's slow, and is only used where the first terms of a divisor or a pole seem to cancel.
import big { Integer, Nat }
import ../classical { Progression }
import ./regrouping
import ../formulas { Formula }
import ../fractions { Fraction, exact_quotient }
import ./polynomials { zeros }

// The coefficients that are known, from q^0 up, over a common denominator.
data ExactSeries { numerators: List<Integer>, denominator: Nat }

// Returns whether the formula is known to have no term below q^size.
pub fn vanishes(formula: Formula, earlier: [Formula], size: Size) -> Bool {
  found = expand(formula, earlier, size).numerators
  found.size == size and found.all(numerator => numerator.is_zero())
}

// Returns at most `size` coefficients.
fn expand(formula: Formula, earlier: [Formula], size: Size) -> ExactSeries {
  var values = Values {}
  for index, needed in formula.needs(earlier, size) {
    value = if needed == 0 { whole([]) } else { values.evaluate(earlier[index], needed) }
    values.earlier.push(value)
  }

  values.evaluate(formula, size)
}

// What's been worked out so far. A polynomial has the same powers of its series in many parts.
type Values {
  earlier: List<ExactSeries> = [],
  powers: Map<(Formula, Size), ExactSeries> = Map(),  // by base and exponent
}

fn Values.evaluate(edit self, formula: Formula, size: Size) -> ExactSeries {
  match formula {
    :number(n) => constant(n, size)
    :earlier(index, sign, step) => @earlier[index].substituted(sign.value, step, size)
    :list(entries) => of_fractions(entries.first_items(size))
    :divisor_sum(power, a, b) => divisor_sum(power, of_fractions(a), of_fractions(b), size)
    :infinite_product(factors) => infinite_product(factors, size)
    :sum(parts) => @combine(regrouping.regroup(parts), size, (total, value) => total.plus(value))
    :product(factors) => @combine(factors, size, (total, value) => total.times(value))
    :negated(inner) => @evaluate(inner, size).negated()
    :inverse(inner) => @evaluate(inner, size).inverse()
    :power(base, exponent) if is_named(base) => @power(base, exponent, size)
    :power(base, exponent) => @evaluate(base, size).power(exponent)
    :derivative(inner, start) => @evaluate(inner, size).derivative(start)
    :raised(inner, steps) => {
      if steps >= size { return whole(zeros(size)) }
      value = @evaluate(inner, size - steps)
      ExactSeries { ..value, numerators: zeros(steps) + value.numerators }
    }
    :lowered(inner, steps) => {
      value = @evaluate(inner, size + steps)
      reduced(copy value.numerators[steps..], value.denominator)
    }
  }
}

fn Values.combine(
  edit self,
  parts: [Formula],
  size: Size,
  join: fn(ExactSeries, ExactSeries) -> ExactSeries,
) -> ExactSeries {
  var total = @evaluate(parts[0], size)
  for part in parts[1..] {
    value = @evaluate(part, size)
    total = join(total, value)
  }

  total
}

fn is_named(base: Formula) -> Bool { base is :earlier(_, _, _) | :inverse(:earlier(_, _, _)) }

// Keeps each power that it passes through, so a run of them takes one multiplication each.
fn Values.power(edit self, base: Formula, exponent: Size, size: Size) -> ExactSeries {
  require exponent > 0

  key = (copy base, exponent)
  if @powers.get(key) is some(kept) and kept.size() >= size {
    return reduced(copy kept.numerators[..size], kept.denominator)
  }

  value = if exponent == 1 {
    @evaluate(base, size)
  } else if exponent % 2 == 0 {
    @power(base, exponent / 2, size).power(2)
  } else {
    most = @power(base, exponent - 1, size)
    most.times(@power(base, 1, size))
  }

  @powers[key] = value
  value
}

fn whole(take numerators: List<Integer>) -> ExactSeries {
  ExactSeries { numerators, denominator: Nat.from_u64(1) }
}

fn constant(n: Integer, size: Size) -> ExactSeries {
  whole(List.filled_by(size, at => if at == 0 { copy n } else { Integer.from_int(0) }))
}

fn of_fractions(all: [Fraction]) -> ExactSeries {
  denominator = fractions.common_denominator(all)
  ExactSeries { numerators: all.map(each => each.numerator_over(denominator)), denominator }
}

// Without canceling, the numbers in an inverse of an inverse would be far too long.
fn reduced(take numerators: List<Integer>, denominator: Nat) -> ExactSeries {
  var common = copy denominator
  for numerator in reverse numerators {
    if common.bit_length() == 1 { return ExactSeries { numerators, denominator } }
    common = numerator.magnitude.gcd(common)
  }

  for edit numerator in numerators { numerator = exact_quotient(numerator, common) }
  ExactSeries {
    numerators,
    denominator: exact_quotient(denominator.to_integer(), common).magnitude,
  }
}

fn ExactSeries.size(self) -> Size { @numerators.size }

fn ExactSeries.negated(self) -> ExactSeries {
  ExactSeries { ..self, numerators: @numerators.map(n => n.neg()) }
}

fn ExactSeries.plus(self, other: ExactSeries) -> ExactSeries {
  (mine, theirs) = (@denominator.to_integer(), other.denominator.to_integer())
  sums = List.filled_by(min(@size(), other.size()), n => {
    @numerators[n].mul(theirs).add(other.numerators[n].mul(mine))
  })

  reduced(sums, @denominator.mul(other.denominator))
}

fn ExactSeries.times(self, other: ExactSeries) -> ExactSeries {
  reduced(polynomials.multiply(@numerators, other.numerators), @denominator.mul(other.denominator))
}

fn ExactSeries.power(self, exponent: Size) -> ExactSeries {
  if exponent == 0 { return constant(Integer.from_int(1), @size()) }
  if exponent == 1 { return copy self }

  root = @power(exponent / 2)
  if exponent % 2 == 0 { root.times(root) } else { root.times(root).times(self) }
}

// A round of Newton's method, x(2 - ax), doubles the coefficients that are right.
fn ExactSeries.inverse(self) -> ExactSeries {
  first = @numerators[0]
  var answer =
    reduced([Integer.from_sign_and_magnitude(first.negative, @denominator)], first.magnitude)
  while answer.size() < @size() {
    size = min(2 * answer.size(), @size())
    answer.numerators.grow_to(size, Integer.from_int(0))
    factor = constant(Integer.from_int(2), size).plus(@times(answer).negated())
    answer = factor.times(answer)
  }

  answer
}

fn ExactSeries.derivative(self, start: Fraction) -> ExactSeries {
  step = start.denominator.to_integer()
  scaled = List.filled_by(@size(), n => @numerators[n].mul(step.mul_int(n).add(start.numerator)))
  reduced(scaled, @denominator.mul(start.denominator))
}

fn ExactSeries.substituted(self, sign: Int, step: Size, size: Size) -> ExactSeries {
  var spread = zeros(if @size() >= size.ceil_div(step) { size } else { @size() * step })
  for n in 0..spread.size.ceil_div(step) {
    spread[n * step] = @numerators[n].mul_int(sign.pow(n % 2))
  }

  reduced(spread, @denominator)
}

fn divisor_sum(power: Size, a: ExactSeries, b: ExactSeries, size: Size) -> ExactSeries {
  var sums = zeros(size)
  for divisor in 1..size {
    weighted = Integer.from_int(divisor).pow(power).mul(a.numerators[(divisor - 1) % a.size()])
    for n in divisor..size by divisor {
      sums[n] = weighted.mul(b.numerators[(n / divisor - 1) % b.size()]).add(sums[n])
    }
  }

  reduced(sums, a.denominator.mul(b.denominator))
}

fn infinite_product(factors: Progression, size: Size) -> ExactSeries {
  var total = constant(Integer.from_int(1), size).numerators
  for exponent in factors.first..size by factors.step {
    for n in reverse exponent..size {
      total[n] = total[n - exponent].mul_int(factors.sign.value).add(total[n])
    }
  }

  whole(total)
}
