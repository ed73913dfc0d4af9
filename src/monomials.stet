// Products of the searched series, and the order in which they're tried.

// A product, as the sorted positions of its factors among the searched series.
pub type Monomial { pub readonly degree: Size, pub readonly factors: List<Size> }

// Monomials are ordered by degree and then by their factors, which is the graded reverse
// lexicographic order. Multiplying two by the same monomial keeps their order, and leaving out
// multiples depends on that.
pub Monomial is Ordered, Equal

pub fn Monomial.new(take factors: List<Size>) -> Monomial {
  factors.sort()
  Monomial { degree: factors.size, factors }
}

pub fn Monomial.times(self, other: Monomial) -> Monomial { Monomial(@factors + other.factors) }

// The tail is the power of the last series, and the head is the rest.
pub fn Monomial.head(self) -> Monomial {
  Monomial { degree: @tail_start(), factors: @factors[..@tail_start()] }
}

pub fn Monomial.tail(self) -> Monomial {
  factors = @factors[@tail_start()..]
  Monomial { degree: factors.size, factors }
}

fn Monomial.tail_start(self) -> Size {
  last = @factors.last() else return 0
  @factors.partition_point(factor => factor < last)
}

pub fn Monomial.divides(self, other: Monomial) -> Bool {
  var matched = 0
  for factor in other.factors {
    if matched == @factors.size or @factors[matched] < factor { break }
    if @factors[matched] == factor { matched += 1 }
  }

  matched == @factors.size
}

// Cancels the factors that this has in common with the other.
pub fn Monomial.without(self, other: Monomial) -> Monomial {
  var factors = List<Size>(), at = 0
  for factor in @factors {
    while at < other.degree and other.factors[at] < factor { at += 1 }
    if at < other.degree and other.factors[at] == factor { at += 1 } else { factors.push(factor) }
  }

  Monomial { degree: factors.size, factors }
}

// The lowest monomial that both divide.
pub fn Monomial.lcm(self, other: Monomial) -> Monomial { @times(other.without(self)) }

pub fn Monomial.lcm_degree(self, other: Monomial) -> Int {
  var common = 0, at = 0
  for factor in @factors {
    while at < other.degree and other.factors[at] < factor { at += 1 }
    if at < other.degree and other.factors[at] == factor { (common, at) = (common + 1, at + 1) }
  }

  @degree + other.degree - common
}

// Has a bit for each factor, so a divisor's bits are among its multiple's.
pub fn Monomial.mask(self) -> u64 {
  var mask: u64 = 0
  for factor in @factors { mask |= u64(1) << (factor % 64) }
  mask
}

// Packs as much of the degree and the factors as fits, a byte to each. If two monomials' keys
// differ, they're in the monomials' order.
pub fn Monomial.order_key(self) -> u64 {
  var key: u64 = 0
  for place in 0..min(8, @degree + 1) {
    digit = min(if place == 0 { @degree } else { @factors[place - 1] }, 255)
    key |= u64(digit) << (56 - 8 * place)
    if digit == 255 { break }
  }

  key
}

// Returns whether this is a multiple of one of the others, and of a higher degree than that one.
pub fn Monomial.is_above_any(self, others: [Monomial]) -> Bool {
  others.any(other => other.degree < @degree and other.divides(self))
}

// Shows a product as `E4^2*E6`, and the empty one as 1.
pub fn Monomial.show(self, names: [Text]) -> Text {
  if @degree == 0 { return "1" }

  @factors
    .chunks_by(factor => factor)
    .map(run => if run.size == 1 { copy names[run[0]] } else { "{names[run[0]]}^{run.size}" })
    .join("*")
}

pub fn highest_degree(all: [Monomial]) -> Size { all.map(monomial => monomial.degree).max() else 0 }

// Returns, in order, the monomials that add a last factor to one of these, which have one degree.
pub fn next_degree(level: [Monomial], series_count: Size) -> List<Monomial> {
  var next = List<Monomial>()
  for monomial in level {
    first = monomial.factors.last() else 0
    for factor in first..series_count { next.push(Monomial(monomial.factors + [factor])) }
  }

  next
}
