// Regroups a sum around its common factors, so that a polynomial needs few multiplications.
import ../formulas { Formula }

// A part of a sum, as q^steps times the product of its factors.
data Addend { factors: List<Formula>, steps: Size = 0 }

// Returns parts with the same sum, in which the products that end alike share their last factors.
// The earliest come first, since they need the most coefficients of the powers that they share.
pub fn regroup(parts: [Formula]) -> List<Formula> {
  var groups = List<List<Addend>>(), by_last = Map<Formula, Size>()
  for addend in take parts.map(addend_of).sorted_by(addend => addend.steps) {
    at = match addend.factors {
      [_, .., last] => copy by_last.get_or_insert(last, groups.size)
      else => groups.size
    }

    if at == groups.size { groups.push([]) }
    groups[at].push(addend)
  }

  groups.map(group => formula_of(if group.size == 1 { copy group[0] } else { merged(group) }))
}

// The addends end in the same factor, and the first is the earliest.
fn merged(addends: [Addend]) -> Addend {
  Addend { factors, steps } = addends[0]
  var shared = 1
  while addends.all(addend => {
    addend.factors.size > shared + 1
      and from_end(addend.factors, shared) == from_end(factors, shared)
  }) {
    shared += 1
  }

  heads = addends.map(addend => {
    head = addend.factors[..addend.factors.size - shared]
    formula_of(Addend { factors: head, steps: addend.steps - steps })
  })

  Addend { factors: [Formula.sum(heads)] + factors.last_items(shared), steps }
}

fn from_end(factors: [Formula], count: Int) -> read Formula { factors[factors.size - 1 - count] }

fn addend_of(part: Formula) -> Addend {
  match part {
    :raised(inner, steps) => Addend { factors: factors_of(inner), steps }
    else => Addend { factors: factors_of(part) }
  }
}

// A product's sign goes to its first factor, which is usually a number.
fn factors_of(formula: Formula) -> List<Formula> {
  match formula {
    :product(factors) => factors
    :negated(inner) => {
      var factors = factors_of(inner)
      first = factors.remove(0)
      factors.insert(0, :negated(first))
      factors
    }
    else => [formula]
  }
}

fn formula_of(take addend: Addend) -> Formula {
  product: Formula = if addend.factors.size == 1 {
    addend.factors.remove(0)
  } else {
    :product(addend.factors)
  }

  if addend.steps == 0 { product } else { :raised(product, addend.steps) }
}
