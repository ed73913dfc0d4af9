// Regroups a sum around its common factors, so that a polynomial needs few multiplications.
import ../formulas { Formula }

// A part of a sum, as q^steps times the product of its factors.
data Term { factors: List<Formula>, steps: Size = 0 }

// Returns parts with the same sum, in which the products that end alike share their last factors.
// The earliest come first, since they need the most coefficients of the powers that they share.
pub fn regroup(parts: [Formula]) -> List<Formula> {
  var groups = List<List<Term>>(), by_last = Map<Formula, Size>()
  for term in take parts.map(term_of).sorted_by(term => term.steps) {
    at = match term.factors {
      [_, .., last] => copy by_last.get_or_insert(last, groups.size)
      else => groups.size
    }

    if at == groups.size { groups.push([]) }
    groups[at].push(term)
  }

  groups.map(group => formula_of(if group.size == 1 { copy group[0] } else { merged(group) }))
}

// The terms end in the same factor, and the first is the earliest.
fn merged(terms: [Term]) -> Term {
  Term { factors, steps } = terms[0]
  var shared = 1
  while terms.all(term => {
    term.factors.size > shared + 1 and from_end(term.factors, shared) == from_end(factors, shared)
  }) {
    shared += 1
  }

  heads = terms.map(term => {
    head = term.factors[..term.factors.size - shared]
    formula_of(Term { factors: head, steps: term.steps - steps })
  })

  Term { factors: [Formula.sum(heads)] + factors.last_items(shared), steps }
}

fn from_end(factors: [Formula], count: Int) -> read Formula { factors[factors.size - 1 - count] }

fn term_of(part: Formula) -> Term {
  match part {
    :raised(inner, steps) => Term { factors: factors_of(inner), steps }
    else => Term { factors: factors_of(part) }
  }
}

// A product's sign goes to its first factor, which is usually a number.
fn factors_of(formula: Formula) -> List<Formula> {
  match formula {
    :product(factors) => factors
    :negated(inner) => {
      var factors = factors_of(inner)
      first = factors.remove(0)
      factors.insert(0, :negated(first))
      factors
    }
    else => [formula]
  }
}

fn formula_of(take term: Term) -> Formula {
  product: Formula = if term.factors.size == 1 {
    term.factors.remove(0)
  } else {
    :product(term.factors)
  }

  if term.steps == 0 { product } else { :raised(product, term.steps) }
}
