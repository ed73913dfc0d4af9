// Finds and tests relations among products of series, modulo one prime.
import ./elimination
import ./field { Field, Residue }
import ./monomials { Monomial }
import ./panels { Column }
import ./series { Series }

pub data Term { monomial: Monomial, coefficient: Residue }

// The lead equals the sum of the terms, whose monomials come before it and are in order.
pub data Relation { lead: Monomial, terms: List<Term> }

// The two sides of the relation for this lead first differ at this power of q.
pub data Mismatch { lead: Monomial, exponent: Size }

// Returns a relation for each product that depends on earlier ones in its first `size`
// coefficients, unless it's a multiple of another such product.
pub fn find(field: Field, searched: [Series], products: [Monomial], size: Size) -> List<Relation> {
  columns = monomials.multiply_out(field, searched, products, size)
  starts = columns.map(column => series.start_of(column))
  reduced = elimination.reduce(field, size, starts, indexes => {
    indexes.map(index => Column.ending_with(index, columns[index][starts[index]..], size))
  })

  var relations = List<Relation>(), leads = List<Monomial>()
  for dependent in reduced.dependents {
    product = products[dependent.index]
    if product.is_above_any(leads) { continue }

    var terms = List<Term>()
    for row, coefficient in dependent.multiples {
      if coefficient == 0 { continue }
      terms.push(Term { monomial: products[reduced.pivots[row]], coefficient })
    }

    leads.push(product)
    relations.push(Relation { lead: product, terms })
  }

  relations
}

// Returns every monomial that appears in the relations, in order.
pub fn support(relations: [Relation]) -> List<Monomial> {
  var all = Set<Monomial>()
  for relation in relations {
    all.add(relation.lead)
    for term in relation.terms { all.add(term.monomial) }
  }

  all.keys().sorted()
}

// Tests the relations on their first `size` coefficients, and returns the earliest mismatch.
pub fn first_mismatch(
  field: Field,
  searched: [Series],
  relations: [Relation],
  size: Size,
) -> Mismatch? {
  products = support(relations)
  columns = monomials.multiply_out(field, searched, products, size)
  column_of = Map.of_pairs(List.filled_by(products.size, index => (products[index], index)))
  mismatches = relations.filter_map(relation => {
    lead = columns[column_of.get(relation.lead) else panic("a lead is in the support")]
    parts = relation.terms.map(term => Part {
      coefficient: term.coefficient,
      values: columns[column_of.get(term.monomial) else panic("a term is in the support")],
    })

    Mismatch { lead: relation.lead, exponent: try first_difference(field, lead, parts) }
  })

  mismatches.min_by(mismatch => mismatch.exponent)
}

data Part { coefficient: Residue, values: [Residue] }

spec fn agrees_at(prime: Int, left: [Residue], right: [Part], n: Int) -> Bool {
  right.sum(part => Int(part.coefficient) * (part.values.get(n) else 0)) % prime == left[n]
}

// Adds up the right side in whole numbers, apart from the elimination whose answer it's checking.
fn first_difference(field: Field, left: [Residue], right: [Part]) -> Size? {
  require right.all(part => part.values.size == left.size)
  claim if result is none {
    every n in 0..left.size { agrees_at(field.prime, left, right, n) }
  }

  claim if result is some(n) { n < left.size and not agrees_at(field.prime, left, right, n) }

  for n in 0..left.size {
    var total = i128(0)
    for part in right { total += i128(Int(part.coefficient) * Int(part.values[n])) }
    if total % i128(field.prime) != i128(left[n]) { return n }
  }

  none
}
