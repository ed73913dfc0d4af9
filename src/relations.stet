// Finds and tests relations among products of series, modulo one prime.
part brackets, sums, proofs/relations

import parallel
import cpu/simd512
import ./elimination { Reduced }
import ./exact
import ./field { Field, Residue }
import ./monomials { Monomial }
import ./panels { Column }
import ./products { Columns, Products, Recipes }
import ./series { Series }

pub data Term { monomial: Monomial, coefficient: Residue }

// The lead equals the sum of the terms, whose monomials come before it and are in order.
pub data Relation { lead: Monomial, terms: List<Term> }

// Relations as they are modulo one prime.
pub data Image { field: Field, relations: List<Relation> }

// The two sides of the relation for this lead first differ at this power of q.
pub data Mismatch { lead: Monomial, exponent: Size }

// The coefficient of q^n in the sum of the terms.
spec fn value_at(searched: [Series], terms: [Term], n: Int) -> Int {
  terms.sum(term => Int(term.coefficient) * exact.coefficient(searched, term.monomial.factors, n))
}

pub spec fn Relation.holds_at(self, field: Field, searched: [Series], n: Int) -> Bool {
  value_at(searched, @terms, n) % field.prime
    == exact.coefficient(searched, @lead.factors, n) % field.prime
}

// The relation holds below q^size, or else it first fails at the difference.
spec fn is_verdict(
  field: Field,
  searched: [Series],
  relation: Relation,
  size: Int,
  difference: Size?,
) -> Bool {
  if difference is some(n) and (n >= size or relation.holds_at(field, searched, n)) { return false }
  every n in 0..(difference else size) { relation.holds_at(field, searched, n) }
}

// Returns a relation for each product that depends on earlier ones in its first `size`
// coefficients, unless it's a multiple of another such product. The checksum shows if one is
// missed.
pub fn find(
  field: Field,
  searched: [Series],
  products: [Monomial],
  size: Size,
  has_checksum: Bool = true,
) -> List<Relation> {
  // The later coefficients can't be used, since they aren't passed on.
  claim before reduce_products(_, known, _, _, _, _) {
    every each in known { each.size == size }
  }

  var recipes = Recipes()
  numbers = products.map(product => recipes.add(product))
  reduced = reduce_products(
    field,
    searched.map(each => copy each[..size]),
    recipes,
    numbers,
    size,
    has_checksum,
  )

  var relations = List<Relation>(), leads = List<Monomial>()
  for dependent in reduced.dependents {
    product = products[dependent.index]
    if product.is_above_any(leads) { continue }

    var terms = List<Term>()
    for row, coefficient in dependent.multiples {
      if coefficient == 0 { continue }
      terms.push(Term { monomial: products[reduced.pivots[row]], coefficient })
    }

    leads.push(product)
    relations.push(Relation { lead: product, terms })
  }

  relations
}

// Reduces the matrix whose columns are the first `size` coefficients of these steps.
pub fn reduce_products(
  field: Field,
  searched: [Series],
  recipes: Recipes,
  numbers: [Size],
  size: Size,
  has_checksum: Bool,
) -> Reduced {
  all_starts = recipes.starts(searched, size)
  starts = numbers.map(number => all_starts[number])
  if elimination.of_staircase(size, starts) is some(reduced) { return reduced }

  source = Products(field, recipes, searched, size)
  elimination.reduce(field, size, starts, has_checksum, indexes => {
    var columns = List<Column>()
    for batch in indexes.chunks(128) {
      for at, body in source.build(searched, batch.map(index => numbers[index])) {
        columns.push(Column.ending_with(batch[at], body, size))
      }
    }

    columns
  })
}

// Sorts the relations' positions into groups that share no monomial, such as those of each weight.
pub fn groups(relations: [Relation]) -> List<List<Size>> {
  claim every index in 0..relations.size {
    any group in result { group.has(index) }
  }

  claim every group in result {
    every index in group { index < relations.size }
  }

  var parents = List.filled_by(relations.size, index => index), users = Map<Monomial, Size>()
  for index, relation in relations {
    for term in relation.terms {
      var other = copy users.get_or_insert(term.monomial, index)
      while other != index { other = replace(edit parents[other], index) }
    }
  }

  for index in reverse 0..parents.size { parents[index] = parents[parents[index]] }

  var members = Map<Size, List<Size>>()
  for index, root in parents {
    invariant every done in 0..index {
      members.get(parents[done]) is some(group) and group.has(done)
    }

    invariant every _, group in members {
      every done in group { done < index }
    }

    members.get_or_insert(root, []).push(index)
  }

  members.values()
}

// Tests the relations on their first `size` coefficients, and returns the earliest mismatch.
pub fn first_mismatch(
  field: Field,
  searched: [Series],
  relations: [Relation],
  size: Size,
) -> Mismatch? {
  // No relation, term or coefficient escapes, and no mismatch is made up.
  claim if exact.multiplies(field, searched, size) {
    every relation in relations {
      every n in 0..(result?.exponent else size) { relation.holds_at(field, searched, n) }
    }
  }

  claim if exact.multiplies(field, searched, size) and result is some(Mismatch { lead, exponent }) {
    exponent < size and any relation in relations {
      relation.lead == lead and not relation.holds_at(field, searched, exponent)
    }
  }

  spec is_exact = exact.multiplies(field, searched, size)
  var differences: List<Size?> = List.filled(relations.size, none)
  all_groups = groups(relations)
  for done, group in all_groups {
    invariant if is_exact {
      every g in 0..done {
        every index in all_groups[g] {
          is_verdict(field, searched, relations[index], size, differences[index])
        }
      }
    }

    for at, difference in first_differences(field, searched, relations, group, size) {
      invariant if is_exact {
        every g in 0..done {
          every index in all_groups[g] {
            is_verdict(field, searched, relations[index], size, differences[index])
          }
        }
      }

      invariant if is_exact {
        every k in 0..at {
          is_verdict(field, searched, relations[group[k]], size, differences[group[k]])
        }
      }

      differences[group[at]] = difference
    }
  }

  prove if is_exact {
    every index in 0..relations.size {
      is_verdict(field, searched, relations[index], size, differences[index])
    }
  }

  index = try differences.find_min_by(difference => difference else size)
  Mismatch { lead: relations[index].lead, exponent: try differences[index] }
}

// Relations in a group share products. One by itself does better to take out common factors.
fn first_differences(
  field: Field,
  searched: [Series],
  relations: [Relation],
  group: [Size],
  size: Size,
) -> List<Size?> {
  proved require every index in group { index < relations.size }
  claim result.size == group.size
  claim if exact.multiplies(field, searched, size) {
    every at, index in group {
      is_verdict(field, searched, relations[index], size, result[at])
    }
  }

  if group.size == 1 {
    return [factored_difference(field, searched, relations[group[0]], size)]
  }

  var wanted = Set<Monomial>()
  for index in group { relations[index].list_monomials(edit wanted) }
  columns = products.multiply_out(field, searched, wanted.keys().sorted(), size)
  parallel.map(group, index => whole_difference(field, relations[index], columns, size))
}

fn whole_difference(field: Field, relation: Relation, columns: Columns, size: Size) -> Size? {
  claim every searched: List<Series> {
    if exact.are_products(field, searched, size, columns) {
      is_verdict(field, searched, relation, size, result)
    }
  }

  right = parts_of(relation.terms, columns)
  prove every searched: List<Series> {
    if exact.are_products(field, searched, size, columns) {
      add_up_to(field, searched, size, right, relation.terms)
    }
  } by {
    parts_add_up(field, searched, size, columns, relation.terms, right)
  }

  first_difference(field, columns[relation.lead], right)
}

fn parts_of(terms: [Term], columns: Columns) -> List<Part> {
  claim are_parts(terms, columns, result)

  terms.map(term => Part { coefficient: term.coefficient, values: columns[term.monomial] })
}

// Returns every monomial that appears in the relations, in order.
pub fn support(relations: [Relation]) -> List<Monomial> {
  var all = Set<Monomial>()
  for relation in relations { relation.list_monomials(edit all) }
  all.keys().sorted()
}

fn Relation.list_monomials(self, edit all: Set<Monomial>) {
  all.add(@lead)
  for term in @terms { all.add(term.monomial) }
}
