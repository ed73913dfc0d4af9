// Finds and tests relations among products of series, modulo one prime.
part alignment, brackets, sums, proofs/relations

import big { Integer }
import parallel
import cpu/simd512
import ./elimination { Dependent, Reduced }
import ./exact
import ./field { Field, Residue }
import ./frames { Frame }
import ./monomials { Monomial }
import ./panels { Column }
import ./products { Columns, Products, Recipes }
import ./series { Series }

pub data Term { monomial: Monomial, coefficient: Residue }

// The lead equals the sum of the terms, whose monomials come before it and are in order.
pub data Relation { lead: Monomial, terms: List<Term> }

// Relations as they are modulo one prime.
pub data Image { field: Field, relations: List<Relation> }

// The two sides of the relation for this lead first differ from q^term up to q^(term + 1).
pub data Mismatch { lead: Monomial, term: Int }

pub spec fn Relation.holds_at(
  self,
  field: Field,
  frame: Frame,
  searched: [Series],
  n: Int,
) -> Bool {
  right =
    @terms.sum(term => Int(term.coefficient) * exact.in_slot(frame, searched, term.monomial, n))
  right % field.prime == exact.in_slot(frame, searched, @lead, n) % field.prime
}

// The relation holds in all the slots that matter, or else it first fails in this one.
spec fn Relation.first_fails_at(
  self,
  field: Field,
  frame: Frame,
  searched: [Series],
  terms: Int,
  degree: Int,
  failure: Int?,
) -> Bool {
  if failure is some(n)
      and (not frame.matters(@lead, n, terms, degree) or @holds_at(field, frame, searched, n)) {
    return false
  }

  every n: Int {
    if (frame.term_in(@lead, n) < terms or frame.matters(@lead, n, terms, degree))
        and n < (failure else n + 1) {
      @holds_at(field, frame, searched, n)
    }
  }
}

// Returns a relation for each product that depends on earlier ones to O(q^terms), unless it's a
// multiple of another such product. The checksum shows if one is missed.
pub fn find(
  field: Field,
  frame: Frame,
  searched: [Series],
  products: [Monomial],
  terms: Size,
  has_checksum: Bool = true,
) -> List<Relation> {
  spec height = frame.size(terms, monomials.highest_degree(products))

  // The later coefficients can't be used, since they aren't passed on.
  claim before reduce_products(_, known, _, _, rows, _) {
    rows == height
      and ((rows - 1) * frame.spacing < terms or not frame.is_without_poles())
      and every each in known { each.size == rows }
  }

  claim before elimination.reduce(_, rows, _, _, _) { rows == height }
  claim before elimination.of_staircase(rows, _) { rows == height }

  // A pole's extra rows are at the top, so whatever the frame, the last row is the last slot.
  claim before reduce_products(_, _, _, all, rows, _) {
    every matrix in all { ends_at(terms, frame, products, matrix, rows) }
  }

  // Each phase has a matrix of its own, whose last row is its last slot below q^terms.
  size = frame.size(terms, monomials.highest_degree(products))
  var recipes = Recipes(), by_phase = Map<Integer, Matrix>()
  for index, product in products {
    invariant every _, matrix in by_phase { ends_at(terms, frame, products, matrix, size) }

    place = frame.place(product)
    rows = frame.slot_past(place.phase, terms) - place.slot
    source = Source { index, number: recipes.add(product), shift: size - rows }
    by_phase.get_or_insert(place.phase, []).push(source)
  }

  matrices = by_phase.values()
  known = searched.map(each => copy each[..size])
  forms = reduce_products(field, known, recipes, matrices, size, has_checksum)

  // A matrix and one of its dependent columns.
  var dependents = List<(Size, read Dependent)>()
  for at, reduced in forms {
    for dependent in reduced.dependents { dependents.push((at, dependent)) }
  }

  dependents.sort_by_int(((at, dependent)) => matrices[at][dependent.index].index)

  var relations = List<Relation>(), leads = List<Monomial>()
  for (at, dependent) in dependents {
    (matrix, pivots) = (matrices[at], forms[at].pivots)
    product = products[matrix[dependent.index].index]
    if product.is_above_any(leads) { continue }

    var right = List<Term>()
    for row, coefficient in dependent.multiples {
      if coefficient == 0 { continue }
      right.push(Term { monomial: products[matrix[pivots[row]].index], coefficient })
    }

    leads.push(product)
    relations.push(Relation { lead: product, terms: right })
  }

  relations
}

// A column: its product's position, the step that builds that, and the row that it's held from.
data Source { index: Size, number: Size, shift: Size }

type Matrix = List<Source>

// From its first slot on, each product has rows for just its coefficients below q^terms.
spec fn ends_at(terms: Int, frame: Frame, products: [Monomial], matrix: Matrix, rows: Int) -> Bool {
  every source in matrix {
    products.get(source.index) is some(product)
      and frame.is_first_past(product, frame.first_slot(product) + (rows - source.shift), terms)
  }
}

// Reduces each matrix, which has `size` rows.
fn reduce_products(
  field: Field,
  searched: [Series],
  recipes: Recipes,
  matrices: [Matrix],
  size: Size,
  has_checksum: Bool,
) -> List<Reduced> {
  all_starts = recipes.starts(searched, size)

  // The matrices share their heads and tails, which staircases don't need.
  var shared: Products? = none
  matrices.map(matrix => {
    starts: List<Size> = matrix.map(source => min(source.shift + all_starts[source.number], size))
    if elimination.of_staircase(size, starts) is some(reduced) { return reduced }

    if shared is none { shared = Products(field, recipes, searched, size) }
    builder = shared else panic("it was just set")
    elimination.reduce(field, size, starts, has_checksum, indexes => {
      var columns = List<Column>()
      for batch in indexes.chunks(128) {
        for at, body in builder.build(searched, batch.map(index => matrix[index].number)) {
          columns.push(Column.ending_with(batch[at], body[..size - starts[batch[at]]], size))
        }
      }

      columns
    })
  })
}

// Each position below the count is in a group, and no other is.
spec fn are_groups(all: [List<Size>], count: Int) -> Bool {
  (every index in 0..count {
    any group in all { group.has(index) }
  })
    and every group in all {
      every index in group { index < count }
    }
}

// Sorts the relations' positions into groups that share no monomial, such as those of each weight.
pub fn groups(relations: [Relation]) -> List<List<Size>> {
  claim are_groups(result, relations.size)

  var parents = List.filled_by(relations.size, index => index), users = Map<Monomial, Size>()
  for index, relation in relations {
    for term in relation.terms {
      var other = copy users.get_or_insert(term.monomial, index)
      while other != index { other = replace(edit parents[other], index) }
    }
  }

  for index in reverse 0..parents.size { parents[index] = parents[parents[index]] }

  var members = Map<Size, List<Size>>()
  for index, root in parents {
    invariant every done in 0..index {
      members.get(parents[done]) is some(group) and group.has(done)
    }

    invariant every _, group in members {
      every done in group { done < index }
    }

    members.get_or_insert(root, []).push(index)
  }

  members.values()
}

// Tests the relations far enough that their multiples up to the degree hold to O(q^terms), and
// returns the earliest mismatch.
pub fn first_mismatch(
  field: Field,
  frame: Frame,
  searched: [Series],
  relations: [Relation],
  terms: Size,
  degree: Size,
) -> Mismatch? {
  spec is_exact = exact.multiplies(field, searched, frame.size(terms, degree))

  // No relation, term or coefficient escapes, however deep a pole is, and no mismatch is made up.
  claim if is_exact {
    every relation in relations {
      every n: Int {
        term = frame.term_in(relation.lead, n)
        if (term < terms or frame.matters(relation.lead, n, terms, degree))
            and term < (result?.term else term + 1) {
          relation.holds_at(field, frame, searched, n)
        }
      }
    }
  }

  claim if is_exact and result is some(Mismatch { lead, term }) {
    any relation in relations {
      any n: Int {
        relation.lead == lead
          and frame.term_in(lead, n) == term
          and frame.matters(lead, n, terms, degree)
          and not relation.holds_at(field, frame, searched, n)
      }
    }
  }

  size = frame.size(terms, degree)
  aligned = relations.map(relation => Aligned(frame, relation))
  differences = all_differences(field, searched, aligned, groups(relations), size)
  var failures = List<Int?>()
  for index, relation in relations {
    invariant if is_exact {
      every done in 0..index {
        relations[done].first_fails_at(field, frame, searched, terms, degree, failures[done])
      }
    }

    end = frame.end(relation.lead, terms, degree)
    failure = aligned[index].failure(differences[index], size, end)
    proof if is_exact {
      verdict_carries_over(
        field,
        frame,
        searched,
        relation,
        aligned[index],
        size,
        differences[index],
        end,
        failure,
      )
    }

    failures.push(failure)
  }

  mismatch = earliest(frame, relations, failures)
  prove every index in 0..relations.size {
    every n: Int {
      term = frame.term_in(relations[index].lead, n)
      if term < (mismatch?.term else term + 1) { n < (failures[index] else n + 1) }
    }
  } by {
    frames.terms_are_in_order(frame, relations[index].lead, failures[index] else n, n)
  }

  mismatch
}

// Takes the slot in which each relation first fails, and goes by the power of q that it has there.
fn earliest(frame: Frame, relations: [Relation], failures: [Int?]) -> Mismatch? {
  require failures.size == relations.size
  claim every index, failure in failures {
    if failure is some(n) {
      result is some(found) and found.term <= frame.term_in(relations[index].lead, n)
    }
  }

  claim if result is some(Mismatch { lead, term }) {
    any index in 0..failures.size {
      failures[index] is some(n)
        and relations[index].lead == lead
        and frame.term_in(lead, n) == term
    }
  }

  var found: Mismatch? = none
  for index, failure in failures {
    lead = relations[index].lead
    term = frame.term(lead, failure else continue)
    if found is none or (found is some(other) and term < other.term) {
      found = Mismatch { lead, term }
    }
  }

  found
}

fn all_differences(
  field: Field,
  searched: [Series],
  relations: [Aligned],
  all_groups: [List<Size>],
  size: Size,
) -> List<Size?> {
  proved require are_groups(all_groups, relations.size)

  spec is_exact = exact.multiplies(field, searched, size)
  claim result.size == relations.size
  claim if is_exact {
    every index in 0..relations.size {
      is_verdict(field, searched, relations[index], size, result[index])
    }
  }

  var differences: List<Size?> = List.filled(relations.size, none)
  for done, group in all_groups {
    invariant if is_exact {
      every g in 0..done {
        every index in all_groups[g] {
          is_verdict(field, searched, relations[index], size, differences[index])
        }
      }
    }

    for at, difference in first_differences(field, searched, relations, group, size) {
      invariant if is_exact {
        every g in 0..done {
          every index in all_groups[g] {
            is_verdict(field, searched, relations[index], size, differences[index])
          }
        }
      }

      invariant if is_exact {
        every k in 0..at {
          is_verdict(field, searched, relations[group[k]], size, differences[group[k]])
        }
      }

      differences[group[at]] = difference
    }
  }

  differences
}

// Relations in a group share products. One by itself does better to take out common factors.
fn first_differences(
  field: Field,
  searched: [Series],
  relations: [Aligned],
  group: [Size],
  size: Size,
) -> List<Size?> {
  proved require every index in group { index < relations.size }
  claim result.size == group.size
  claim if exact.multiplies(field, searched, size) {
    every at, index in group {
      is_verdict(field, searched, relations[index], size, result[at])
    }
  }

  if group.size == 1 {
    return [factored_difference(field, searched, relations[group[0]], size)]
  }

  var wanted = Set<Monomial>()
  for index in group {
    wanted.add(relations[index].lead)
    for term in relations[index].terms { wanted.add(term.monomial) }
  }

  columns = products.multiply_out(field, searched, wanted.keys().sorted(), size)
  parallel.map(group, index => whole_difference(field, relations[index], columns, size))
}

fn whole_difference(field: Field, relation: Aligned, columns: Columns, size: Size) -> Size? {
  claim every searched: List<Series> {
    if exact.are_products(field, searched, size, columns) {
      is_verdict(field, searched, relation, size, result)
    }
  }

  right = parts_of(relation.terms, columns)
  prove every searched: List<Series> {
    if exact.are_products(field, searched, size, columns) {
      add_up_to(field, searched, size, right, relation.terms)
    }
  } by {
    parts_add_up(field, searched, size, columns, relation.terms, right)
  }

  first_difference(field, relation.left(columns), right)
}

fn parts_of(terms: [Placed], columns: Columns) -> List<Part> {
  claim are_parts(terms, columns, result)

  terms.map(term => Part {
    coefficient: term.coefficient,
    values: columns[term.monomial],
    shift: term.shift,
  })
}

// Returns every monomial that appears in the relations, in order.
pub fn support(relations: [Relation]) -> List<Monomial> {
  var all = Set<Monomial>()
  for relation in relations {
    all.add(relation.lead)
    for term in relation.terms { all.add(term.monomial) }
  }

  all.keys().sorted()
}
