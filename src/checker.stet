// Checks relations by multiplying out their two sides and comparing them, modulo one prime.
//
// It stands apart from finder.stet. It uses no elimination, and takes a relation as it's given,
// however that was found. The two only have in common how series are lined up and multiplied.
part checker/alignment, checker/brackets, checker/sums, proofs/checker

import parallel
import cpu/simd512
import ./specs
import ./field { Field, Residue }
import ./frames { Frame }
import ./monomials { Monomial }
import ./products { Columns }
import ./relations { Relation, Summand }
import ./series { Series }

// The two sides of the relation for this lead first differ from q^term up to q^(term + 1).
pub data Mismatch { lead: Monomial, term: Int }

// The relation holds in all the slots that matter, or else it first fails in this one.
spec fn first_fails_at(
  relation: Relation,
  field: Field,
  frame: Frame,
  searched: [Series],
  terms: Int,
  degree: Int,
  failure: Int?,
) -> Bool {
  if failure is some(n)
      and (not frame.matters(relation.lead, n, terms, degree)
        or relation.holds_at(field, frame, searched, n)) {
    return false
  }

  every n: Int {
    if (frame.term_in(relation.lead, n) < terms or frame.matters(relation.lead, n, terms, degree))
        and n < (failure else n + 1) {
      relation.holds_at(field, frame, searched, n)
    }
  }
}

// Each position below the count is in a group, and no other is.
spec fn are_groups(all: [List<Size>], count: Int) -> Bool {
  (every index in 0..count {
    any group in all { group.has(index) }
  })
    and every group in all {
      every index in group { index < count }
    }
}

// Sorts the relations' positions into groups that share no monomial, such as those of each weight.
pub fn groups(relations: [Relation]) -> List<List<Size>> {
  claim are_groups(result, relations.size)

  var parents = List.filled_by(relations.size, index => index), users = Map<Monomial, Size>()
  for index, relation in relations {
    for summand in relation.summands {
      var other = copy users.get_or_insert(summand.monomial, index)
      while other != index { other = replace(edit parents[other], index) }
    }
  }

  for index in reverse 0..parents.size { parents[index] = parents[parents[index]] }

  var members = Map<Size, List<Size>>()
  for index, root in parents {
    invariant every done in 0..index {
      members.get(parents[done]) is some(group) and group.has(done)
    }

    invariant every _, group in members {
      every done in group { done < index }
    }

    members.get_or_insert(root, []).push(index)
  }

  members.values()
}

// Tests the relations far enough that their multiples up to the degree hold to O(q^terms), and
// returns the earliest mismatch.
pub fn first_mismatch(
  field: Field,
  frame: Frame,
  searched: [Series],
  relations: [Relation],
  terms: Size,
  degree: Size,
) -> Mismatch? {
  spec is_exact = specs.multiplies(field, searched, frame.size(terms, degree))

  // No relation, summand or coefficient escapes, even in a deep pole, and no mismatch is made up.
  claim if is_exact {
    every relation in relations {
      every n: Int {
        term = frame.term_in(relation.lead, n)
        if (term < terms or frame.matters(relation.lead, n, terms, degree))
            and term < (result?.term else term + 1) {
          relation.holds_at(field, frame, searched, n)
        }
      }
    }
  }

  claim if is_exact and result is some(Mismatch { lead, term }) {
    any relation in relations {
      any n: Int {
        relation.lead == lead
          and frame.term_in(lead, n) == term
          and frame.matters(lead, n, terms, degree)
          and not relation.holds_at(field, frame, searched, n)
      }
    }
  }

  size = frame.size(terms, degree)
  aligned = relations.map(relation => Aligned(frame, relation))
  differences = all_differences(field, searched, aligned, groups(relations), size)
  var failures = List<Int?>()
  for index, relation in relations {
    invariant if is_exact {
      every done in 0..index {
        first_fails_at(relations[done], field, frame, searched, terms, degree, failures[done])
      }
    }

    end = frame.end(relation.lead, terms, degree)
    failure = aligned[index].failure(differences[index], size, end)
    proof if is_exact {
      verdict_carries_over(
        field,
        frame,
        searched,
        relation,
        aligned[index],
        size,
        differences[index],
        end,
        failure,
      )
    }

    failures.push(failure)
  }

  mismatch = earliest(frame, relations, failures)
  prove every index in 0..relations.size {
    every n: Int {
      term = frame.term_in(relations[index].lead, n)
      if term < (mismatch?.term else term + 1) { n < (failures[index] else n + 1) }
    }
  } by {
    frames.terms_are_in_order(frame, relations[index].lead, failures[index] else n, n)
  }

  mismatch
}

// Takes the slot in which each relation first fails, and goes by the power of q that it has there.
fn earliest(frame: Frame, relations: [Relation], failures: [Int?]) -> Mismatch? {
  require failures.size == relations.size
  claim every index, failure in failures {
    if failure is some(n) {
      result is some(found) and found.term <= frame.term_in(relations[index].lead, n)
    }
  }

  claim if result is some(Mismatch { lead, term }) {
    any index in 0..failures.size {
      failures[index] is some(n)
        and relations[index].lead == lead
        and frame.term_in(lead, n) == term
    }
  }

  var found: Mismatch? = none
  for index, failure in failures {
    lead = relations[index].lead
    term = frame.term(lead, failure else continue)
    if found is none or (found is some(other) and term < other.term) {
      found = Mismatch { lead, term }
    }
  }

  found
}

fn all_differences(
  field: Field,
  searched: [Series],
  relations: [Aligned],
  all_groups: [List<Size>],
  size: Size,
) -> List<Size?> {
  proved require are_groups(all_groups, relations.size)

  spec is_exact = specs.multiplies(field, searched, size)
  claim result.size == relations.size
  claim if is_exact {
    every index in 0..relations.size {
      is_verdict(field, searched, relations[index], size, result[index])
    }
  }

  var differences: List<Size?> = List.filled(relations.size, none)
  for done, group in all_groups {
    invariant if is_exact {
      every g in 0..done {
        every index in all_groups[g] {
          is_verdict(field, searched, relations[index], size, differences[index])
        }
      }
    }

    for at, difference in first_differences(field, searched, relations, group, size) {
      invariant if is_exact {
        every g in 0..done {
          every index in all_groups[g] {
            is_verdict(field, searched, relations[index], size, differences[index])
          }
        }
      }

      invariant if is_exact {
        every k in 0..at {
          is_verdict(field, searched, relations[group[k]], size, differences[group[k]])
        }
      }

      differences[group[at]] = difference
    }
  }

  differences
}

// Relations in a group share products. One by itself does better to take out common factors.
fn first_differences(
  field: Field,
  searched: [Series],
  relations: [Aligned],
  group: [Size],
  size: Size,
) -> List<Size?> {
  proved require every index in group { index < relations.size }
  claim result.size == group.size
  claim if specs.multiplies(field, searched, size) {
    every at, index in group {
      is_verdict(field, searched, relations[index], size, result[at])
    }
  }

  if group.size == 1 {
    return [bracketed_difference(field, searched, relations[group[0]], size)]
  }

  var wanted = Set<Monomial>()
  for index in group {
    wanted.add(relations[index].lead)
    for summand in relations[index].summands { wanted.add(summand.monomial) }
  }

  columns = products.multiply_out(field, searched, wanted.keys().sorted(), size)
  parallel.map(group, index => whole_difference(field, relations[index], columns, size))
}

fn whole_difference(field: Field, relation: Aligned, columns: Columns, size: Size) -> Size? {
  claim every searched: List<Series> {
    if specs.are_products(field, searched, size, columns) {
      is_verdict(field, searched, relation, size, result)
    }
  }

  right = parts_of(relation.summands, columns)
  prove every searched: List<Series> {
    if specs.are_products(field, searched, size, columns) {
      add_up_to(field, searched, size, right, relation.summands)
    }
  } by {
    parts_add_up(field, searched, size, columns, relation.summands, right)
  }

  first_difference(field, relation.left(columns), right)
}

fn parts_of(summands: [Placed], columns: Columns) -> List<Part> {
  claim are_parts(summands, columns, result)

  summands.map(summand => Part {
    coefficient: summand.coefficient,
    values: columns[summand.monomial],
    shift: summand.shift,
  })
}
