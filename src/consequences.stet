// Decides which relations follow from earlier ones, by Buchberger's algorithm up to a degree.
//
// The search already leaves out a product that's a multiple of an earlier lead. But multiples of
// two relations can also cancel each other's leads, and leave a relation that only looks new.
import ./monomials { Monomial }
import ./relations { Image, Relation }
import ./rewriting { Polynomial, Rules }

// Returns, for each relation, whether it follows from those before it. That's always noticed if
// it's a sum of their multiples whose degrees are at most one above its own.
pub fn follows(image: Image) -> List<Bool> {
  claim result.size == image.relations.size

  var ideal = Ideal { rules: Rules(image.field) }
  image.relations.map(relation => ideal.add(relation))
}

// Two rules whose leads share a factor. The first is the older.
data Overlap { first: u32, second: u32 }

type Ideal {
  rules: Rules,
  untried: List<Deque<Overlap>> = [],  // by the degree of the lowest monomial that both rewrite
  listed: List<Size> = [],             // how many rules' overlaps each of those has been given
}

// Returns whether the relation already followed. Rules are only derived until it does, so it's
// just for a new relation that every overlap is tried.
fn Ideal.add(edit self, relation: Relation) -> Bool {
  degree = relation.lead.degree
  var rest = @rules.polynomial(relation)
  loop {
    rest = @rules.rewrite(rest)
    if rest.is_empty() { return true }

    derived = @try_overlaps(degree - 1)
      else @rules.search_near(relation.lead, degree + 1)
      else @try_overlaps(degree + 1)
      else break
    @rules.add(derived)
  }

  @rules.add(rest)
  false
}

// Rewrites overlaps up to this degree in both ways, and returns the first difference.
fn Ideal.try_overlaps(edit self, top: Int) -> Polynomial? {
  for degree in 0..=top {
    @list_overlaps(degree)
    while @untried[degree].pop_front() is some(overlap) {
      multiple = @rules.leads[overlap.first].lcm(@rules.leads[overlap.second])
      if @is_chained(overlap, multiple) { continue }

      difference = @rules.difference(multiple, overlap.first, overlap.second)
      if not difference.is_empty() { return difference }
    }
  }

  none
}

fn Ideal.list_overlaps(edit self, degree: Size) {
  if degree == @listed.size {
    @untried.push(Deque())
    @listed.push(0)
  }

  leads = @rules.leads
  for second in replace(edit @listed[degree], leads.size)..leads.size {
    if leads[second].degree > degree { continue }

    for first in 0..second {
      if @rules.overlap_at(first, second, degree) {
        @untried[degree].push_back(Overlap { first: u32(first), second: u32(second) })
      }
    }
  }
}

// Buchberger's second criterion: an overlap gives nothing new if a third rule fits its monomial.
// That rule's overlaps with the two have to be lower or older, so that no three excuse each other.
fn Ideal.is_chained(self, overlap: Overlap, multiple: Monomial) -> Bool {
  leads = @rules.leads
  Overlap { first, second } = overlap
  @rules.fitting(multiple).any(third => {
    third != first
      and third != second
      and (third < second or leads[first].lcm_degree(leads[third]) < multiple.degree)
      and (third < first or leads[second].lcm_degree(leads[third]) < multiple.degree)
  })
}
