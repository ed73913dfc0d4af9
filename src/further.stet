// One short list limits a whole search, so this tries each relation as far as its own series go.
import ./checker { Mismatch }
import ./expansion
import ./fractions { Fraction }
import ./layouts { Layout }
import ./monomials { Monomial }
import ./relations { Image, Relation, Summand }

// A fault at this power of q or later is ignored.
const furthest = 1000

// Returns the earliest mismatch below q^1000 that a check of the relation's own series would find,
// if they were searched alone. The relations have to have been checked to O(q^checked).
pub fn first_mismatch(layout: Layout, image: Image, checked: Size, degree: Size) -> Mismatch? {
  if checked >= furthest { return none }

  // Relations with the same order and deepest pole are checked just as far together as alone.
  var alike = Map<(Size, Fraction), List<Relation>>()
  for relation in image.relations {
    own = layout.with_only(series_in([relation]))
    terms = min(own.terms_allowed(degree) else furthest, furthest)
    if terms > checked {
      alike.get_or_insert((terms, own.frame.deepest_pole()), []).push(relation)
    }
  }

  var mismatches = List<Mismatch>()
  for (terms, _), group in alike {
    positions = series_in(group)
    own = layout.with_only(positions)
    searched = expansion.expand(image.field, own, terms, degree)
    renumbered = group.map(relation => among(positions, relation))
    Mismatch { lead, term } = checker.first_mismatch(
      image.field, own.frame, searched, renumbered, terms, degree,
    ) else continue

    // A pole takes the check a little past its order.
    if term >= furthest { continue }
    mismatches.push(Mismatch { lead: Monomial(lead.factors.map(at => positions[at])), term })
  }

  copy mismatches.min_by(mismatch => mismatch.term)
}

// Returns the positions of the searched series that the relations have, in order.
fn series_in(all: [Relation]) -> List<Size> {
  Set.of(relations.support(all).flat_map(monomial => monomial.factors)).keys().sorted()
}

// Numbers the relation's series by their places among these positions.
fn among(positions: [Size], relation: Relation) -> Relation {
  Relation {
    lead: renumber(positions, relation.lead),
    summands: relation.summands.map(summand => Summand {
      ..summand,
      monomial: renumber(positions, summand.monomial),
    }),
  }
}

fn renumber(positions: [Size], monomial: Monomial) -> Monomial {
  Monomial(monomial.factors.map(factor => positions.partition_point(each => each < factor)))
}
