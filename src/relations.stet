// Relations among products of series, modulo one prime. finder.stet finds them, and checker.stet
// checks them.
import ./specs
import ./field { Field, Residue }
import ./frames { Frame }
import ./monomials { Monomial }
import ./series { Series }

pub data Summand { monomial: Monomial, coefficient: Residue }

// The lead equals the sum of the summands, whose monomials come before it and are in order.
pub data Relation { lead: Monomial, summands: List<Summand> }

// Relations as they are modulo one prime.
pub data Image { field: Field, relations: List<Relation> }

pub spec fn Relation.holds_at(
  self,
  field: Field,
  frame: Frame,
  searched: [Series],
  n: Int,
) -> Bool {
  right = @summands.sum(
    summand => Int(summand.coefficient) * specs.in_slot(frame, searched, summand.monomial, n)
  )
  right % field.prime == specs.in_slot(frame, searched, @lead, n) % field.prime
}

// Returns every monomial that appears in the relations, in order.
pub fn support(relations: [Relation]) -> List<Monomial> {
  var all = Set<Monomial>()
  for relation in relations {
    all.add(relation.lead)
    for summand in relation.summands { all.add(summand.monomial) }
  }

  all.keys().sorted()
}
