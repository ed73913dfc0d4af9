// Lines up a relation's products, so that it can be checked as one among power series.
part of checker

// A summand whose product is moved this many places later.
data Placed { monomial: Monomial, coefficient: Residue, shift: Size }

// A relation whose place 0 is the slot `first`, where the earliest of its products is held from.
data Aligned { first: Int, lead: Monomial, lead_shift: Size, summands: List<Placed> }

// The coefficient at place n in the sum of the summands.
spec fn value_at(searched: [Series], summands: [Placed], n: Int) -> Int {
  summands.sum(
    summand => Int(summand.coefficient)
      * specs.coefficient(searched, summand.monomial.factors, n - summand.shift)
  )
}

spec fn Aligned.holds_at(self, field: Field, searched: [Series], n: Int) -> Bool {
  value_at(searched, @summands, n) % field.prime
    == specs.coefficient(searched, @lead.factors, n - @lead_shift) % field.prime
}

// The relation holds below place `size`, or else it first fails at the difference.
spec fn is_verdict(
  field: Field,
  searched: [Series],
  relation: Aligned,
  size: Int,
  difference: Size?,
) -> Bool {
  if difference is some(n) and (n >= size or relation.holds_at(field, searched, n)) { return false }
  every n in 0..(difference else size) { relation.holds_at(field, searched, n) }
}

spec fn Aligned.is_of(self, frame: Frame, relation: Relation) -> Bool {
  @lead == relation.lead
    and @first + @lead_shift == frame.first_slot(@lead)
    and @summands.size == relation.summands.size
    and every i, summand in relation.summands {
      @summands[i].monomial == summand.monomial
        and @summands[i].coefficient == summand.coefficient
        and @first + @summands[i].shift == frame.first_slot(summand.monomial)
    }
}

fn Aligned.new(frame: Frame, relation: Relation) -> Aligned {
  claim result.is_of(frame, relation)

  lead = frame.place(relation.lead)
  places = relation.summands.map(summand => frame.place(summand.monomial))
  if not places.all(place => place.phase == lead.phase) {
    panic("a relation's exponents differ by whole numbers")
  }

  first = min(lead.slot, places.map(place => place.slot).min() else lead.slot)
  summands = List.filled_by(places.size, at => {
    Summand { monomial, coefficient } = relation.summands[at]
    Placed { monomial, coefficient, shift: places[at].slot - first }
  })

  Aligned { first, lead: relation.lead, lead_shift: lead.slot - first, summands }
}

// Returns the slot that a difference among `size` places is in, if that's below the end.
fn Aligned.failure(self, difference: Size?, size: Size, end: Int) -> Int? {
  require end <= @first + size

  slot = @first + try difference
  if slot < end { slot } else { none }
}

fn Aligned.left(self, columns: Columns) -> Series {
  column = columns[@lead]
  series.with_zeros_before(copy column[..max(column.size - @lead_shift, 0)], column.size)
}
