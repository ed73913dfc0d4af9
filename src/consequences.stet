// Decides which relations follow from earlier ones, by Buchberger's algorithm up to a degree.
//
// The search already leaves out a product that's a multiple of an earlier lead. But multiples of
// two relations can also cancel each other's leads, and leave a relation that only looks new.
import ./equations { Image }
import ./field { Field, Residue }
import ./monomials { Monomial }
import ./relations { Relation, Term }

// Returns, for each relation, whether it follows from those before it. That's always noticed if
// it's a sum of their multiples whose degrees are at most one above its own.
pub fn follows(image: Image) -> List<Bool> {
  var ideal = Ideal { field: image.field }
  image.relations.map(relation => {
    ideal.close_up_to(relation.lead.degree + 1)
    var difference = Polynomial {}
    difference.add_term(image.field, relation.lead, 1)
    difference.add_multiple(image.field, relation.terms, Monomial([]), image.field.of(-1))
    not ideal.add(difference)
  })
}

// A polynomial that's taken apart from its highest term down.
type Polynomial { coefficients: Map<Monomial, Residue> = Map(), order: Heap<Monomial> = Heap() }

fn Polynomial.add_term(edit self, field: Field, monomial: Monomial, coefficient: Residue) {
  if edit @coefficients.get(monomial) is some(sum) {
    sum = field.add(sum, coefficient)
  } else {
    @coefficients[monomial] = coefficient
    @order.push(monomial, (a, b) => a > b)
  }
}

fn Polynomial.add_multiple(edit self, field: Field, terms: [Term], by: Monomial, factor: Residue) {
  for term in terms {
    @add_term(field, term.monomial.times(by), field.multiply(term.coefficient, factor))
  }
}

fn Polynomial.pop_highest(edit self) -> Term? {
  loop {
    monomial = try @order.pop((a, b) => a > b)
    coefficient = @coefficients.swap_remove(monomial) else panic("each monomial is queued once")
    if coefficient != 0 { return Term { monomial, coefficient } }
  }
}

// Two rules whose leads share a factor, and the lowest monomial that both can rewrite.
data Overlap { multiple: Monomial, first: Size, second: Size }

// Each rule rewrites its lead as lower terms. The overlaps are those that haven't been tried yet.
type Ideal { field: Field, rules: List<Relation> = [], overlaps: Heap<Overlap> = Heap() }

fn is_lower(a: Overlap, b: Overlap) -> Bool { a.multiple < b.multiple }

// Rewrites each overlap up to this degree in both ways, and makes a rule of any difference.
fn Ideal.close_up_to(edit self, degree: Int) {
  while @overlaps.peek() is some(next) and next.multiple.degree <= degree {
    overlap = @overlaps.pop(is_lower) else panic("it was just seen")
    var difference = Polynomial {}
    for (index, sign) in [(overlap.first, 1), (overlap.second, -1)] {
      rule = @rules[index]
      difference.add_multiple(
        @field,
        rule.terms,
        overlap.multiple.without(rule.lead),
        @field.of(sign),
      )
    }

    _ = @add(difference)
  }
}

// Makes a rule that the polynomial is zero. Returns false if the rules already rewrite it to zero.
fn Ideal.add(edit self, take polynomial: Polynomial) -> Bool {
  var remainder = @rewrite(polynomial).reversed()
  top = remainder.pop() else return false
  scale = @field.negate(@field.inverse(top.coefficient) else panic("a term isn't zero"))
  for edit term in remainder { term.coefficient = @field.multiply(term.coefficient, scale) }

  for index, rule in @rules {
    extra = rule.lead.without(top.monomial)
    if extra == rule.lead { continue }  // Leads with nothing in common give nothing new.
    overlap = Overlap { multiple: top.monomial.times(extra), first: index, second: @rules.size }
    @overlaps.push(overlap, is_lower)
  }

  @rules.push(Relation { lead: top.monomial, terms: remainder })
  true
}

// Applies the rules until none fits, and returns the terms that are left, from the highest down.
fn Ideal.rewrite(self, take polynomial: Polynomial) -> List<Term> {
  var remainder = List<Term>()
  while polynomial.pop_highest() is some(term) {
    if @rules.first_where(rule => rule.lead.divides(term.monomial)) is some(rule) {
      polynomial.add_multiple(
        @field,
        rule.terms,
        term.monomial.without(rule.lead),
        term.coefficient,
      )
    } else {
      remainder.push(term)
    }
  }

  remainder
}
