// Decides which relations follow from earlier ones, by Buchberger's algorithm up to a degree.
//
// The search already leaves out a product that's a multiple of an earlier lead. But multiples of
// two relations can also cancel each other's leads, and leave a relation that only looks new.
import ./equations { Image }
import ./field { Field, Residue }
import ./monomials { Monomial }
import ./relations { Relation, Term }

// Returns, for each relation, whether it follows from those before it. That's always noticed if
// it's a sum of their multiples whose degrees are at most one above its own.
pub fn follows(image: Image) -> List<Bool> {
  var ideal = Ideal { field: image.field }
  image.relations.map(relation => {
    ideal.close_up_to(relation.lead.degree + 1)
    ideal.add_multiple([Term { monomial: relation.lead, coefficient: 1 }], Monomial([]), -1)
    ideal.add_multiple(relation.terms, Monomial([]), 1)
    not ideal.make_rule()
  })
}

// A term whose monomial is known by its number in a Scratch.
data Entry { number: Size, coefficient: Residue }

// The polynomial that's being rewritten. Monomials are numbered as they're met, so that adding to a
// coefficient needs no hashing.
type Scratch {
  numbers: Map<Monomial, Size> = Map(),
  monomials: List<Monomial> = [],
  sums: List<i128> = [],  // by number, and not yet reduced modulo the prime
  is_queued: List<Bool> = [],
  queue: Heap<Size> = Heap(),
}

fn Scratch.entries(edit self, terms: [Term], by: Monomial) -> List<Entry> {
  terms.map(term => Entry {
    number: @number(term.monomial.times(by)),
    coefficient: term.coefficient,
  })
}

fn Scratch.number(edit self, monomial: Monomial) -> Size {
  if @numbers.get(monomial) is some(number) { return number }

  @numbers[monomial] = @monomials.size
  @monomials.push(monomial)
  @sums.push(0)
  @is_queued.push(false)
  @monomials.size - 1
}

fn Scratch.add(edit self, entries: [Entry], factor: Residue) {
  for entry in entries {
    @sums[entry.number] += i128(Int(entry.coefficient) * Int(factor))
    if not @is_queued[entry.number] {
      @is_queued[entry.number] = true
      @queue.push(entry.number, (a, b) => @monomials[a] > @monomials[b])
    }
  }
}

// Removes and returns the highest term that isn't zero.
fn Scratch.pop(edit self, field: Field) -> Entry? {
  loop {
    number = try @queue.pop((a, b) => @monomials[a] > @monomials[b])
    @is_queued[number] = false
    coefficient = u32(replace(edit @sums[number], 0) % i128(field.prime))
    if coefficient != 0 { return Entry { number, coefficient } }
  }
}

// Two rules whose leads share a factor, and the lowest monomial that both can rewrite.
data Overlap { multiple: Monomial, first: Size, second: Size }

fn is_lower(a: Overlap, b: Overlap) -> Bool { a.multiple < b.multiple }

type Ideal {
  field: Field,
  rules: List<Relation> = [],                // each rewrites its lead as lower terms
  overlaps: Heap<Overlap> = Heap(),          // those that haven't been tried yet
  rewrites: Map<Size, List<Entry>> = Map(),  // what a rule made of the monomial with this number
  scratch: Scratch = Scratch {},
}

fn Ideal.add_multiple(edit self, terms: [Term], by: Monomial, factor: Int) {
  entries = @scratch.entries(terms, by)
  @scratch.add(entries, @field.of(factor))
}

// Rewrites each overlap up to this degree in both ways, and makes a rule of any difference.
fn Ideal.close_up_to(edit self, degree: Int) {
  while @overlaps.peek() is some(next) and next.multiple.degree <= degree {
    overlap = @overlaps.pop(is_lower) else panic("it was just seen")
    for (index, sign) in [(overlap.first, 1), (overlap.second, -1)] {
      rule = copy @rules[index]
      @add_multiple(rule.terms, overlap.multiple.without(rule.lead), sign)
    }

    _ = @make_rule()
  }
}

// Makes a rule that the scratch polynomial is zero, and clears it. Returns false if the rules
// already rewrite it to zero.
fn Ideal.make_rule(edit self) -> Bool {
  var remainder = @rewrite().reversed()
  top = remainder.pop() else return false
  scale = @field.negate(@field.inverse(top.coefficient) else panic("a term isn't zero"))
  for edit term in remainder { term.coefficient = @field.multiply(term.coefficient, scale) }

  for index, rule in @rules {
    extra = rule.lead.without(top.monomial)
    if extra == rule.lead { continue }  // Leads with nothing in common give nothing new.
    overlap = Overlap { multiple: top.monomial.times(extra), first: index, second: @rules.size }
    @overlaps.push(overlap, is_lower)
  }

  @rules.push(Relation { lead: top.monomial, terms: remainder })
  true
}

// Applies the rules until none fits, and returns the terms that are left, from the highest down.
fn Ideal.rewrite(edit self) -> List<Term> {
  var remainder = List<Term>()
  while @scratch.pop(@field) is some(entry) {
    if not @rewrites.has(entry.number) {
      monomial = copy @scratch.monomials[entry.number]
      rule = @rules.last_where(rule => rule.lead.divides(monomial)) else {
        remainder.push(Term { monomial, coefficient: entry.coefficient })
        continue
      }

      @rewrites[entry.number] = @scratch.entries(rule.terms, monomial.without(rule.lead))
    }

    lower = @rewrites.get(entry.number) else panic("it was just added")
    @scratch.add(lower, entry.coefficient)
  }

  remainder
}
