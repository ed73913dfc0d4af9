import random
import ./field { Field, Residue }
import ./relations { Summand }

// Reads a product of the series a, b, c and so on, such as "aab".
fn product(letters: Str) -> Monomial { Monomial(letters.bytes.map(letter => Size(letter - 'a'))) }

fn rule(lead: Str, coefficient: Residue, other: Str) -> Relation {
  Relation { lead: product(lead), summands: [Summand { monomial: product(other), coefficient }] }
}

fn verdicts(relations: [Relation]) -> List<Bool> { follows(Image { field: Field(101), relations }) }

expect verdicts([]) == []
expect verdicts([rule("aa", 2, "b"), rule("aac", 2, "bc")]) == [false, true]
expect verdicts([rule("aa", 2, "b"), rule("cc", 1, "d")]) == [false, false]

test "a relation that's left when two leads cancel follows, with the right coefficient only" {
  earlier = [rule("aa", 2, "c"), rule("ab", 6, "d")]
  expect verdicts(earlier + [rule("bc", 3, "ad")]) == [false, false, true]
  expect verdicts(earlier + [rule("bc", 4, "ad")]) == [false, false, false]
}

test "a relation that needs a chain of cancellations follows" {
  // With b = a^2, c = a^3 and d = a^4, the last is a^6 in two ways.
  earlier = [rule("aa", 1, "b"), rule("ab", 1, "c"), rule("ac", 1, "d")]
  expect verdicts(earlier + [rule("cc", 1, "bd")]) == [false, false, false, true]
}

// Buchberger's algorithm with no shortcuts: it tries every overlap before it looks at a relation.
type PlainIdeal {
  field: Field,
  rules: List<Relation> = [],
  overlaps: List<(Monomial, Size, Size)> = [],
  sum: Map<Monomial, Residue> = Map(),
}

fn plain_follows(image: Image) -> List<Bool> {
  var ideal = PlainIdeal { field: image.field }
  image.relations.map(relation => {
    ideal.close_up_to(relation.lead.degree + 1)
    ideal.add([Summand { monomial: relation.lead, coefficient: 1 }], Monomial([]), -1)
    ideal.add(relation.summands, Monomial([]), 1)
    not ideal.make_rule()
  })
}

fn PlainIdeal.add(edit self, summands: [Summand], by: Monomial, factor: Int) {
  for summand in summands {
    edit sum = @sum.get_or_insert(summand.monomial.times(by), 0)
    sum = @field.of(Int(sum) + factor * Int(summand.coefficient))
  }
}

fn PlainIdeal.close_up_to(edit self, degree: Int) {
  while @overlaps.find_min_by(each => each.0.degree) is some(at) {
    if @overlaps[at].0.degree > degree { return }

    (multiple, first, second) = @overlaps.remove(at)
    for (index, sign) in [(first, 1), (second, -1)] {
      used = copy @rules[index]
      @add(used.summands, multiple.without(used.lead), sign)
    }

    _ = @make_rule()
  }
}

// Rewrites the sum, and makes a rule that it's zero. Returns false if nothing is left of it.
fn PlainIdeal.make_rule(edit self) -> Bool {
  var left = List<Summand>()
  while @sum.keys().max() is some(monomial) {
    coefficient = @sum.swap_remove(monomial) else panic("it's a key")
    if coefficient == 0 { continue }

    match copy @rules.last_where(each => each.lead.divides(monomial)) {
      some(used) => @add(used.summands, monomial.without(used.lead), coefficient)
      none => left.insert(0, Summand { monomial, coefficient })
    }
  }

  top = left.pop() else return false
  scale = @field.negate(@field.inverse(top.coefficient) else panic("a summand isn't zero"))
  for edit summand in left {
    summand.coefficient = @field.multiply(summand.coefficient, scale)
  }

  for index, earlier in @rules {
    @overlaps.push((top.monomial.times(earlier.lead.without(top.monomial)), index, @rules.size))
  }

  @rules.push(Relation { lead: top.monomial, summands: left })
  true
}

// Some of these share a bit of a mask, and some don't fit in a key.
const positions: List<Size> = [0, 1, 64, 300, 301]

fn any_relations(prime: Int, count: Size, seed: u64) -> List<Relation> {
  var rng = random.new(seed), all = List<Relation>()
  for _ in 0..count {
    var used = Set<Monomial>()
    for _ in 0..2 + rng.below(2) {
      used.add(Monomial(List.filled_by(1 + rng.below(3), _ => positions[rng.below(5)])))
    }

    var lower = used.keys().sorted()
    lead = lower.pop() else panic("some were added")
    summands =
      lower.map(monomial => Summand { monomial, coefficient: u32(1 + rng.below(prime - 1)) })
    all.push(Relation { lead, summands })
  }

  all.sorted_by(relation => relation.lead.degree)
}

test "the shortcuts change no verdict" (is_small: Bool, count: u8, seed: u64) {
  prime = if is_small { 2 } else { 8_388_593 }
  image = Image { field: Field(prime), relations: any_relations(prime, count % 10, seed) }
  expect follows(image) == plain_follows(image)
}
