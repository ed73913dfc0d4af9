// Rewrites polynomials modulo a prime, by rules that each replace a monomial with lower ones.
//
// Monomials are numbered as they're met, so that adding to a coefficient needs no hashing.
import random
import ./field { Field, Residue }
import ./monomials { Monomial }
import ./relations { Relation }

// A summand whose monomial is known by its number.
pub data Entry { number: u32, coefficient: Residue }

pub type Polynomial = List<Entry>

// The rule that's used on a monomial, and what that makes of it.
data Rewrite { rule: Size, entries: Polynomial }

type Numbered {
  monomial: Monomial,
  key: u64,
  step: Rewrite? = none,
  rules_tried: Size = 0,  // how many rules the step was chosen from
}

data Queued { key: u64, number: u32 }

pub type Rules {
  field: Field,

  // These are by rule.
  pub readonly leads: List<Monomial> = [],
  lead_masks: List<u64> = [],
  right_sides: List<Polynomial> = [],

  // These are by number.
  numbered: List<Numbered> = [],
  masks: List<u64> = [],

  numbers: Map<Monomial, u32> = Map(),
  products: Map<(u32, u32), u32> = Map(),

  // The polynomial that's being rewritten. A sum is only zero if nothing has been added to it.
  sums: List<u64> = [],
  arrived: List<u32> = [],
}

pub fn Rules.new(field: Field) -> Rules { Rules { field } }

// Returns the relation's right side less its left.
pub fn Rules.polynomial(edit self, relation: Relation) -> Polynomial {
  var entries = relation.summands.map(summand => {
    Entry { number: @number(summand.monomial), coefficient: summand.coefficient }
  })

  entries.push(Entry { number: @number(relation.lead), coefficient: @field.of(-1) })
  entries
}

fn Rules.number(edit self, monomial: Monomial) -> u32 {
  if @numbers.get(monomial) is some(number) { return number }

  number = u32(@numbered.size)
  @numbers[monomial] = number
  @numbered.push(Numbered { monomial, key: monomial.order_key() })
  @masks.push(monomial.mask())
  @sums.push(0)
  number
}

fn Rules.product(edit self, a: u32, b: u32) -> u32 {
  if @products.get((a, b)) is some(number) { return number }

  number = @number(@numbered[a].monomial.times(@numbered[b].monomial))
  @products[(a, b)] = number
  number
}

// Adds the rule that a rewritten polynomial is zero.
pub fn Rules.add(edit self, take zero: Polynomial) {
  require zero.size > 0

  top = zero.remove(0)
  scale = @field.negate(@field.inverse(top.coefficient) else panic("an entry isn't zero"))
  for edit entry in zero {
    entry.coefficient = @field.multiply(entry.coefficient, scale)
  }

  @leads.push(@numbered[top.number].monomial)
  @lead_masks.push(@masks[top.number])
  @right_sides.push(zero)
}

// Returns whether two rules' leads share a factor, and their lowest multiple has this degree.
pub inline fn Rules.overlap_at(self, first: Size, second: Size, degree: Size) -> Bool {
  (a, b) = (@lead_masks[first], @lead_masks[second])
  ((a & b) != 0) & ((a | b).count_ones() <= degree)
    and degree < @leads[first].degree + @leads[second].degree
    and degree == @leads[first].lcm_degree(@leads[second])
}

// Returns the rules, from the first on, whose leads divide the monomial.
pub simd fn Rules.fitting(self, monomial: Monomial, first: Size = 0) -> List<Size> {
  absent = ~monomial.mask()
  var found = List<Size>(), from = first
  while @lead_masks[from..].find_where(mask => (mask & absent) == 0) is some(offset) {
    rule = from + offset
    if @leads[rule].divides(monomial) { found.push(rule) }
    from = rule + 1
  }

  found
}

fn Rules.apply(edit self, rule: Size, monomial: Monomial) -> Polynomial {
  var entries = copy @right_sides[rule]
  if monomial.degree == @leads[rule].degree { return entries }

  cofactor = @number(monomial.without(@leads[rule]))
  for edit entry in entries { entry.number = @product(entry.number, cofactor) }
  entries
}

// Applies the rules until none fits, and returns the entries that are left, from the highest down.
pub fn Rules.rewrite(edit self, entries: [Entry]) -> Polynomial {
  @add_entries(entries, 1)
  @finish()
}

// Rewrites the monomial beginning with each of two rules that fit it, and returns the difference.
pub fn Rules.difference(edit self, monomial: Monomial, first: Size, second: Size) -> Polynomial {
  for (rule, sign) in [(first, 1), (second, -1)] {
    entries = @apply(rule, monomial)
    @add_entries(entries, @field.of(sign))
  }

  @finish()
}

// A monomial, and one way to begin rewriting it.
data Origin { rule: Size, multiple: Monomial }

// A rule for the wanted monomial usually comes from an overlap that one step rewrites into entries
// which include it. This tries those up to a degree, cheapest first, and returns any difference.
pub fn Rules.search_near(edit self, wanted: Monomial, degree: Int) -> Polynomial? {
  var origins = @origins(wanted, degree)
  origins.sort_by(origin => (origin.multiple.degree, @right_sides[origin.rule].size))

  // Weights keep the differences in a batch from canceling.
  var weights = random.new(u64(@leads.size)), done = 0
  while done < origins.size {
    batch = origins[done..].first_items(2 * done + 2)
    for origin in batch { @add_origin(origin, @field.of(weights.below(@field.prime))) }
    difference = @finish()
    if not difference.is_empty() { return difference }
    done += batch.size
  }

  none
}

fn Rules.origins(self, wanted: Monomial, degree: Int) -> List<Origin> {
  absent = ~wanted.mask()
  var origins = List<Origin>()
  for rule, lead in @leads {
    if lead.degree >= degree { continue }

    for entry in @right_sides[rule] {
      if (@masks[entry.number] & absent) != 0 { continue }

      lower = @numbered[entry.number].monomial
      if 0 < wanted.degree - lower.degree <= degree - lead.degree and lower.divides(wanted) {
        origins.push(Origin { rule, multiple: wanted.without(lower).times(lead) })
      }
    }
  }

  origins
}

// Adds a multiple of the difference between the origin's step and its monomial.
fn Rules.add_origin(edit self, origin: Origin, weight: Residue) {
  number = @number(origin.multiple)
  @find_step(number)
  if @numbered[number].step?.rule == origin.rule { return }

  var entries = @apply(origin.rule, origin.multiple)
  entries.push(Entry { number, coefficient: @field.of(-1) })
  @add_entries(entries, weight)
}

fn Rules.add_entries(edit self, entries: [Entry], factor: Residue) {
  accumulate(@field, entries, factor, edit @sums, edit @arrived)
}

// Adds a multiple of the entries to the sums, and lists each sum that's no longer zero.
fn accumulate(
  field: Field,
  entries: [Entry],
  factor: Residue,
  edit sums: [u64],
  edit arrived: List<u32>,
) {
  prime = u64(field.prime)
  var count = arrived.size
  arrived.grow_by(entries.size, 0)
  for entry in entries {
    // Whether an entry is new can't be predicted, so this doesn't branch on it.
    edit sum = sums[entry.number]
    arrived[count] = entry.number
    count += Int(sum == 0)
    if sum >= 1 << 63 { sum %= prime }
    sum += u64(entry.coefficient) * u64(factor) + prime
  }

  arrived.truncate(count)
}

inline fn is_higher(numbered: [Numbered], a: Queued, b: Queued) -> Bool {
  if a.key == b.key {
    numbered[a.number].monomial > numbered[b.number].monomial
  } else {
    a.key > b.key
  }
}

fn Rules.take_sum(edit self, number: u32) -> Residue {
  u32(replace(edit @sums[number], 0) % u64(@field.prime))
}

// Rewrites the sums, and clears them. Going from the highest down, each monomial takes one step.
fn Rules.finish(edit self) -> Polynomial {
  var queue = Heap<Queued>(), settled = List<u32>()
  loop {
    while @arrived.pop() is some(number) {
      @find_step(number)
      if @numbered[number].step is none {
        settled.push(number)
      } else {
        queue.push(
          Queued { key: @numbered[number].key, number },
          (a, b) => is_higher(@numbered, a, b),
        )
      }
    }

    top = queue.pop((a, b) => is_higher(@numbered, a, b)) else break
    coefficient = @take_sum(top.number)
    step = @numbered[top.number].step else panic("only a monomial with a step is queued")
    if coefficient != 0 {
      accumulate(@field, step.entries, coefficient, edit @sums, edit @arrived)
    }
  }

  var remainder = settled.map(number => Entry { number, coefficient: @take_sum(number) })
  remainder.retain(entry => entry.coefficient != 0)
  remainder.sort_with((a, b) => @numbered[a.number].monomial > @numbered[b.number].monomial)
  remainder
}

// Gives the monomial a step if any rule fits, by the rule that has the fewest entries.
inline fn Rules.find_step(edit self, number: u32) {
  if @numbered[number].rules_tried < @leads.size { @try_new_rules(number) }
}

fn Rules.try_new_rules(edit self, number: u32) {
  first = replace(edit @numbered[number].rules_tried, @leads.size)
  fitting = @fitting(@numbered[number].monomial, first)
  rule = fitting.min_by(each => @right_sides[each].size) else return
  if @numbered[number].step is some(step) and step.entries.size <= @right_sides[rule].size {
    return
  }

  entries = @apply(rule, @numbered[number].monomial)
  @numbered[number].step = Rewrite { rule, entries }
}
