// Finds and tests relations among products of series, modulo one prime.
import parallel
import cpu/simd512
import ./elimination { Reduced }
import ./field { Field, Residue }
import ./monomials { Monomial }
import ./panels { Column }
import ./products { Columns, Products, Recipes }
import ./series { Series }

pub data Term { monomial: Monomial, coefficient: Residue }

// The lead equals the sum of the terms, whose monomials come before it and are in order.
pub data Relation { lead: Monomial, terms: List<Term> }

// The two sides of the relation for this lead first differ at this power of q.
pub data Mismatch { lead: Monomial, exponent: Size }

// Returns a relation for each product that depends on earlier ones in its first `size`
// coefficients, unless it's a multiple of another such product.
pub fn find(field: Field, searched: [Series], products: [Monomial], size: Size) -> List<Relation> {
  var recipes = Recipes()
  numbers = products.map(product => recipes.add(product))
  reduced = reduce_products(field, searched, recipes, numbers, size)

  var relations = List<Relation>(), leads = List<Monomial>()
  for dependent in reduced.dependents {
    product = products[dependent.index]
    if product.is_above_any(leads) { continue }

    var terms = List<Term>()
    for row, coefficient in dependent.multiples {
      if coefficient == 0 { continue }
      terms.push(Term { monomial: products[reduced.pivots[row]], coefficient })
    }

    leads.push(product)
    relations.push(Relation { lead: product, terms })
  }

  relations
}

// Reduces the matrix whose columns are the first `size` coefficients of these steps.
pub fn reduce_products(
  field: Field,
  searched: [Series],
  recipes: Recipes,
  numbers: [Size],
  size: Size,
) -> Reduced {
  all_starts = recipes.starts(searched, size)
  starts = numbers.map(number => all_starts[number])
  if elimination.of_staircase(size, starts) is some(reduced) { return reduced }

  source = Products(field, recipes, searched, size)
  elimination.reduce(field, size, starts, indexes => {
    var columns = List<Column>()
    for batch in indexes.chunks(128) {
      for at, body in source.build(searched, batch.map(index => numbers[index])) {
        columns.push(Column.ending_with(batch[at], body, size))
      }
    }

    columns
  })
}

// Sorts the relations' positions into groups that share no monomial, such as those of each weight.
pub fn groups(relations: [Relation]) -> List<List<Size>> {
  var parents = List.filled_by(relations.size, index => index), users = Map<Monomial, Size>()
  for index, relation in relations {
    for term in relation.terms {
      var other = copy users.get_or_insert(term.monomial, index)
      while other != index { other = replace(edit parents[other], index) }
    }
  }

  for index in reverse 0..parents.size { parents[index] = parents[parents[index]] }

  var members = Map<Size, List<Size>>()
  for index, root in parents { members.get_or_insert(root, []).push(index) }
  members.values()
}

// Tests the relations on their first `size` coefficients, and returns the earliest mismatch.
pub fn first_mismatch(
  field: Field,
  searched: [Series],
  relations: [Relation],
  size: Size,
) -> Mismatch? {
  var failures = List<(Size, Size)>()
  for group in groups(relations) {
    for at, difference in first_differences(field, searched, relations, group, size) {
      if difference is some(exponent) { failures.push((exponent, group[at])) }
    }
  }

  (exponent, index) = try failures.min()
  Mismatch { lead: relations[index].lead, exponent }
}

// Relations in a group share products. One by itself does better to take out common factors.
fn first_differences(
  field: Field,
  searched: [Series],
  relations: [Relation],
  group: [Size],
  size: Size,
) -> List<Size?> {
  if group.size == 1 {
    return [factored_difference(field, searched, relations[group[0]], size)]
  }

  var wanted = Set<Monomial>()
  for index in group { relations[index].list_monomials(edit wanted) }
  columns = products.multiply_out(field, searched, wanted.keys().sorted(), size)
  parallel.map(group, index => {
    relation = relations[index]
    first_difference(field, columns[relation.lead], parts_of(relation.terms, columns))
  })
}

// The tail times the sum of the heads.
data Bracket { tail: Monomial, heads: List<Term> }

// The sum of the terms and the brackets.
data Factored { terms: List<Term> = [], brackets: List<Bracket> = [] }

fn factor(terms: [Term]) -> Factored {
  var factored = Factored {}
  for tail, alike in terms.group_by(term => term.monomial.tail()) {
    if alike.size == 1 {
      factored.terms.push(alike[0])
    } else {
      heads = alike.map(term => Term { ..term, monomial: term.monomial.head() })
      factored.brackets.push(Bracket { tail, heads })
    }
  }

  factored
}

fn Factored.monomials(self, lead: Monomial) -> List<Monomial> {
  var all = Set.of([lead])
  for term in @terms { all.add(term.monomial) }
  for bracket in @brackets {
    all.add(bracket.tail)
    for head in bracket.heads { all.add(head.monomial) }
  }

  all.keys().sorted()
}

fn factored_difference(field: Field, searched: [Series], relation: Relation, size: Size) -> Size? {
  factored = factor(relation.terms)
  columns = products.multiply_out(field, searched, factored.monomials(relation.lead), size)
  brackets = parallel.map(factored.brackets, bracket => expand(field, bracket, columns, size))
  right =
    parts_of(factored.terms, columns) + brackets.map(values => Part { coefficient: 1, values })
  first_difference(field, columns[relation.lead], right)
}

fn expand(field: Field, bracket: Bracket, columns: Columns, size: Size) -> Series {
  sum = add_up(field, parts_of(bracket.heads, columns), size)
  series.multiply(field, sum, columns[bracket.tail])
}

fn parts_of(terms: [Term], columns: Columns) -> List<Part> {
  terms.map(term => Part { coefficient: term.coefficient, values: columns[term.monomial] })
}

data Part { coefficient: Residue, values: [Residue] }

spec fn sum_at(parts: [Part], n: Int) -> Int {
  parts.sum(part => Int(part.coefficient) * (part.values.get(n) else 0))
}

spec fn agrees_at(prime: Int, left: [Residue], right: [Part], n: Int) -> Bool {
  sum_at(right, n) % prime == left[n]
}

// Adds up the right side afresh, apart from the elimination whose answer it's checking.
fn first_difference(field: Field, left: [Residue], right: [Part]) -> Size? {
  require right.all(part => part.values.size == left.size)
  claim every n in 0..(result else left.size) { agrees_at(field.prime, left, right, n) }
  claim if result is some(n) { n < left.size and not agrees_at(field.prime, left, right, n) }

  total = add_up(field, right, left.size)
  if total == left { return none }

  var n: Size = 0
  while total[n] == left[n] { n += 1 }
  n
}

// This many sums are added up together, so that they stay in the cache.
const stretch = 1024

// A u64 has room for a remainder and this many products of a remainder and a u32.
const most_products = 256

// Works in whole numbers, where the search works in doubles, so that it's proved for any values.
fn add_up(field: Field, parts: [Part], size: Size) -> Series {
  require parts.all(part => part.values.size == size)
  claim result.size == size
  claim every n in 0..size { result[n] == sum_at(parts, n) % field.prime }

  var total = Series()
  total.reserve(size)
  while total.size < size {
    invariant total.size <= size
    invariant every n in 0..total.size { total[n] == sum_at(parts, n) % field.prime }

    total.append(add_up_stretch(field, parts, total.size, min(stretch, size - total.size)))
  }

  total
}

fn add_up_stretch(field: Field, parts: [Part], from: Size, size: Size) -> Series {
  claim result.size == size
  claim every k in 0..size { result[k] == sum_at(parts, from + k) % field.prime }

  prime = u64(field.prime)
  var sums = List.filled(size, u64(0)), products = 0
  for done, part in parts {
    invariant sums.size == size and 0 <= products <= most_products
    invariant every k in 0..size { sums[k] <= (products + 1) << 55 }
    invariant every k in 0..size { sums[k] % prime == sum_at(parts[..done], from + k) % prime }

    if products == most_products {
      for edit sum in sums { sum %= prime }
      products = 0
    }

    spec before = sums
    add_multiple(edit sums, field.of(part.coefficient), part.values[from..from + size])
    products += 1
    prove every k in 0..size {
      sums[k] % prime == sum_at(parts[..done + 1], from + k) % prime
    } by {
      prove sum_at(parts[..done + 1], from + k)
        == sum_at(parts[..done], from + k) + Int(part.coefficient) * part.values[from + k]
      same_remainders(
        before[k],
        sum_at(parts[..done], from + k),
        part.coefficient % prime,
        part.coefficient,
        part.values[from + k],
        part.values[from + k],
        prime,
      )
    }
  }

  sums.map(sum => u32(sum % prime))
}

proof fn same_remainders(a: Int, x: Int, b: Int, y: Int, c: Int, z: Int, prime: Int) {
  require prime > 0, a >= 0, b >= 0, c >= 0, x >= 0, y >= 0, z >= 0
  require a % prime == x % prime, b % prime == y % prime, c % prime == z % prime
  claim (a + b * c) % prime == (x + y * z) % prime
}

simd fn add_multiple(edit sums: [u64], factor: u32, values: [u32]) {
  require values.size == sums.size
  proved require factor < field.prime_limit and every sum in sums { sum <= most_products << 55 }
  claim every k in 0..sums.size { sums[k] == (old sums)[k] + Int(factor) * values[k] }
  claim every k in 0..sums.size { sums[k] <= (old sums)[k] + (1 << 55) }

  simd512.enable()
  for k in 0..sums.size { sums[k] = sums[k] +% u64(factor) *% u64(values[k]) }
}

// Returns every monomial that appears in the relations, in order.
pub fn support(relations: [Relation]) -> List<Monomial> {
  var all = Set<Monomial>()
  for relation in relations { relation.list_monomials(edit all) }
  all.keys().sorted()
}

fn Relation.list_monomials(self, edit all: Set<Monomial>) {
  all.add(@lead)
  for term in @terms { all.add(term.monomial) }
}
