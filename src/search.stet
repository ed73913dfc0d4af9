// Finds the equations among the products of the searched series.
//
// An attempt surveys the products modulo one prime, and leaves out the relations that follow from
// earlier ones. It solves for the rest modulo more primes until their coefficients can be read as
// fractions, and has those checked. If a prime turns out to be unlucky, or a relation fails on
// later terms, the search starts again with new primes.
import big { Nat }
import parallel
import ./budget { Split }
import ./checker { Mismatch }
import ./consequences
import ./elimination
import ./equations { Checked, Equation, ExactSummand }
import ./expansion
import ./field { Field, Primes, Residue }
import ./finder
import ./fractions { Lifting }
import ./further
import ./layouts { Layout }
import ./monomials { Monomial }
import ./relations { Image, Relation }

// The user's options.
pub data Request {
  degree: Size where it > 0,
  terms: Size?,          // the order to check to, if one is named
  digits: Size,          // the most in a numerator or a denominator
  prime: Field? = none,  // what to check modulo, if it's named
}

pub type Refusal =
  | too_few(degree: Size, products: Size)
  | unsettled(Mismatch)      // a relation failed, and there are too few terms to search more
  | fails_further(Mismatch)  // it held as far as the search goes, but its own series go further
  | too_many_digits
  | divides_denominator(Field)  // an identity can't be taken modulo the named prime

type StartAgain {}

type Search { layout: read Layout, request: Request, limit: Size?, wanted: Size = 0 }
  // A term that's unused in the end was never used.
  claim every method { @spent() >= (old self).spent() }
  claim every method {
    @request == old @request and @limit == old @limit and identical(@layout, old @layout)
  }

// No elimination so far has used more than this many terms, a prime below this one, or the
// prime that's named.
spec fn kept_to(terms: Int, least_prime: Int, named: Field?) -> Bool {
  every finder.find(field, _, _, _, size, _) returned _ {
    size <= terms and field.prime >= least_prime and field != named
  }
}

// The check's prime is the one that's named, or else is below all that any elimination has used.
// None of them has used it, or more terms than are reported as searched.
pub spec fn is_fresh(checked: Checked, named: Field?) -> Bool {
  least_prime = if named is none { checked.field.prime + 1 } else { 0 }
  (named is none or checked.field == named) and kept_to(checked.split.searched, least_prime, named)
}

// The terms that may have been searched, which every later split searches too.
spec fn Search.spent(self) -> Int {
  if @limit is some(terms) { min(@wanted, terms / 2) } else { @wanted }
}

// Returns an equation for each product that depends on earlier ones, unless it follows from the
// equations before it. Every relation up to the degree follows from these. A named prime has to
// suit the series. The limit is how many terms there are to use, or none for as many as it takes.
pub fn find(layout: Layout, request: Request, limit: Size?, edit primes: Primes) -> Checked {
  proved require primes.reserved == request.prime

  // What's reported as unused, and the check's prime, had no part in finding anything, even in an
  // attempt that was given up.
  claim if succeeds { is_fresh(result, request.prime) }
  claim never uses elimination.reduce except [finder.find]

  claim if succeeds { result.holds_for(layout) and result.degree == request.degree }
  claim if succeeds and limit is some(terms) { result.split.checked == terms }

  var search = Search { layout, request, limit }
  loop {
    invariant kept_to(search.spent(), primes.below, request.prime)

    return search.attempt(edit primes) catch StartAgain(_) { continue }
  }
}

fn Search.attempt(edit self, edit primes: Primes) -> Checked {
  proved require primes.reserved == @request.prime

  field = expansion.draw_field(@layout, edit primes)
  var survey = @survey(field)

  // A relation that follows can have far longer coefficients than the rest, so it's dropped first.
  if survey.relations.size > 1 {
    kept = @without_consequences(field, survey, edit primes)

    // It may follow from multiples above the degree, which a pole can make fail too soon.
    if kept.size < survey.relations.size and @layout.frame.has_pole() {
      @screen(field, survey.relations, survey.split)
    }

    survey.relations = kept
  }

  @reconstruct(field, survey, edit primes)
}

data Survey { relations: List<Relation>, split: Split }

// Goes up through the degrees. Multiples of a dependent product are never built, so where there are
// many relations, the products are far fewer than the degree suggests.
fn Search.survey(edit self, field: Field) -> Survey {
  proved require field != @request.prime

  // With fewer terms than products, there would be relations among any series at all.
  claim before finder.find(_, _, _, products, size, _) { products.size <= size }
  claim before finder.find(_, _, _, _, _, has_checksum) { has_checksum }
  claim kept_to(@spent(), field.prime, @request.prime)
  claim if succeeds { result.split.searched == @spent() }
  claim if succeeds and @limit is some(terms) { result.split.checked == terms }

  series_count = @layout.searched.size
  var products: List<Monomial> = [Monomial([])], leads = List<Monomial>(), solved = 0
  var level = monomials.next_degree(products, series_count)
  loop {
    degree = level[0].degree
    products.append(level)

    // A refusal has to come before the next degree is listed, since that may not fit in memory.
    split = @split(products.size, degree)
    level = if degree < @request.degree { monomials.next_degree(level, series_count) } else { [] }
    level.retain(product => not product.is_above_any(leads))

    // Each elimination starts from nothing, so we wait until the products are about to double.
    total = products.size + level.size
    has_room = budget.split(total, 0, @limit) is not none
    if not level.is_empty() and total <= 2 * solved and has_room { continue }

    survey = @solve(field, products, split, degree)
    found = leads_of(survey.relations)

    // With more terms a relation may be gone, and then its multiples have been missed.
    if not Set.of(found).has_all(Set.of(leads)) { fail StartAgain {} }

    leads = found
    products.retain(product => not product.is_above_any(leads))
    level.retain(product => not product.is_above_any(leads))
    if level.is_empty() { return survey }
    solved = products.size
  }
}

// The rank often stops growing a little after the number of products, so we search a few more.
fn with_margin(terms: Size) -> Size { terms + terms / 16 + 16 }

fn Search.split(edit self, products: Size, degree: Size) -> Split {
  least = with_margin(products)
  wanted = budget.in_steps(max(@wanted, least), least, @layout.frame.step)
  split = budget.split(products, wanted, @limit) else fail Refusal.too_few(degree, products)
  @wanted = split.searched
  split
}

fn Search.solve(
  edit self,
  field: Field,
  products: [Monomial],
  split: Split,
  degree: Size,
) -> Survey {
  proved require split.searched == @spent()

  // Relations that only come from searching too little have huge coefficients, so they're caught
  // here, before any primes are spent on them.
  screened = 2 * split.searched
  searched = expansion.expand(field, @layout, screened, degree)
  found = finder.find(field, @layout.frame, searched, products, split.searched)
  if checker.first_mismatch(field, @layout.frame, searched, found, screened, degree)
      is some(mismatch) {
    fail @widen(mismatch, split)
  }

  Survey { relations: found, split }
}

// Plans to search past a mismatch, or refuses if there's no more to search.
fn Search.widen(edit self, mismatch: Mismatch, split: Split) -> StartAgain {
  proved require split.searched == @spent()

  if @limit is some(terms) and split.searched == terms / 2 { fail Refusal.unsettled(mismatch) }

  @wanted = max(2 * split.searched, with_margin(mismatch.term))
  StartAgain {}
}

fn Search.without_consequences(
  self,
  field: Field,
  survey: Survey,
  edit primes: Primes,
) -> List<Relation> {
  proved require primes.below <= field.prime
  claim primes.below <= old primes.below and primes.reserved == old primes.reserved
  claim kept_to(survey.split.searched, primes.below, primes.reserved)

  // A relation is left out just if it follows modulo each of two primes, since one may be unlucky.
  claim if succeeds {
    any finder.find(other, _, _, _, _, _) returned again {
      other != field
        and leads_of(again) == leads_of(survey.relations)
        and result == new_in_either(
          Image { field, relations: survey.relations },
          Image { field: other, relations: again },
        )
    }
  }

  other = expansion.draw_field(@layout, edit primes)
  again = @solve_again(other, relations.support(survey.relations), survey.split)
  if leads_of(again) != leads_of(survey.relations) { fail StartAgain {} }

  new_in_either(
    Image { field, relations: survey.relations },
    Image { field: other, relations: again },
  )
}

// Returns the first image's relations, less those that follow in both images.
fn new_in_either(first: Image, second: Image) -> List<Relation> {
  require first.relations.size == second.relations.size
  claim result
    == range_list(0, first.relations.size)
      .filter(
        index => not (consequences.follows(first)[index] and consequences.follows(second)[index])
      )
      .map(index => first.relations[index])

  verdicts = parallel.map([first, second], image => consequences.follows(image))
  (a, b) = (verdicts[0], verdicts[1])
  prove a == consequences.follows(first) and b == consequences.follows(second)

  var kept = List<Relation>()
  for index, relation in first.relations {
    if not (a[index] and b[index]) { kept.push(relation) }
  }

  kept
}

fn leads_of(all: [Relation]) -> List<Monomial> { all.map(relation => relation.lead) }

// The survey has settled which relations there are, so this needs no checksum.
fn Search.solve_again(self, field: Field, products: [Monomial], split: Split) -> List<Relation> {
  searched = expansion.expand(field, @layout, split.searched, monomials.highest_degree(products))
  finder.find(field, @layout.frame, searched, products, split.searched, has_checksum: false)
}

fn Search.reconstruct(edit self, first: Field, survey: Survey, edit primes: Primes) -> Checked {
  proved require survey.split.searched == @spent() and primes.reserved == @request.prime
  claim primes.below <= old primes.below and primes.reserved == old primes.reserved
  claim kept_to(survey.split.searched, primes.below, @request.prime)
  claim if succeeds {
    result.split == survey.split
      and result.holds_for(@layout)
      and result.degree == @request.degree
      and (@request.prime is not none or result.field.prime < old primes.below)
      and is_fresh(result, @request.prime)
  }

  // More digits are only asked for if the relations hold as far as a printed one would have to.
  claim if fails Refusal.too_many_digits {
    checker.first_mismatch(relations: survey.relations, terms: survey.split.checked) returned none
  }

  split = survey.split
  products = relations.support(survey.relations)
  too_large = Nat.from_u64(10).pow(@request.digits)
  largest = too_large.checked_sub(Nat.from_u64(1)) else panic("a power of 10 is at least 1")

  var lifting = Lifting(), prime_count = 1
  var values = List.filled(survey.relations.sum(relation => relation.summands.size), Nat.zero())
  lifting.add(first, edit values, coefficients(survey.relations, survey.relations))
  loop {
    invariant @request == old @request and @limit == old @limit and @wanted == old @wanted
    invariant primes.below <= old primes.below and primes.reserved == old primes.reserved
    invariant kept_to(split.searched, primes.below, @request.prime)

    is_last = lifting.reach().compare(largest) >= 0
    bound = if is_last { copy largest } else { lifting.reach() }
    if as_equations(survey.relations, lifting, values, bound) is some(candidates) {
      if @check(candidates, split, edit primes) is some(checked) { return checked }
    }

    if is_last {
      @screen(first, survey.relations, split)
      @look_further(Image { field: first, relations: survey.relations }, split)
      fail Refusal.too_many_digits
    }

    // Reading long fractions takes far longer than adding a prime, so the tries get further apart.
    for _ in 0..=prime_count / 16 {
      field = expansion.draw_field(@layout, edit primes)
      found = @solve_again(field, products, split)
      lifting.add(field, edit values, coefficients(survey.relations, found))
      prime_count += 1
    }
  }
}

// Tries relations that have no fractions, and so can't be checked, on all that the check would use.
fn Search.screen(edit self, field: Field, found: [Relation], split: Split) {
  proved require split.searched == @spent()

  searched = expansion.expand(field, @layout, split.checked, @request.degree)
  if checker.first_mismatch(field, @layout.frame, searched, found, split.checked, @request.degree)
      is some(mismatch) {
    fail @widen(mismatch, split)
  }
}

// Returns none for a mismatch among the searched terms, which only means that the fractions
// were misread.
fn Search.check(edit self, candidates: [Equation], split: Split, edit primes: Primes) -> Checked? {
  proved require split.searched == @spent()

  // A drawn prime comes first even if one is named. The input may well have multiples of the named
  // one, which would hide an error, and a misread denominator is no reason to refuse.
  {
    checked = equations.check(@layout, candidates, split, @request.degree, edit primes)
    @look_further(checked.image(), split)
    named = @request.prime else return checked
    again = checked.recheck(@layout, named) else fail Refusal.divides_denominator(named)
    @look_further(again.image(), split)
    again
  } catch Mismatch(mismatch) {
    if mismatch.term < split.searched { return none }
    fail @widen(mismatch, split)
  }
}

// Unless the user named an order, identities also have to hold as far as their own series go.
fn Search.look_further(self, image: Image, split: Split) {
  if @request.terms is none
      and further.first_mismatch(@layout, image, split.checked, @request.degree) is some(mismatch) {
    fail Refusal.fails_further(mismatch)
  }
}

// Lists one prime's coefficients in the places of the first prime's summands. If they don't fit
// there, one of the two primes is unlucky, and the search has to start again.
fn coefficients(first: [Relation], found: [Relation]) -> List<Residue> {
  if found.size != first.size { fail StartAgain {} }

  var all = List<Residue>()
  for index, relation in first {
    if found[index].lead != relation.lead { fail StartAgain {} }

    var left = Map.of(found[index].summands, summand => (summand.monomial, summand.coefficient))

    // A summand is missing if this prime divides its numerator.
    for summand in relation.summands { all.push(left.swap_remove(summand.monomial) else 0) }
    if not left.is_empty() { fail StartAgain {} }
  }

  all
}

fn as_equations(first: [Relation], lifting: Lifting, values: [Nat], bound: Nat) -> List<Equation>? {
  var all = List<Equation>(), at = 0
  for relation in first {
    var summands = List<ExactSummand>()
    for summand in relation.summands {
      coefficient = try lifting.fraction(values[at], bound)
      summands.push(ExactSummand { monomial: summand.monomial, coefficient })
      at += 1
    }

    all.push(Equation { lead: relation.lead, summands })
  }

  all
}
