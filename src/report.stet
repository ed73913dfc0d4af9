// Runs a search on the text of a file, and words what comes of it.
import fnv
import scan
import ./beginnings { Invalid }
import ./budget
import ./checker { Mismatch }
import ./definitions { Definition }
import ./equations { Checked }
import ./expansion
import ./field { Field, Primes }
import ./formulas { Known, Layout }
import ./fractions { Fraction }
import ./frames { Frame }
import ./search { Refusal, Request }
import ./thinning

// Each holds the message for the user.
pub type Failure = invalid(Text) | refused(Text)

// Returns all that the command prints. If the request has no number of terms, the search uses all
// that the lists determine.
pub fn run(text: Str, request: Request, is_brief: Bool = false) -> Text {
  // What's shown was checked, on the series that the text defines, to the order that was asked for.
  claim if succeeds {
    any definitions.parse(source) returned found {
      any beginnings.lay_out(defined, _) returned layout {
        any show(checked, names, degree, brief) returned shown {
          source == text
            and defined == found
            and result == shown
            and names == names_of(found)
            and degree == request.degree
            and brief == is_brief
            and checked.holds_for(thinning.thin(layout))
            and checked.degree == request.degree
            and search.is_fresh(checked, request.prime)
            and (request.terms is none or request.terms == checked.split.checked)
            and is_within(checked.split.checked, limit_of(layout, request.degree))
        }
      }
    }
  }

  // A named prime is the check's, and no other takes its place.
  claim before show(checked, _, _, _) { request.prime is none or checked.field == request.prime }

  found = definitions.parse(text) catch scan.ParseError(e) {
    fail Failure.invalid("line {e.line}, column {e.column}: {e.message}")
  }

  // A run can be repeated exactly, but no prime is special to every input.
  seed = fnv.hash_64(text)
  layout = beginnings.lay_out(found, seed) catch Invalid(e) { fail Failure.invalid(e.message()) }

  if request.prime is some(named) and expansion.first_unsuited(named, layout) is some(index) {
    place = "a denominator or a divisor's first coefficient in {found[index].name}"
    fail Failure.refused(divides(named, place))
  }

  refuse_short_lists(found)
  refuse_hidden_starts(layout)

  limit = limit_of(layout, request.degree)
  terms = terms_to_use(request.terms, limit)
  names = names_of(found)

  var primes = Primes(seed, reserved: request.prime)
  thinned = thinning.thin(layout)
  checked = search.find(thinned, request, terms, edit primes) catch Refusal(refusal) {
    fail Failure.refused(explain(refusal, request, terms, limit, thinned.frame, names))
  }

  show(checked, names, request.degree, is_brief)
}

fn refuse_short_lists(found: [Definition]) {
  for index, shortest in definitions.shortest_lists(found) {
    if shortest is some(entries) and entries < budget.least_entries {
      need = "a list needs {budget.least_entries} entries"
      place = "one in {found[index].name}"
      fail Failure.refused("too few coefficients: {need}, but {place} has only {entries}")
    }
  }
}

fn refuse_hidden_starts(layout: Layout) {
  Known { name, order } = layout.first_hidden else return
  late = "powers of q make {name} begin at {power_of_q(order)} or later"
  known = "it's known only to O({power_of_q(order)})"
  fail Failure.refused("too few coefficients: {late}, and {known}")
}

// The most terms that the lists allow, and why.
data Limit { terms: Size, reason: Text }

// Returns none if no search could reach the end of a list.
fn limit_of(layout: Layout, degree: Size) -> Limit? {
  Known { name, order } = try layout.least_known
  terms = try layout.terms_allowed(degree)
  if not layout.frame.has_pole() { return Limit { terms, reason: "{name} has only {terms}" } }

  known = "{name} is known only to O({power_of_q(order)})"
  cost = layout.pole_cost(degree)
  Limit {
    terms,
    reason: "{known}, and at degree {degree} the poles cost {cost}, which leaves {terms}",
  }
}

fn power_of_q(exponent: Fraction) -> Text {
  if exponent.is_whole() { "q^{exponent}" } else { "q^({exponent})" }
}

spec fn is_within(terms: Int, limit: Limit?) -> Bool { terms <= (limit?.terms else terms) }

fn names_of(found: [Definition]) -> List<Text> {
  found.filter_map(each => if each.is_searched { copy each.name } else { none })
}

fn terms_to_use(asked: Size?, limit: Limit?) -> Size? {
  // No coefficient past the end of a list is ever used.
  claim if succeeds and limit is some(least) { result is some(terms) and terms <= least.terms }
  claim if succeeds and asked is not none { result == asked }
  claim fails == (asked is some(terms) and limit is some(least) and terms > least.terms)

  least = limit else return asked
  terms = asked else return least.terms
  if terms > least.terms {
    fail Failure.refused("too few coefficients: --terms asks for {terms}, but {least.reason}")
  }

  terms
}

fn explain(
  refusal: Refusal,
  request: Request,
  usable: Size?,
  limit: Limit?,
  frame: Frame,
  names: [Text],
) -> Text {
  match refusal {
    :too_few(degree, products) => {
      need = "the {products} products up to degree {degree} need {budget.needed(products)}"
      "too few coefficients: {need}, but {shortage(usable, limit)}"
    }
    :unsettled(mismatch) => {
      var miss = failure_of(mismatch, frame, names)
      if usable is some(terms) and mismatch.term >= terms {
        miss.add(", so a pole makes its multiples fail below q^{terms}")
      }

      "too few coefficients: {miss}, and {shortage(usable, limit)}"
    }
    :fails_further(mismatch) => {
      "too few coefficients: {failure_of(mismatch, frame, names)}, and {shortage(usable, limit)}"
    }
    :too_many_digits => {
      digits = request.digits.with_noun("digit", "digits")
      "a relation needs a coefficient of more than {digits}, so try a larger --digits"
    }
    :divides_denominator(named) => divides(named, "a denominator of an identity")
  }
}

fn failure_of(mismatch: Mismatch, frame: Frame, names: [Text]) -> Text {
  until = power_of_q(frame.exponent(mismatch.lead, mismatch.term))
  "a relation for {mismatch.lead.show(names)} holds until {until} and fails there"
}

fn divides(named: Field, what: Str) -> Text {
  "{named.prime} divides {what}, so try another --prime"
}

// Says what limits the coefficients.
fn shortage(usable: Size?, limit: Limit?) -> Text {
  terms = usable else panic("only a limit can leave too few coefficients")
  if limit is some(least) and least.terms == terms { return least.reason }
  "--terms allows only {terms}"
}

fn show(checked: Checked, names: [Text], degree: Size, is_brief: Bool) -> Text {
  // There's a line for each equation, with the number of terms that it was checked on.
  claim result.bytes
    == checked.equations.flat_map(
      equation => "{equation.show(names)}  # {checked.split.checked} terms checked\n".bytes
    ) + if is_brief { [] } else { summary(checked, degree).bytes }

  var output = ""
  for equation in checked.equations {
    output.add("{equation.show(names)}  # {checked.split.checked} terms checked\n")
  }

  if is_brief { output } else { output + summary(checked, degree) }
}

fn summary(checked: Checked, degree: Size) -> Text {
  split = checked.split
  if checked.equations.is_empty() {
    reason = "the products are independent to O(q^{split.searched})"
    return "# No identities up to degree {degree}: {reason}.\n"
  }

  count = checked.equations.size.with_noun("identity", "identities")
  var output = "# {count} up to degree {degree}, checked to O(q^{split.checked}) but not proved.\n"
  output.add("# The search used {split.searched} terms. The check used those and ")
  output.add("{split.unused()} more, modulo the fresh prime {checked.field.prime}.\n")
  output
}
