// Words what comes of a run: its identities, or the reason for its refusal.
import ./budget
import ./checker { Mismatch }
import ./equations { Checked }
import ./field { Field }
import ./fractions { Fraction }
import ./frames { Frame }
import ./layouts { Known, Layout }
import ./obstacles { Obstacle }
import ./search { Refusal, Request }

pub fn show(checked: Checked, names: [Text], degree: Size, is_brief: Bool) -> Text {
  // There's a line for each equation, with the number of terms that it was checked on.
  claim result.bytes
    == checked.equations.flat_map(
      equation => "{equation.show(names)}  # {checked.split.checked} terms checked\n".bytes
    ) + if is_brief { [] } else { summary(checked, degree).bytes }

  var output = ""
  for equation in checked.equations {
    output.add("{equation.show(names)}  # {checked.split.checked} terms checked\n")
  }

  if is_brief { output } else { output + summary(checked, degree) }
}

fn summary(checked: Checked, degree: Size) -> Text {
  split = checked.split
  if checked.equations.is_empty() {
    reason = "the products are independent to O(q^{split.searched})"
    return "# No identities up to degree {degree}: {reason}.\n"
  }

  count = checked.equations.size.with_noun("identity", "identities")
  var output = "# {count} up to degree {degree}, checked to O(q^{split.checked}) but not proved.\n"
  output.add("# The search used {split.searched} terms. The check used those and ")
  output.add("{split.unused()} more, modulo the fresh prime {checked.field.prime}.\n")
  output
}

pub fn explain_obstacle(obstacle: Obstacle, layout: Layout, degree: Size) -> Text {
  match obstacle {
    :unsuited_prime(named, name) => {
      divides(named, "a denominator or a divisor's first coefficient in {name}")
    }
    :short_list(name, entries) => {
      need = "a list needs {budget.least_entries} entries"
      too_few("{need}, but one in {name} has only {entries}")
    }
    :hidden_start(Known { name, order }) => {
      late = "powers of q make {name} begin at {power_of_q(order)} or later"
      too_few("{late}, and it's known only to O({power_of_q(order)})")
    }
    :past_lists(terms) => too_few("--terms asks for {terms}, but {end_of_lists(layout, degree)}")
  }
}

// The limit and the frame are those of the search, and the layout is the one before thinning.
pub fn explain_refusal(
  refusal: Refusal,
  request: Request,
  limit: Size?,
  frame: Frame,
  layout: Layout,
  names: [Text],
) -> Text {
  match refusal {
    :too_few(degree, products) => {
      need = "the {products} products up to degree {degree} need {budget.needed(products)}"
      too_few("{need}, but {shortage(limit, layout, request.degree)}")
    }
    :unsettled(mismatch) => {
      var miss = failure_of(mismatch, frame, names)
      if limit is some(terms) and mismatch.term >= terms {
        miss.add(", so a pole makes its multiples fail below q^{terms}")
      }

      too_few("{miss}, and {shortage(limit, layout, request.degree)}")
    }
    :fails_further(mismatch) => {
      miss = failure_of(mismatch, frame, names)
      too_few("{miss}, and {shortage(limit, layout, request.degree)}")
    }
    :too_many_digits => {
      digits = request.digits.with_noun("digit", "digits")
      "a relation needs a coefficient of more than {digits}, so try a larger --digits"
    }
    :divides_denominator(named) => divides(named, "a denominator of an identity")
  }
}

fn too_few(reason: Str) -> Text { "too few coefficients: {reason}" }

fn divides(named: Field, what: Str) -> Text {
  "{named.prime} divides {what}, so try another --prime"
}

fn failure_of(mismatch: Mismatch, frame: Frame, names: [Text]) -> Text {
  until = power_of_q(frame.exponent(mismatch.lead, mismatch.term))
  "a relation for {mismatch.lead.show(names)} holds until {until} and fails there"
}

// Says what set the limit on a search's terms.
fn shortage(limit: Size?, layout: Layout, degree: Size) -> Text {
  terms = limit else panic("only a limit can leave too few terms")
  if layout.terms_allowed(degree) == terms { return end_of_lists(layout, degree) }
  "--terms allows only {terms}"
}

// Says how many terms the lists allow, and why.
fn end_of_lists(layout: Layout, degree: Size) -> Text {
  Known { name, order } = layout.least_known else panic("a list ends")
  terms = layout.terms_allowed(degree) else panic("the search reached that end")
  if not layout.frame.has_pole() { return "{name} has only {terms}" }

  known = "{name} is known only to O({power_of_q(order)})"
  cost = layout.pole_cost(degree)
  "{known}, and at degree {degree} the poles cost {cost}, which leaves {terms}"
}

fn power_of_q(exponent: Fraction) -> Text {
  if exponent.is_whole() { "q^{exponent}" } else { "q^({exponent})" }
}
