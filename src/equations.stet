// Relations with exact coefficients, and the check that they have to pass before they're printed.
import ./budget { Split }
import ./definitions { Definition }
import ./expansion
import ./field { Field, Primes }
import ./fractions { Fraction }
import ./monomials { Monomial }
import ./relations { Relation }

pub data Term { monomial: Monomial, coefficient: Fraction }

// The lead equals the sum of the terms, whose monomials come before it and are in order.
pub data Equation { lead: Monomial, terms: List<Term> }

// Shows the equation in the notation of the definitions, with its highest terms first.
pub fn Equation.show(self, names: [Text]) -> Text {
  var right = ""
  for term in reverse @terms {
    is_negative = term.coefficient.numerator.negative
    if right.is_empty() {
      if is_negative { right.add("-") }
    } else {
      right.add(if is_negative { " - " } else { " + " })
    }

    right.add(show_product(term.coefficient.abs(), term.monomial, names))
  }

  "{@lead.show(names)} = {if right.is_empty() { "0" } else { right }}"
}

fn show_product(coefficient: Fraction, monomial: Monomial, names: [Text]) -> Text {
  number = "{coefficient}"
  if monomial.degree == 0 { return number }
  if number == "1" { monomial.show(names) } else { "{number}*{monomial.show(names)}" }
}

// Returns none if the prime divides a denominator.
fn modulo(field: Field, equations: [Equation]) -> List<Relation>? {
  var all = List<Relation>()
  for equation in equations {
    var terms = List<relations.Term>()
    for term in equation.terms {
      coefficient = try term.coefficient.residue(field)
      terms.push(relations.Term { monomial: term.monomial, coefficient })
    }

    all.push(Relation { lead: equation.lead, terms })
  }

  all
}

// Equations as they are modulo one prime.
pub data Image { field: Field, relations: List<Relation> }

pub spec fn Image.is_of(self, equations: [Equation]) -> Bool {
  modulo(@field, equations) == @relations
}

// Draws a new prime modulo which the definitions and the equations make sense.
pub fn draw_image(definitions: [Definition], equations: [Equation], edit primes: Primes) -> Image {
  claim if succeeds { result.is_of(equations) }
  claim primes.below <= old primes.below
  claim if succeeds {
    result.field.prime < old primes.below and primes.below == result.field.prime
  }

  loop {
    field = expansion.draw_field(definitions, edit primes)
    if modulo(field, equations) is some(relations) { return Image { field, relations } }
  }
}

// Equations that held on all of the split's coefficients modulo the prime. Only `check` makes one.
pub type Checked {
  pub readonly equations: List<Equation>,
  pub readonly split: Split,
  pub readonly field: Field,
}

pub spec fn without(equations: [Equation], is_omitted: [Bool]) -> [Equation] {
  range_list(0, equations.size)
    .filter(index => is_omitted.get(index) != true)
    .map(index => equations[index])
}

pub fn Checked.omit(edit self, is_omitted: [Bool]) {
  require is_omitted.size == @equations.size
  claim @equations == without(old @equations, is_omitted)
  claim @split == old @split and @field == old @field

  var kept = List<Equation>()
  for index, equation in @equations {
    if not is_omitted[index] { kept.push(equation) }
  }

  @equations = kept
}

// Expands the series afresh modulo a new prime, and fails with the first Mismatch if there is one.
pub fn check(
  definitions: [Definition],
  equations: [Equation],
  split: Split,
  edit primes: Primes,
) -> Checked {
  claim if succeeds { result.equations == equations and result.split == split }
  claim primes.below <= old primes.below
  claim if succeeds {
    result.field.prime < old primes.below and primes.below == result.field.prime
  }

  claim if succeeds {
    relations.first_mismatch(field: result.field, size: split.checked) returned none
  }

  image = draw_image(definitions, equations, edit primes)
  searched = expansion.expand(image.field, definitions, split.checked)
  mismatch = relations.first_mismatch(image.field, searched, image.relations, split.checked)
  if mismatch is some(found) { fail found }
  Checked { equations, split, field: image.field }
}
