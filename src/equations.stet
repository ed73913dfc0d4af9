// Relations with exact coefficients, and the check that they have to pass before they're printed.
import ./budget { Split }
import ./checker
import ./specs
import ./expansion
import ./field { Field, Primes }
import ./fractions { Fraction }
import ./frames { Frame }
import ./layouts { Layout }
import ./monomials { Monomial }
import ./relations { Image, Relation, Summand }
import ./series { Series }

pub data ExactSummand { monomial: Monomial, coefficient: Fraction }

// The lead equals the sum of the summands, whose monomials come before it and are in order.
pub data Equation { lead: Monomial, summands: List<ExactSummand> }

// Shows the equation in the notation of the definitions, with its highest summands first.
pub fn Equation.show(self, names: [Text]) -> Text {
  var right = ""
  for summand in reverse @summands {
    is_negative = summand.coefficient.numerator.negative
    if right.is_empty() {
      if is_negative { right.add("-") }
    } else {
      right.add(if is_negative { " - " } else { " + " })
    }

    right.add(show_product(summand.coefficient.abs(), summand.monomial, names))
  }

  "{@lead.show(names)} = {if right.is_empty() { "0" } else { right }}"
}

fn show_product(coefficient: Fraction, monomial: Monomial, names: [Text]) -> Text {
  number = "{coefficient}"
  if monomial.degree == 0 { return number }
  if number == "1" { monomial.show(names) } else { "{number}*{monomial.show(names)}" }
}

// The two sides have the same coefficient in slot n, modulo the prime.
spec fn Equation.holds_at(self, field: Field, frame: Frame, searched: [Series], n: Int) -> Bool {
  right = @summands.sum(
    summand => Int(summand.coefficient.residue(field) else 0)
      * specs.in_slot(frame, searched, summand.monomial, n)
  )
  (every summand in @summands { summand.coefficient.residue(field) is not none })
    and right % field.prime == specs.in_slot(frame, searched, @lead, n) % field.prime
}

spec fn Equation.has_image(self, field: Field, relation: Relation) -> Bool {
  relation.lead == @lead
    and relation.summands.size == @summands.size
    and every i, summand in @summands {
      relation.summands[i].monomial == summand.monomial
        and summand.coefficient.residue(field) == relation.summands[i].coefficient
    }
}

// Returns none if the prime divides a denominator.
fn Equation.modulo(self, field: Field) -> Relation? {
  claim if result is some(relation) { @has_image(field, relation) }

  var summands = List<Summand>()
  for summand in @summands {
    coefficient = try summand.coefficient.residue(field)
    summands.push(Summand { monomial: summand.monomial, coefficient })
  }

  Relation { lead: @lead, summands }
}

fn modulo(field: Field, equations: [Equation]) -> Image? {
  claim if result is some(image) { image.field == field and is_image_of(image, equations) }

  var all = List<Relation>()
  for equation in equations { all.push(try equation.modulo(field)) }
  Image { field, relations: all }
}

spec fn is_image_of(image: Image, equations: [Equation]) -> Bool {
  image.relations.size == equations.size
    and every i, equation in equations { equation.has_image(image.field, image.relations[i]) }
}

// Draws a new prime modulo which the series and the equations make sense.
fn draw_image(layout: Layout, equations: [Equation], edit primes: Primes) -> Image {
  claim if succeeds { is_image_of(result, equations) }
  claim primes.below <= old primes.below and primes.reserved == old primes.reserved
  claim if succeeds {
    result.field.prime < old primes.below and primes.below == result.field.prime
  }

  loop {
    field = expansion.draw_field(layout, edit primes)
    if modulo(field, equations) is some(image) { return image }
  }
}

// Equations that held on all of the split's terms modulo the prime. Only a check makes one.
pub type Checked {
  pub readonly equations: List<Equation>,
  pub readonly split: Split,
  pub readonly degree: Size where it > 0,  // how high their multiples hold too
  pub readonly field: Field,
}

pub fn Checked.image(self) -> Image {
  modulo(@field, @equations) else panic("they were checked modulo this prime")
}

// If series are multiplied correctly, each equation holds modulo the prime on every coefficient
// that the split checks, of the series that the layout expands to.
pub spec fn Checked.holds_for(self, layout: Layout) -> Bool {
  opaque
  frame = layout.frame
  searched = expansion.expand(@field, layout, @split.checked, @degree)
  not specs.multiplies(@field, searched, frame.size(@split.checked, @degree))
    or every equation in @equations {
      every n: Int {
        if frame.term_in(equation.lead, n) < @split.checked
            or frame.matters(equation.lead, n, @split.checked, @degree) {
          equation.holds_at(@field, frame, searched, n)
        }
      }
    }
}

// Expands the series afresh modulo a new prime, and fails with the first Mismatch if there is one.
pub fn check(
  layout: Layout,
  equations: [Equation],
  split: Split,
  degree: Size,
  edit primes: Primes,
) -> Checked {
  claim if succeeds {
    result.equations == equations and result.split == split and result.degree == degree
  }

  claim if succeeds { result.holds_for(layout) }
  claim primes.below <= old primes.below and primes.reserved == old primes.reserved
  claim if succeeds {
    result.field.prime < old primes.below and primes.below == result.field.prime
  }

  claim if succeeds {
    checker.first_mismatch(field: result.field, terms: split.checked) returned none
  }

  check_image(layout, equations, draw_image(layout, equations, edit primes), split, degree)
}

// Checks them again modulo a prime that suits the series. Returns none if that divides one of their
// denominators.
pub fn Checked.recheck(self, layout: Layout, field: Field) -> Checked? {
  claim if succeeds and result is some(again) {
    again == Checked { ..self, field } and again.holds_for(layout)
  }

  check_image(layout, @equations, try modulo(field, @equations), @split, @degree)
}

fn check_image(
  layout: Layout,
  equations: [Equation],
  image: Image,
  split: Split,
  degree: Size,
) -> Checked {
  proved require is_image_of(image, equations)
  claim if succeeds {
    result.equations == equations and result.split == split and result.degree == degree
  }

  claim if succeeds { result.field == image.field and result.holds_for(layout) }
  claim if succeeds {
    checker.first_mismatch(field: result.field, terms: split.checked) returned none
  }

  searched = expansion.expand(image.field, layout, split.checked, degree)
  frame = layout.frame
  mismatch =
    checker.first_mismatch(image.field, frame, searched, image.relations, split.checked, degree)
  if mismatch is some(found) { fail found }

  proof if specs.multiplies(image.field, searched, frame.size(split.checked, degree)) {
    prove every i in 0..equations.size {
      every n: Int {
        if frame.term_in(equations[i].lead, n) < split.checked
            or frame.matters(equations[i].lead, n, split.checked, degree) {
          equations[i].holds_at(image.field, frame, searched, n)
        }
      }
    } by {
      holds_as_its_image(image.field, frame, searched, equations[i], image.relations[i], n)
    }
  }

  Checked { equations, split, degree, field: image.field }
}

proof fn holds_as_its_image(
  field: Field,
  frame: Frame,
  searched: [Series],
  equation: Equation,
  relation: Relation,
  n: Int,
) {
  require equation.has_image(field, relation), relation.holds_at(field, frame, searched, n)
  claim equation.holds_at(field, frame, searched, n)
}
