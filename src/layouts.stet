// The series of a search, as it works with them.
import ./formulas { Formula }
import ./fractions { Fraction }
import ./frames { Frame }

// The formulas are all that it takes to expand the searched series. They have no names.
pub data Layout {
  formulas: Frozen<List<Formula>>,
  searched: List<Searched>,
  frame: Frame,
  least_known: Known?,  // none if no searched series ever ends
}

pub fn Layout.new(
  take formulas: Frozen<List<Formula>>,
  take searched: List<Searched>,
  step: Size = 1,
) -> Layout {
  var least_known: Known? = none
  for each in searched {
    known = each.known else continue
    if least_known.map(least => known.order.is_below(least.order)) else true { least_known = known }
  }

  frame = Frame(searched.map(each => each.start), step)
  Layout { formulas, searched, frame, least_known }
}

// Lays out the searched series at these positions as if they were searched alone.
pub fn Layout.with_only(self, positions: [Size]) -> Layout {
  Layout(@formulas, positions.map(at => @searched[at]), @frame.step)
}

// What the poles cost the lists in a search up to the degree.
pub fn Layout.pole_cost(self, degree: Size) -> Fraction { @frame.deepest_pole().times(degree - 1) }

// Returns the most terms that the lists allow, or none if no search could reach the end of one.
pub fn Layout.terms_allowed(self, degree: Size) -> Size? {
  left = (try @least_known).order.minus(@pole_cost(degree)).floor()
  if left.negative { 0 } else { Size.of(try left.to_int()) }
}

// Returns how many of each formula's coefficients go into the searched series' first.
pub fn Layout.least_sizes(self) -> List<Size> {
  formulas.least_sizes(@formulas, @searched.map(each => each.index))
}

// A searched series is q^start times the formula at its index, with q^step for q.
pub data Searched { index: Size, start: Fraction, known: Known? }

// A searched series that comes from a list, and so is only known to O(q^order).
pub data Known { name: Text, order: Fraction }
