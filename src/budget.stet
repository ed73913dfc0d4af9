// Decides which terms a search may use, and which are kept back for the check. A term is a power
// of q, so a series in q^k has a coefficient for only one term in k.

const least_searched = 10

// A list needs this many, since putting q^k for q gives it more terms but no more coefficients.
pub const least_entries = 20

// Where the series never end, a check goes at least this far.
const least_checked = 1000

// A search takes half of the terms, so one of up to this many doesn't make the check any longer.
const most_in_small_search = least_checked / 2

// No machine could hold more terms than this. It's the most that an option can ask for, and the
// order of the deepest pole.
pub const most_terms = 1_000_000_000_000

// Relations are found from the first `searched` terms, and checked on the first `checked`.
//
// Keeping back half matters for series that begin late. If f begins at q^s, some power of f is zero
// on all of the searched terms. The first such power begins before twice their number, so the
// check sees that it isn't zero.
pub type Split { pub readonly searched: Size, pub readonly checked: Size }
  claim @searched >= 10 and @checked - @searched >= @searched

pub fn Split.unused(self) -> Size { @checked - @searched }

// The fewest terms with which this many products can be searched.
pub fn needed(products: Size) -> Int { 2 * max(products, least_searched) }

// Series in q^step need that many terms for each coefficient, and a large search takes them at
// once. A small one finds out as it goes, so that its check may still stop at `least_checked`.
pub fn in_steps(wanted: Size, coefficients: Size, step: Size) -> Size {
  require step > 0
  claim result >= wanted

  if wanted <= most_in_small_search or coefficients > most_terms / step { return wanted }
  max(wanted, coefficients * step)
}

// Searches `wanted` terms, or as near to that as the products and the limit allow. Returns none if
// there are too few. With no limit, there are as many terms as we like.
pub fn split(products: Size, wanted: Size, limit: Size?) -> Split? {
  claim (result is none) == (limit is some(terms) and (terms < 2 * products or terms < 20))
  claim if result is some(made) { made.searched >= products }
  claim if result is some(made) and limit is some(terms) { made.checked == terms }
  claim if result is some(made) { made.searched >= wanted or made.searched == made.checked / 2 }

  searched = max(wanted, max(products, least_searched))
  terms = limit else return Split { searched, checked: max(2 * searched, least_checked) }
  if terms < needed(products) { return none }
  Split { searched: min(searched, terms / 2), checked: terms }
}

expect [in_steps(500, 30, 24), in_steps(501, 30, 24), in_steps(900, 30, 24)] == [500, 720, 900]
expect in_steps(501, 30, 1 << 56) == 501
expect split(30, 46, none) == Split { searched: 46, checked: 1000 }
expect split(600, 0, none) == Split { searched: 600, checked: 1200 }
expect split(30, 46, 61) == Split { searched: 30, checked: 61 }
expect split(30, 46, 59) is none
expect split(2, 18, 19) is none
