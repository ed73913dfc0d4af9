// Decides the refusals that come before any search.
import ./budget
import ./definitions { Definition }
import ./expansion
import ./field { Field }
import ./formulas
import ./fractions { Fraction }
import ./layouts { Known }
import ./translations { Translation }

// Each name is that of the definition at fault.
pub type Obstacle =
  | unsuited_prime(Field, name: Text)
  | short_list(name: Text, entries: Size)
  | hidden_start(Known)      // powers of q put a series' start at or past its order
  | past_lists(terms: Size)  // --terms asks for more than the lists allow

// Fails with the first Obstacle that's in a searched series, or a helper that one uses.
pub fn refuse_definitions(all: [Definition], translation: Translation, prime: Field?) {
  written = translation.as_written()
  sizes = formulas.least_sizes(written, translation.searched.map(each => each.index))
  if prime is some(named) and expansion.first_unsuited(named, written, sizes) is some(index) {
    fail Obstacle.unsuited_prime(named, all[index].name)
  }

  for index, formula in written {
    if sizes[index] > 0
        and formula.shortest_list() is some(entries)
        and entries < budget.least_entries {
      fail Obstacle.short_list(all[index].name, entries)
    }
  }

  refuse_hidden_starts(translation)
}

fn refuse_hidden_starts(translation: Translation) {
  // Counting these in order keeps a long chain of helpers from overflowing the stack.
  var zeros = List<Int>()
  for formula in translation.formulas { zeros.push(formula.written_zeros(zeros)) }

  for searched in translation.searched {
    known = searched.known else continue
    if is_hidden(searched.start, Fraction.of(zeros[searched.index]), known.order) {
      fail Obstacle.hidden_start(known)
    }
  }
}

// Returns whether powers of q put a series' start at or past the order to which it's known. The
// series is q^start times a formula that's written with this many zeros first.
fn is_hidden(start: Fraction, zeros: Fraction, order: Fraction) -> Bool {
  if start.numerator.sign() <= 0 { return false }
  if not start.is_below(order) { return true }

  // A series that would be zero that far without them may well be zero.
  zeros.is_below(order) and not start.plus(zeros).is_below(order)
}

// Takes the terms that were asked for and those that the lists allow. None stands for no limit.
pub fn terms_to_use(asked: Size?, allowed: Size?) -> Size? {
  // No coefficient past the end of a list is ever used.
  claim if succeeds and allowed is some(most) { result is some(terms) and terms <= most }
  claim if succeeds and asked is not none { result == asked }
  claim fails == (asked is some(terms) and allowed is some(most) and terms > most)

  most = allowed else return asked
  terms = asked else return most
  if terms > most { fail Obstacle.past_lists(terms) }
  terms
}
