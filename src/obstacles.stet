// Decides the refusals that come before any search.
import ./budget
import ./definitions { Definition }
import ./expansion
import ./field { Field }
import ./formulas { Known, Layout }

// Each name is that of the definition at fault.
pub type Obstacle =
  | unsuited_prime(Field, name: Text)
  | short_list(name: Text, entries: Size)
  | hidden_start(Known)      // powers of q put a series' start at or past its order
  | past_lists(terms: Size)  // --terms asks for more than the lists allow

// Fails with the first Obstacle that's in the definitions themselves.
pub fn refuse_definitions(all: [Definition], layout: Layout, prime: Field?) {
  if prime is some(named) and expansion.first_unsuited(named, layout) is some(index) {
    fail Obstacle.unsuited_prime(named, all[index].name)
  }

  for index, shortest in definitions.shortest_lists(all) {
    if shortest is some(entries) and entries < budget.least_entries {
      fail Obstacle.short_list(all[index].name, entries)
    }
  }

  if layout.first_hidden is some(known) { fail Obstacle.hidden_start(known) }
}

// Takes the terms that were asked for and those that the lists allow. None stands for no limit.
pub fn terms_to_use(asked: Size?, allowed: Size?) -> Size? {
  // No coefficient past the end of a list is ever used.
  claim if succeeds and allowed is some(most) { result is some(terms) and terms <= most }
  claim if succeeds and asked is not none { result == asked }
  claim fails == (asked is some(terms) and allowed is some(most) and terms > most)

  most = allowed else return asked
  terms = asked else return most
  if terms > most { fail Obstacle.past_lists(terms) }
  terms
}
