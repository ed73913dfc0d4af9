// Takes the text of a file through each stage, from its definitions to what's printed.
import fnv
import scan
import ./beginnings { Invalid }
import ./definitions { Definition }
import ./field { Primes }
import ./obstacles { Obstacle }
import ./search { Refusal, Request }
import ./thinning
import ./wording

// Each holds the message for the user.
pub type Failure = invalid(Text) | refused(Text)

// Returns all that the command prints. If the request has no number of terms, the search uses all
// that the lists determine.
pub fn run(text: Str, request: Request, is_brief: Bool = false) -> Text {
  // What's shown was checked to the order that was asked for, on the series that thinning makes of
  // the text's. That those have the same terms as the text's is only tested.
  claim if succeeds {
    any definitions.parse(source) returned found {
      any beginnings.translate(defined, _) returned translation {
        layout = translation.layout()
        any wording.show(checked, names, degree, brief) returned shown {
          source == text
            and defined == found
            and result == shown
            and names == names_of(found)
            and degree == request.degree
            and brief == is_brief
            and checked.holds_for(thinning.thin(layout))
            and checked.degree == request.degree
            and search.is_fresh(checked, request.prime)
            and (request.terms is none or request.terms == checked.split.checked)
            and is_within(checked.split.checked, layout.terms_allowed(request.degree))
        }
      }
    }
  }

  // A named prime is the check's, and no other takes its place.
  claim before wording.show(checked, _, _, _) {
    request.prime is none or checked.field == request.prime
  }

  found = definitions.parse(text) catch scan.ParseError(e) {
    fail Failure.invalid("line {e.line}, column {e.column}: {e.message}")
  }

  // A run can be repeated exactly, but no prime is special to every input.
  seed = fnv.hash_64(text)
  translation = beginnings.translate(found, seed) catch Invalid(e) {
    fail Failure.invalid(e.message())
  }

  layout = translation.layout()
  limit = {
    obstacles.refuse_definitions(found, translation, request.prime)
    obstacles.terms_to_use(request.terms, layout.terms_allowed(request.degree))
  } catch Obstacle(obstacle) {
    fail Failure.refused(wording.explain_obstacle(obstacle, layout, request.degree))
  }

  names = names_of(found)
  thinned = thinning.thin(layout)
  var primes = Primes(seed, reserved: request.prime)
  checked = search.find(thinned, request, limit, edit primes) catch Refusal(refusal) {
    fail Failure.refused(
      wording.explain_refusal(refusal, request, limit, thinned.frame, layout, names)
    )
  }

  wording.show(checked, names, request.degree, is_brief)
}

spec fn is_within(terms: Int, allowed: Size?) -> Bool { terms <= (allowed else terms) }

fn names_of(found: [Definition]) -> List<Text> {
  found.filter_map(each => if each.is_searched { copy each.name } else { none })
}
