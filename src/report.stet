// Takes the text of a file through each stage, from its definitions to what's printed.
import fnv
import scan
import ./beginnings { Invalid }
import ./definitions { Definition }
import ./equations { Checked }
import ./field { Primes }
import ./obstacles { Obstacle }
import ./search { Refusal, Request }
import ./thinning
import ./translations { Translation }
import ./wording

// Each holds the message for the user.
pub type Failure = invalid(Text) | refused(Text)

// Returns all that the command prints. If the request has no number of terms, the search uses all
// that the lists determine.
pub fn run(text: Str, request: Request, is_brief: Bool = false) -> Text {
  // What's shown was checked to the order that was asked for, on the series that thinning makes of
  // the text's. That those have the same terms as the text's is only tested.
  claim before wording.show(checked, names, degree, brief) {
    any definitions.parse(source) returned found {
      any beginnings.translate(defined, _) returned translation {
        source == text
          and defined == found
          and names == names_of(found)
          and degree == request.degree
          and brief == is_brief
          and answers(checked, request, translation)
      }
    }
  }

  // Nothing else is returned, and the search had no use of the check's prime or its unused terms.
  claim if succeeds {
    any wording.show(checked, _, _, _) returned shown {
      result == shown and search.is_fresh(checked, request.prime)
    }
  }

  // A named prime is the check's, and no other takes its place.
  claim before wording.show(checked, _, _, _) {
    request.prime is none or checked.field == request.prime
  }

  found = definitions.parse(text) catch scan.ParseError(e) {
    fail Failure.invalid("line {e.line}, column {e.column}: {e.message}")
  }

  // A run can be repeated exactly, but no prime is special to every input.
  seed = fnv.hash_64(text)
  translation = beginnings.translate(found, seed) catch Invalid(e) {
    fail Failure.invalid(e.message())
  }

  layout = translation.layout()
  limit = {
    obstacles.refuse_definitions(found, translation, request.prime)
    obstacles.terms_to_use(request.terms, layout.terms_allowed(request.degree))
  } catch Obstacle(obstacle) {
    fail Failure.refused(wording.explain_obstacle(obstacle, layout, request.degree))
  }

  names = names_of(found)
  thinned = thinning.thin(layout)
  var primes = Primes(seed, reserved: request.prime)
  checked = search.find(thinned, request, limit, edit primes) catch Refusal(refusal) {
    fail Failure.refused(
      wording.explain_refusal(refusal, request, limit, thinned.frame, layout, names)
    )
  }

  prove answers(checked, request, translation)
  wording.show(checked, names, request.degree, is_brief)
}

// It holds to the degree and the order that were asked for, and no further than the lists allow.
spec fn answers(checked: Checked, request: Request, translation: Translation) -> Bool {
  opaque
  layout = translation.layout()
  order = checked.split.checked
  checked.holds_for(thinning.thin(layout))
    and checked.degree == request.degree
    and (request.terms is none or request.terms == order)
    and order <= (layout.terms_allowed(request.degree) else order)
}

fn names_of(found: [Definition]) -> List<Text> {
  found.filter_map(each => if each.is_searched { copy each.name } else { none })
}
