// Reads a product of the series a, b, c and so on, such as "aab".
fn product(letters: Str) -> Monomial { Monomial(letters.bytes.map(letter => Size(letter - 'a'))) }

fn rule(lead: Str, coefficient: Residue, other: Str) -> Relation {
  Relation { lead: product(lead), terms: [Term { monomial: product(other), coefficient }] }
}

fn verdicts(relations: [Relation]) -> List<Bool> { follows(Image { field: Field(101), relations }) }

expect verdicts([]) == []
expect verdicts([rule("aa", 2, "b"), rule("aac", 2, "bc")]) == [false, true]
expect verdicts([rule("aa", 2, "b"), rule("cc", 1, "d")]) == [false, false]

test "a relation that's left when two leads cancel follows, with the right coefficient only" {
  earlier = [rule("aa", 2, "c"), rule("ab", 6, "d")]
  expect verdicts(earlier + [rule("bc", 3, "ad")]) == [false, false, true]
  expect verdicts(earlier + [rule("bc", 4, "ad")]) == [false, false, false]
}

test "a relation that needs a chain of cancellations follows" {
  // With b = a^2, c = a^3 and d = a^4, the last is a^6 in two ways.
  earlier = [rule("aa", 1, "b"), rule("ab", 1, "c"), rule("ac", 1, "d")]
  expect verdicts(earlier + [rule("cc", 1, "bd")]) == [false, false, false, true]
}
