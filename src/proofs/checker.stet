// Why the check, with its brackets and remainders, adds up to what the relation says.
part of checker

// The parts have the remainders of the summands' sum.
spec fn add_up_to(
  field: Field,
  searched: [Series],
  size: Int,
  parts: [Part],
  summands: [Placed],
) -> Bool {
  every n in 0..size {
    sum_at(parts, n) % field.prime == value_at(searched, summands, n) % field.prime
  }
}

// Each part is its summand's coefficient and column.
spec fn are_parts(summands: [Placed], columns: Columns, parts: [Part]) -> Bool {
  parts.size == summands.size and every i, summand in summands {
    parts[i].coefficient == summand.coefficient
      and parts[i].shift == summand.shift
      and columns.get(summand.monomial) is some(column)
      and parts[i].values == column
  }
}

proof fn parts_add_up(
  field: Field,
  searched: [Series],
  size: Int,
  columns: Columns,
  summands: [Placed],
  parts: [Part],
) {
  require specs.are_products(field, searched, size, columns), are_parts(summands, columns, parts)
  claim add_up_to(field, searched, size, parts, summands)

  prove every n in 0..size {
    sum_at(parts, n) % field.prime == value_at(searched, summands, n) % field.prime
  } by {
    parts_add_up_at(field, searched, size, columns, summands, parts, n)
  }
}

proof fn parts_add_up_at(
  field: Field,
  searched: [Series],
  size: Int,
  columns: Columns,
  summands: [Placed],
  parts: [Part],
  n: Int,
) {
  require specs.are_products(field, searched, size, columns),
    are_parts(summands, columns, parts),
    0 <= n < size
  decreases summands.size
  claim sum_at(parts, n) >= 0 and value_at(searched, summands, n) >= 0
  claim sum_at(parts, n) % field.prime == value_at(searched, summands, n) % field.prime

  if not summands.is_empty() {
    parts_add_up_at(field, searched, size, columns, summands[1..], parts[1..], n)
    (summand, part) = (summands[0], parts[0])
    specs.same_remainders(
      sum_at(parts[1..], n),
      value_at(searched, summands[1..], n),
      part.coefficient,
      summand.coefficient,
      specs.entry(part.values, n - part.shift),
      specs.coefficient(searched, summand.monomial.factors, n - summand.shift),
      field.prime,
    )
  }
}

proof fn bracketed_adds_up(
  field: Field,
  searched: [Series],
  size: Size,
  bracketed: Bracketed,
  summands: [Part],
  sums: [Part],
  whole: [Placed],
) {
  require add_up_to(field, searched, size, summands, bracketed.summands),
    sums.size == bracketed.brackets.size
  require every i, sum in sums {
    sum.coefficient == 1
      and sum.shift == 0
      and bracketed.brackets[i].is_expanded(field, searched, size, sum.values)
  }

  require every n in 0..size {
    bracketed.value_at(searched, n) == value_at(searched, whole, n)
  }

  claim add_up_to(field, searched, size, summands + sums, whole)

  prove every n in 0..size {
    sum_at(summands + sums, n) % field.prime == value_at(searched, whole, n) % field.prime
  } by {
    brackets_add_up_at(field, searched, bracketed.brackets, sums, n)
  }
}

proof fn brackets_add_up_at(
  field: Field,
  searched: [Series],
  brackets: [Bracket],
  parts: [Part],
  n: Int,
) {
  require parts.size == brackets.size
  require every i, part in parts {
    part.coefficient == 1
      and part.shift == 0
      and specs.entry(part.values, n) == brackets[i].value_at(searched, n) % field.prime
  }

  decreases parts.size

  spec total = brackets.sum(bracket => bracket.value_at(searched, n))
  claim sum_at(parts, n) >= 0
    and total >= 0
    and sum_at(parts, n) % field.prime == total % field.prime

  if not parts.is_empty() {
    brackets_add_up_at(field, searched, brackets[1..], parts[1..], n)
  }
}

// A sum times a tail is the sum of each head times that tail.
proof fn distributes(searched: [Series], heads: [Placed], tail: [Size], n: Int) {
  require n >= 0
  claim range_list(0, n + 1)
      .sum(j => value_at(searched, heads, j) * specs.coefficient(searched, tail, n - j))
    == with_tail(searched, heads, tail, n)

  places = range_list(0, n + 1)
  prove every head in heads {
    Int(head.coefficient)
        * specs.coefficient(searched, head.monomial.factors + tail, n - head.shift)
      == places.sum(j => cell(searched, head, tail, j, n))
  } by {
    specs.associates(searched, head.monomial.factors, tail, head.shift, n)
    sum_scaled(
      places,
      head.coefficient,
      j => specs.coefficient(searched, head.monomial.factors, j - head.shift)
        * specs.coefficient(searched, tail, n - j),
      j => cell(searched, head, tail, j, n),
    )
  }

  prove every j in places {
    value_at(searched, heads, j) * specs.coefficient(searched, tail, n - j)
      == heads.sum(head => cell(searched, head, tail, j, n))
  } by {
    sum_scaled(
      heads,
      specs.coefficient(searched, tail, n - j),
      head => Int(head.coefficient)
        * specs.coefficient(searched, head.monomial.factors, j - head.shift),
      head => cell(searched, head, tail, j, n),
    )
  }

  sum_by_rows_or_columns(
    heads,
    places,
    (head, j) => cell(searched, head, tail, j, n),
    head => Int(head.coefficient)
      * specs.coefficient(searched, head.monomial.factors + tail, n - head.shift),
    j => value_at(searched, heads, j) * specs.coefficient(searched, tail, n - j),
  )
}

spec fn cell(searched: [Series], head: Placed, tail: [Size], j: Int, n: Int) -> Int {
  Int(head.coefficient) * specs.coefficient(searched, head.monomial.factors, j - head.shift)
    * specs.coefficient(searched, tail, n - j)
}

proof fn bracket_multiplies_out(
  field: Field,
  searched: [Series],
  bracket: Bracket,
  sum: [Residue],
  tail: [Residue],
  n: Int,
) {
  require 0 <= n < sum.size, n < tail.size
  require every j in 0..sum.size { sum[j] == value_at(searched, bracket.heads, j) % field.prime }
  require every j in 0..tail.size {
    tail[j] == specs.coefficient(searched, bracket.tail.factors, j) % field.prime
  }

  claim specs.convolution(sum, tail, n) % field.prime == bracket.value_at(searched, n) % field.prime

  places = range_list(0, n + 1)
  factors = bracket.tail.factors

  specs.same_sums(
    places,
    j => specs.entry(sum, j) * specs.entry(tail, n - j),
    j => value_at(searched, bracket.heads, j) * specs.coefficient(searched, factors, n - j),
    field.prime,
  )
  distributes(searched, bracket.heads, factors, n)
}

// Lining a relation up only renumbers its slots, and there's nothing before its place 0.
proof fn aligned_agrees(
  field: Field,
  frame: Frame,
  searched: [Series],
  relation: Relation,
  aligned: Aligned,
  n: Int,
) {
  require aligned.is_of(frame, relation)
  claim relation.holds_at(field, frame, searched, n)
    == (n < aligned.first or aligned.holds_at(field, searched, n - aligned.first))

  prove value_at(searched, aligned.summands, n - aligned.first) == relation.summands.sum(
    summand => Int(summand.coefficient) * specs.in_slot(frame, searched, summand.monomial, n)
  )
}

proof fn verdict_carries_over(
  field: Field,
  frame: Frame,
  searched: [Series],
  relation: Relation,
  aligned: Aligned,
  size: Int,
  difference: Size?,
  end: Int,
  failure: Int?,
) {
  require aligned.is_of(frame, relation), is_verdict(field, searched, aligned, size, difference)
  require end <= aligned.first + size
  require min(failure else end, end) == min(aligned.first + (difference else size), end)
  require if failure is some(n) { n < end and difference is not none }
  claim every n: Int {
    if n < (failure else end) { relation.holds_at(field, frame, searched, n) }
  } by {
    aligned_agrees(field, frame, searched, relation, aligned, n)
  }

  claim if failure is some(n) { not relation.holds_at(field, frame, searched, n) }

  if failure is some(n) { aligned_agrees(field, frame, searched, relation, aligned, n) }
}
