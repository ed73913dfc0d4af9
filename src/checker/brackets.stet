// Checks one relation with few multiplications, by taking out the tails that its summands share.
part of checker

// The tail times the sum of the heads.
data Bracket { tail: Monomial, heads: List<Placed> }

// The sum of the summands and the brackets.
data Bracketed { summands: List<Placed> = [], brackets: List<Bracket> = [] }

spec fn Bracket.value_at(self, searched: [Series], n: Int) -> Int {
  with_tail(searched, @heads, @tail.factors, n)
}

spec fn Bracket.is_expanded(
  self,
  field: Field,
  searched: [Series],
  size: Int,
  values: [Residue],
) -> Bool {
  values.size == size and every n in 0..size { values[n] == @value_at(searched, n) % field.prime }
}

spec fn with_tail(searched: [Series], heads: [Placed], tail: [Size], n: Int) -> Int {
  heads.sum(
    head => Int(head.coefficient)
      * specs.coefficient(searched, head.monomial.factors + tail, n - head.shift)
  )
}

spec fn Bracketed.value_at(self, searched: [Series], n: Int) -> Int {
  value_at(searched, @summands, n) + @brackets.sum(bracket => bracket.value_at(searched, n))
}

fn bracket_tails(summands: [Placed]) -> Bracketed {
  claim every searched: List<Series> {
    every n: Int {
      result.value_at(searched, n) == value_at(searched, summands, n)
    }
  }

  var bracketed = Bracketed {}
  by_tail = summands.group_by(summand => summand.monomial.tail())
  for done, entry in by_tail.entry_list() {
    invariant every searched: List<Series> {
      every n: Int {
        bracketed.value_at(searched, n)
          == by_tail.entry_list()[..done].sum(each => value_at(searched, each.value, n))
      }
    }

    spec before = bracketed
    (tail, alike) = (entry.key, entry.value)
    if alike.size == 1 {
      bracketed.summands.push(alike[0])
    } else {
      bracketed.brackets.push(Bracket(tail, alike))
    }

    prove every searched: List<Series> {
      every n: Int {
        bracketed.value_at(searched, n)
          == before.value_at(searched, n) + value_at(searched, alike, n)
      }
    }
  }

  prove every searched: List<Series> {
    every n: Int {
      by_tail.entry_list().sum(each => value_at(searched, each.value, n))
        == value_at(searched, summands, n)
    }
  } by {
    sum_by_groups(
      summands,
      summand => summand.monomial.tail(),
      by_tail,
      summand => Int(summand.coefficient)
        * specs.coefficient(searched, summand.monomial.factors, n - summand.shift),
    )
  }

  bracketed
}

fn Bracket.new(tail: Monomial, summands: [Placed]) -> Bracket {
  proved require every summand in summands { summand.monomial.tail() == tail }
  claim every searched: List<Series> {
    every n: Int {
      result.value_at(searched, n) == value_at(searched, summands, n)
    }
  }

  heads = summands.map(summand => Placed { ..summand, monomial: summand.monomial.head() })
  Bracket { tail, heads }
}

fn Bracketed.monomials(self, lead: Monomial) -> List<Monomial> {
  var all = Set.of([lead])
  for summand in @summands { all.add(summand.monomial) }
  for bracket in @brackets {
    all.add(bracket.tail)
    for head in bracket.heads { all.add(head.monomial) }
  }

  all.keys().sorted()
}

fn bracketed_difference(field: Field, searched: [Series], relation: Aligned, size: Size) -> Size? {
  claim if specs.multiplies(field, searched, size) {
    is_verdict(field, searched, relation, size, result)
  }

  bracketed = bracket_tails(relation.summands)
  columns = products.multiply_out(field, searched, bracketed.monomials(relation.lead), size)
  prove if specs.multiplies(field, searched, size) {
    specs.are_products(field, searched, size, columns)
  }

  brackets = parallel.map(bracketed.brackets, bracket => expand(field, bracket, columns, size))
  summands = parts_of(bracketed.summands, columns)
  sums = brackets.map(values => Part { coefficient: 1, values })
  proof if specs.multiplies(field, searched, size) {
    parts_add_up(field, searched, size, columns, bracketed.summands, summands)
    bracketed_adds_up(field, searched, size, bracketed, summands, sums, relation.summands)
  }

  first_difference(field, relation.left(columns), summands + sums)
}

fn expand(field: Field, bracket: Bracket, columns: Columns, size: Size) -> Series {
  claim every searched: List<Series> {
    if specs.multiplies_pairs(field, size) and specs.are_products(field, searched, size, columns) {
      bracket.is_expanded(field, searched, size, result)
    }
  }

  heads = parts_of(bracket.heads, columns)
  sum = add_up(field, heads, size)
  tail = columns[bracket.tail]
  product = series.multiply(field, sum, tail)
  prove every searched: List<Series> {
    if specs.multiplies_pairs(field, size) and specs.are_products(field, searched, size, columns) {
      bracket.is_expanded(field, searched, size, product)
    }
  } by {
    parts_add_up(field, searched, size, columns, bracket.heads, heads)
    prove specs.is_reduced(field, size, sum) and specs.is_reduced(field, size, tail)
    prove every n in 0..size { product[n] == bracket.value_at(searched, n) % field.prime } by {
      bracket_multiplies_out(field, searched, bracket, sum, tail, n)
    }
  }

  product
}
