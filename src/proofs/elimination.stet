// Why columns that begin in different rows need no elimination.
part of elimination

proof fn staircase_is_reduced(
  field: Field,
  rows: Size,
  columns: [List<Residue>],
  starts: [Size],
  reduced: Reduced,
) {
  require begin_at(field, rows, columns, starts), is_staircase(rows, starts)
  require reduced.pivots == range_list(0, starts.size).filter(i => starts[i] < rows)
  require reduced.dependents.map(dependent => dependent.index)
    == range_list(0, starts.size).filter(i => starts[i] >= rows)
  require every dependent in reduced.dependents {
    dependent.multiples.size == reduced.pivots.size
      and every multiple in dependent.multiples { multiple == 0 }
  }

  claim reduced.is_form_of(field, rows, columns)

  pivots = reduced.pivots
  prove every index in 0..starts.size { pivots.has(index) == (starts[index] < rows) }
  prove reduced.lists_columns(columns.size)
  prove every dependent in reduced.dependents { reduced.explains(field, rows, columns, dependent) }

  prove are_steps(rows, starts, pivots)
  prove every multiples: List<Residue> {
    if multiples.size == pivots.size
        and (every multiple in multiples { multiple < field.prime })
        and every row in 0..rows {
          reduced.combination(columns, multiples, row) % field.prime == 0
        } {
      every multiple in multiples { multiple == 0 }
    }
  } by {
    multiples_are_zero(field, rows, columns, starts, reduced, multiples, rows)
  }
}

// Each pivot begins in a row of its own.
spec fn are_steps(rows: Int, starts: [Size], pivots: [Size]) -> Bool {
  (every pivot in pivots { pivot < starts.size and starts[pivot] < rows })
    and every j in 0..pivots.size {
      every i in 0..j { starts[pivots[i]] != starts[pivots[j]] }
    }
}

// Going down the rows, the pivot that begins in each is the only one left that could count there.
proof fn multiples_are_zero(
  field: Field,
  rows: Size,
  columns: [List<Residue>],
  starts: [Size],
  reduced: Reduced,
  multiples: [Residue],
  below: Int,
) {
  require begin_at(field, rows, columns, starts), are_steps(rows, starts, reduced.pivots)
  require multiples.size == reduced.pivots.size,
    every multiple in multiples { multiple < field.prime }
  require every row in 0..rows {
    reduced.combination(columns, multiples, row) % field.prime == 0
  }

  require 0 <= below <= rows
  decreases below
  claim every k, pivot in reduced.pivots { starts[pivot] >= below or multiples[k] == 0 }

  if below > 0 {
    (row, pivots) = (below - 1, reduced.pivots)
    multiples_are_zero(field, rows, columns, starts, reduced, multiples, row)
    if pivots.find_where(pivot => starts[pivot] == row) is some(at) and multiples[at] != 0 {
      sum_differs_at(
        range_list(0, pivots.size),
        at,
        k => Int(multiples.get(k) else 0) * entry(columns, pivots[k], row),
        _ => 0,
      )
      product_is_not_zero(field, multiples[at], entry(columns, pivots[at], row))
    }
  }
}
