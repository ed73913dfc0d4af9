// The shortcut for columns that begin in different rows, and what it means to be reduced.
part of elimination

// A matrix, by columns.
spec fn entry(columns: [List<Residue>], index: Int, row: Int) -> Int {
  if columns.get(index) is some(column) { column.get(row) else 0 } else { 0 }
}

// One row of a sum of multiples of the pivots' columns.
spec fn Reduced.combination(self, columns: [List<Residue>], multiples: [Residue], row: Int) -> Int {
  range_list(0, @pivots.size)
    .sum(k => Int(multiples.get(k) else 0) * entry(columns, @pivots[k], row))
}

// This is the matrix's reduced row echelon form. There's only one, so plain elimination finds it.
spec fn Reduced.is_form_of(self, field: Field, rows: Int, columns: [List<Residue>]) -> Bool {
  @lists_columns(columns.size)
    and @has_independent_pivots(field, rows, columns)
    and every dependent in @dependents { @explains(field, rows, columns, dependent) }
}

// Each column is listed once, and in order.
spec fn Reduced.lists_columns(self, width: Int) -> Bool {
  @pivots == range_list(0, width).filter(index => @pivots.has(index))
    and @dependents.map(dependent => dependent.index)
      == range_list(0, width).filter(index => not @pivots.has(index))
}

spec fn Reduced.has_independent_pivots(
  self,
  field: Field,
  rows: Int,
  columns: [List<Residue>],
) -> Bool {
  every multiples: List<Residue> {
    if multiples.size == @pivots.size
        and (every multiple in multiples { multiple < field.prime })
        and every row in 0..rows { @combination(columns, multiples, row) % field.prime == 0 } {
      every multiple in multiples { multiple == 0 }
    }
  }
}

// The column is that sum of multiples, and only of earlier pivots.
spec fn Reduced.explains(
  self,
  field: Field,
  rows: Int,
  columns: [List<Residue>],
  dependent: Dependent,
) -> Bool {
  dependent.multiples.size == @pivots.size
    and (every k, pivot in @pivots { pivot < dependent.index or dependent.multiples[k] == 0 })
    and every row in 0..rows {
      @combination(columns, dependent.multiples, row) % field.prime
        == entry(columns, dependent.index, row)
    }
}

// Column i's first entry that isn't zero is in row `starts[i]`, if it has one.
spec fn begin_at(field: Field, rows: Int, columns: [List<Residue>], starts: [Size]) -> Bool {
  columns.size == starts.size and every index, start in starts {
    (every row in 0..min(start, rows) { entry(columns, index, row) == 0 })
      and (start >= rows or 0 < entry(columns, index, start) < field.prime)
  }
}

spec fn is_staircase(rows: Int, starts: [Size]) -> Bool {
  every j in 0..starts.size {
    every i in 0..j { starts[i] >= rows or starts[i] != starts[j] }
  }
}

// Returns the reduced form at once if no two columns begin in the same row.
pub fn of_staircase(rows: Size, starts: [Size]) -> Reduced? {
  claim (result is not none) == is_staircase(rows, starts)
  claim every field: Field {
    every columns: List<List<Residue>> {
      if result is some(reduced) and begin_at(field, rows, columns, starts) {
        reduced.is_form_of(field, rows, columns)
      }
    }
  }

  var is_taken = List.filled(rows, false), pivots = List<Size>(), zeros = List<Size>()
  for index, start in starts {
    // The columns so far are a staircase, or it would have returned.
    invariant is_taken.size == rows and is_staircase(rows, starts[..index])
    invariant every row in 0..rows {
      is_taken[row] == any i in 0..index { starts[i] == row }
    }

    invariant pivots == range_list(0, index).filter(i => starts[i] < rows)
    invariant zeros == range_list(0, index).filter(i => starts[i] >= rows)

    if start < rows and replace(edit is_taken[start], true) { return none }
    if start < rows { pivots.push(index) } else { zeros.push(index) }
  }

  dependents = zeros.map(index => Dependent { index, multiples: List.filled(pivots.size, 0) })
  reduced = Reduced { pivots, dependents }

  prove every field: Field {
    every columns: List<List<Residue>> {
      if begin_at(field, rows, columns, starts) { reduced.is_form_of(field, rows, columns) }
    }
  } by {
    staircase_is_reduced(field, rows, columns, starts, reduced)
  }

  reduced
}
