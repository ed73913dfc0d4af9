// Blocked elimination modulo a prime.
//
// It goes down the rows a panel at a time. A panel's pivots are the earliest columns that are
// independent in its rows, so a column only ever loses multiples of earlier ones, and those that
// end as zero are the ones that plain elimination finds dependent.
//
// A column takes no part until the panel where it begins, or after its pivot's. Products of series
// that begin at different powers of q form such a staircase, and then few are held at once.
//
// A random sum of all the columns is eliminated along with them, as a checksum. If the pivots
// weren't independent, other weights would give the same sum, and only a guess could recover ours.
part staircase, proofs/elimination

import random
import ./field { Field, Residue, product_is_not_zero }
import ./panels { Column, Panel, panel_rows }
import ./tiles

// A column without a pivot, as a sum of multiples of those that have one.
pub data Dependent { index: Size, multiples: List<Residue> }

// A reduced row echelon form, without its rows of zeros or its pivots' own columns.
pub data Reduced {
  pivots: List<Size>,  // the column of each row's leading 1
  dependents: List<Dependent>,
}

pub fn Reduced.rank(self) -> Size { @pivots.size }

// Column i is zero above row `starts[i]`. `build` returns the rest of each column that it's asked
// for, and is asked for a few at a time, in order.
pub fn reduce(
  field: Field,
  rows: Size,
  starts: [Size],
  has_checksum: Bool,
  build: fn([Size]) -> List<Column>,
) -> Reduced {
  var arrivals = List.filled(rows.ceil_div(panel_rows), List<Size>()), zeros = List<Size>()
  for index, start in starts {
    if start < rows { arrivals[start / panel_rows].push(index) } else { zeros.push(index) }
  }

  // A checksum of zeros is passed over, and so costs nothing.
  var rng = random.new(u64(field.prime))
  weights = starts.map(_ => field.of(if has_checksum { rng.below(field.prime) } else { 0 }))

  // The checksum has the highest index, so it's always the last of these.
  var waiting: List<Column> = [Column.ending_with(starts.size, List.filled(rows, 0), rows)]
  var finished = List<List<Column>>()
  for number, indexes in arrivals {
    if not indexes.is_empty() {
      arrived = build(indexes)
      edit checksum = waiting[waiting.size - 1]
      for column in arrived {
        tiles.add_multiple(
          field,
          edit checksum.values[column.top..],
          weights[column.index],
          column.values,
        )
      }

      waiting.append(arrived)
      waiting.sort_by_int(column => column.index)
    }

    top = number * panel_rows
    var panel = Panel(field), pivots = List<Column>(), others = List<Column>()
    others.reserve(waiting.size)
    for column in take waiting {
      if not panel.is_full() and panel.offer(column.panel(top)) {
        pivots.push(column)
      } else {
        others.push(column)
      }
    }

    if others.last()?.index != starts.size { panic("the checksum depends on the other columns") }
    waiting = others
    panel.clear(top, pivots, edit waiting)

    // All that's needed of a pivot now is the multiples that earlier panels took from it.
    for edit pivot in pivots { pivot.values = copy pivot.values[..top - pivot.top] }
    finished.push(pivots)
  }

  solve(field, finished, edit waiting)
  var reduced = in_echelon_order(finished, waiting, zeros)
  checksum = reduced.dependents.pop() else panic("the checksum is the last dependent column")
  if checksum.multiples != reduced.weigh(field, weights) {
    panic("elimination recovers the checksum's weights")
  }

  reduced
}

// Returns the multiples of the pivots that come to the sum of all the columns with these weights.
fn Reduced.weigh(self, field: Field, weights: [Residue]) -> List<Residue> {
  var multiples = @pivots.map(index => weights[index])
  for dependent in @dependents {
    tiles.add_multiple(field, edit multiples, weights[dependent.index], dependent.multiples)
  }

  multiples
}

// The dependent columns hold multiples of the pivots as those were in their panels. This makes them
// multiples of the pivots' original columns.
fn solve(field: Field, finished: [List<Column>], edit dependents: [Column]) {
  for edit column in dependents {
    if column.top > 0 {
      column.values = List.filled(column.top, Residue(0)) + column.values
    }

    column.top = 0
  }

  for number, pivots in reverse finished {
    panels.substitute_back(field, number * panel_rows, pivots, edit dependents)
  }
}

// A pivot's column, and the row where a dependent column holds its multiple.
data PivotRow { index: Size, row: Size }

fn in_echelon_order(finished: [List<Column>], take solved: List<Column>, zeros: [Size]) -> Reduced {
  var places = List<PivotRow>()
  for number, pivots in finished {
    for rank, pivot in pivots {
      places.push(PivotRow { index: pivot.index, row: number * panel_rows + rank })
    }
  }

  places.sort_by_int(place => place.index)
  var dependents = zeros.map(index => Dependent { index, multiples: List.filled(places.size, 0) })
  for column in take solved {
    multiples = places.map(place => column.values[place.row])
    dependents.push(Dependent { index: column.index, multiples })
  }

  dependents.sort_by_int(dependent => dependent.index)
  Reduced { pivots: places.map(place => place.index), dependents }
}
