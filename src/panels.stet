// One step of blocked elimination: choosing the pivots of a panel of rows, and taking multiples of
// their columns away from the others, as a matrix product in tiles.
import cpu/simd512
import ./field { Field, Residue }
import ./tiles {
  Reducer, Strip, Sums, are_factors, hold_factors, is_factor, lanes, tile_columns, tile_rows,
}

pub const panel_rows = tile_rows

// Some whole panels of a column, from row `top` down. It's zero above them.
pub data Column { index: Size, top: Size, values: List<Residue> }

// Makes a column whose last entries, above row `rows`, are these.
pub fn Column.ending_with(index: Size, last: [Residue], rows: Size) -> Column {
  start = rows - last.size
  top = start - start % panel_rows
  var values = List<Residue>()
  values.reserve(rows.round_up(panel_rows) - top)
  values.grow_to(start - top, 0)
  values.extend(last)
  values.grow_to(rows.round_up(panel_rows) - top, 0)
  Column { index, top, values }
}

// Returns the entries of the panel that begins at this row.
pub inline fn Column.panel(self, top: Size) -> [Residue] { @values[top - @top..][..panel_rows] }

type Line = [F64; panel_rows]

// Gauss-Jordan elimination on the rows of one panel, a column at a time.
pub type Panel {
  field: Field,

  // The row operations so far, as a matrix by columns. It takes pivot i's column to unit vector i.
  operations: Strip,
  rank: Size = 0,  // how many pivots there are, whose rows the operations put first
}
  claim hold_factors(@operations)

pub fn Panel.new(field: Field) -> Panel {
  var operations: Strip = [[0.0; panel_rows]; panel_rows]
  for row in 0..panel_rows { operations[row][row] = 1.0 }
  Panel { field, operations }
}

pub fn Panel.is_full(self) -> Bool { @rank == panel_rows }

// Makes a pivot of a column's entries. Returns false if they depend on earlier pivots'.
pub simd fn Panel.offer(edit self, entries: [Residue]) -> Bool {
  require entries.size == panel_rows

  simd512.enable()
  if is_zero(entries) { return false }

  reducer = Reducer(@field)
  sums = @apply(entries)
  var line: Line = [0.0; panel_rows], nonzero: u32 = 0
  for k in 0..panel_rows {
    invariant are_factors(line)

    line[k] = reducer.centered(sums.values[k])
  }

  var reduced = [Residue(0); panel_rows]
  for k in 0..panel_rows { reduced[k] = reducer.residue(line[k]) }
  for k in 0..panel_rows {
    nonzero |= if reduced[k] != 0 { u32(1) << k } else { 0 }
  }

  rank = @rank
  if u64(nonzero) >> rank == 0 { return false }

  place = rank + (u64(nonzero) >> rank).trailing_zeros()
  inverse = tiles.to_double(@field.inverse(reduced[place]) else panic("a pivot isn't zero"))

  // Adding these multiples of the pivot's row clears the other rows, and scales its own.
  for k in 0..panel_rows {
    invariant are_factors(line)

    line[k] = reducer.centered(((if k == place { 1.0 } else { 0.0 }) - line[k]) * inverse)
  }

  for edit column in @operations {
    invariant hold_factors(@operations)

    add_multiple(reducer, edit column, column[place], line)
  }

  for edit column in @operations {
    invariant hold_factors(@operations)

    column.swap(rank, place)
  }

  @rank += 1
  true
}

inline fn add_multiple(reducer: Reducer, edit column: Line, factor: F64, line: Line) {
  proved require are_factors(column) and is_factor(factor) and are_factors(line)
  claim are_factors(column)

  if factor == 0.0 { return }
  for k in 0..panel_rows {
    column[k] = reducer.centered(line[k].mul_add(factor, column[k]))
  }
}

// Makes factors of a panel's entries, with this sign.
inline fn load(edit line: Line, entries: [Residue], is_negated: Bool) {
  require entries.size == panel_rows
  claim are_factors(line)

  for k in 0..panel_rows {
    value = tiles.to_double(entries[k])
    line[k] = if is_negated { -value } else { value }
  }
}

// Applies the row operations to a column's entries.
inline fn Panel.apply(self, entries: [Residue]) -> Sums<panel_rows> {
  var sums = Sums<panel_rows>()
  for step, entry in entries { sums.add(@operations[step], tiles.to_double(entry)) }
  sums
}

inline fn is_zero(entries: [Residue]) -> Bool {
  require entries.size == panel_rows

  var bits: u32 = 0
  for k in 0..panel_rows { bits |= entries[k] }
  bits == 0
}

// In the panel at `top`, each target is a sum of multiples of the pivots. This takes that sum away
// from the rows below, and puts the multiples in place of the target's entries in the panel.
pub fn Panel.clear(self, top: Size, pivots: [Column], edit targets: [Column]) {
  first = pivots.first() else return
  below = Rows { from: top + panel_rows, to: first.top + first.values.size }
  targets.parallel_chunks(band_columns(targets.size), (_, edit band) => {
    @find_multiples(top, edit band)
    subtract_in_band(@field, top, pivots, below, edit band)
  })
}

// Takes multiples of the pivots away from the targets' rows above the panel, which holds them.
pub fn substitute_back(field: Field, top: Size, pivots: [Column], edit targets: [Column]) {
  above = Rows { from: pivots.map(pivot => pivot.top).min() else return, to: top }
  targets.parallel_chunks(band_columns(targets.size), (_, edit band) => {
    subtract_in_band(field, top, pivots, above, edit band)
  })
}

data Rows { from: Size, to: Size }

// One core updates a band of columns. Each band reads all of the pivots, so it mustn't be narrow.
fn band_columns(columns: Size) -> Size {
  if columns <= 64 { return 64 }
  columns.ceil_div(columns.ceil_div(96).round_up(4)).round_up(tile_columns)
}

simd fn Panel.find_multiples(self, top: Size, edit band: [Column]) {
  simd512.enable()
  reducer = Reducer(@field)
  for edit column in band {
    edit entries = column.values[top - column.top..][..panel_rows]
    if is_zero(entries) { continue }

    sums = @apply(entries)
    for k in 0..panel_rows { entries[k] = reducer.residue(sums.values[k]) }
  }
}

// A band has too many columns for the processor to see that each is read in order.
inline fn Column.prefetch_below(self, row: Size) {
  @values.prefetch(row - @top + 2 * tile_rows)
  @values.prefetch(row - @top + 2 * tile_rows + tile_rows / 2)
}

simd fn subtract_in_band(
  field: Field,
  top: Size,
  pivots: [Column],
  rows: Rows,
  edit band: [Column],
) {
  require pivots.size <= panel_rows

  simd512.enable()
  var changing = List<Size>()
  for index, column in band {
    if not is_zero(column.panel(top)) { changing.push(index) }
  }

  if changing.is_empty() { return }

  var factors = List.filled(changing.size.round_up(tile_columns), [0.0; panel_rows])
  for place, index in changing {
    invariant hold_factors(factors)

    load(edit factors[place], band[index].panel(top), is_negated: true)
  }

  reducer = Reducer(field)
  var strip = List.filled(pivots.size, [0.0; tile_rows])
  var sums = List.filled(tile_columns, [0.0; tile_rows])
  for row in rows.from..rows.to by tile_rows {
    for step, pivot in pivots {
      if row < pivot.top { continue }
      pivot.prefetch_below(row)
      load(edit strip[step], pivot.panel(row), is_negated: false)
    }

    for left in 0..changing.size by tile_columns {
      tile = changing[left..].first_items(tile_columns)
      tiles.multiply(pivots.size, strip, factors[left..left + tile_columns], (place, at, part) => {
        for k in 0..lanes { sums[place][at + k] = part[k] }
      })

      for place, index in tile {
        edit column = band[index]
        column.prefetch_below(row)
        edit entries = column.values[row - column.top..][..tile_rows]
        line = sums[place]
        for k in 0..tile_rows {
          entries[k] = reducer.residue(line[k] + tiles.to_double(entries[k]))
        }
      }
    }
  }
}
