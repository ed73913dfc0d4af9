// Blocked Gauss-Jordan elimination modulo a prime.
//
// The matrix is held by columns, and no rows are swapped. Clearing a pivot's column adds a multiple
// of the pivot's row to every row, and those multiples are saved in place of that column. A panel
// of such columns is then applied to all later ones at once, as a matrix product in tiles.
import ./field { Field, Residue }
import ./tiles { lanes, max_steps, tile_columns, tile_rows }

pub type Column = List<Residue>

// A reduced row echelon form, without its rows of zeros.
pub data Reduced {
  pivots: List<Size>,  // the column of each row's leading 1
  columns: List<Column>,
}

pub fn Reduced.rank(self) -> Size { @pivots.size }

type PanelWidth = Int where 1 <= it <= max_steps

// One core updates this many columns at a time, whose factors then stay in its cache.
const band_columns = 8 * tile_columns

pub fn reduce(
  field: Field,
  rows: Size,
  take columns: List<Column>,
  panel_width: PanelWidth = max_steps,
) -> Reduced {
  require columns.all(column => column.size == rows and column.all(entry => entry < field.prime))

  height = rows.round_up(tile_rows)
  for edit column in columns { column.grow_to(height, 0) }

  var has_pivot = List.filled(height, false), pivot_rows = List<Size?>()
  for start in 0..columns.size by panel_width {
    end = min(start + panel_width, columns.size)
    found = eliminate_panel(field, edit columns[start..end], edit has_pivot)
    apply_panel(field, columns[start..end], found, edit columns[end..])
    pivot_rows.append(found)
  }

  in_echelon_order(columns, pivot_rows)
}

// Returns the row of each column's pivot, or none for a column that depends on earlier ones. Each
// pivot's column is left holding the multiples of its row that the whole panel adds to the rows.
fn eliminate_panel(field: Field, edit panel: [Column], edit has_pivot: [Bool]) -> List<Size?> {
  if panel.size == 1 {
    return [eliminate_column(field, edit panel[0], edit has_pivot)]
  }

  half = panel.size / 2
  left = eliminate_panel(field, edit panel[..half], edit has_pivot)
  apply_panel(field, panel[..half], left, edit panel[half..])
  right = eliminate_panel(field, edit panel[half..], edit has_pivot)

  // This joins the two halves' row operations into one. It doesn't change a dependent column, which
  // is zero in the rows of all later pivots.
  apply_panel(field, panel[half..], right, edit panel[..half])
  left + right
}

fn eliminate_column(field: Field, edit column: [Residue], edit has_pivot: [Bool]) -> Size? {
  for row in 0..column.size {
    if has_pivot[row] or column[row] == 0 { continue }

    inverse = field.inverse(column[row]) else panic("a pivot isn't zero")
    factor = field.negate(inverse)
    for edit entry in column { entry = field.multiply(entry, factor) }
    column[row] = field.of(Int(inverse) - 1)
    has_pivot[row] = true
    return row
  }

  none
}

// Does an eliminated panel's row operations on other columns.
fn apply_panel(field: Field, panel: [Column], pivot_rows: [Size?], edit targets: [Column]) {
  rows = pivot_rows.filter_map(row => row)
  if rows.is_empty() or targets.is_empty() { return }

  strips = pack_strips(panel, pivot_rows, rows.size)
  targets.parallel_chunks(band_columns, (_, edit band) => {
    update_tiles(field, rows.size, strips, pack_factors(band, rows), edit band)
  })
}

// Lays out the pivots' columns as the kernel reads them: by strip of rows, then by pivot.
simd fn pack_strips(panel: [Column], pivot_rows: [Size?], steps: Size) -> List<F64> {
  height = panel[0].size
  var strips = List.filled(height * steps, 0.0), step = 0
  for index, column in panel {
    if pivot_rows[index] is none { continue }

    for top in 0..height by tile_rows {
      at = top * steps + step * tile_rows
      source = column[top..top + tile_rows]
      edit target = strips[at..at + tile_rows]
      for k in 0..tile_rows { target[k] = tiles.to_double(source[k]) }
    }

    step += 1
  }

  strips
}

// Lays out the band's entries in the pivots' rows: by tile, then by pivot, then by column.
fn pack_factors(band: [Column], rows: [Size]) -> List<F64> {
  var factors = List.filled(band.size.round_up(tile_columns) * rows.size, 0.0)
  for index, column in band {
    within = index % tile_columns
    first = (index - within) * rows.size + within
    for step, row in rows {
      factors[first + step * tile_columns] = tiles.to_double(column[row])
    }
  }

  factors
}

simd fn update_tiles(
  field: Field,
  steps: tiles.Steps,
  strips: [F64],
  factors: [F64],
  edit band: [Column],
) {
  for top in 0..band[0].size by tile_rows {
    strip = strips[top * steps..(top + tile_rows) * steps]
    for left in 0..band.size by tile_columns {
      tile_factors = factors[left * steps..(left + tile_columns) * steps]

      // A band has too many columns for the processor to see that each is read in order.
      for column in band[left..].first_items(tile_columns) {
        column.prefetch(top + tile_rows / 2)
        column.prefetch(top + tile_rows)
      }

      tiles.multiply(
        steps,
        strip,
        tile_rows,
        tile_factors,
        tile_columns,
        1,
        (column, row, sums) => {
          if left + column < band.size {
            tiles.add_sums(field, edit band[left + column][top + row..top + row + lanes], sums)
          }
        },
      )
    }
  }
}

// Puts the rows in the order of their pivots, and restores the pivots' own columns.
fn in_echelon_order(take columns: List<Column>, pivot_rows: [Size?]) -> Reduced {
  rows = pivot_rows.filter_map(row => row)
  var pivots = List<Size>()
  for index, edit column in columns {
    if pivot_rows[index] is none {
      column = rows.map(row => column[row])
    } else {
      column = List.filled(rows.size, 0)
      column[pivots.size] = 1
      pivots.push(index)
    }
  }

  Reduced { pivots, columns }
}
