import random

// Gauss-Jordan elimination as a textbook gives it, by rows. It shares no arithmetic with `reduce`.
fn plain_reduce(prime: Int, height: Size, columns: [Column]) -> Reduced {
  var rows = List.filled_by(height, row => columns.map(column => Int(column[row])))
  var pivots = List<Size>()
  for column in 0..columns.size {
    rank = pivots.size
    below = rows[rank..].find_where(row => row[column] != 0) else continue
    rows.swap(rank, rank + below)
    inverse = plain_inverse(rows[rank][column], prime)
    pivot_row = rows[rank].map(entry => entry * inverse % prime)
    for edit row in rows {
      factor = row[column]
      for k in 0..row.size { row[k] = (row[k] - factor * pivot_row[k]).floor_mod(prime) }
    }

    rows[rank] = pivot_row
    pivots.push(column)
  }

  expect rows[pivots.size..].all(row => row.all(entry => entry == 0))
  reduced = List.filled_by(columns.size, column => rows[..pivots.size].map(row => u32(row[column])))
  Reduced { pivots, columns: reduced }
}

fn plain_inverse(a: Int, prime: Int) -> Int {
  if a == 1 {
    1
  } else {
    (prime - prime / a) * plain_inverse(prime % a, prime) % prime
  }
}

// Small primes give many zeros, and so many pivots out of order.
table TestPrime | value: Int {
  two           | 2
  three         | 3
  medium        | 251
  largest       | 8_388_593
}

// Mixes dense, sparse, extreme and zero columns with combinations of earlier ones.
fn mixed_columns(prime: Int, height: Size, width: Size, seed: u64) -> List<Column> {
  var rng = random.new(seed), columns = List<Column>()
  for _ in 0..width {
    kind = rng.below(if columns.is_empty() { 7 } else { 9 })
    (a, b, factor) = (rng.below(max(columns.size, 1)), columns.size - 1, rng.below(prime))
    column = List.filled_by(height, row => u32(match kind {
      0 => 0
      1 => if rng.below(8) == 0 { rng.below(prime) } else { 0 }
      2 => prime - 1 - rng.below(2)
      3..=6 => rng.below(prime)
      else => (Int(columns[a][row]) * factor + Int(columns[b][row])) % prime
    }))

    columns.push(column)
  }

  columns
}

type Side = Int where 0 <= it <= 70

test "blocked elimination equals plain elimination" (
  prime: TestPrime,
  height: Side,
  width: Side,
  panel_width: PanelWidth,
  seed: u64,
) {
  columns = mixed_columns(prime.value, height, width, seed)
  expect reduce(Field(prime.value), height, columns, panel_width)
    == plain_reduce(prime.value, height, columns)
}

test "they're equal across full panels and several bands" {
  prime = each(TestPrime.all).value
  (height, width) = each((161, 270), (230, 135))
  columns = mixed_columns(prime, height, width, 1)
  expect reduce(Field(prime), height, columns) == plain_reduce(prime, height, columns)
}

test "they're equal when a whole panel has pivots" {
  var rng = random.new(2)
  prime = TestPrime.largest.value
  columns = List.filled_by(140, _ => List.filled_by(130, _ => u32(rng.below(prime))))
  reduced = reduce(Field(prime), 130, columns)
  expect reduced.rank() == 130
  expect reduced == plain_reduce(prime, 130, columns)
}

test "a dependent column holds its coefficients" {
  reduced = reduce(Field(101), 3, [[0, 1, 1], [0, 2, 2], [1, 0, 1], [5, 3, 8]])
  expect reduced == Reduced { pivots: [0, 2], columns: [[1, 0], [2, 0], [0, 1], [3, 5]] }
}
