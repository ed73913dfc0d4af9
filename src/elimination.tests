import random
import ./series

type Entries = List<Residue>

// A whole reduced row echelon form, without its rows of zeros.
data Matrix { pivots: List<Size>, columns: List<Entries> }

fn reduce_columns(prime: Int, height: Size, columns: [Entries]) -> Reduced {
  starts = columns.map(column => series.start_of(column))
  [reduced, unchecked] = [true, false].map(has_checksum => {
    reduce(Field(prime), height, starts, has_checksum, indexes => {
      indexes.map(index => Column.ending_with(index, columns[index][starts[index]..], height))
    })
  }) else panic("there are two")

  expect unchecked == reduced
  if of_staircase(height, starts) is some(at_once) { expect at_once == reduced }
  reduced
}

fn blocked_reduce(prime: Int, height: Size, columns: [Entries]) -> Matrix {
  reduced = reduce_columns(prime, height, columns)
  expect reduced.rank() + reduced.dependents.size == columns.size

  var all = List.filled(columns.size, List.filled(reduced.rank(), Residue(0)))
  for row, index in reduced.pivots { all[index][row] = 1 }
  for dependent in reduced.dependents { all[dependent.index] = dependent.multiples }
  Matrix { pivots: reduced.pivots, columns: all }
}

// Gauss-Jordan elimination as a textbook gives it, by rows. It shares no arithmetic with `reduce`.
fn plain_reduce(prime: Int, height: Size, columns: [Entries]) -> Matrix {
  var rows = List.filled_by(height, row => columns.map(column => Int(column[row])))
  var pivots = List<Size>()
  for column in 0..columns.size {
    rank = pivots.size
    below = rows[rank..].find_where(row => row[column] != 0) else continue
    rows.swap(rank, rank + below)
    inverse = plain_inverse(rows[rank][column], prime)
    pivot_row = rows[rank].map(entry => entry * inverse % prime)
    for edit row in rows {
      factor = row[column]
      for k in 0..row.size { row[k] = (row[k] - factor * pivot_row[k]).floor_mod(prime) }
    }

    rows[rank] = pivot_row
    pivots.push(column)
  }

  expect rows[pivots.size..].all(row => row.all(entry => entry == 0))
  reduced =
    List.filled_by(columns.size, column => rows[..pivots.size].map(row => Residue(row[column])))
  Matrix { pivots, columns: reduced }
}

fn plain_inverse(a: Int, prime: Int) -> Int {
  if a == 1 {
    1
  } else {
    (prime - prime / a) * plain_inverse(prime % a, prime) % prime
  }
}

// Small primes give many zeros, and so many pivots out of order.
table TestPrime | value: Int {
  two           | 2
  three         | 3
  medium        | 251
  largest       | 8_388_593
}

// Mixes dense, sparse, extreme and zero columns with combinations of earlier ones.
fn mixed_columns(prime: Int, height: Size, width: Size, seed: u64) -> List<Entries> {
  var rng = random.new(seed), columns = List<Entries>()
  for _ in 0..width {
    kind = rng.below(if columns.is_empty() { 7 } else { 9 })
    (a, b, factor) = (rng.below(max(columns.size, 1)), columns.size - 1, rng.below(prime))
    column = List.filled_by(height, row => Residue(match kind {
      0 => 0
      1 => if rng.below(8) == 0 { rng.below(prime) } else { 0 }
      2 => prime - 1 - rng.below(2)
      3..=6 => rng.below(prime)
      else => (Int(columns[a][row]) * factor + Int(columns[b][row])) % prime
    }))

    columns.push(column)
  }

  columns
}

type Side = Int where 0 <= it <= 70

test "blocked elimination equals plain elimination" (
  prime: TestPrime,
  height: Side,
  width: Side,
  seed: u64,
) {
  columns = mixed_columns(prime.value, height, width, seed)
  expect blocked_reduce(prime.value, height, columns) == plain_reduce(prime.value, height, columns)
}

test "they're equal when the columns begin at different rows" (
  prime: TestPrime,
  width: Side,
  seed: u64,
) {
  var rng = random.new(seed), columns = mixed_columns(prime.value, 110, width, seed)
  for edit column in columns { column[..60 + rng.below(51)].fill(0) }
  expect blocked_reduce(prime.value, 110, columns) == plain_reduce(prime.value, 110, columns)
}

test "they're equal across full panels and several bands" {
  prime = each(TestPrime.all).value
  (height, width) = each((161, 270), (230, 135))
  columns = mixed_columns(prime, height, width, 1)
  expect blocked_reduce(prime, height, columns) == plain_reduce(prime, height, columns)
}

test "they're equal when a whole panel has pivots" {
  var rng = random.new(2)
  prime = TestPrime.largest.value
  columns = List.filled_by(140, _ => List.filled_by(130, _ => Residue(rng.below(prime))))
  reduced = blocked_reduce(prime, 130, columns)
  expect reduced.pivots.size == 130
  expect reduced == plain_reduce(prime, 130, columns)
}

test "a dependent column holds its coefficients" {
  reduced = blocked_reduce(101, 3, [[0, 1, 1], [0, 2, 2], [1, 0, 1], [5, 3, 8]])
  expect reduced == Matrix { pivots: [0, 2], columns: [[1, 0], [2, 0], [0, 1], [3, 5]] }
}

test "a checksum's weights are carried from the dependent columns to the pivots" {
  reduced = reduce_columns(101, 3, [[0, 1, 1], [0, 2, 2], [1, 0, 1], [5, 3, 8]])
  expect reduced.weigh(Field(101), [1, 10, 2, 20]) == [1 + 2 * 10 + 3 * 20, (2 + 5 * 20) % 101]
}
