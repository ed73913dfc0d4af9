// Finds relations among products of series by elimination, modulo one prime.
import big { Integer }
import ./elimination { Dependent, Reduced }
import ./field { Field }
import ./frames { Frame }
import ./monomials { Monomial }
import ./panels { Column }
import ./products { Products, Recipes }
import ./relations { Relation, Summand }
import ./series { Series }

// Returns a relation for each product that depends on earlier ones to O(q^terms), unless it's a
// multiple of another such product. The checksum shows if one is missed.
pub fn find(
  field: Field,
  frame: Frame,
  searched: [Series],
  products: [Monomial],
  terms: Size,
  has_checksum: Bool = true,
) -> List<Relation> {
  spec height = frame.size(terms, monomials.highest_degree(products))

  // The later terms can't be used, since they aren't passed on.
  claim before reduce_products(_, known, _, _, rows, _) {
    rows == height
      and ((rows - 1) * frame.step < terms or not frame.is_without_poles())
      and every each in known { each.size == rows }
  }

  claim before elimination.reduce(_, rows, _, _, _) { rows == height }
  claim before elimination.of_staircase(rows, _) { rows == height }

  // A pole's extra rows are at the top, so whatever the frame, the last row is the last slot.
  claim before reduce_products(_, _, _, all, rows, _) {
    every matrix in all { ends_at(terms, frame, products, matrix, rows) }
  }

  // Each phase has a matrix of its own, whose last row is its last slot below q^terms.
  size = frame.size(terms, monomials.highest_degree(products))
  var recipes = Recipes(), by_phase = Map<Integer, Matrix>()
  for index, product in products {
    invariant every _, matrix in by_phase { ends_at(terms, frame, products, matrix, size) }

    place = frame.place(product)
    rows = frame.slot_past(place.phase, terms) - place.slot
    column = ProductColumn { index, number: recipes.add(product), shift: size - rows }
    by_phase.get_or_insert(place.phase, []).push(column)
  }

  matrices = by_phase.values()
  known = searched.map(each => copy each[..size])
  forms = reduce_products(field, known, recipes, matrices, size, has_checksum)

  // A matrix and one of its dependent columns.
  var dependents = List<(Size, read Dependent)>()
  for at, reduced in forms {
    for dependent in reduced.dependents { dependents.push((at, dependent)) }
  }

  dependents.sort_by_int(((at, dependent)) => matrices[at][dependent.index].index)

  var relations = List<Relation>(), leads = List<Monomial>()
  for (at, dependent) in dependents {
    (matrix, pivots) = (matrices[at], forms[at].pivots)
    product = products[matrix[dependent.index].index]
    if product.is_above_any(leads) { continue }

    var right = List<Summand>()
    for row, coefficient in dependent.multiples {
      if coefficient == 0 { continue }
      right.push(Summand { monomial: products[matrix[pivots[row]].index], coefficient })
    }

    leads.push(product)
    relations.push(Relation { lead: product, summands: right })
  }

  relations
}

// A column: its product's position, the step that builds that, and the row that it's held from.
data ProductColumn { index: Size, number: Size, shift: Size }

type Matrix = List<ProductColumn>

// From its first slot on, each product has rows for just its coefficients below q^terms.
spec fn ends_at(terms: Int, frame: Frame, products: [Monomial], matrix: Matrix, rows: Int) -> Bool {
  every column in matrix {
    products.get(column.index) is some(product)
      and frame.is_first_past(product, frame.first_slot(product) + (rows - column.shift), terms)
  }
}

// Reduces each matrix, which has `size` rows.
fn reduce_products(
  field: Field,
  searched: [Series],
  recipes: Recipes,
  matrices: [Matrix],
  size: Size,
  has_checksum: Bool,
) -> List<Reduced> {
  all_starts = recipes.starts(searched, size)

  // The matrices share their heads and tails, which staircases don't need.
  var shared: Products? = none
  matrices.map(matrix => {
    starts: List<Size> = matrix.map(column => min(column.shift + all_starts[column.number], size))
    if elimination.of_staircase(size, starts) is some(reduced) { return reduced }

    if shared is none { shared = Products(field, recipes, searched, size) }
    builder = shared else panic("it was just set")
    elimination.reduce(field, size, starts, has_checksum, indexes => {
      var columns = List<Column>()
      for batch in indexes.chunks(128) {
        for at, body in builder.build(searched, batch.map(index => matrix[index].number)) {
          columns.push(Column.ending_with(batch[at], body[..size - starts[batch[at]]], size))
        }
      }

      columns
    })
  })
}
