// Multiplies out monomials in the searched series.
//
// Each monomial is a head times a tail, which is the power of its last series. The heads and tails
// are far fewer than the monomials, so only they are kept, and the rest are built when asked for.
import parallel
import ./field { Field }
import ./monomials { Monomial }
import ./series { Series }
import ./spectra { Plan, Spectrum }

// The operands of a product are earlier steps.
type Step = one | searched(Size) | product(head: Size, tail: Size)

// How to build some monomials, whatever the prime. Each is known by the number of its step.
pub type Recipes {
  steps: List<Step> = [:one],
  depths: List<Size> = [0],
  powers: Map<(Size, Size), Size> = Map(),
  pairs: Map<(Size, Size), Size> = Map(),
}

pub fn Recipes.new() -> Recipes { Recipes {} }

pub fn Recipes.add(edit self, monomial: Monomial) -> Size {
  var number: Size = 0, rest = monomial.factors[..]
  while not rest.is_empty() {
    exponent = rest.find_where(factor => factor != rest[0]) else rest.size
    tail = @power(rest[0], exponent)
    number = @join(number, tail)
    rest = rest[exponent..]
  }

  number
}

fn Recipes.join(edit self, head: Size, tail: Size) -> Size {
  if head == 0 { return tail }
  if @pairs.get((head, tail)) is some(number) { return number }

  number = @push(:product(head, tail), 1 + max(@depths[head], @depths[tail]))
  @pairs[(head, tail)] = number
  number
}

fn Recipes.power(edit self, factor: Size, exponent: Size) -> Size {
  if @powers.get((factor, exponent)) is some(number) { return number }

  number = if exponent == 1 {
    @push(:searched(factor), 0)
  } else {
    // With a power of 2 in each tail, few of them need a transform.
    most = 1 << (u64(exponent - 1).bit_width() - 1)
    head = @power(factor, exponent - most)
    tail = @power(factor, most)
    @join(head, tail)
  }

  @powers[(factor, exponent)] = number
  number
}

fn Recipes.push(edit self, step: Step, depth: Size) -> Size {
  @steps.push(step)
  @depths.push(depth)
  @steps.size - 1
}

// Returns the exponent of each step's first term, or `size` if it has none below that.
pub fn Recipes.starts(self, searched: [Series], size: Size) -> List<Size> {
  var starts = List<Size>()
  for step in @steps {
    start = match step {
      :one => 0
      :searched(index) => series.start_of(searched[index][..size])
      :product(head, tail) => min(starts[head] + starts[tail], size)
    }

    starts.push(start)
  }

  starts
}

// A head or a tail, from its first term on.
type Operand {
  body: Series = [],
  terms: List<series.Term>? = none,  // if it's sparse
  spectrum: Spectrum? = none,        // if it's the tail of enough products
}

// A spectrum takes eight times the memory of its series, so it's only kept for this many uses.
const least_uses = 4

pub type Products {
  field: Field,
  size: Size,
  plan: Plan,
  steps: [Step],
  pub readonly starts: List<Size>,
  operands: List<Operand>,
}

pub fn Products.new(field: Field, recipes: Recipes, searched: [Series], size: Size) -> Products {
  steps = recipes.steps[..]
  var is_operand = List.filled(steps.size, false), tail_uses = List.filled(steps.size, 0)
  for step in steps {
    :product(head, tail) = step else continue
    (is_operand[head], is_operand[tail]) = (true, true)
    tail_uses[tail] += 1
  }

  var products = Products {
    field,
    size,
    plan: Plan(field, size),
    steps,
    starts: recipes.starts(searched, size),
    operands: List.filled(steps.size, Operand {}),
  }

  numbers = List.filled_by(steps.size, number => number).filter(number => is_operand[number])
  for depth in 0..=(recipes.depths.max() else 0) {
    wave = numbers.filter(number => recipes.depths[number] == depth)
    built = parallel.map(wave, number => {
      body = products.build_alike(searched, [number]).remove(0)
      terms = series.sparse_terms(body)
      is_kept = terms is none and tail_uses[number] >= least_uses
      spectrum = if is_kept { some(products.plan.transform(body)) } else { none }
      Operand { body, terms, spectrum }
    })

    for index, operand in take built { products.operands[wave[index]] = operand }
  }

  products
}

// Returns each of these steps' coefficients, from its start on.
pub fn Products.build(self, searched: [Series], numbers: [Size]) -> List<Series> {
  // One long product keeps all the cores busy, and more at once would only take memory.
  if @size > spectra.longest_whole { return @build_alike(searched, numbers) }

  parallel.map(numbers.chunks(8).list(), batch => @build_alike(searched, batch)).flatten()
}

// Neighbors with the same head share its transform.
fn Products.build_alike(self, searched: [Series], numbers: [Size]) -> List<Series> {
  var latest: (Size, Spectrum)? = none
  numbers.map(number => {
    rest = @size - @starts[number]
    (head, tail) = match @steps[number] {
      :one => return series.constant(1, rest)
      :searched(index) => return copy searched[index][@starts[number]..@size]
      :product(first, second) => (first, second)
    }

    (a, b) = (@operands[head], @operands[tail])
    if rest == 0 { return Series() }
    if b.terms is some(terms) and terms.size <= (a.terms?.size else terms.size) {
      return series.multiply_sparse(@field, terms, a.body, rest)
    }

    if a.terms is some(terms) { return series.multiply_sparse(@field, terms, b.body, rest) }

    spectrum = b.spectrum else return series.multiply(@field, a.body[..rest], b.body[..rest])
    if latest?.0 != head { latest = (head, @plan.transform(a.body)) }
    @plan.multiply((latest else panic("it was just set")).1, spectrum, rest)
  })
}

// The coefficients of some monomials.
pub type Columns = Map<Monomial, Series>

// Returns the first `size` coefficients of each. It's quickest if they're in order.
pub fn multiply_out(field: Field, searched: [Series], wanted: [Monomial], size: Size) -> Columns {
  var recipes = Recipes(), columns = Columns()
  numbers = wanted.map(monomial => recipes.add(monomial))
  source = Products(field, recipes, searched, size)
  for at, body in take source.build(searched, numbers) {
    columns[wanted[at]] = series.with_zeros_before(body, size)
  }

  columns
}
