// Stands for each residue by a small complex number, so that doubles can multiply series exactly.
//
// If s^2 = -d modulo the prime, then x + y*sqrt(-d) adds and multiplies as the residue x + y*s
// does. The points that stand for zero form a lattice, and taking away a near one leaves a number
// whose size is about the square root of the prime.
import ./field { Field, Residue }
import ./tiles { Reducer, nearest }

// This is x + y*sqrt(-d).
data Point { x: Int, y: Int }

// A vector of the lattice's basis, and how much of it there is in the number 1.
data Axis { x: F64, y: F64, share: F64 }

pub type Lattice {
  reducer: Reducer,
  s: F64,
  sqrt_d: F64,
  axes: [Axis; 2],
  // no residue's number has a squared size above this
  pub readonly largest_norm: Size where it > 0,
}

pub fn Lattice.new(field: Field) -> Lattice {
  (d, s) = small_negative_square(field)
  (a, b) = shortest_basis(d, Point { x: field.prime, y: 0 }, Point { x: -Int(s), y: 1 })
  area = F64(a.x * b.y - a.y * b.x)
  Lattice {
    reducer: Reducer(field),
    s: F64(s),
    sqrt_d: F64(d).sqrt(),
    axes: [
      Axis { x: F64(a.x), y: F64(a.y), share: F64(b.y) / area },
      Axis { x: F64(b.x), y: F64(b.y), share: F64(-a.y) / area },
    ],
    largest_norm: (dot(d, a, a) + dot(d, b, b) + 2 * dot(d, a, b).abs()).ceil_div(4),
  }
}

// Returns the least d for which -d is a square, and its root.
fn small_negative_square(field: Field) -> (Int, Residue) {
  for n in 1..field.prime {
    (d, s) = if field.prime % 4 == 3 {
      (n, field.power(field.of(-n), (field.prime + 1) / 4))
    } else {
      (1, field.power(field.of(n), field.prime / 4))
    }

    if field.multiply(s, s) == field.of(-d) { return (d, s) }
  }

  panic("half of the residues of an odd prime aren't squares")
}

fn dot(d: Int, a: Point, b: Point) -> Int { a.x * b.x + d * a.y * b.y }

// This is Gauss's reduction.
fn shortest_basis(d: Int, first: Point, second: Point) -> (Point, Point) {
  var long = first, short = second
  loop {
    norm = dot(d, short, short)
    times = (2 * dot(d, long, short) + norm).floor_div(2 * norm)
    rest = Point { x: long.x - times * short.x, y: long.y - times * short.y }
    if dot(d, rest, rest) >= norm { return (short, rest) }
    (long, short) = (short, rest)
  }
}

// Returns the real and imaginary parts of the residue's number.
pub inline fn Lattice.number(self, residue: Residue) -> (F64, F64) {
  value = tiles.to_double(residue)
  (a, b) = (@axes[0], @axes[1])
  (m, n) = (nearest(value, -a.share), nearest(value, -b.share))
  (m.mul_add(a.x, n.mul_add(b.x, value)), m.mul_add(a.y, n * b.y) * @sqrt_d)
}

// What to multiply the parts of a number by, to divide it by `scale` and get its x and y.
pub fn Lattice.units(self, scale: F64) -> (F64, F64) { (1.0 / scale, 1.0 / (scale * @sqrt_d)) }

// Rounds a complex number to the nearest point, and returns that point's residue.
pub inline fn Lattice.residue(self, re: F64, im: F64, units: (F64, F64)) -> Residue {
  y = @reducer.centered(nearest(im, units.1))
  @reducer.residue(y.mul_add(@s, nearest(re, units.0)))
}

// Returns whether the number is within 1/4 of the point that `residue` rounds it to.
pub inline fn is_near_point(re: F64, im: F64, units: (F64, F64)) -> Bool {
  x = re.mul_add(units.0, -nearest(re, units.0))
  y = im.mul_add(units.1, -nearest(im, units.1))
  x.mul_add(x, y * y) < 1.0 / 16.0
}
