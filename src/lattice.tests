import ./field { Primes }

test "a residue's number is within the largest norm, and reads back" (
  seed: u64,
  values: [u32; 32],
) {
  var primes = Primes(seed)
  field = each(Field(2), Field(3), Field(5_473_991), Field(6_429_671), primes.draw())
  lattice = Lattice(field)
  for value in values {
    (re, im) = lattice.number(field.of(value))

    // The square root of d is rounded, which the error bound allows for.
    expect re * re + im * im <= F64(lattice.largest_norm) * (1.0 + 4.0 * F64.epsilon())
    expect lattice.residue(re, im, lattice.units(1.0)) == field.of(value)
  }
}
