import ./field { Primes }

fn of(numerator: Int, denominator: u64) -> Fraction {
  Fraction { numerator: Integer.from_int(numerator), denominator: Nat.from_u64(denominator) }
}

// Reconstructs a fraction from its residues modulo this many primes.
fn round_trip(fraction: Fraction, prime_count: Int) -> Fraction? {
  var primes = Primes(0), lifting = Lifting(), values = [Nat.zero()], used = 0
  while used < prime_count {
    field = primes.draw()
    residue = fraction.residue(field) else continue
    lifting.add(field, edit values, [residue])
    used += 1
  }

  lifting.fraction(values[0], lifting.reach())
}

test "a fraction comes back in lowest terms" (numerator: Int, denominator: u64) {
  if denominator == 0 { return }
  given = of(numerator, denominator)
  back = round_trip(given, 7) else panic("seven primes reach past 2^64")
  expect back.numerator.mul(given.denominator.to_integer())
    == given.numerator.mul(back.denominator.to_integer())
  expect back.numerator.magnitude.gcd(back.denominator) == Nat.from_u64(1)
}

test "a long fraction needs enough primes" {
  long = Fraction { numerator: Integer.from_int(-3).pow(101), denominator: Nat.from_u64(7).pow(50) }
  expect round_trip(long, 15) == long
  expect round_trip(long, 14) is none
}

expect round_trip(of(-441, 691), 2) == of(-441, 691)
expect round_trip(of(-441, 691), 1) is none
expect round_trip(of(0, 5), 1) == of(0, 1)
expect of(-3, 4).residue(Field(7)) == 1
expect of(1, 14).residue(Field(7)) is none

expect Fraction.whole(Integer.from_int(10).pow(60)).residue(Field(1009))
  == Field(1009).power(10, 60)

expect "{of(-3, 4)} {of(-3, 4).abs()} {of(5, 1)}" == "-3/4 3/4 5"
