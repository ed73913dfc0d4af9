test "primes are drawn in falling order, with none skipped" {
  var primes = Primes(0)
  drawn = List.filled_by(4, _ => Int(primes.draw().prime))
  expect drawn == [8_388_593, 8_388_587, 8_388_581, 8_388_571]
}

test "a reserved prime is skipped, and no other" {
  var primes = Primes(0, reserved: Field(8_388_587))
  drawn = List.filled_by(3, _ => Int(primes.draw().prime))
  expect drawn == [8_388_593, 8_388_581, 8_388_571]
}

test "the square of a prime isn't prime" {
  expect is_prime(2) and is_prime(2887)
  expect not is_prime(4) and not is_prime(2887 * 2887)
}

test "every residue but zero has an inverse" (n: Int, seed: u64) {
  var primes = Primes(seed)
  field = each(Field(2), Field(7), primes.draw())
  a = field.of(n)
  expect field.add(a, field.negate(a)) == 0
  match field.inverse(a) {
    some(inverse) => expect field.multiply(a, inverse) == 1
    none => expect a == 0
  }
}

expect Field(1009).power(2, 10) == 15
expect Field(1009).power(0, 0) == 1
