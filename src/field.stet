// Arithmetic modulo a small prime, and a supply of such primes.

// Below this, a double holds a sum of 128 products of residues exactly.
pub const prime_limit = 1 << 23

pub type Modulus = Int where 2 <= it < prime_limit

// A number modulo a Field's prime, which tiles.stet relies on to be small.
// The Field's methods return one that's below the prime.
pub type Residue = u32 where it < prime_limit

pub type Field { pub readonly prime: Modulus }
  claim has_no_divisor(@prime)

spec fn has_no_divisor(n: Int) -> Bool {
  every divisor in 2..n {
    if divisor * divisor <= n { n % divisor != 0 }
  }
}

pub fn is_prime(n: Modulus) -> Bool {
  claim result == has_no_divisor(n)

  var divisor = 2
  while divisor * divisor <= n {
    if n % divisor == 0 { return false }
    divisor += 1
  }

  true
}

pub fn Field.new(prime: Modulus) -> Field {
  require is_prime(prime)

  Field { prime }
}

pub fn Field.of(self, n: Int) -> Residue {
  claim result == n.floor_mod(@prime)

  u32(n.floor_mod(@prime))
}

pub fn Field.add(self, a: Residue, b: Residue) -> Residue { @of(Int(a) + Int(b)) }

pub fn Field.negate(self, a: Residue) -> Residue { @of(-Int(a)) }

pub fn Field.multiply(self, a: Residue, b: Residue) -> Residue { @of(Int(a) * Int(b)) }

pub fn Field.power(self, base: Residue, exponent: Size) -> Residue {
  var answer: Residue = 1, square = base, rest = exponent
  while rest > 0 {
    if rest % 2 == 1 { answer = @multiply(answer, square) }
    square = @multiply(square, square)
    rest /= 2
  }

  answer
}

// Returns none for zero.
pub fn Field.inverse(self, a: Residue) -> Residue? {
  if @of(a) == 0 { none } else { @power(a, @prime - 2) }
}

// This is Euclid's lemma.
pub proof fn product_is_not_zero(field: Field, a: Int, b: Int) {
  require 0 < a < field.prime, 0 < b < field.prime
  decreases a
  claim a * b % field.prime != 0

  p = field.prime
  if a > 1 {
    (times, rest) = (p / a, p % a)
    if rest == 0 and a * a > p { division_is_unique(p, times, a, 0) }

    product_is_not_zero(field, rest, b)
    if a * b % p == 0 { prove rest * b == (b - times * (a * b / p)) * p }
  }
}

// Hands out primes in falling order, so that each is new.
pub type Primes {
  pub readonly below: Int where 2 <= it <= prime_limit,
  pub readonly reserved: Field?,  // this one is never handed out
}

// The seed chooses where to start, in the top quarter of the range.
pub fn Primes.new(seed: u64, reserved: Field? = none) -> Primes {
  Primes { below: prime_limit - Int(seed % (prime_limit / 4)), reserved }
}

pub fn Primes.draw(edit self) -> Field {
  claim result.prime < old @below and @below == result.prime
  claim is_prime(result.prime)
  claim result != @reserved and @reserved == old @reserved

  while @below > 2 {
    @below -= 1
    if is_prime(@below) and @reserved?.prime != @below { return Field(@below) }
  }

  panic("a search never needs all of the 400,000 primes below its start")
}
