# Notes

## Open questions about the spec
- How many coefficients are "too few"? We ask for twice as many as there are products, and at
  least 20, so that at least half are left unused for the check.
- Is a sum of multiples of earlier identities a "multiple"? We take it to be, and leave it out.
- How small is a "small" fraction? We allow 100 digits above and below the line, and `--digits`
  changes that.
- Should a check go past the largest power of q that the definitions name? With no lists it may stop
  at 1000 terms, so `B = E4(q^1009)` is reported as `B = 1` to that order. `--terms` goes further.
- Should coefficients that have to be zero count as checked? They do, so two lists of 3 entries, each
  taken at `q^10`, can give an identity with "30 terms checked", though only one unused entry tests it.
- Should every identity that follows from earlier ones be left out? We look one degree above it, so
  x^14, x^3, x^4, x^11, x^2 and x^8, in that order, give one that follows only by way of a higher
  degree. Looking without a limit could take very long.
- Should a search that's too large be refused before it starts? Nothing caps its size, so one that
  needs more memory than there is ends with 102, unless the system kills it first.

## Rules that must always hold
1. Blocked elimination gives exactly the rank and the reduced matrix that plain elimination does.
2. No identity is printed until it has held on coefficients that weren't used to find it, modulo
   a prime that wasn't used to find it.
3. An identity holds to the order that's printed beside it, and no coefficient is made up to get
   there.
4. With too few coefficients I get a refusal, and never a guess.
5. I'm not shown multiples of identities that I've already been shown.
6. Nothing is missed: unless the command refuses, every relation up to my degree follows from
   those that it prints.

## Other rules that a user would notice
- Each identity has its highest product on the left. Products are ordered by degree, and then by
  the order of the definitions, so `f^2 < f*g < g^2`. The constant 1 is always among them.
- An identity is left out if it follows from earlier ones. That's always noticed when the multiples
  that it takes are at most one degree above it. It's decided modulo two primes, and both have to
  agree, so an unlucky prime can show an identity that follows, but can't hide one by itself.
- An identity that's left out isn't checked itself. It holds as far as those that it follows from.
- The products that need coefficients don't include multiples of a left side that's been found.
- A refusal prints no identities, even those of lower degree. It names the degree that it reached.
- If a relation fails on later coefficients, the search takes more. Once it has taken half of those
  available it refuses, and says where the relation failed. A typo in a list looks like this.
- Series that agree on every checked term are reported as equal to that order.
- A series that's made from lists has as many coefficients as the shortest, and `f(q^k)` has k times
  as many as `f`. Multiplying by q doesn't add one. A helper that isn't used limits nothing.
- The primes are chosen by a hash of the input, so a run repeats exactly, and editing a comment can
  change the fresh prime.
- A divisor's constant term is taken to be zero if eight primes in a row divide it.
- `q`, `n`, `D`, `let`, `prod` and `sigma` can't be names. Brackets nest up to 200 deep.
- A line ends with LF or CR LF. A CR by itself doesn't end one, or a comment.
