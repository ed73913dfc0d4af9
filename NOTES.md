# Notes

## Open questions about the spec
None.

## Rules that must always hold
1. Blocked elimination gives exactly the rank and the reduced matrix that plain elimination does.
2. No identity is printed until it has held on coefficients that weren't used to find it, modulo
   a prime that wasn't used to find it.
3. An identity holds to the order that's printed beside it. Every coefficient below that order was
   checked, from its deepest pole up, and none was made up from beyond the end of a list.
4. With too few coefficients I get a refusal, and never a guess.
5. I'm not shown multiples of identities that I've already been shown.
6. Nothing is missed: unless the command refuses, every relation up to my degree follows from
   those that it prints.
7. An unlucky prime never changes where a series is taken to begin, or what its inverse is.
8. If I name a prime, every identity that's printed was checked modulo that prime, and no other is
   named in its place.

## Other rules that a user would notice
### Answers
- Each identity has its highest product on the left. Products are ordered by degree, and then by
  the order of the definitions, so `f^2 < f*g < g^2`. The constant 1 is always among them.
- An identity is left out if it follows from earlier ones, as a sum of their multiples does. That's
  always noticed when the multiples that it takes are at most one degree above it. So x^14, x^3, x^4,
  x^11, x^2 and x^8, in that order, show one that follows only by way of a higher degree.
- What follows is decided modulo two primes, and both have to agree, so an unlucky prime can show an
  identity that follows, but can't hide one by itself.
- An identity that's left out holds as far as those that it follows from. It's only tried itself if
  there's a pole, which can make it fail sooner.
- Series that agree on every checked term are reported as equal to that order.
- A refusal prints no identities, even those of lower degree. It names the degree that it reached.

### How many coefficients
- A search to O(q^N) needs N to be twice the number of products, and at least 20, so that at least
  half of the terms are left unused for the check. Products count together whatever their exponents,
  but multiples of a left side that's been found don't count.
- With no lists a check may stop at 1000 terms, whatever powers of q are named, so `B = E4(q^1009)`
  is reported as `B = 1` to that order. `--terms` goes further.
- Series in q^k go by how they're written, so a list with zeros between its entries, or a `sigma`
  whose weights make them, is in q. Each may have any power of q in front, as `eta(q^24)` has. A search
  among them that needs more than 500 terms takes k for each product at once, unless that's over
  10^12. Smaller searches, and what counts as too few terms, are the same as for any series.
- Coefficients that have to be zero count as checked, so two lists of 20 entries, each taken at
  `q^10`, can give an identity with "200 terms checked".
- A list needs its 20 entries even in `0*f` or `f^0`. Of several that are short, the first is named.
- In asking whether powers of q put a series' start past what's known, zeros that are written count
  toward the start, so `q^19*[0, 1, …]` with 20 entries is refused. Terms that cancel don't count, and
  nor do zeros that would reach that far by themselves, so `q*f - q*f` and `q*[0, …, 0]` are 0.
  A sum starts with its earliest part, even if that's 0, so `q^20*f + 0` isn't refused either.
- If a relation fails on later coefficients, the search takes more. Once it has taken half of those
  available it refuses, and says where the relation failed. A typo in a list looks like this.
- With a pole, a relation has to hold further than the order that's printed, so that its multiples
  hold to that order: by the deepest pole, for each degree that it's below `--degree`. Failing there
  is like failing on any later coefficient.
- An identity's own series are those that appear in it. Alone, they'd be searched at the same
  `--degree`, so their own deepest pole costs them terms, and takes the check further, as above. Of
  several identities that fail there, the one that fails first is named, and that comes ahead of a
  refusal for `--digits` or for an identity's denominator.
- A sum is known as far as its shortest part, and `f(q^k)` k times as far as `f`. A product's factors
  are taken from left to right, so `q/q*f` is known as far as `f`, and `f*q/q` one term less. `f^-n`
  is `(1/f)^n`. A helper that isn't used limits nothing.
- Nothing caps a search's size, so one that needs more memory than there is ends with 102, unless
  the system kills it first.

### A named prime
- The search never uses it. Identities are checked modulo a prime of the command's choosing first,
  as without `--prime`, so `g = f + 1000003*q^500` isn't taken for `f` with `--prime 1000003`. The
  check takes up to twice as long.
- Denominators and divisors count as they're written, so P is refused for `P/P`, `[P/P]`, `0/P` and
  `(1/P)^0`. An exponent's denominator only counts under `D`, which makes it a coefficient's.
- A series that can't be taken modulo it is refused before the search, and so ahead of any refusal
  for too few coefficients.

### Input
- A part's exponents go by how it's written, so `eta + 0` and `0*eta + 1` are bad input, and so is
  `f(-q)` for `f = 0*eta`.
- A sum's canceled terms are counted from where its earliest part begins, and those of `D(f)` from
  where `f` does. So `1/(q^2000 + q^2001)` is accepted, and `1/(1 + q^1000 - 1)` isn't.
- Where the first terms of a divisor or a pole cancel, they're worked out exactly. That takes
  seconds for a few thousand terms of a thousand digits, and more as either grows.
- A pole of order above 10^12, the limit on `--terms`, is bad input if its terms would have to be
  held, as a searched series' are.
- The primes are chosen by a hash of the input, so a run repeats exactly, and editing a comment can
  change the fresh prime, unless `--prime` names it.
- `q`, `n`, `D`, `let`, `prod` and `sigma` can't be names. Brackets nest up to 200 deep.
- LF, CR LF and a CR by itself each end a line and its comment, and count as one line in messages.
