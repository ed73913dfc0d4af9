# Notes

## Rules that must always hold
1. Blocked elimination gives exactly the rank and the reduced matrix that plain elimination does.
2. No identity is printed until it has held on coefficients that weren't used to find it, modulo
   a prime that wasn't used to find it.
3. An identity holds to the order that's printed beside it. Every coefficient below that order was
   checked, from its deepest pole up, and none was made up from beyond the end of a list.
4. With too few coefficients I get a refusal, and never a guess.
5. I'm not shown multiples of identities that I've already been shown.
6. Nothing is missed: unless the command refuses, every relation up to my degree follows from
   those that it prints.
7. An unlucky prime never changes where a series is taken to begin, or what its inverse is.
8. If I name a prime, every identity that's printed was checked modulo that prime, and no other is
   named in its place.

## Other rules that a user would notice
### Answers
- Each identity has its highest product on the left. Products are ordered by degree, and then by
  the order of the definitions, so `f^2 < f*g < g^2`. The constant 1 is always among them.
- That an identity follows from earlier ones is always noticed if the multiples that it takes are at
  most one degree above it. One that only follows two or more degrees up may be shown, as
  `c^3 = a*b^2` is for `a = q^-2`, `b = q^10` and `c = q^6`. An unlucky prime can show one too.
- An identity that's left out holds as far as those that it follows from. It's only tried itself if
  there's a pole, which can make it fail sooner.
- The primes are chosen by a hash of the input, so a run repeats exactly.

### How many terms
- In asking whether there are twice as many terms as products, products count together whatever
  their exponents, but multiples of a left side that's been found don't count. The refusal names the
  degree that the search had reached.
- A pole's terms all go to the search, so a list of 120 entries that begins at q^-100 may have just
  10 kept back for the check.
- If a relation fails on later terms, the search takes more, and refuses once it has taken half of
  those available. The refusal names where some relation failed, which may be a power of a near
  miss: a typo at q^30 in a list of 100 can be reported at q^60, where the square of the error
  begins.
- With a pole, a relation has to hold further than the order that's printed, so that its multiples
  hold to that order: by the deepest pole, for each degree that it's below `--degree`. Failing there
  is like failing on any later term.
- When an identity is tried past the end of a list that it doesn't need, its own series are those
  that appear in it, at the same `--degree` and with their own deepest pole. Of several identities
  that fail there, the one that fails first is named.
- A sum is known as far as its shortest part, and `f(q^k)` k times as far as `f`. A product's
  factors are taken from left to right, so `q/q*f` is known as far as `f`, and `f*q/q` one term
  less. `f^-n` is `(1/f)^n`. A helper that isn't used limits nothing.
- Series are in q^k only if they're written that way, with any power of q in front. A list with
  zeros between its entries, or a `sigma` whose weights make them, is in q. A search in q^k that
  needs more than 500 terms takes k for each product at once, unless that's over 10^12.
- In asking whether powers of q put a series' start past what's known, zeros that are written count
  toward the start, so `q^19*[0, 1, …]` with 20 entries is refused. Terms that cancel don't count,
  and nor do zeros that would reach that far by themselves, so `q*f - q*f` and `q*[0, …, 0]` are 0.
  A sum starts with its earliest part, even if that's 0, so `q^20*f + 0` isn't refused either.

### Which refusal comes first
- A series that can't be taken modulo a named prime is refused ahead of any refusal for too few
  coefficients. Of several lists that are too short, the first is named.
- An identity that fails on its own series is refused ahead of one that needs a larger `--digits`,
  or whose denominator the named prime divides.

### Input
- A series is judged as it's written, even where it simplifies. So a list needs its 20 entries in
  `0*f` and `f^0`, and `--prime P` is refused for `P/P`, `[P/P]`, `0/P` and `(1/P)^0`. Likewise
  `eta + 0` and `0*eta + 1` are bad input, and so is `f(-q)` for `f = 0*eta`.
- An exponent's denominator only counts against `--prime` under `D`, which makes it a coefficient's.
- A sum's canceled terms are counted from where its earliest part begins, and those of `D(f)` from
  where `f` does. So `1/(q^2000 + q^2001)` is accepted, and `1/(1 + q^1000 - 1)` isn't.
- Where the first terms of a divisor or a pole cancel, they're worked out exactly. That takes
  seconds for a few thousand terms of a thousand digits, and more as either grows.
- A pole of order above 10^12, the limit on `--terms`, is bad input if its terms would have to be
  held, as a searched series' are.
- `q`, `n`, `D`, `let`, `prod` and `sigma` can't be names. Brackets nest up to 200 deep.
