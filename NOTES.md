# Notes

## Open questions about the spec
- How many coefficients are "too few"? We ask for twice as many as there are products, and at
  least 20, so that at least half are left unused for the check.
- Is a sum of multiples of earlier identities a "multiple"? We take it to be, and leave it out.
- How small is a "small" fraction? We allow 100 digits above and below the line, and `--digits`
  changes that.

## Rules that must always hold
1. Blocked elimination gives exactly the rank and the reduced matrix that plain elimination does.
2. No identity is printed until it has held on coefficients that weren't used to find it, modulo
   a prime that wasn't used to find it.
3. An identity holds to the order that's printed beside it, and no coefficient is made up to get
   there.
4. With too few coefficients I get a refusal, and never a guess.
5. I'm not shown multiples of identities that I've already been shown.
6. Nothing is missed: unless the command refuses, every relation up to my degree follows from
   those that it prints.
