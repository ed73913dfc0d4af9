# Reviews

## 2027-01-09, of a35c9df
I found one bug, which is slowness. I found no false identity, missed identity or panic.

### What I tried
- 12,000 generated files, against a separate model with a 61-bit prime. They had short lists with
  random unknown tails, leading zeros, canceling poles, fractional exponents, `^0`, `D` and `f(-q^k)`,
  and were run with and without `--prime`.
- 900 searches, testing each printed identity against the multiples of earlier ones. None followed
  within one degree, as NOTES.md promises.
- For time: eta quotients, Eisenstein series, theta series and Siegel units, up to 1,000 series and
  7,140 identities; a list of 200,000 entries, with and without a typo; two million terms with
  `--prime`; and slow/full-size.sh. None took more than 15 s.
- The edges of `--digits`, `--prime`, exponents and canceling divisors, odd text, a folder, a missing
  file and a full disk.

### Bug: rechecking a printed identity with deep poles as `left - right` takes minutes
    printf 'j = (1 + 240*sigma(3))^3/(q*prod(1 - q^n)^24)\nk = j(q^37)\n' > jk.txt
    identities jk.txt -d 74 --digits 1000 --brief > found.txt
    { sed 's/^/let /' jk.txt; sed 's/\(.*\) = \(.*\)  #.*/z = \1 - (\2)/' found.txt; } > z.txt
    identities z.txt -d 1

The last command should give `z = 0` in seconds. The program finds and checks this equation from
nothing in 5 to 7 s, and confirms it in 0.2 s if its two sides are defined as two series.

It gave the answer after **5.5 minutes in one run and 8 in another**, with no output until then.
Level 31 took 61 to 95 s, and level 23, the README's example, 12 to 20 s. NOTES.md says that canceled
terms are "slow if their numbers are huge", but a difference is an ordinary way to test an equation,
and nothing tells the user that the other way is over a thousand times faster.

### For the owner to decide
NOTES.md allows each of these, but they could hurt a user.

1. **Should a check go past the powers of q that the input names?** `E4 = 1 + 240*sigma(3)` and
   `B = E4(q^1009)` give `B = 1  # 1000 terms checked`. With `t` as the theta series, `f = t(q^250)`,
   `x = q^250` and `-d 1` give `x = 1/2*f - 1/2`, which fails at q^1000. Both hold to the stated order.
2. **Should coefficients that have to be zero count as unused ones?** `let a = [1]`, `let b = [7]`,
   `f = q*a(q^24)` and `g = q*b(q^24)`, with `-d 1`, give `g = 7*f  # 24 terms checked`, and say that
   the check used 12 more than the search. The 7 was fitted to the only coefficient there is, and the
   check couldn't have failed. SPEC.md has too few coefficients produce a refusal.
3. **Should sums of multiples be looked for more than one degree up?** `a = q^-2`, `b = q^10` and
   `c = q^6` give `a^2*b = c`, `a*c^2 = b` and then `c^3 = a*b^2`, even with `-d 6`. The third follows
   from multiples of the first two of degree 5. Of the 900 searches, 37 printed one like it, some
   among three or four modular functions of level 6.
4. **Should a CR by itself be bad input?** With such line endings, the first comment hides the rest
   of the file. `E4 = 1 + 240*sigma(3) # weight 4`, CR, `E8 = 1 + 480*sigma(7)` gives "No identities"
   and exit 0.
5. **Should a search that's too large be refused?** `--terms 1000000000000` is accepted, and ends with
   "out of memory", a stack trace and exit 102, which README.md doesn't list.
