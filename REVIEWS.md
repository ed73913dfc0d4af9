# Reviews

## 2027-01-09, of a35c9df
I found one bug, which is slowness. I found no false identity, missed identity or panic.

### What I tried
- 12,000 generated files, against a separate model with a 61-bit prime. They had short lists with
  random unknown tails, leading zeros, canceling poles, fractional exponents, `^0`, `D` and `f(-q^k)`,
  and were run with and without `--prime`.
- 900 searches, testing each printed identity against the multiples of earlier ones. None followed
  within one degree, as NOTES.md promises.
- For time: eta quotients, Eisenstein series, theta series and Siegel units, up to 1,000 series and
  7,140 identities; a list of 200,000 entries, with and without a typo; two million terms with
  `--prime`; and slow/full-size.sh. None took more than 15 s.
- The edges of `--digits`, `--prime`, exponents and canceling divisors, odd text, a folder, a missing
  file and a full disk.

### Bug: rechecking a printed identity with deep poles as `left - right` takes minutes
    printf 'j = (1 + 240*sigma(3))^3/(q*prod(1 - q^n)^24)\nk = j(q^37)\n' > jk.txt
    identities jk.txt -d 74 --digits 1000 --brief > found.txt
    { sed 's/^/let /' jk.txt; sed 's/\(.*\) = \(.*\)  #.*/z = \1 - (\2)/' found.txt; } > z.txt
    identities z.txt -d 1

The last command should give `z = 0` in seconds. The program finds and checks this equation from
nothing in 5 to 7 s, and confirms it in 0.2 s if its two sides are defined as two series.

It gave the answer after **5.5 minutes in one run and 8 in another**, with no output until then.
Level 31 took 61 to 95 s, and level 23, the README's example, 12 to 20 s. NOTES.md says that canceled
terms are "slow if their numbers are huge", but a difference is an ordinary way to test an equation,
and nothing tells the user that the other way is over a thousand times faster.

### For the owner to decide
NOTES.md allows each of these, but they could hurt a user.

1. **Should a check go past the powers of q that the input names?** `E4 = 1 + 240*sigma(3)` and
   `B = E4(q^1009)` give `B = 1  # 1000 terms checked`. With `t` as the theta series, `f = t(q^250)`,
   `x = q^250` and `-d 1` give `x = 1/2*f - 1/2`, which fails at q^1000. Both hold to the stated order.
2. **Should coefficients that have to be zero count as unused ones?** `let a = [1]`, `let b = [7]`,
   `f = q*a(q^24)` and `g = q*b(q^24)`, with `-d 1`, give `g = 7*f  # 24 terms checked`, and say that
   the check used 12 more than the search. The 7 was fitted to the only coefficient there is, and the
   check couldn't have failed. SPEC.md has too few coefficients produce a refusal.
3. **Should sums of multiples be looked for more than one degree up?** `a = q^-2`, `b = q^10` and
   `c = q^6` give `a^2*b = c`, `a*c^2 = b` and then `c^3 = a*b^2`, even with `-d 6`. The third follows
   from multiples of the first two of degree 5. Of the 900 searches, 37 printed one like it, some
   among three or four modular functions of level 6.
4. **Should a CR by itself be bad input?** With such line endings, the first comment hides the rest
   of the file. `E4 = 1 + 240*sigma(3) # weight 4`, CR, `E8 = 1 + 480*sigma(7)` gives "No identities"
   and exit 0.
5. **Should a search that's too large be refused?** `--terms 1000000000000` is accepted, and ends with
   "out of memory", a stack trace and exit 102, which README.md doesn't list.

## 2027-01-09, second review, of 41e6dac
I found one more bug, which is also slowness. I found no missed identity, no panic, and no identity
that's false to its stated order. The code hasn't changed since the review above.

### What I tried
- 600 sets of polynomials in hidden series, with each identity tested by substitution. The answers
  stayed the same when the hidden series had poles or began late, and when up to 1,300 constant
  series were put among the searched ones.
- 400 searches among modular forms and functions of levels up to 36, with up to 6,000 products. The
  quick ones were run again with another comment and `--prime`, and printed the same identities.
- 66 lengths, at and beside powers of 2 up to 2^18 and between them, each with three named primes,
  and with and without an error in the last term. Also 20 million terms, one core, and no AVX-512.
- Typos at several places in a list, and near misses at q^300 and q^900.
- For time: series in q^k, degrees up to 20,000, a chain of 20,000 helpers, expansions pasted as sums
  of 100,000 terms (up to 47 s), and many series at degree 3. 150 of those took up to 21 s, and I
  stopped some runs of 200 and 300 after a minute.
- Misspelled options and notation, a file given twice, a link, a pipe, closed input and output, and
  the program's own output as input.

### Bug: a search takes minutes and gigabytes if its series are all in q^k
    let P = 1 - 24*sigma(1)
    let Q = 1 + 240*sigma(3)
    let R = 1 - 504*sigma(5)
    a = P(q^4)
    b = Q(q^4)
    c = R(q^4)

With `-d 33`, this should say "No identities" in seconds. Putting q^k for q in every series changes
no relation, and README.md says that 7,140 independent products, as these are, take "several seconds
and up to 480 MB". Series are often written in q^2, q^4, q^8 or q^24 to keep their exponents whole.

The answer was right, but it took **two minutes, and over six in q^24** at a lower degree.

| In place of q^4 | `-d 28` | `-d 33` |
|-|-|-|
| q | 0.7 s, 127 MB | 2.9 s, 285 MB |
| q^2 | | 26 to 29 s, 1.6 GB |
| q^4 | | 123 to 127 s, 3.4 GB |
| q^24 | 382 s, 4.2 GB | |

It only shows in large searches. In q^24, `-d 15` took 2 s and `-d 20` took 38 s.

### For the owner to decide
README.md or NOTES.md allows each of these, but they could hurt a user.

6. **Should a refusal say where a relation first failed?** Take `f = sigma(1)`, and as `g` a list of
   its first 100 coefficients, with 1 added to that of q^30. The refusal says "a relation for g^2
   holds until q^60 and fails there". That's true of `(g - f)^2`, but it sends the user to the wrong
   entry, and nothing mentions q^30. A typo at q^70 is named exactly, and one at q^10 gives "No
   identities".
7. **Should a short list make the command print what it could see is false?** Add
   `let E2 = 1 - 24*sigma(1)` and `B = E2(q^37)` to examples/level-eleven.txt, and with `-d 1` it
   prints `B = 1  # 25 terms checked`, though `B` uses no list. Unlike in question 1, `--terms` can't
   go further. Likewise `f = q^20*[1, 2, …, 20]` gives `f = 0  # 20 terms checked`, since a power of
   q doesn't make a list known further.
