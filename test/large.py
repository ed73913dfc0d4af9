#!/usr/bin/env python3
"""Runs the built program, $PROGRAM, on searches that fill many panels, tiles and cores.

The arguments are a degree, a number of terms and a prime level. The defaults suit an unoptimized
build, and slow/full-size.sh passes larger ones.
"""
import sys
from fractions import Fraction
from math import comb

sys.dont_write_bytecode = True
from algebra import parse_identity
from program import run

DEGREE, TERMS, LEVEL = map(int, sys.argv[1:] or [14, 5000, 11])


def identities(text, *options):
    return run(text, *options).identities()


def term(coefficient, **exponents):
    factors = [name if e == 1 else f"{name}^{e}" for name, e in exponents.items() if e]
    return "*".join(factors if coefficient == 1 and factors else [str(coefficient)] + factors)


# These three are algebraically independent, so every product has a pivot.
P, Q, R = "1 - 24*sigma(1)", "1 + 240*sigma(3)", "1 - 504*sigma(5)"
assert identities(f"P = {P}\nQ = {Q}\nR = {R}", "--degree", str(DEGREE)) == []

# So they are in q^24, where that takes no longer.
spread = f"let P = {P}\nlet Q = {Q}\nlet R = {R}\na = P(q^24)\nb = Q(q^24)\nc = R(q^24)\n"
result = run(spread + "d = a + 2*b\n", "-d", "22", "-t", "150000", "--brief")
assert result.stdout == "d = 2*b + a  # 150000 terms checked\n", result.stderr

# A search that large in q^24 takes 24 terms for each product.
etas = "let eta = q^(1/24)*prod(1 - q^n)\na = eta(q^24)\nb = eta(q^48)\nc = eta(q^96)\n"
result = run(etas, "-d", "24", "--brief")
assert result.stdout == "b^24 = 16*a^8*c^16 + a^16*c^8  # 149904 terms checked\n", result.stderr

# Here there's one identity, whose coefficients are multinomials.
[found] = identities(f"P = {P}\nQ = {Q}\nz = (1 + P + Q)^{DEGREE}", "--degree", str(DEGREE))
left, right = found.split(" = ")
expected = [
    term(comb(DEGREE, a) * comb(DEGREE - a, b), P=a, Q=b)
    for a in range(DEGREE + 1)
    for b in range(DEGREE + 1 - a)
    if b != DEGREE
]
assert left == f"Q^{DEGREE}" and right.startswith("-") and " + z" in right
assert sorted(right[1:].replace(" + z", "").split(" - ")) == sorted(expected)

# A long check sees its very last coefficient.
long = f"E4 = {Q}\nE8 = 1 + 480*sigma(7) + q^{TERMS}"
assert identities(long, "--terms", str(TERMS)) == ["E4^2 = E8"]
refusal = run(long, "--degree", "2", "--terms", str(TERMS + 1))
assert refusal.exit_code == 1 and f"q^{TERMS} " in refusal.stderr and refusal.stdout == ""

# A named prime may be smaller than the exponents, which D multiplies by.
ramanujan = f"let P = {P}\nf = 12*D(P)\ng = P^2 - ({Q})"
named = run(ramanujan, "--degree", "1", "--terms", "1000100", "--prime", "1000003")
assert named.stdout.startswith("g = f  # 1000100 terms checked\n"), named.stderr
assert named.stdout.endswith(" prime 1000003.\n")

# Long coefficients take seconds, and not minutes, wherever they are and however many.
sys.set_int_max_str_digits(0)
for fractions in [[(36000, 0)], [(0, 60000)], [(1500, 2500)] * 150 + [(6000, 10000)]]:
    numbers = [Fraction(7**a, 3**b) for a, b in fractions]
    text = "f = q\n" + "".join(f"g{i} = {c}*f\n" for i, c in enumerate(numbers))
    assert identities(text, "--digits", "40000") == text.splitlines()[1:]

# A modular equation takes seconds. It's symmetric, and modulo its level p it's Kronecker's
# (j^p - k)(j - k^p).
J = f"j = ({Q})^3/(q*prod(1 - q^n)^24)\n"
[found] = identities(J + f"k = j(q^{LEVEL})", "--degree", str(2 * LEVEL), "--digits", "1000")
modular = parse_identity(found.replace("j", "f0").replace("k", "f1"))
modular = {(m.count(0), m.count(1)): c for m, c in modular.items()}
assert all(modular[b, a] == c for (a, b), c in modular.items())
kronecker = {(LEVEL, LEVEL): 1, (LEVEL + 1, 0): LEVEL - 1, (0, LEVEL + 1): LEVEL - 1, (1, 1): 1}
assert {m: c % LEVEL for m, c in modular.items() if c % LEVEL} == kronecker

# So does pasting it back as a difference, or any other whose deep poles cancel.
pasted = "let {}let k = j(q^{})\nz = {} - ({})\n".format(J, LEVEL, *found.split(" = "))
assert identities(pasted, "-d", "1") == ["z = 0"]
difference = "let k = j(q^37)\nz = (j^2 - k^2)^37 - (j - k)^37*(j + k)^37\n"
result = run("let " + J + difference, "-d", "1", "--brief")
assert result.stdout == "z = 0  # 1000 terms checked\n", result.stderr

# A list may reach a search through any number of helpers.
chain = "".join(f"let h{i + 1} = -h{i}\n" for i in range(300000))
assert identities(f"let h0 = q*{list(range(50))}\n{chain}f = h300000\ng = h0", "-d", "1") == ["g = f"]

# Fine exponents take no more coefficients, however fine they are.
eta = "let eta = q^(1/24)*prod(1 - q^n)\nx = q^(1/72057594037927936)*eta\n"
jacobi = "a = eta(q^2)^5/(eta^2*eta(q^4)^2)\nb = a(-q)\nc = 2*eta(q^4)^2/eta(q^2)"
assert identities(eta + jacobi, "--degree", "4", "--terms", str(TERMS)) == ["c^4 = -b^4 + a^4"]
