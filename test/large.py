#!/usr/bin/env python3
"""Runs the built program, $PROGRAM, on searches that fill many panels, tiles and cores."""
import os
import subprocess
from math import comb


def run(text, *options):
    command = [os.environ["PROGRAM"], *options]
    return subprocess.run(command, input=text, capture_output=True, text=True)


def identities(text, *options):
    result = run(text, *options)
    assert result.returncode == 0, result.stderr
    return [line.split("  #")[0] for line in result.stdout.splitlines() if line[0] != "#"]


def term(coefficient, **exponents):
    factors = [name if e == 1 else f"{name}^{e}" for name, e in exponents.items() if e]
    return "*".join(factors if coefficient == 1 and factors else [str(coefficient)] + factors)


# These three are algebraically independent, so all 4,060 products have pivots.
P, Q, R = "1 - 24*sigma(1)", "1 + 240*sigma(3)", "1 - 504*sigma(5)"
assert identities(f"P = {P}\nQ = {Q}\nR = {R}", "--degree", "27") == []

# One identity among 2,300 products, whose coefficients are multinomials.
[found] = identities(f"P = {P}\nQ = {Q}\nz = (1 + P + Q)^22", "--degree", "22")
left, right = found.split(" = ")
expected = [
    term(comb(22, a) * comb(22 - a, b), P=a, Q=b)
    for a in range(23)
    for b in range(23 - a)
    if b != 22
]
assert left == "Q^22"
assert sorted(right.replace(" + z", "")[1:].split(" - ")) == sorted(expected) and " + z" in right

# A long check sees its very last coefficient.
long = f"E4 = {Q}\nE8 = 1 + 480*sigma(7) + q^49999"
assert identities(long, "--terms", "49999") == ["E4^2 = E8"]
refusal = run(long, "--degree", "2", "--terms", "50000")
assert refusal.returncode == 1 and "q^49999" in refusal.stderr and refusal.stdout == ""
