#!/usr/bin/env python3
"""Compares the time and memory that the built program, $PROGRAM, takes on equivalent inputs."""
import random
import sys
from itertools import product
from math import factorial, prod

sys.dont_write_bytecode = True
import program


def run(text, degree):
    return program.run(text, "--brief", "--digits", 1000, "-d", degree)


def expect_within(times, cheap, costly, context):
    costs = [f"{each.seconds:.1f} s and {each.megabytes:.0f} MB" for each in (costly, cheap)]
    context = f"{' against '.join(costs)} for\n{context[:1000]}"
    assert costly.seconds < times * cheap.seconds + 2, context
    assert costly.megabytes < times * cheap.megabytes + 50, context


HELPERS = f"""
let P = 1 - 24*sigma(1)
let Q = 1 + 240*sigma(3)
let R = 1 - 504*sigma(5)
let eta = q^(1/24)*prod(1 - q^n)
let j = Q^3/eta^24
let table = {random.Random(0).choices(range(1, 100), k=3000)}
"""

# However series are written in q^K, they have the identities and the cost that they have in q.
for degree, count, text in [
    (14, 0, "a = P(q^K)\nb = Q(q^K)\nc = R(q^K)"),
    (14, 0, "let h = P(q^K)\na = h(q^2)/h\nb = D(h)^2\nc = R(-q^K) + q^K"),
    (14, 0, "a = prod(1 - q^(Kn))\nb = q^K*prod(1 + q^(Kn + K))\nc = 1/(Q(q^K) - 1)"),
    (14, 0, "a = eta(q^K)*P(q^K)\nb = (Q(q^K) - 1)/eta(q^K)\nc = 1/eta(q^K) - q^(-K/24)"),
    (14, 0, "a = table(q^K)\nb = Q(q^K)\nc = R(q^K)"),
    (14, 1, "a = P(q^K)\nb = Q(q^K)\nc = (1 + a + b)^14"),
    (14, 1, "a = j(q^K)\nb = a(q^7)"),
    (1000, 0, "a = q^K"),
]:
    plain = run(HELPERS + text.replace("K", "1"), degree)
    assert len(plain.identities()) == count, text
    for step in ["2", "24", "499"]:
        spread = run(HELPERS + text.replace("K", step), degree)
        assert spread.identities() == plain.identities(), f"K = {step} in\n{text}"
        expect_within(3, plain, spread, text.replace("K", step))

# However a polynomial identity with deep poles is written as a difference, it costs a small
# multiple of comparing its sides. Here it's the expansion of a power, in two or three series.
for text, names, power in [
    ("let a = j\nlet b = j(q^37)", "ab", 30),
    ("let a = j(q^23)/7\nlet b = 1728*Q^3/(Q^3 - R^2)\nlet c = 1/b(q^3)", "abc", 12),
]:
    parts = []
    for exponents in product(range(power + 1), repeat=len(names)):
        if (rest := power - sum(exponents)) >= 0:
            count = factorial(power) // prod(map(factorial, exponents + (rest,)))
            factors = "".join(f"*{name}^{e}" for name, e in zip(names, exponents) if e)
            parts.append(f"{'+-'[rest % 2]} {count * 744**rest}{factors}")

    random.Random(0).shuffle(parts)
    sides = f"l = ({' + '.join(names)} - 744)^{power}\nr = 0 {' '.join(parts)}\n"
    compared = run(f"{HELPERS}{text}\n{sides}", 1)
    assert compared.identities() == ["r = l"]

    helpers = f"{HELPERS}{text}\n" + "".join(f"let {line}\n" for line in sides.splitlines())
    for difference, answer in [("l - r", "z = 0"), ("q*(r + 2/q - l)", "z = 2")]:
        subtracted = run(f"{helpers}z = {difference}", 1)
        assert subtracted.identities() == [answer], f"{text}\nz = {difference}"
        expect_within(20, compared, subtracted, f"{text}\nz = {difference}")
