#!/usr/bin/env python3
"""Compares the built program, $PROGRAM, with exact arithmetic on poles and fractional exponents.

The argument is how many seeds to try.
"""
import random
import sys
from collections import Counter
from fractions import Fraction
from math import floor, inf

sys.dont_write_bytecode = True
import program
from algebra import check_identities, monomials

SEEDS = int(sys.argv[1]) if sys.argv[1:] else 300
WIDTH = 90  # how many coefficients the model starts with
NAMED_PRIMES = [1000003, 1000033, 4194301, 6429671, 8388593]


class BadInput(Exception):
    pass


class Series:
    """Has `values` from q^start up, the first of which isn't zero. Lists give it to O(q^known)."""

    def __init__(self, start, values, known=inf):
        zeros = next((n for n, value in enumerate(values) if value), len(values))
        self.start, self.values, self.known = Fraction(start) + zeros, values[zeros:], known
        self.end = self.start + len(self.values)
        self.pole = max(-self.start, 0)

    def at(self, exponent):
        assert exponent < self.end, "the model needs more coefficients"
        n = exponent - self.start
        return self.values[int(n)] if n >= 0 and n.denominator == 1 else 0

    def __add__(self, other):
        if (self.start - other.start).denominator != 1:
            raise BadInput
        start, end = min(self.start, other.start), min(self.end, other.end)
        values = [self.at(start + n) + other.at(start + n) for n in range(int(end - start))]
        return Series(start, values, min(self.known, other.known))

    def __mul__(self, other):
        a, b = self.values, other.values
        values = [sum(a[k] * b[n - k] for k in range(n + 1)) for n in range(min(len(a), len(b)))]
        known = min(self.known - other.pole, other.known - self.pole)
        return Series(self.start + other.start, values, known)

    def inverse(self):
        if not self.values or self.start >= self.known:
            raise BadInput
        a, b = self.values, [1 / Fraction(self.values[0])]
        for n in range(1, len(a)):
            b.append(-b[0] * sum(a[k] * b[n - k] for k in range(1, n + 1)))
        return Series(-self.start, b, self.known - 2 * self.start)

    def mapped(self, factor):
        values = [value * factor(self.start + n) for n, value in enumerate(self.values)]
        return Series(self.start, values, self.known)

    def substituted(self, sign, step):
        if sign < 0 and self.start.denominator != 1:
            raise BadInput
        signed = self.mapped(lambda exponent: sign ** (floor(exponent) % 2)).values
        values = [each for value in signed for each in [value] + [0] * (step - 1)]
        return Series(self.start * step, values[:WIDTH], self.known * step)


def term(coefficient, exponent):
    return f"{coefficient}*q^({exponent})", Series(exponent, [coefficient] + [0] * (WIDTH - 1))


def leaf(rng):
    kind = rng.randrange(3)
    if kind == 0:
        sums = [sum(d for d in range(1, n + 1) if n % d == 0) for n in range(WIDTH)]
        return "sigma(1)", Series(0, sums)
    if kind == 1:
        values = [1] + [0] * (WIDTH - 1)
        for exponent in range(1, WIDTH):
            values = values[:exponent] + [a - b for a, b in zip(values[exponent:], values)]
        return "prod(1 - q^n)", Series(0, values)
    values = [rng.randint(-2, 2) for _ in range(rng.randint(25, 45))]
    return str(values), Series(0, values, len(values))


def expression(rng, depth, helpers):
    """Returns a formula and its series. It adds helpers, and the last is at fault if it fails."""
    if depth == 0:
        exponent = Fraction(rng.randint(-3, 3), rng.choice([1, 1, 1, 2, 24]))
        return term(rng.randint(1, 3), exponent) if rng.random() < 0.4 else leaf(rng)

    (a_text, a), kind = expression(rng, depth - 1, helpers), rng.randrange(8)
    b_text, b = expression(rng, rng.randrange(depth), helpers)
    name, step, sign = f"h{len(helpers)}", rng.randint(1, 2), rng.choice([1, -1])
    if kind == 0 and a.values and a.start < a.known:  # The first term cancels.
        b_text, b = term(-a.values[0], a.start)
    text, work = [
        (f"({a_text}) + ({b_text})", lambda: a + b),
        (f"({a_text}) - ({b_text})", lambda: a + b.mapped(lambda _: -1)),
        (f"({a_text})*({b_text})", lambda: a * b),
        (f"({b_text})/({a_text})", lambda: b * a.inverse()),
        (f"({a_text})^3", lambda: a * a * a),
        (f"({a_text})^-2", lambda: a.inverse() * a.inverse()),
        (f"D({a_text})", lambda: a.mapped(lambda exponent: exponent)),
        (f"{name}a({'-' * (sign < 0)}q^{step})", lambda: a.substituted(sign, step)),
    ][kind]
    helpers.append(f"let {name}a = {a_text}\nlet {name} = {text}\n")
    value = work()
    return (name if rng.random() < 0.5 else text), value


def run(text, *options):
    result = program.run(text, "--brief", *options)

    # Naming a prime changes none of these answers.
    prime = random.Random(text).choice(NAMED_PRIMES)
    named = program.run(text, "--brief", *options, "--prime", prime)
    for part in ["exit_code", "stdout", "stderr"]:
        assert getattr(named, part) == getattr(result, part), f"{named.context}\n{result.context}"
    return result, result.context


def check_expression(rng):
    """A formula has the model's coefficients, is known as far, and is bad input just when it is."""
    helpers = []
    try:
        text, value = expression(rng, rng.randint(1, 4), helpers)
    except BadInput:
        result, context = run("".join(helpers) + "f = q\n")
        assert result.exit_code == 2 and f" h{len(helpers) - 1} " in result.stderr, context
        return "bad input"

    # The powers of a series with few terms can have relations of their own.
    is_sparse = sum(map(bool, value.values[:8])) < 3 or value.start > 2
    degree = 1 if is_sparse else rng.randint(1, 2)
    terms = min(value.known - (degree - 1) * value.pole, 1000)
    options = ["-d", degree] + ["-t", 20] * (terms == 1000)
    terms = 20 if terms == 1000 else floor(terms)
    count = floor(terms + value.pole - value.start) + 1
    parts = [f"({c})*q^{n}" for n, c in enumerate(value.values[: max(count, 0)])]
    if value.end < min(value.known, terms + value.pole):
        return "beyond the model"

    written = f"q^({value.start})*({' + '.join(parts or ['0'])})"
    result, context = run("".join(helpers) + f"f = {text}\ng = {written}\n", *options)
    if terms < 20:
        assert result.exit_code == 1 and "too few" in result.stderr, context
        return "too few"

    if not any(c and 0 != value.start + n < 10 for n, c in enumerate(value.values)):
        return "nearly constant"
    assert result.stdout.startswith(f"g = f  # {terms} terms checked\n"), context
    return "equal"


def check_search(rng):
    """Identities hold exactly, none is a multiple, and none is missed unless there's a refusal."""
    terms, degree = 70, rng.choice([2, 2, 3])
    exponents = [Fraction(rng.randint(-3, 2), rng.choice([1, 1, 2, 3])) for _ in range(2)]
    x, y = (term(1, e)[1] * Series(0, [1] + rng.choices(range(-9, 10), k=130)) for e in exponents)
    x, y = (Series(s.start, s.values + [0] * 40) for s in (x, y))
    parts = [x, y, x * x, x * y, y * y, Series(0, [1] + [0] * 200)]
    searched = []
    for _ in range(4):
        a, b = rng.choice(parts[:5]), rng.choice(parts).mapped(lambda _: 2)
        searched.append(a + b if (a.start - b.start).denominator == 1 and rng.random() < 0.5 else a)

    # A late change can spoil an identity's multiples before it spoils the identity.
    is_spoiled = rng.random() < 0.4
    if is_spoiled:
        late = Series(terms + rng.randrange(4) + searched[1].start % 1, [1] + [0] * 200)
        searched[1] = searched[1] + late
        searched[3] = searched[1] * searched[2] if rng.random() < 0.5 else searched[3]

    text = "".join(
        f"f{i} = q^({s.start})*({' + '.join(f'{c}*q^{n}' for n, c in enumerate(s.values))})\n"
        for i, s in enumerate(searched)
    )
    result, context = run(text, "-d", degree, "-t", terms)
    if is_spoiled and result.exit_code == 1:
        assert "and fails there" in result.stderr, context
        return "refused"

    identities = result.identities()
    products, columns = {(): parts[5]}, {}
    for m in monomials(degree):
        p = products[m] = products[m[:-1]] * searched[m[-1]] if m else parts[5]
        assert p.end >= terms, "the model needs more coefficients"
        columns[m] = {p.start + n: c for n, c in enumerate(p.values) if p.start + n < terms}

    check_identities(identities, columns, degree, context)
    return "found" if identities else "independent"


tried = Counter(check_expression(random.Random(seed)) for seed in range(SEEDS))
tried.update(check_search(random.Random(seed)) for seed in range(SEEDS // 5))
print(dict(tried))
for kind in ["bad input", "too few", "refused", "found"]:
    assert tried[kind] > SEEDS / 200, tried
assert tried["equal"] > SEEDS / 3, tried
