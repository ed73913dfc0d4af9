#!/usr/bin/env python3
"""Compares the built program, $PROGRAM, with exact arithmetic on generated definitions.

Each printed identity has to hold exactly, none may be a sum of multiples of earlier ones, and
together they have to account for every relation.
"""
import random
import sys
from fractions import Fraction
from itertools import combinations_with_replacement

sys.dont_write_bytecode = True
from program import run

TERMS = 120
DEGREE = 3
PRIME = 2**61 - 1  # Ranks are taken modulo this, which the program never uses.
ONE = [1] + [0] * (TERMS - 1)


def times(a, b):
    return [sum(a[k] * b[n - k] for k in range(n + 1)) for n in range(TERMS)]


def base_series(rng):
    """Returns a definition and its coefficients."""
    kind = rng.randrange(3)
    if kind == 0:
        power, weights = rng.randrange(4), [1, rng.randint(-1, 1), rng.randint(-1, 1)]
        return f"sigma({power}, {weights})", [
            sum(weights[(d - 1) % 3] * d**power for d in range(1, n + 1) if n % d == 0)
            for n in range(TERMS)
        ]
    if kind == 1:
        step, values = rng.randint(1, 3), list(ONE)
        for exponent in range(1, TERMS, step):
            for n in range(exponent, TERMS):
                values[n] += values[n - exponent]
        return f"1/prod(1 - q^({step}n-{step - 1}))", values
    values = [rng.randint(-9, 9) for _ in range(TERMS)]
    return str(values), values


def generate(rng):
    """Returns a file whose series are polynomials in two hidden ones, and their coefficients."""
    (x_text, x), (y_text, y) = base_series(rng), base_series(rng)
    parts = {"1": ONE, "x": x, "y": y, "x^2": times(x, x), "x*y": times(x, y), "y^2": times(y, y)}
    parts["x^3"] = times(parts["x^2"], x)
    text, searched = f"let x = {x_text}\nlet y = {y_text}\n", []
    for index in range(4):
        chosen = {name: rng.randint(-3, 3) for name in rng.sample(list(parts), rng.randint(1, 2))}
        text += f"f{index} = " + " + ".join(f"{c}*{name}" for name, c in chosen.items()) + "\n"
        searched.append([sum(c * parts[name][n] for name, c in chosen.items()) for n in range(TERMS)])
    return text, searched


def monomials(degree):
    return [m for d in range(degree + 1) for m in combinations_with_replacement(range(4), d)]


def parse_identity(line):
    """Returns the left side less the right, as a coefficient for each sorted tuple of factors."""
    left, right = line.split(" = ")
    polynomial = {}
    for side, term in [(1, left)] + [(-1, t) for t in right.replace(" - ", " + -").split(" + ")]:
        coefficient, factors = Fraction(-side if term.startswith("-") else side), []
        for factor in term.lstrip("-").split("*"):
            if factor.startswith("f"):
                name, _, exponent = factor.partition("^")
                factors += [int(name[1:])] * int(exponent or 1)
            else:
                coefficient *= Fraction(factor)
        if coefficient:
            polynomial[tuple(factors)] = coefficient
    return polynomial


def add_to_span(span, vector):
    """Adds a sparse vector to an echelon basis, and returns whether it was independent."""
    rest = {key: c.numerator * pow(c.denominator, -1, PRIME) % PRIME for key, c in vector.items()}
    while rest := {key: c for key, c in rest.items() if c}:
        top = max(rest)
        if top not in span:
            scale = pow(rest[top], -1, PRIME)
            span[top] = {key: c * scale % PRIME for key, c in rest.items()}
            return True
        factor = rest[top]
        for key, c in span[top].items():
            rest[key] = (rest.get(key, 0) - factor * c) % PRIME
    return False


def multiple(polynomial, by):
    return {(len(m + by), tuple(sorted(m + by))): c for m, c in polynomial.items()}


def span_of_multiples(polynomials, degree):
    span = {}
    for polynomial in polynomials:
        for by in monomials(degree - max(map(len, polynomial))):
            add_to_span(span, multiple(polynomial, by))
    return span


def check(seed):
    text, searched = generate(random.Random(seed))
    result = run(text, "--degree", DEGREE, "--terms", TERMS)
    context = f"seed {seed}: {result.context}"
    identities = [parse_identity(line) for line in result.identities()]

    products = {(): ONE}
    for m in monomials(DEGREE)[1:]:
        products[m] = times(products[m[:-1]], searched[m[-1]])

    for index, identity in enumerate(identities):
        for n in range(TERMS):
            assert sum(c * products[m][n] for m, c in identity.items()) == 0, "false: " + context
        earlier = span_of_multiples(identities[:index], max(map(len, identity)) + 1)
        assert add_to_span(earlier, multiple(identity, ())), "a multiple: " + context

    span = {}
    relations = sum(not add_to_span(span, dict(enumerate(p))) for p in products.values())
    explained = sum(degree <= DEGREE for degree, _ in span_of_multiples(identities, DEGREE + 3))
    assert explained == relations, "missed: " + context
    return len(identities)


if __name__ == "__main__":
    total = sum(check(seed) for seed in range(60))
    assert total > 60, f"only {total} identities were tried"
