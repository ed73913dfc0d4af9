#!/usr/bin/env python3
"""Compares the built program, $PROGRAM, with exact arithmetic on generated definitions.

Each printed identity has to hold exactly, none may be a sum of multiples of earlier ones, and
together they have to account for every relation.
"""
import random
import sys

sys.dont_write_bytecode = True
from algebra import check_identities, monomials
from program import run

TERMS = 120
DEGREE = 3
ONE = [1] + [0] * (TERMS - 1)


def times(a, b):
    return [sum(a[k] * b[n - k] for k in range(n + 1)) for n in range(TERMS)]


def base_series(rng):
    """Returns a definition and its coefficients."""
    kind = rng.randrange(3)
    if kind == 0:
        power, weights = rng.randrange(4), [1, rng.randint(-1, 1), rng.randint(-1, 1)]
        return f"sigma({power}, {weights})", [
            sum(weights[(d - 1) % 3] * d**power for d in range(1, n + 1) if n % d == 0)
            for n in range(TERMS)
        ]
    if kind == 1:
        step, values = rng.randint(1, 3), list(ONE)
        for exponent in range(1, TERMS, step):
            for n in range(exponent, TERMS):
                values[n] += values[n - exponent]
        return f"1/prod(1 - q^({step}n-{step - 1}))", values
    values = [rng.randint(-9, 9) for _ in range(TERMS)]
    return str(values), values


def generate(rng):
    """Returns a file whose series are polynomials in two hidden ones, and their coefficients."""
    (x_text, x), (y_text, y) = base_series(rng), base_series(rng)
    parts = {"1": ONE, "x": x, "y": y, "x^2": times(x, x), "x*y": times(x, y), "y^2": times(y, y)}
    parts["x^3"] = times(parts["x^2"], x)
    text, searched = f"let x = {x_text}\nlet y = {y_text}\n", []
    for index in range(4):
        chosen = {name: rng.randint(-3, 3) for name in rng.sample(list(parts), rng.randint(1, 2))}
        text += f"f{index} = " + " + ".join(f"{c}*{name}" for name, c in chosen.items()) + "\n"
        searched.append([sum(c * parts[name][n] for name, c in chosen.items()) for n in range(TERMS)])
    return text, searched


def check(seed):
    text, searched = generate(random.Random(seed))
    products = {(): ONE}
    for m in monomials(DEGREE)[1:]:
        products[m] = times(products[m[:-1]], searched[m[-1]])

    columns = {m: dict(enumerate(product)) for m, product in products.items()}
    result = run(text, "--degree", DEGREE, "--terms", TERMS)
    check_identities(result.identities(), columns, DEGREE, f"seed {seed}: {result.context}")
    return len(result.identities())


total = sum(check(seed) for seed in range(60))
assert total > 60, f"only {total} identities were tried"
