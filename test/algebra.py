"""Judges printed identities among the series f0 to f3 by plain linear algebra.

A monomial is a sorted tuple of the series' numbers, and a polynomial has a coefficient for each.
"""
from collections import Counter
from fractions import Fraction
from itertools import combinations_with_replacement

PRIME = 2**61 - 1  # Ranks are taken modulo this, which the program never uses.


def monomials(degree):
    return [m for d in range(degree + 1) for m in combinations_with_replacement(range(4), d)]


def parse_identity(line):
    """Returns the left side less the right, as a coefficient for each sorted tuple of factors."""
    left, right = line.split(" = ")
    polynomial = {}
    for side, term in [(1, left)] + [(-1, t) for t in right.replace(" - ", " + -").split(" + ")]:
        coefficient, factors = Fraction(-side if term.startswith("-") else side), []
        for factor in term.lstrip("-").split("*"):
            if factor.startswith("f"):
                name, _, exponent = factor.partition("^")
                factors += [int(name[1:])] * int(exponent or 1)
            else:
                coefficient *= Fraction(factor)
        if coefficient:
            polynomial[tuple(factors)] = coefficient
    return polynomial


def add_to_span(span, vector):
    """Adds a sparse vector to an echelon basis, and returns whether it was independent."""
    rest = {key: c.numerator * pow(c.denominator, -1, PRIME) % PRIME for key, c in vector.items()}
    while rest := {key: c for key, c in rest.items() if c}:
        top = max(rest)
        if top not in span:
            scale = pow(rest[top], -1, PRIME)
            span[top] = {key: c * scale % PRIME for key, c in rest.items()}
            return True
        factor = rest[top]
        for key, c in span[top].items():
            rest[key] = (rest.get(key, 0) - factor * c) % PRIME
    return False


def multiple(polynomial, by):
    return {(len(m + by), tuple(sorted(m + by))): c for m, c in polynomial.items()}


def span_of_multiples(polynomials, degree):
    span = {}
    for polynomial in polynomials:
        for by in monomials(degree - max(map(len, polynomial))):
            add_to_span(span, multiple(polynomial, by))
    return span


def expect_true(identities, columns, context):
    for identity in identities:
        total = Counter()
        for m, c in identity.items():
            total.update({exponent: c * value for exponent, value in columns[m].items()})
        assert not any(total.values()), "false: " + context


def expect_no_multiple(identities, context):
    for index, identity in enumerate(identities):
        earlier = span_of_multiples(identities[:index], max(map(len, identity)) + 1)
        assert add_to_span(earlier, multiple(identity, ())), "a multiple: " + context


def expect_none_missed(identities, columns, degree, context):
    span = {}
    relations = sum(not add_to_span(span, column) for column in columns.values())
    explained = sum(d <= degree for d, _ in span_of_multiples(identities, degree + 3))
    assert explained == relations, "missed: " + context


def check_identities(lines, columns, degree, context):
    """Each holds exactly, none is a sum of multiples of earlier ones, and no relation is missed.

    `columns` has the coefficients of each monomial up to the degree, by their exponents.
    """
    identities = [parse_identity(line) for line in lines]
    expect_true(identities, columns, context)
    expect_no_multiple(identities, context)
    expect_none_missed(identities, columns, degree, context)
