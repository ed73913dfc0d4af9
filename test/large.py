#!/usr/bin/env python3
"""Runs the built program, $PROGRAM, on searches that fill many panels, tiles and cores.

The arguments are a degree, a number of terms and a prime level. The defaults suit an unoptimized
build, and slow/full-size.sh passes larger ones.
"""
import sys
import time
from fractions import Fraction
from functools import cache
from math import comb

sys.dont_write_bytecode = True
from algebra import parse_identity
from program import run

DEGREE, TERMS, LEVEL = map(int, sys.argv[1:] or [14, 5000, 11])

P, Q, R = "1 - 24*sigma(1)", "1 + 240*sigma(3)", "1 - 504*sigma(5)"
J = f"j = ({Q})^3/(q*prod(1 - q^n)^24)\n"
ETA = "let eta = q^(1/24)*prod(1 - q^n)\n"


def identities(text, *options):
    return run(text, *options).identities()


def expect_brief_output(expected, text, *options):
    result = run(text, "--brief", *options)
    assert result.stdout == expected, result.context


def summand(coefficient, **exponents):
    factors = [name if e == 1 else f"{name}^{e}" for name, e in exponents.items() if e]
    return "*".join(factors if coefficient == 1 and factors else [str(coefficient)] + factors)


@cache
def modular_equation():
    [found] = identities(J + f"k = j(q^{LEVEL})", "--degree", 2 * LEVEL, "--digits", 1000)
    return found


def test_every_product_of_independent_series_has_a_pivot():
    assert identities(f"P = {P}\nQ = {Q}\nR = {R}", "--degree", DEGREE) == []


def test_series_in_q_24_take_no_longer():
    helpers = f"let P = {P}\nlet Q = {Q}\nlet R = {R}\n"
    text = helpers + "a = P(q^24)\nb = Q(q^24)\nc = R(q^24)\nd = a + 2*b\n"
    expect_brief_output("d = 2*b + a  # 150000 terms checked\n", text, "-d", 22, "-t", 150000)


def test_a_large_search_in_q_24_takes_24_terms_for_each_product():
    text = ETA + "a = eta(q^24)\nb = eta(q^48)\nc = eta(q^96)\n"
    expected = "b^24 = 16*a^8*c^16 + a^16*c^8  # 149904 terms checked\n"
    expect_brief_output(expected, text, "-d", 24)


def test_a_power_of_a_sum_has_multinomial_coefficients():
    [found] = identities(f"P = {P}\nQ = {Q}\nz = (1 + P + Q)^{DEGREE}", "--degree", DEGREE)
    left, right = found.split(" = ")
    expected = [
        summand(comb(DEGREE, a) * comb(DEGREE - a, b), P=a, Q=b)
        for a in range(DEGREE + 1)
        for b in range(DEGREE + 1 - a)
        if b != DEGREE
    ]
    assert left == f"Q^{DEGREE}" and right.startswith("-") and " + z" in right
    assert sorted(right[1:].replace(" + z", "").split(" - ")) == sorted(expected)


def test_a_long_check_sees_its_very_last_coefficient():
    text = f"E4 = {Q}\nE8 = 1 + 480*sigma(7) + q^{TERMS}"
    assert identities(text, "--terms", TERMS) == ["E4^2 = E8"]
    refusal = run(text, "--degree", 2, "--terms", TERMS + 1)
    assert refusal.exit_code == 1 and f"q^{TERMS} " in refusal.stderr and refusal.stdout == ""


def test_a_named_prime_may_be_smaller_than_the_exponents_that_D_multiplies_by():
    text = f"let P = {P}\nf = 12*D(P)\ng = P^2 - ({Q})"
    result = run(text, "--degree", 1, "--terms", 1000100, "--prime", 1000003)
    assert result.stdout.startswith("g = f  # 1000100 terms checked\n"), result.context
    assert result.stdout.endswith(" prime 1000003.\n")


def test_long_coefficients_take_seconds_wherever_they_are_and_however_many():
    sys.set_int_max_str_digits(0)
    for fractions in [[(36000, 0)], [(0, 60000)], [(1500, 2500)] * 150 + [(6000, 10000)]]:
        numbers = [Fraction(7**a, 3**b) for a, b in fractions]
        text = "f = q\n" + "".join(f"g{i} = {c}*f\n" for i, c in enumerate(numbers))
        assert identities(text, "--digits", 40000) == text.splitlines()[1:]


def test_a_modular_equation_is_symmetric_and_meets_kroneckers_congruence():
    modular = parse_identity(modular_equation().replace("j", "f0").replace("k", "f1"))
    modular = {(m.count(0), m.count(1)): c for m, c in modular.items()}
    assert all(modular[b, a] == c for (a, b), c in modular.items())

    # Modulo its level p, it's (j^p - k)(j - k^p).
    kronecker = {(LEVEL, LEVEL): 1, (LEVEL + 1, 0): LEVEL - 1, (0, LEVEL + 1): LEVEL - 1, (1, 1): 1}
    assert {m: c % LEVEL for m, c in modular.items() if c % LEVEL} == kronecker


def test_a_modular_equation_pasted_back_as_a_difference_is_zero():
    left, right = modular_equation().split(" = ")
    text = f"let {J}let k = j(q^{LEVEL})\nz = {left} - ({right})\n"
    assert identities(text, "-d", 1) == ["z = 0"]


def test_a_difference_whose_deep_poles_cancel_takes_seconds():
    text = f"let {J}let k = j(q^37)\nz = (j^2 - k^2)^37 - (j - k)^37*(j + k)^37\n"
    expect_brief_output("z = 0  # 1000 terms checked\n", text, "-d", 1)


def test_a_list_may_reach_a_search_through_any_number_of_helpers():
    chain = "".join(f"let h{i + 1} = -h{i}\n" for i in range(300000))
    text = f"let h0 = q*{list(range(50))}\n{chain}f = h300000\ng = h0"
    assert identities(text, "-d", 1) == ["g = f"]


def test_fine_exponents_take_no_more_coefficients():
    fine = "x = q^(1/72057594037927936)*eta\n"
    jacobi = "a = eta(q^2)^5/(eta^2*eta(q^4)^2)\nb = a(-q)\nc = 2*eta(q^4)^2/eta(q^2)"
    assert identities(ETA + fine + jacobi, "--degree", 4, "--terms", TERMS) == ["c^4 = -b^4 + a^4"]


for name, test in list(globals().items()):
    if name.startswith("test_"):
        started = time.monotonic()
        test()
        print(f"{name}: {time.monotonic() - started:.1f} s", flush=True)
