#!/usr/bin/env python3
# Gives the built program, $PROGRAM, forms at the limit of their size, and far past it.
import math
import time

from helpers import output_of, run

DIGITS = 131_071  # This is also the length of the longest argument that Linux allows.
LIMIT = 10**DIGITS


def check_refusal(form):
    start = time.monotonic()
    output, errors = run(form, exit_code=2, timeout=100)
    assert time.monotonic() - start < 1, form[:40]
    assert output == "" and "NUMBER" in errors, form[:40]


def test_just_too_large():
    for base in 2, 3, 10, 2**64 - 1, 2**64, 10**65536:
        exponent = math.ceil(DIGITS / math.log10(base))
        assert base ** (exponent - 1) < LIMIT <= base**exponent
        check_refusal(f"{base}^{exponent}")


def test_far_too_large():
    half = "9" * (DIGITS // 2)
    check_refusal(f"{half}^{half}")
    check_refusal("^2".rjust(DIGITS, "9"))
    check_refusal("2^".ljust(DIGITS, "9"))
    check_refusal("2^1000000000000")

    # These have the longest powers that get worked out.
    check_refusal("3^435409-".ljust(DIGITS, "9"))
    check_refusal("3^435409+".ljust(DIGITS, "9"))


def test_the_longest_are_accepted():
    assert output_of("10^131070", timeout=100) == (
        "proven prime    1 digit   2^131070\nproven prime    1 digit   5^131070\n"
    )
    assert output_of(f"10^131061-{10**131061 - 7}", timeout=100) == "proven prime    1 digit   7\n"


test_just_too_large()
test_far_too_large()
test_the_longest_are_accepted()
