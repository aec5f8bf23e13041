#!/usr/bin/env python3
# Checks that the built program, $PROGRAM, takes at most five seconds more on a perfect power than on
# its root. It compares processor times, so that a busy machine gives the same verdict.
import math
import random
import re

from helpers import output_and_time

DIGITS = 131_071
rng = random.Random(1)


# Returns the exponent of each piece's base, and the processor's seconds.
def pieces_and_time(number):
    output, time = output_and_time("--seed", 6, "-d", 10, number, timeout=60)
    pieces = re.findall(r" digits? +(\d+)(?:\^(\d+))?$", output, re.M)
    return {int(base): int(exponent or 1) for base, exponent in pieces}, time


# `small` has the exponents of the primes that trial division takes out.
def check(number, root, exponent, small={}):
    of_root, root_time = pieces_and_time(root)
    pieces, time = pieces_and_time(number)
    assert pieces == small | {base: times * exponent for base, times in of_root.items()}, exponent
    assert time < root_time + 5, (exponent, time)


check("65537^2000", 65537, 2000)
check("1000003^10000", 1000003, 10000)
check("2000006^10007", 1000003, 10007, {2: 10007})
check("147573952589676412927^1000", 2**67 - 1, 1000)


def has_no_small_prime(n, limit=65_536):
    return all(n % divisor for divisor in range(2, min(limit, math.isqrt(n) + 1)))


def drawn_root(digits):
    while not has_no_small_prime(root := rng.randrange(10 ** (digits - 1), 10**digits)):
        pass
    return root


# The longest powers of roots of each size, with an exponent that's prime, a power of 2 or neither.
for root in 65537, *map(drawn_root, (7, 19, 20, 60, 400)), math.factorial(154) + 1:
    most = int(DIGITS / math.log10(root))
    prime = next(filter(has_no_small_prime, range(most, 1, -1)))
    for exponent in most, prime, 1 << (most.bit_length() - 1):
        check(rng.choice([f"{root}^{exponent}", root**exponent]), root, exponent)

# Here most of the length is in what trial division takes out.
for small in [2], [3], [2, 3, 5, 7], [prime for prime in range(2, 3000) if has_no_small_prime(prime)]:
    times = int((DIGITS - 100) / math.log10(math.prod(small)))
    check(math.prod(small) ** times * 65537**13, 65537, 13, dict.fromkeys(small, times))
