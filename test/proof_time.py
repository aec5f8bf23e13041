#!/usr/bin/env python3
# Checks that the built program, $PROGRAM, proves a prime in a few times as long as it takes just to
# test one. It compares processor times, so that a slow or busy machine gives the same verdict.
import math
import random

from helpers import output_and_time

MAX_RATIO = 8
BITS = 3_000

rng = random.Random(1)
PRIMES = [n for n in range(2, 65_536) if all(n % d for d in range(2, math.isqrt(n) + 1))]
PRIMORIAL = math.prod(PRIMES)


# Returns the label of the largest piece, and the processor's seconds.
def label_and_time(n):
    output, time = output_and_time("--b1", 1, "--b2", 1, n)
    return output.splitlines()[-1].split("  ")[0], time


# Other work on the machine can only slow a run down, so this takes the best of three.
def least_time(n, label):
    labels, times = zip(*(label_and_time(n) for _ in range(3)))
    assert set(labels) == {label}, labels
    return min(times)


def check(name, prime, unproven_prime):
    proving, testing = least_time(prime, "proven prime"), least_time(unproven_prime, "probably prime")
    assert proving < MAX_RATIO * testing, f"{name}: {proving:.2f} s to prove, {testing:.2f} s to test"


# Returns a product of these factors that's about `bits` long.
def product_of(factors, bits):
    product = 1
    for factor in factors:
        if product.bit_length() >= bits:
            return product
        product *= factor


def shuffled_primes():
    return rng.sample(PRIMES, len(PRIMES))


# Returns a prime of about BITS bits that's 1 more than a multiple of `part`.
def prime_above_multiple(part):
    while True:
        n = 2 * part * rng.getrandbits(max(BITS - part.bit_length(), 15)) + 1
        if math.gcd(n, PRIMORIAL) == 1 and label_and_time(n)[0] != "composite":
            return n


# These are the ways in which trial division can find enough of n - 1 for a proof.
PARTS = {
    "one prime's power": 3 ** int(BITS / math.log2(3)),
    "the smallest primes": product_of(PRIMES, BITS),
    "scattered primes": product_of(shuffled_primes(), BITS),
    "mixed powers": product_of((prime ** rng.randrange(1, 4) for prime in shuffled_primes()), BITS),
    "just over half, in the smallest primes": product_of(PRIMES, BITS // 2 + 8),
    "many primes and one power": product_of(PRIMES[1:], BITS // 3) << (BITS // 3),
}

unproven = prime_above_multiple(1)
for name, part in PARTS.items():
    check(name, prime_above_multiple(part), unproven)

check("872! + 1", math.factorial(872) + 1, math.factorial(974) - 1)
