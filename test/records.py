#!/usr/bin/env python3
# Checks that the built program, $PROGRAM, finds just what the first version did, so that the
# records that users have kept stay good. That includes lucky finds, which the bounds don't cover.
# Each digest is of what the first version printed, so don't take a new one to make this pass.
import hashlib
import math
import os
import random
import subprocess

HARD = (2**127 - 1) * (2**107 - 1)


def random_prime(rng, digits):
    while True:
        n = rng.randrange(10 ** (digits - 1), 10**digits)
        if all(pow(base, n - 1, n) == 1 for base in (2, 3, 5, 7)):
            return n


def random_seed(rng):
    return rng.randrange(6, 2 ** rng.choice([4, 12, 24, 32, 63]))


def fixed_bounds(rng, b1_range, digit_range, rest):
    b1 = rng.randrange(*b1_range)
    b2 = b1 * rng.choice([1, 2, 30, 100, 300])
    primes = [random_prime(rng, rng.randrange(*digit_range)) for _ in range(rng.randrange(2, 6))]
    n = math.prod(prime ** rng.choice([1, 1, 1, 2, 3]) for prime in primes) * rest
    return ["--seed", random_seed(rng), "--b1", b1, "--b2", b2, "--curves", rng.randrange(1, 45), n]


def rising_bounds(rng):
    return ["--seed", random_seed(rng), "--digits", 20, rng.randrange(10 ** rng.randrange(20, 130))]


def low_bounds(rng):
    return fixed_bounds(rng, (1, 300), (6, 10), HARD)


def high_bounds(rng):
    return fixed_bounds(rng, (3_000, 15_000), (10, 19), HARD)


def small_primes(rng):
    return fixed_bounds(rng, (3_000, 9_000), (6, 13), 1)


# Stage 1's multiplier is too long to hold at once, and a sweep takes several passes.
def very_high_bounds(rng):
    n = random_prime(rng, 19) * random_prime(rng, 21) * (2**127 - 1)
    return ["--seed", random_seed(rng), "--b1", 120_000, "--curves", 32, n]


def long_number(rng):
    n = random_prime(rng, 12) * random_prime(rng, 14) * (2 ** rng.choice([521, 1279, 2281]) - 1)
    return ["--seed", random_seed(rng), "--b1", 2_000, "--curves", 16, n]


CASES = [
    ("low bounds", 150, low_bounds, "f56a77a96457300c"),
    ("high bounds", 25, high_bounds, "57ba0f8344688b18"),
    ("nothing but small primes", 25, small_primes, "f2d6ffcbee592e24"),
    ("rising bounds", 25, rising_bounds, "c8110bd41b0cf298"),
    ("very high bounds", 3, very_high_bounds, "c0effa3457d010b0"),
    ("long numbers", 6, long_number, "0bfb66ef7c411dfb"),
]

for name, count, arguments_from, expected in CASES:
    rng, digest = random.Random(name), hashlib.sha256()
    for _ in range(count):
        command = [os.environ["PROGRAM"], *map(str, arguments_from(rng))]
        result = subprocess.run(command, check=True, capture_output=True)
        digest.update(result.stdout + result.stderr)
    assert digest.hexdigest()[:16] == expected, (name, digest.hexdigest()[:16])
