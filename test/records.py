#!/usr/bin/env python3
# Checks that the built program, $PROGRAM, finds just what the first version did, so that the
# records that users have kept stay good. That includes lucky finds, which the bounds don't cover.
# Each digest in CASES is of what the first version printed, so don't take a new one to make this
# pass.
import hashlib
import math
import random

from helpers import random_prime, run

HARD = (2**127 - 1) * (2**107 - 1)


def random_seed(rng):
    return rng.randrange(6, 2 ** rng.choice([4, 12, 24, 32, 63]))


def fixed_bounds(rng, b1_range, digit_range, rest):
    b1 = rng.randrange(*b1_range)
    b2 = b1 * rng.choice([1, 2, 30, 100, 300])
    primes = [random_prime(rng, rng.randrange(*digit_range)) for _ in range(rng.randrange(2, 6))]
    n = math.prod(prime ** rng.choice([1, 1, 1, 2, 3]) for prime in primes) * rest
    return ["--seed", random_seed(rng), "--b1", b1, "--b2", b2, "--curves", rng.randrange(1, 45), n]


def rising_bounds(rng):
    return ["--seed", random_seed(rng), "--digits", 20, rng.randrange(10 ** rng.randrange(20, 130))]


def low_bounds(rng):
    return fixed_bounds(rng, (1, 300), (6, 10), HARD)


def high_bounds(rng):
    return fixed_bounds(rng, (3_000, 15_000), (10, 19), HARD)


def small_primes(rng):
    return fixed_bounds(rng, (3_000, 9_000), (6, 13), 1)


# Stage 1's multiplier is too long to hold at once, and a sweep takes several passes.
def very_high_bounds(rng):
    n = random_prime(rng, 19) * random_prime(rng, 21) * (2**127 - 1)
    return ["--seed", random_seed(rng), "--b1", 120_000, "--curves", 32, n]


def long_number(rng):
    n = random_prime(rng, 12) * random_prime(rng, 14) * (2 ** rng.choice([521, 1279, 2281]) - 1)
    return ["--seed", random_seed(rng), "--b1", 2_000, "--curves", 16, n]


CASES = [
    ("low bounds", 150, low_bounds, "3788f43738a36bdd"),
    ("high bounds", 25, high_bounds, "93ea7a67924448bb"),
    ("nothing but small primes", 25, small_primes, "63f3f5189fa1ef9e"),
    ("rising bounds", 25, rising_bounds, "c8110bd41b0cf298"),
    ("very high bounds", 3, very_high_bounds, "c0effa3457d010b0"),
    ("long numbers", 6, long_number, "0bfb66ef7c411dfb"),
]

# In these runs a halving loses every prime, and the first version gave up on that curve. So they're
# left out of the digests above, and have their own, of what the bounds in between find.
RUNS_IN_BETWEEN = {
    "low bounds": (
        [5, 7, 50, 53, 57, 58, 78, 80, 85, 91, 102, 114, 117, 137, 146, 147, 149],
        "8eb2a960dd15e914",
    ),
    "high bounds": ([6], "6301e34fc3f8370a"),
    "nothing but small primes": ([23], "fa4d86f55de7d3a8"),
}

# Only the first version printed these in those runs: seed, B1, B2, number, factor and stage.
OLD_RECORDS = [
    (3168602000698385267, 190, 57000, 45440921753911, 199807, 2),
    (9, 109, 10900, 179484253016653129, 231481, 1),
    (9, 109, 10900, 203831288993, 231481, 1),
    (16383496, 181, 181, 32401825087470110247148341374483, 4697991151467587, 1),
    (1010146, 91, 9100, 107905348273, 170641, 1),
    (3224, 294, 29400, 8202846912272669, 818190859, 2),
    (5708512136596551383, 23, 6825, 3124549388062061, 392290781, 2),
    (81, 157, 47100, 64183018595872607, 741309563, 2),
    (3217175, 94, 28200, 712971524375369936316947, 2030185394387, 2),
    (3217175, 47, 14100, 2030185394387, 3425843, 2),
    (3134, 214, 21400, 154087306911299, 311533, 1),
    (3134, 107, 10700, 2496983955411199325411159681039, 71532989178602042906237, 2),
    (3134, 54, 5350, 71532989178602042906237, 34906747, 2),
    (3134, 214, 21400, 154087306911299, 311533, 1),
    (2960, 107, 3210, 15300828266147, 288359, 1),
    (2048, 40, 4000, 24500453096678449399, 302870813569, 2),
    (3943287728103790768, 125, 125, 53921925351572753, 190851203, 1),
    (7783651, 13, 26, 59199310123, 263761, 2),
    (4303442, 100, 3000, 491731028910839, 506591, 2),
    (5540399, 36, 10763, 1901350308521, 554089, 2),
    (1877890659, 197, 5910, 59122451683873, 8576629, 2),
    (3992, 13080, 13080, 21224118951191811275103816413599, 4022992277682867889, 1),
    (11, 8828, 8828, 630364253581860569, 96102151, 1),
]


def check_digest(name, outputs, expected):
    digest = hashlib.sha256("".join(outputs).encode()).hexdigest()[:16]
    assert digest == expected, (name, digest)


for name, count, arguments_from, expected in CASES:
    rng = random.Random(name)
    outputs = ["".join(run(*arguments_from(rng))) for _ in range(count)]
    between, expected_between = RUNS_IN_BETWEEN.get(name, ([], None))
    check_digest(name, [outputs[at] for at in range(count) if at not in between], expected)
    if between:
        check_digest(f"{name}, in between", [outputs[at] for at in between], expected_between)

for seed, b1, b2, n, factor, stage in OLD_RECORDS:
    record = f"--seed {seed} --b1 {b1} --b2 {b2} {n}"
    lines = f"found {factor} in stage {stage}\n  to repeat: ecfactor {record}\n"
    assert run(*record.split())[0].startswith(lines), lines
