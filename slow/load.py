#!/usr/bin/env python3
# Times a mix of numbers, such as an evening might bring, on each program that's named. It checks
# that they all print the same.
#
#     slow/load.py [--seed N] [--only WORD] PROGRAM...
import argparse
import pathlib
import random
import sys
import time

sys.path.insert(0, str(pathlib.Path(__file__).parent.parent / "test"))
from helpers import random_prime, run

rng = random.Random(5)


def random_number(digits):
    return rng.randrange(10 ** (digits - 1), 10**digits)


def product(digits, smaller):
    while len(str(n := random_prime(rng, smaller) * random_prime(rng, digits - smaller))) != digits:
        pass
    return n


LOAD = {
    "hidden 20": [[product(100, 20)] for _ in range(20)],
    "hidden 25": [[product(100, 25)] for _ in range(10)],
    "random": [[random_number(100)] for _ in range(20)],
    **{f"halves {digits}": [[product(digits, digits // 2)]] for digits in (60, 100, 200, 300)},
    "deep": [["--b1", 1_000_000, "--curves", 32, product(150, 75)]],
}


# Returns all that the runs print, and the seconds that they take.
def measure(program, seed, runs):
    start = time.monotonic()
    printed = [run("--seed", seed, *arguments, program=program) for arguments in runs]
    return printed, time.monotonic() - start


parser = argparse.ArgumentParser()
parser.add_argument("--seed", default="6")
parser.add_argument("--only", default="")
parser.add_argument("programs", nargs="+")
options = parser.parse_args()

totals = [0] * len(options.programs)
for name, runs in LOAD.items():
    if options.only in name:
        results = [measure(program, options.seed, runs) for program in options.programs]
        outputs, times = zip(*results)
        assert all(output == outputs[0] for output in outputs), f"they differ on {name}"
        totals = [total + seconds for total, seconds in zip(totals, times)]
        print(f"{name:12}", *(f"{seconds:8.2f} s" for seconds in times), flush=True)
print(f"{'all':12}", *(f"{seconds:8.2f} s" for seconds in totals))
