#!/usr/bin/env python3
# Times the load in TICKET.md on each program that's named, and checks that they all print the same.
#
#     slow/load.py [--seed N] [--only WORD] PROGRAM...
import argparse
import random
import subprocess
import time

rng = random.Random(5)


def random_number(digits):
    return rng.randrange(10 ** (digits - 1), 10**digits)


def random_prime(digits):
    while True:
        n = random_number(digits) | 1
        if all(pow(base, n - 1, n) == 1 for base in (2, 3, 5, 7)):
            return n


def product(digits, smaller):
    while len(str(n := random_prime(smaller) * random_prime(digits - smaller))) != digits:
        pass
    return n


LOAD = {
    "hidden 20": [[product(100, 20)] for _ in range(20)],
    "hidden 25": [[product(100, 25)] for _ in range(10)],
    "random": [[random_number(100)] for _ in range(20)],
    **{f"halves {digits}": [[product(digits, digits // 2)]] for digits in (60, 100, 200, 300)},
    "deep": [["--b1", 1_000_000, "--curves", 32, product(150, 75)]],
}


# Returns all that the runs print, and the seconds that they take.
def measure(program, seed, runs):
    start = time.monotonic()
    commands = [[program, "--seed", seed, *map(str, run)] for run in runs]
    results = [subprocess.run(command, check=True, capture_output=True) for command in commands]
    return [(result.stdout, result.stderr) for result in results], time.monotonic() - start


parser = argparse.ArgumentParser()
parser.add_argument("--seed", default="6")
parser.add_argument("--only", default="")
parser.add_argument("programs", nargs="+")
options = parser.parse_args()

totals = [0] * len(options.programs)
for name, runs in LOAD.items():
    if options.only in name:
        results = [measure(program, options.seed, runs) for program in options.programs]
        outputs, times = zip(*results)
        assert all(output == outputs[0] for output in outputs), f"they differ on {name}"
        totals = [total + seconds for total, seconds in zip(totals, times)]
        print(f"{name:12}", *(f"{seconds:8.2f} s" for seconds in times), flush=True)
print(f"{'all':12}", *(f"{seconds:8.2f} s" for seconds in totals))
