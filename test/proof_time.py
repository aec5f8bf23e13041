#!/usr/bin/env python3
# Checks that the built program, $PROGRAM, proves a prime in a few times as long as it takes just to
# test one. It compares processor times, so that a slow or busy machine gives the same verdict.
import math
import os
import subprocess

MAX_RATIO = 8


# Returns the label of the largest piece, and the processor's seconds.
def label_and_time(n):
    before = sum(os.times()[2:4])
    command = [os.environ["PROGRAM"], "-q", "--b1", "1", "--b2", "1", str(n)]
    output = subprocess.run(command, check=True, capture_output=True, text=True).stdout
    return output.splitlines()[-1].split("  ")[0], sum(os.times()[2:4]) - before


# Other work on the machine can only slow a run down, so this takes the best of three.
def least_time(n, label):
    labels, times = zip(*(label_and_time(n) for _ in range(3)))
    assert set(labels) == {label}, labels
    return min(times)


def check(name, prime, unproven_prime):
    proving, testing = least_time(prime, "proven prime"), least_time(unproven_prime, "probably prime")
    assert proving < MAX_RATIO * testing, f"{name}: {proving:.2f} s to prove, {testing:.2f} s to test"


check("872! + 1", math.factorial(872) + 1, math.factorial(974) - 1)
