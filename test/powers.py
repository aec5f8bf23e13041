#!/usr/bin/env python3
# Checks that the built program, $PROGRAM, takes at most five seconds more on a perfect power than on
# its root. It compares processor times, so that a busy machine gives the same verdict.
import os
import re
import resource
import subprocess


def seconds_used():
    usage = resource.getrusage(resource.RUSAGE_CHILDREN)
    return usage.ru_utime + usage.ru_stime


# Returns the exponent of each piece's base, and the processor's seconds.
def pieces_and_time(number):
    before = seconds_used()
    command = [os.environ["PROGRAM"], "-q", "--seed", "6", "-d", "10", str(number)]
    output = subprocess.run(command, check=True, capture_output=True, text=True, timeout=60).stdout
    pieces = re.findall(r" digits? +(\d+)(?:\^(\d+))?$", output, re.M)
    return {int(base): int(exponent or 1) for base, exponent in pieces}, seconds_used() - before


# `small` has the exponents of the primes that trial division takes out.
def check(number, root, exponent, small={}):
    of_root, root_time = pieces_and_time(root)
    pieces, time = pieces_and_time(number)
    assert pieces == small | {base: times * exponent for base, times in of_root.items()}, exponent
    assert time < root_time + 5, (exponent, time)


check("65537^2000", 65537, 2000)
check("1000003^10000", 1000003, 10000)
check("2000006^10007", 1000003, 10007, {2: 10007})
check("147573952589676412927^1000", 2**67 - 1, 1000)
