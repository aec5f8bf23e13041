#!/usr/bin/env python3
# Runs the built program, $PROGRAM, on numbers of the size it's meant for, and checks what it prints
# with Python's own arithmetic.
import math
import random
import re

from helpers import output_of, random_prime

rng = random.Random(1)


def is_prime(n):
    twos = ((n - 1) & (1 - n)).bit_length() - 1
    for _ in range(20 if n > 3 else 0):
        x = pow(rng.randrange(2, n - 1), (n - 1) >> twos, n)
        if x != 1 and all(pow(x, 1 << k, n) != n - 1 for k in range(twos)):
            return False
    return True


# Checks the product, the labels and each find's command, and returns each base's label.
def check(n, output):
    labels, product = {}, 1
    for label, length, base, exponent in re.findall(
        r"^(proven prime|probably prime|composite) +(\d+) digits? +(\d+)(?:\^(\d+))?$", output, re.M
    ):
        assert len(base) == int(length), output
        assert is_prime(int(base)) == (label != "composite"), output
        labels[int(base)] = label
        product *= int(base) ** int(exponent or 1)
    assert product == n, output

    finds = re.findall(r"^(found .*\n  to repeat: ecfactor (.*)\n)", output, re.M)
    assert len(finds) == output.count("found "), output
    for lines, arguments in finds:
        assert output_of(*arguments.split()).startswith(lines), lines
    return labels


def test_twenty_digits_in_a_hundred():
    hidden, large = random_prime(rng, 20), random_prime(rng, 80)
    labels = check(hidden * large, output_of("--seed", 6, hidden * large))
    assert labels.keys() == {hidden, large} and labels[hidden] == "proven prime", labels


def test_many_factors_and_a_remainder():
    small = [2, 2, 65521, 65537, 65537, 65537]
    small += [random_prime(rng, digits) for digits in (6, 7, 9, 12, 15)]
    hard = random_prime(rng, 40) * random_prime(rng, 40)
    n = math.prod(small) * hard
    output = output_of("--seed", 6, "--digits", 20, n)
    assert check(n, output) == {hard: "composite", **{prime: "proven prime" for prime in small}}
    for cores in 1, 3:
        assert output_of("--seed", 6, "--digits", 20, n, cores=cores) == output


# These need limbs of 45, 43 and 42 bits.
def test_long_numbers():
    hidden = random_prime(rng, 9)
    for bits in 1279, 4423, 9689:
        n = hidden * (2**bits - 1)
        output = output_of("--seed", 6, n)
        assert f"found {hidden} " in output, output
        assert output.endswith(f"  {2**bits - 1}\n") and "composite" not in output, output


test_twenty_digits_in_a_hundred()
test_many_factors_and_a_remainder()
test_long_numbers()
