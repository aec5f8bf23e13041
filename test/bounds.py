#!/usr/bin/env python3
# Checks that the built program, $PROGRAM, misses no factor that real-size bounds cover. It works
# out the order of each curve's point here, and runs the curve with the least bounds that cover it.
import math

from helpers import output_of

PRIME = 10_000_000_019
NUMBER = PRIME * (2**127 - 1) * (2**107 - 1)


def prime_factors(n):
    primes, divisor = [], 2
    while divisor * divisor <= n:
        if n % divisor == 0:
            primes.append(divisor)
            n //= divisor
        else:
            divisor += 1
    return primes + [n] * (n > 1)


# Returns the prime factors of the order of Suyama's point, by the chord and tangent rules.
def order_primes(sigma, p=PRIME):
    u, v = sigma * sigma - 5, 4 * sigma
    a = ((v - u) ** 3 * (3 * u + v) * pow(4 * u**3 * v, -1, p) - 2) % p
    start_x = u**3 * pow(v, -3, p) % p
    b = (start_x**3 + a * start_x**2 + start_x) % p

    def add(first, second):
        if first is None or second is None:
            return first or second
        (x1, y1), (x2, y2) = first, second
        if x1 != x2:
            slope = (y2 - y1) * pow(x2 - x1, -1, p)
        elif (y1 + y2) % p != 0:
            slope = (3 * x1 * x1 + 2 * a * x1 + 1) * pow(2 * b * y1, -1, p)
        else:
            return None
        x = (b * slope * slope - a - x1 - x2) % p
        return x, (slope * (x1 - x) - y1) % p

    def multiple(k):
        total = None
        for bit in bin(k)[2:]:
            total = add(total, total)
            if bit == "1":
                total = add(total, (start_x, 1))
        return total

    order = (p - 2 * math.isqrt(p) - 2) // 12 * 12
    point, step = multiple(order), multiple(12)
    while point is not None:
        order, point = order + 12, add(point, step)
    for prime in prime_factors(order):
        if multiple(order // prime) is None:
            order //= prime
    return prime_factors(order)


def first_line(seed, b1, b2):
    return output_of("--seed", seed, "--b1", b1, "--b2", b2, NUMBER).splitlines()[0]


tried = []
for seed in range(6, 86):
    *rest, b2 = order_primes(seed)
    b1 = max((prime ** rest.count(prime) for prime in rest), default=1)
    if b1 < b2 <= 30_000_000:
        assert first_line(seed, b1, b2) == f"found {PRIME} in stage 2", (seed, b1, b2)
        tried.append(b2)
    if b1 < b2 <= 30_000:
        assert first_line(seed, b2, b2) == f"found {PRIME} in stage 1", (seed, b2)
        assert first_line(seed, b2 - 1, b2 - 1).startswith("composite"), (seed, b2)

# Stage 2 changes its stride at about these bounds, and each of the larger strides has to be tried.
edges = [7_350, 66_150, 889_350, 3_557_400, 14_229_600, 30_000_000]
for low, high in zip(edges, edges[1:]):
    assert any(low <= b2 < high for b2 in tried), (low, high)
