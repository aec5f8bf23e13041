import ./helpers { mersenne }
import ./naturals { nat }
import ./textbook

// No curve in these tests catches this prime.
fn large_prime() -> Nat { mersenne(127) }

// Runs the curve in the given lane, among seven others.
fn outcome_in_lane(n: Nat, seed: Seed, lane: Size, b1: Bound, b2: Bound) -> Outcome {
  var seeds: [Seed; batch_size] = [100, 101, 102, 103, 104, 105, 106, 107]
  seeds[lane] = seed
  try_curves(n, seeds, Bounds { b1, b2 })[lane]
}

test "stage 1 finds a prime once B1 covers the point's order, and not long before" (
  seed: Seed,
  lane: u8,
) {
  prime = 10_007
  model = textbook.curve(seed, prime) else return
  primes = model.order_primes()
  n = large_prime().mul(nat(prime))
  b1 = textbook.covering_bound(primes)
  expect outcome_in_lane(n, seed, lane % 8, b1, b1) == :factor(nat(prime), 1)
  if primes.last() is some(largest) and largest > 2 {
    expect outcome_in_lane(n, seed, lane % 8, largest - 1, largest - 1) == :nothing
  }
}

test "a curve that catches every prime hasn't split the number" {
  expect outcome_in_lane(nat(1009 * 1013), 6, 0, 200, 200) == :everything
}

// Returns the least bounds with which stage 2 has to find the prime, if stage 1 can't with them.
fn tightest_bounds(seed: Seed, prime: textbook.SmallPrime) -> Bounds? {
  var primes = (try textbook.curve(seed, prime)).order_primes()
  b2 = try primes.pop()
  b1 = textbook.covering_bound(primes)
  if b1 < b2 { Bounds { b1, b2 } } else { none }
}

test "stage 2 finds one further prime anywhere in its range" (seed: Seed, lane: u8, prime_at: u8) {
  prime = [211, 5003, 100_003][prime_at % 3]
  Bounds { b1, b2 } = tightest_bounds(seed, prime) else return
  n = large_prime().mul(nat(prime))
  expected: Outcome = :factor(nat(prime), 2)
  expect outcome_in_lane(n, seed, lane % 8, b1, b2) == expected
  if b2 < 1000 {
    expect outcome_in_lane(n, seed, lane % 8, b2 - 1, b2) == expected
  }

  expect outcome_in_lane(n, seed, lane % 8, b1, 8000 + b2) == expected
}

test "stage 2 doesn't find a prime that's far past B2" (seed: Seed, lane: u8) {
  prime = 100_003
  Bounds { b1, b2 } = tightest_bounds(seed, prime) else return
  if b1 >= b2 - 250 { return }
  expect outcome_in_lane(large_prime().mul(nat(prime)), seed, lane % 8, b1, b2 - 250) == :nothing
}
