import arrays
import ./helpers { mersenne }
import ./naturals { nat }
import ./textbook

// No curve in these tests catches this prime.
fn large_prime() -> Nat { mersenne(127) }

// Runs the curve in the given lane, among seven others.
fn outcome_in_lane(n: Nat, seed: Seed, lane: Size, bound: Size) -> Outcome {
  seeds: [Seed; batch_size] = arrays.filled_by(at => if at == lane { seed } else { 100 + at })
  try_curves(n, seeds, bound)[lane]
}

test "stage 1 finds a prime once B1 covers the point's order, and not long before" (
  seed: Seed,
  lane: u8,
) {
  prime = 100_003
  model = textbook.curve(seed, prime) else return
  primes = model.order_primes()
  n = large_prime().mul(nat(prime))
  expect outcome_in_lane(n, seed, lane % 8, textbook.covering_bound(primes)) == :factor(nat(prime))
  if primes.last() is some(largest) and largest > 2 {
    expect outcome_in_lane(n, seed, lane % 8, largest - 1) == :nothing
  }
}

test "a curve that catches every prime hasn't split the number" {
  expect outcome_in_lane(nat(1009 * 1013), 6, 0, 200) == :everything
}
