import random
import ./helpers { mersenne }
import ./naturals { nat }
import ./sieve
import ./textbook

// No curve in these tests catches this prime.
fn large_prime() -> Nat { mersenne(127) }

fn unscreened_outcomes(batch: Batch) -> List<Outcome> {
  batch.finish(:unscreened).map(trial => trial.outcome)
}

// Runs the curve in the given lane, among seven others.
fn outcome_in_lane(n: Nat, seed: Seed, lane: Size, b1: Bound, b2: Bound) -> Outcome {
  var seeds: List<Seed> = [100, 101, 102, 103, 104, 105, 106, 107]
  seeds[lane] = seed
  unscreened_outcomes(Batch { n, seeds, bounds: Bounds { b1, b2 } })[lane]
}

test "stage 1 finds a prime once B1 covers the point's order, and not long before" (
  seed: Seed,
  lane: u8,
) {
  prime = 10_007
  model = textbook.curve(seed, prime) else return
  primes = model.order_primes()
  n = large_prime().mul(nat(prime))
  b1 = textbook.covering_bound(primes)
  expect outcome_in_lane(n, seed, lane % 8, b1, b1) == :factor(nat(prime), 1)
  if primes.last() is some(largest) and largest > 2 {
    expect outcome_in_lane(n, seed, lane % 8, largest - 1, largest - 1) == :nothing
  }
}

test "a curve that catches every prime hasn't split the number" {
  expect outcome_in_lane(nat(1009 * 1013), 6, 0, 200, 200) == :everything
}

// Returns the least bounds with which stage 2 has to find the prime, if stage 1 can't with them.
fn tightest_bounds(seed: Seed, prime: textbook.SmallPrime) -> Bounds? {
  var primes = (try textbook.curve(seed, prime)).order_primes()
  b2 = try primes.pop()
  b1 = textbook.covering_bound(primes)
  if b1 < b2 { Bounds { b1, b2 } } else { none }
}

test "stage 2 finds one further prime anywhere in its range" (seed: Seed, lane: u8, prime_at: u8) {
  prime = [211, 5003, 100_003][prime_at % 3]
  Bounds { b1, b2 } = tightest_bounds(seed, prime) else return
  n = large_prime().mul(nat(prime))
  expected: Outcome = :factor(nat(prime), 2)
  expect outcome_in_lane(n, seed, lane % 8, b1, b2) == expected
  if b2 < 1000 {
    expect outcome_in_lane(n, seed, lane % 8, b2 - 1, b2) == expected
  }

  expect outcome_in_lane(n, seed, lane % 8, b1, 8000 + b2) == expected
}

test "stage 2 doesn't find a prime that's far past B2" (seed: Seed, lane: u8) {
  prime = 100_003
  Bounds { b1, b2 } = tightest_bounds(seed, prime) else return
  if b1 >= b2 - 250 { return }
  expect outcome_in_lane(large_prime().mul(nat(prime)), seed, lane % 8, b1, b2 - 250) == :nothing
}

// This is what `batches_are_faithful` says of one batch, for each of these divisors of its number.
fn expect_faithful(batch: Batch, suspect_part: Nat, parts: [Nat]) {
  trials = batch.finish(:suspected(suspect_part))
  for lane, seed in batch.seeds {
    expect trials[lane].outcome == try_unscreened(batch.n, seed, batch.bounds)
  }

  for part in parts {
    for lane, outcome in unscreened_outcomes(Batch { ..batch, n: part }) {
      if part.gcd(suspect_part) == one or part.gcd(trials[lane].catchable) == one {
        expect outcome == :nothing
      }
    }
  }
}

// Screens a batch whose bounds are too low for `Batch.screen` to do so.
fn suspect_part_of(batch: Batch) -> Nat {
  Screen(batch.n, batch.seeds_by_lane(), batch.bounds.b1, batch.bounds.b2).suspect_part()
}

test "a screened curve finds what it does by itself, in any lane and beside any others" (
  draw: Int,
) {
  var rng = random.new(draw), seeds = List<Seed>.filled(batch_size, 6), n = copy one
  for edit seed in seeds { seed = 6 + rng.below(1 << (3 + rng.below(60))) }

  parts = List.filled_by(3, _ => {
    start = 1 << (14 + rng.below(22))
    nat(sieve.primes_between(start, start + 300)[0]).pow(1 + rng.below(4) / 3)
  })

  for part in parts { n = n.mul(part) }
  b1 = 1 + rng.below(20)
  batch = Batch { n, seeds, bounds: Bounds { b1, b2: b1 + rng.below(300) } }
  expect_faithful(batch, suspect_part_of(batch), parts)
  expect_faithful(batch, n, parts)
}

test "a batch that screens itself finds what its curves do by themselves" {
  parts = [nat(10_000_019), nat(10_000_000_019), mersenne(61)]
  batch = Batch {
    n: parts[0].mul(parts[1]).mul(parts[2]),
    seeds: [6, 7, 8, 9, 10, 11, 12, 1 << 62],
    bounds: Bounds { b1: 2_000, b2: 2_400 },
  }

  :suspected(suspect_part) = batch.screen() else panic("the smallest prime is easy")
  expect unscreened_outcomes(batch).any(outcome => outcome is :factor(_, _))
  expect parts[2].gcd(suspect_part) == one
  expect_faithful(batch, suspect_part, parts)
}

// Trial division keeps these from the search, but `batches_are_faithful` is about every number.
test "a screened curve finds what it does by itself in a number with tiny primes" {
  parts = [nat(each(1, 3, 25, 7 * 11)), nat(each(1, 2_147_483_647))]
  batch = Batch {
    n: parts[0].mul(parts[1]),
    seeds: List.filled_by(each(1, 3, 8), lane => Seed(6 + lane)),
    bounds: Bounds { b1: 3, b2: 20 },
  }

  expect_faithful(batch, suspect_part_of(batch), parts)
}
