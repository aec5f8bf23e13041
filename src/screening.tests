import ./attempts { Batch, Bounds }
import ./grids
import ./helpers { mersenne }
import ./naturals { nat, small_remainder }
import ./stage_one
import ./stage_two
import ./textbook

// Checks that each prime that a curve's stages catch is among its suspects. Returns how many times
// a prime wasn't a suspect.
fn check_covered(primes: [Int], seeds: [Seed; lanes], b1: Size, b2: Size) -> Size {
  var n = copy one
  for prime in primes { n = n.mul(nat(prime)) }

  var (batch, point) = curves.from_seeds(n, seeds)
  stage_one.run(edit batch, edit point, b1)
  zs = batch.ring.values(point, 1)
  gaps = stage_two.run(edit batch, point, b1, b2)

  var cleared: Size = 0
  for lane, multiple in Screen(n, seeds, b1, b2).catchable_by_lane(b2) {
    for prime in primes {
      if small_remainder(multiple, prime) == 0 { continue }

      cleared += 1
      expect small_remainder(zs[lane].mul(gaps[lane]), prime) != 0
    }
  }

  cleared
}

fn seeds_from(first: Int) -> [Seed; lanes] {
  var seeds: [Seed; lanes] = [6; lanes]
  for lane in 0..lanes { seeds[lane] = first + lane }
  seeds
}

// With bounds this low, many of the finds are lucky ones.
test "each prime that the stages catch is a suspect" (seed: u32, low: u16, b1: u8, more: u8) {
  start = 20_000 + 8 * Int(low)
  primes = sieve.primes_between(start, start + 500).first_items(8).list()
  _ = check_covered(primes, seeds_from(Int(seed) + 6), 1 + Int(b1) % 12, 12 + 4 * Int(more))
}

test "with each small stride, some primes are cleared, and none that the stages catch" {
  b2 = each(40, 8_000, 70_000)
  primes = sieve.primes_between(300 * b2, 300 * b2 + 500).first_items(6).list()
  expect check_covered(primes, seeds_from(each(6, 1 << 40)), 6, b2) > 0
}

// The stages catch few of these orders, so comparing with them would seldom show one that's missed.
test "each order that divides twice a number up to B2 + D is a suspect" {
  (prime, b2) = each((1_009, 40), (5_003, 400), (100_003, 8_000))
  reach = b2 + grids.stride_for(b2)
  n = nat(prime).mul(mersenne(61))
  var covered = 0
  for first in 6..70 by lanes {
    for lane, multiple in Screen(n, seeds_from(first), 1, b2).catchable_by_lane(b2) {
      model = textbook.curve(first + lane, prime) else continue
      var order = 1
      for factor in model.order_primes() { order *= factor }
      if order / order.gcd(2) > reach { continue }

      covered += 1
      expect small_remainder(multiple, prime) == 0
    }
  }

  expect covered > 0
}

// Modulo the prime, these seeds are 0, 5, -1, 5/3, -3, -5, 1 and 3.
test "a prime where the curve is degenerate is a suspect" {
  prime = 70_001
  seeds: [Seed; lanes] = [
    prime,
    prime + 5,
    prime - 1,
    (5 + 2 * prime) / 3,
    prime - 3,
    prime - 5,
    prime + 1,
    prime + 3,
  ]
  expect seeds.all(seed => small_remainder(edwards.bad_primes(seed), prime) == 0)
  expect check_covered([prime, 2_147_483_647], seeds, 2, 2) == lanes
}

test "a suspect comes with all of its powers, and other primes are cleared" {
  small = nat(10_007).pow(3)
  expect Screen(small.mul(mersenne(89)), seeds_from(6), 20, 400).suspect_part() == small
  expect Screen(mersenne(89), seeds_from(6), 20, 400).suspect_part() == one
}

// A sweep up to this bound would never end.
test "every prime is a suspect if stage 1 has something for each curve" {
  n = nat(1_009).mul(mersenne(89))
  expect Screen(n, seeds_from(6), 200, attempts.max_bound).suspect_part() == n
}

test "screening doesn't change a batch's outcomes" (seed: u32, power: u8) {
  n = nat(1_000_003).pow(1 + power % 3).mul(nat(99_999_989)).mul(mersenne(61))
  seeds = seeds_from(Int(seed) + 6)
  batch = Batch { n, seeds: seeds.list(), bounds: Bounds { b1: 30, b2: 900 } }
  screened = batch.finish(:suspected(Screen(n, seeds, 30, 900).suspect_part()))
  expect screened.map(trial => trial.outcome)
    == batch.finish(:unscreened).map(trial => trial.outcome)
}

// Each lane has the same curve, so that no other's suspects can hide a miss.
test "each prime that stage 1 catches is one of its suspects, whatever B2 is" (
  seed: u32,
  low: u16,
  b1: u8,
) {
  start = 2_000 + Int(low)
  var n = copy one
  for prime in sieve.primes_between(start, start + 500).first_items(8) { n = n.mul(nat(prime)) }

  seeds: [Seed; lanes] = [Int(seed) + 6; lanes]
  bound = 1 + Int(b1)
  var (batch, point) = curves.from_seeds(n, seeds)
  stage_one.run(edit batch, edit point, bound)
  caught = n.gcd(batch.ring.values(point, 1)[0])
  early = Screen(n, seeds, bound, each(bound + 1, attempts.max_bound)).stage_one_suspect_part()
  expect caught.gcd(early) == caught
}
