// Tries screening at its real sizes, which take too long without optimizing. A slip there loses
// only a few factors, so this tries each baby and each giant, and thousands of the stages' catches.
import big { Nat }
import error
import random
import /src/attempts { Batch, Bounds }
import /src/curves { Seed }
import /src/grids
import /src/naturals { nat, one, small_remainder }
import /src/rows { lanes }
import /src/screening
import /src/sieve
import /src/stage_one
import /src/stage_two
import /src/sweeps

// Modulo this prime, B1 = 12 leaves this seed's point with this prime order. src/sweeps.tests
// checks that against the textbook's rules.
const prime = 3_000_017
const seed = 7
const order = 250_027

fn is_swept(stride: Int, low: Size, high: Size) -> Bool {
  var (batch, point) = curves.from_seeds(nat(prime), [seed; lanes])
  stage_one.run(edit batch, edit point, 12)
  sweeps.run(edit batch, point, stride, low, high)[0].is_zero()
}

// The order is so large that only one of its multiples is near enough to be swept.
fn check_each_baby(stride: Int) {
  if is_swept(stride, order + order / 2, order + order / 2) {
    fail error.other("stride {stride} catches too much")
  }

  for times in 1..stride / 2 {
    if times.gcd(stride) == 1 and not is_swept(stride, times * order, times * order) {
      fail error.other("stride {stride} misses {times} times the order")
    }
  }
}

fn check_each_giant(count: Size) {
  for before in 0..count {
    if not is_swept(30, order - 30 * before, order + 30 * (count - 1 - before)) {
      fail error.other("giant {before} of {count} is missed")
    }
  }
}

fn random_primes(edit rng: random.Rng, count: Size, least: Int) -> List<Int> {
  List.filled_by(count, _ => {
    start = least + rng.below(3 * least)
    sieve.primes_between(start, start + 1000)[0]
  })
}

fn product(primes: [Int]) -> Nat {
  var n = copy one
  for factor in primes { n = n.mul(nat(factor)) }
  n
}

fn random_seeds(edit rng: random.Rng) -> [Seed; lanes] {
  var seeds: [Seed; lanes] = [6; lanes]
  for edit chosen in seeds { chosen = 6 + rng.below(1 << (4 + rng.below(59))) }
  seeds
}

// How many times the stages caught a prime, and how many times screening cleared one.
type Tally { bounds: Bounds, caught: Size = 0, cleared: Size = 0 }

// Checks each prime of each curve, since another curve's suspects could hide a miss.
fn Tally.check_batch(edit self, primes: [Int], seeds: [Seed; lanes]) {
  Bounds { b1, b2 } = @bounds
  n = product(primes)
  var (batch, point) = curves.from_seeds(n, seeds)
  stage_one.run(edit batch, edit point, b1)
  zs = batch.ring.values(point, 1)
  gaps = stage_two.run(edit batch, point, b1, b2)
  screen = screening.Screen(n, seeds, b1, b2)
  early = screen.stage_one_suspect_part()
  for lane, multiple in screen.catchable_by_lane(b2) {
    for factor in primes {
      is_caught = small_remainder(zs[lane].mul(gaps[lane]), factor) == 0
      is_cleared = small_remainder(multiple, factor) != 0
      is_missed_early =
        small_remainder(zs[lane], factor) == 0 and small_remainder(early, factor) != 0
      if (is_caught and is_cleared) or is_missed_early {
        fail error.other("seed {seeds[lane]} loses {factor} with {@bounds}")
      }

      @caught += Int(is_caught)
      @cleared += Int(is_cleared)
    }
  }
}

fn Tally.check_enough(self) {
  if min(@caught, @cleared) < 20 {
    fail error.other("{@caught} caught and {@cleared} cleared are too few to tell, with {@bounds}")
  }
}

fn check_catches(edit rng: random.Rng, bounds: Bounds, least_prime: Int, batches: Size) {
  var tally = Tally { bounds }
  for _ in 0..batches {
    tally.check_batch(random_primes(edit rng, 6, least_prime), random_seeds(edit rng))
  }

  tally.check_enough()
}

// This takes in each way for a curve to be degenerate, since 5, -5 and -3 are squares modulo 4,021.
fn check_every_seed(bounds: Bounds) {
  var tally = Tally { bounds }
  for first in 6..6 + 4_027 by lanes {
    var seeds: [Seed; lanes] = [6; lanes]
    for lane in 0..lanes { seeds[lane] = first + lane }
    tally.check_batch([4_019, 4_021, 4_027], seeds)
  }

  tally.check_enough()
}

// This is what `batches_are_faithful` says of a batch. One of the primes is squared.
fn check_faithful(primes: [Int], seeds: [Seed], bounds: Bounds) {
  n = product(primes + primes[..1])
  batch = Batch { n, seeds, bounds }
  for lane, trial in batch.finish(batch.screen()) {
    if trial.outcome != attempts.try_unscreened(n, seeds[lane], bounds) {
      fail error.other("seed {seeds[lane]} finds something else in {n} by itself")
    }

    part = product(primes.filter(factor => small_remainder(trial.catchable, factor) != 0))
    if attempts.try_unscreened(part, seeds[lane], bounds) != :nothing {
      fail error.other("{part} was cleared, but has a find with seed {seeds[lane]}")
    }
  }
}

fn main() {
  for stride in grids.strides { check_each_baby(stride) }
  for count in [1, 5, 130, 1116, 1117] { check_each_giant(count) }

  for (b1, b2) in [(1, 1), (2, 2), (7, 40)] { check_every_seed(Bounds { b1, b2 }) }

  // These have each stride, and the last has a stage 1 whose multiplier takes several turns.
  var rng = random.new(1)
  check_catches(edit rng, Bounds { b1: 10, b2: 7_349 }, 1 << 20, 200)
  check_catches(edit rng, Bounds { b1: 2_000, b2: 2_000 }, 1 << 32, 100)
  check_catches(edit rng, Bounds { b1: 30, b2: 66_149 }, 1 << 25, 100)
  check_catches(edit rng, Bounds { b1: 2_000, b2: 200_000 }, 1 << 38, 100)
  check_catches(edit rng, Bounds { b1: 11_000, b2: 1_100_000 }, 1 << 44, 30)
  check_catches(edit rng, Bounds { b1: 100, b2: 5_000_000 }, 1 << 34, 20)
  check_catches(edit rng, Bounds { b1: 200_000, b2: 15_000_000 }, 1 << 48, 4)
  for _ in 0..30 {
    primes = random_primes(edit rng, 4, 1 << 46)
    check_faithful(primes, random_seeds(edit rng), Bounds { b1: 2_000, b2: 200_000 })
  }

  // A curve by itself has its stage 1 screened first. With these primes, that often settles it.
  for _ in 0..60 {
    primes = random_primes(edit rng, 3, 1 << 30)
    check_faithful(primes, random_seeds(edit rng)[..1], Bounds { b1: 2_000, b2: 200_000 })
  }
}
