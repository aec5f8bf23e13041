// Works out quickly which primes a batch of curves might catch, which is nearly always none.
//
// What a curve finds is whatever the two stages find, lucky finds included, since users keep
// records of them. But they can only catch a prime p in two ways. Either the curve is degenerate
// modulo p, or stage 1's point Q has an order that divides 2 m, for some m up to B2 + D:
// - A z is 0 when the multiple that it belongs to is at infinity, or when a sum before it had a gap
//   of order 1 or 2. Each of those is a multiple by at most B2 + D, of Q or of a point before it.
// - A giant and a baby have the same x when g D + b or g D - b takes Q to infinity.
//
// So this catches every such prime, by faster methods than the stages can use. coverage.stet proves
// that it looks for every such order.
import big { Nat }
import ./coverage { Coverage, highest_power }
import ./curves { Curves, Point, Seed }
import ./edwards { Walker }
import ./naturals { one }
import ./rows { lanes }
import ./sieve { Sieve }
import ./sweeps
import ./windows { WindowMultiplier }

// Below both of these bounds, setting up costs about as much as it saves.
const min_b1 = 2_000
const min_b2 = 200_000

// The tables for a sweep grow with the square of the number's length.
pub const max_bits = 8_192

pub fn is_worthwhile(n: Nat, b1: Size, b2: Size) -> Bool {
  (b1 >= min_b1 or b2 >= min_b2) and n.bit_length() <= max_bits
}

// A batch of curves on an odd number, after screening's own stage 1.
pub type Screen { n: Nat, seeds: [Seed; lanes], b1: Size, b2: Size, batch: Curves, point: Point }

pub fn Screen.new(n: Nat, seeds: [Seed; lanes], b1: Size, b2: Size) -> Screen {
  (batch, _) = curves.from_seeds(n, seeds)
  point = multiplied_start(Walker(batch.ring, seeds), b1, Coverage(b2).powers)
  Screen { n, seeds, b1, b2, batch, point }
}

// Returns the part of the number that's made of the suspects, which are the primes that any of the
// curves might catch.
pub fn Screen.suspect_part(self) -> Nat {
  // If stage 1 has something for every curve, stage 2 won't be run, however high its bound is. So
  // this doesn't wait for a sweep, and suspects every prime.
  if @batch.ring.values(@point, 1).all(z => @n.gcd(z) != one) { return @n }

  part_in_any(@n, @catchable_by_lane(@b2))
}

// The same for stage 1 alone, in a time that doesn't depend on B2. Its lucky finds take a sweep up
// to B1. The extra powers for that divide those for B2, which the point has had.
pub fn Screen.stage_one_suspect_part(self) -> Nat { part_in_any(@n, @catchable_by_lane(@b1)) }

// Sweeps up to `bound`, and returns a multiple of each prime that each curve might catch by then.
pub fn Screen.catchable_by_lane(self, bound: Size) -> List<Nat> {
  var batch = copy @batch
  coverage = Coverage(bound)
  gaps = sweeps.run(edit batch, @point, coverage.stride, coverage.low, coverage.high)
  List.filled_by(lanes, lane => gaps[lane].mul(edwards.bad_primes(@seeds[lane])))
}

fn part_in_any(n: Nat, multiples: [Nat]) -> Nat {
  var product = copy one
  for multiple in multiples { product = naturals.remainder(product.mul(multiple), n) }
  naturals.part_made_of(n, product)
}

// Returns Q times the extra powers.
fn multiplied_start(take walker: Walker, b1: Size, powers: [Int]) -> Point {
  // The prime powers up to B1 multiply to about e^B1.
  bits = 3 * b1 / 2 + powers.sum(power => power.bit_width())
  var multiplier = WindowMultiplier(walker, bits), primes = Sieve(b1)
  multiply_by_prime_powers(edit walker, edit multiplier, edit primes, b1, powers)
  walker.montgomery_point()
}

fn multiply_by_prime_powers(
  edit walker: Walker,
  edit multiplier: WindowMultiplier,
  edit primes: Sieve,
  b1: Size,
  powers: [Int],
) {
  claim never allocates

  primes.each_prime(2, b1, prime => multiplier.include(edit walker, highest_power(prime, b1)))
  for power in powers { multiplier.include(edit walker, power) }
  multiplier.finish(edit walker)
}
