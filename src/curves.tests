import ./naturals { nat }
import ./textbook

const prime = 2_147_483_629
const seeds: [Seed; 8] = [6, 7, 8, 11, 1000, 4_294_967_295, 1 << 40, Int.max_value()]

fn expect_multiple(curves: Curves, point: Point, k: Int) {
  xs = curves.ring.values(point, 0).map(x => naturals.small_remainder(x, prime))
  zs = curves.ring.values(point, 1).map(z => naturals.small_remainder(z, prime))
  for lane, seed in seeds {
    model = textbook.curve(seed, prime) else panic("these curves aren't singular")
    x: Int? = if zs[lane] == 0 { none } else { textbook.quotient(xs[lane], zs[lane], prime) }
    expect x == model.x_of_multiple(k)
  }
}

test "multiples agree with the chord and tangent rules" (below_k: u16) {
  k = Int(below_k) + 1
  var (curves, start) = from_seeds(nat(prime).mul(nat(1_000_003)), seeds)
  var pair = Pair.blank(curves.ring)
  pair.climb_to(edit curves, k, start)
  expect_multiple(curves, pair.low, k)
  expect_multiple(curves, pair.high, k + 1)

  pair.advance(edit curves, start)
  expect_multiple(curves, pair.low, k + 1)
  expect_multiple(curves, pair.high, k + 2)
}
