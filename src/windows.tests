import big { Nat }
import random
import ./curves { Seed }
import ./helpers { mersenne }
import ./naturals { nat, small_remainder }
import ./residues { Ring }
import ./textbook

const prime = 2_147_483_629

// The longest seed in a batch sets how many limbs the curves' constant has.
fn seeds_up_to(last: Seed) -> [Seed; 8] { [6, 7, 8, 9, 10, 11, 1000, last] }

// Returns the xs modulo `prime` of the points that the factors lead to.
fn xs_after(modulus: Nat, seeds: [Seed; 8], factors: [Int], bits: Size) -> List<Int?> {
  var walker = Walker(Ring(modulus), seeds), multiplier = WindowMultiplier(walker, bits)
  for factor in factors { multiplier.include(edit walker, factor) }
  multiplier.finish(edit walker)

  point = walker.montgomery_point()
  xs = walker.ring.values(point, 0).map(x => small_remainder(x, prime))
  zs = walker.ring.values(point, 1).map(z => small_remainder(z, prime))
  List.filled_by(8, lane => {
    if zs[lane] == 0 { none } else { some(textbook.quotient(xs[lane], zs[lane], prime)) }
  })
}

fn expect_right_multiples(modulus: Nat, seeds: [Seed; 8], factors: [Int], bits: Size) {
  expected = seeds.map(seed => {
    model = textbook.curve(seed, prime) else panic("these curves aren't singular")
    model.x_of_product(factors)
  })

  expect xs_after(modulus, seeds, factors, bits) == expected
}

test "each small multiple agrees with the chord and tangent rules" {
  for factor in 1..70 {
    expect_right_multiples(nat(prime), seeds_up_to(12), [factor], 0)
  }
}

test "long multiples agree with the chord and tangent rules, for any window and seed" {
  var rng = random.new(1)
  factors = List.filled_by(9, at => 1 + rng.below(1 << (62 - 6 * at)))
  seeds = seeds_up_to(each(1001, 1 << 20, 1 << 32, Int.max_value()))
  expect_right_multiples(nat(prime).mul(mersenne(89)), seeds, factors, each(0, 1000, 100_000))
}

// These have the least room that their limbs allow, which is where a sum would first overflow.
test "the largest modulus for each width of limb" {
  bits = each(100, 196, 336, 611, 1150)
  most = naturals.divide(mersenne(bits), nat(13 * prime)).quotient
  odd = if most.is_odd() { most } else { naturals.difference(most, naturals.one) }
  factors = List.filled(8, 0x2aaa_aaaa_3333_0f0f)
  expect_right_multiples(odd.mul(nat(prime)), seeds_up_to(each(1001, 1 << 62)), factors, 0)
}
