import random
import ./helpers { mersenne }
import ./naturals { difference, remainder }

fn random_below(edit rng: random.Rng, limit: Nat) -> Nat {
  remainder(
    Nat.from_bytes(List.filled_by(limit.bit_length() / 8 + 2, _ => u8(rng.below(256)))),
    limit,
  )
}

// Feeds (a + b)(a - b) and a b back in as a and b, and compares them with the library's arithmetic.
fn check_rounds(modulus: Nat, seed: Int, rounds: Size) {
  ring = Ring(modulus)
  var rng = random.new(seed)
  var xs = List.filled_by(lanes, _ => random_below(edit rng, modulus))
  var ys = List.filled_by(lanes, _ => random_below(edit rng, modulus))
  (xs[0], ys[1]) = (Nat.zero(), difference(modulus, one))

  var a = ring.residue(lane => xs[lane]), b = ring.residue(lane => ys[lane])
  var plus = ring.zero_sum(), minus = ring.zero_sum(), product = ring.zero()
  for _ in 0..rounds {
    add(edit plus, a, b)
    subtract(edit minus, a, b)
    ring.multiply(edit product, a, b)
    ring.multiply(edit a, plus, minus)
    b.set(product)
    for lane in 0..lanes {
      (x, y) = (xs[lane], ys[lane])
      xs[lane] = remainder(x.add(y).mul(difference(x.add(modulus), y)), modulus)
      ys[lane] = remainder(x.mul(y), modulus)
    }
  }

  expect ring.values(a) == xs and ring.values(b) == ys
}

test "agrees with the library's arithmetic" (half: List<u64>, seed: Int) {
  check_rounds(Nat.from_limbs(half.first_items(7)).shl(1).add(nat(3)), seed, 4)
}

// A modulus whose low bits are 1000...0001 has the largest multiple.
test "the largest modulus for each number of limbs" {
  bits = 24 * each(3..=26) - 27
  check_rounds(difference(mersenne(bits), mersenne(23).shr(1).shl(1)), bits, 6)
}

test "longer numbers get narrower limbs" {
  (bits, limb_bits, count) =
    each((333, 24, 15), (573, 24, 25), (574, 23, 27), (2320, 23, 102), (2321, 22, 107))
  ring = Ring(mersenne(bits))
  expect ring.limb_bits == limb_bits and ring.multiple.size == count
  check_rounds(mersenne(bits), bits, 2)
}

// Random values never come near the limit of 2^53, so these are built by hand.
test "a product of the largest limbs is exact" {
  ring = Ring(mersenne(each(333, 573, 2320)))
  largest = F64(1 << (ring.limb_bits - 1))
  var a = ring.zero(), doubled = ring.zero_sum(), square = ring.zero()
  for edit row in a.rows[..a.rows.size - 2] {
    row = [largest, -largest, largest - 1.0, 1.0 - largest, largest - 3.0, 3.0 - largest, 1.0, 0.0]
  }

  add(edit doubled, a, a)
  ring.multiply(edit square, doubled, doubled)
  expect ring.values(square) == ring.values(a).map(x => remainder(x.mul(x).shl(2), ring.modulus))
}
