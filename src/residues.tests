import random
import ./helpers { mersenne, random_below }
import ./naturals { difference, one, remainder }

// Feeds (a + b)(a - b) and (a + b)^2 back in as a and b, and compares them with the library's
// arithmetic.
fn check_rounds(modulus: Nat, seed: Int, rounds: Size) {
  var ring = Ring(modulus), rng = random.new(seed)
  var xs = List.filled_by(2 * lanes, _ => random_below(edit rng, modulus))
  var ys = List.filled_by(2 * lanes, _ => random_below(edit rng, modulus))
  (xs[0], ys[1], xs[2], ys[2]) =
    (Nat.zero(), difference(modulus, one), modulus.shr(1), modulus.shr(1))

  var a = ring.residues<2>((way, lane) => xs[way * lanes + lane].to_integer())
  var b = ring.residues<2>((way, lane) => ys[way * lanes + lane].to_integer())
  for _ in 0..rounds {
    plus = List.filled_by(a.size, at => [a[at][0].plus(b[at][0]), a[at][1].plus(b[at][1])])
    minus = List.filled_by(a.size, at => [a[at][0].minus(b[at][0]), a[at][1].minus(b[at][1])])
    ring.multiply(edit a, plus, minus)
    ring.square(edit b, plus)
    for at in 0..xs.size {
      (x, y) = (xs[at], ys[at])
      xs[at] = remainder(x.add(y).mul(difference(x.add(modulus), y)), modulus)
      ys[at] = remainder(x.add(y).pow(2), modulus)
    }
  }

  expect ring.values(a, 0) + ring.values(a, 1) == xs
  expect ring.values(b, 0) + ring.values(b, 1) == ys
}

test "agrees with the library's arithmetic" (half: List<u64>, seed: Int) {
  check_rounds(Nat.from_limbs(half.first_items(7)).shl(1).add(nat(3)), seed, 4)
}

test "the largest modulus for each number of limbs" {
  count = each(1..=26)
  limb_bits = [50, 49, 48, 47, 46, 45].first_where(bits => sums_are_exact(count, bits)) else 0
  largest = naturals.divide(mersenne(count * limb_bits), nat(min_headroom)).quotient
  modulus = if largest.is_odd() { largest } else { difference(largest, one) }
  expect Ring(modulus).limb_count() == count
  check_rounds(modulus, count, 6)
}

test "longer numbers get narrower limbs" {
  (bits, limb_bits, count) =
    each((96, 50, 2), (332, 48, 7), (333, 47, 8), (607, 47, 13), (1146, 46, 25), (2321, 44, 53))
  ring = Ring(mersenne(bits))
  expect ring.limb_bits == limb_bits and ring.limb_count() == count
  check_rounds(mersenne(bits), bits, 2)
}

fn from_limbs(limbs: [Int], limb_bits: Size) -> Integer {
  var total = Integer.from_int(0)
  for limb in reverse limbs { total = total.shl(limb_bits).add_int(limb) }
  total
}

// Random values never come near the limits of a column, so these are built by hand. The sizes are
// the most limbs that each width allows.
test "a product of the largest limbs is exact" {
  (count, limb_bits) = each((2, 50), (4, 49), (7, 48), (13, 47), (25, 46), (48, 45))
  half = 1 << (limb_bits - 1)
  top = 2 * half / min_headroom - 2
  modulus_limbs = List.filled_by(count, at => if at == count - 1 { top } else { half - 1 })
  var ring = Ring(from_limbs(modulus_limbs, limb_bits).magnitude)
  expect ring.limb_count() == count and ring.limb_bits == limb_bits

  // With these signs, a column's products are all the same way up, or else its pairs are.
  a = List.filled_by(count, at => {
    size = F64(if at == count - 1 { 2 * top } else { 2 * half })
    turn = if at % 2 == 0 { size } else { -size }
    side = if at < count / 2 { size } else { -size }
    row = Row { floats: [size, -size, size - 1.0, 3.0 - size, turn, turn - turn.sign(), side, 0.0] }
    [vouch_for<2, 2100>(row)]
  })

  var product = ring.zeros<1>(), square = ring.zeros<1>()
  ring.multiply(edit product, a, a.map(limb => [limb[0].negated_if(true)]))
  ring.square(edit square, a)
  expected = ring.values(a, 0).map(x => remainder(x.mul(x), ring.modulus))
  expect ring.values(square, 0) == expected
  expect ring.values(product.map(limb => [limb[0].negated_if(true)]), 0) == expected
  expect (product + square).all(limb => limb[0].row.floats.all(x => x.abs() <= F64(half)))
}
