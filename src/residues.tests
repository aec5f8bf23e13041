import random
import ./edwards { a_product_size, e_size, f_size, h_size }
import ./helpers { mersenne, random_below }
import ./naturals { difference, one, remainder }

// Feeds (a + b)(a - b) and (a + b)^2 back in as a and b, and compares them with the library's
// arithmetic.
fn check_rounds(modulus: Nat, seed: Int, rounds: Size) {
  var ring = Ring(modulus), rng = random.new(seed)
  var xs = List.filled_by(2 * lanes, _ => random_below(edit rng, modulus))
  var ys = List.filled_by(2 * lanes, _ => random_below(edit rng, modulus))
  (xs[0], ys[1], xs[2], ys[2]) =
    (Nat.zero(), difference(modulus, one), modulus.shr(1), modulus.shr(1))

  var a = ring.residues<2>((way, lane) => xs[way * lanes + lane].to_integer())
  var b = ring.residues<2>((way, lane) => ys[way * lanes + lane].to_integer())
  for _ in 0..rounds {
    plus = List.filled_by(a.size, at => [a[at][0].plus(b[at][0]), a[at][1].plus(b[at][1])])
    minus = List.filled_by(a.size, at => [a[at][0].minus(b[at][0]), a[at][1].minus(b[at][1])])
    ring.multiply(edit a, plus, minus)
    ring.square(edit b, plus)
    for at in 0..xs.size {
      (x, y) = (xs[at], ys[at])
      xs[at] = remainder(x.add(y).mul(difference(x.add(modulus), y)), modulus)
      ys[at] = remainder(x.add(y).pow(2), modulus)
    }
  }

  expect ring.values(a, 0) + ring.values(a, 1) == xs
  expect ring.values(b, 0) + ring.values(b, 1) == ys
}

test "agrees with the library's arithmetic" (half: List<u64>, seed: Int) {
  check_rounds(Nat.from_limbs(half.first_items(7)).shl(1).add(nat(3)), seed, 4)
}

test "the largest modulus for each number of limbs" {
  count = each(1..=26)
  limb_bits = [50, 49, 48, 47, 46, 45].first_where(bits => sums_are_exact(count, bits)) else 0
  largest = naturals.divide(mersenne(count * limb_bits), nat(min_headroom)).quotient
  modulus = if largest.is_odd() { largest } else { difference(largest, one) }
  expect Ring(modulus).limb_count() == count
  check_rounds(modulus, count, 6)
}

test "longer numbers get narrower limbs" {
  (bits, limb_bits, count) =
    each((96, 50, 2), (332, 48, 7), (333, 47, 8), (607, 47, 13), (1146, 46, 25), (2321, 44, 53))
  ring = Ring(mersenne(bits))
  expect ring.limb_bits == limb_bits and ring.limb_count() == count
  check_rounds(mersenne(bits), bits, 2)
}

fn from_limbs(limbs: [Int], limb_bits: Size) -> Integer {
  var total = Integer.from_int(0)
  for limb in reverse limbs { total = total.shl(limb_bits).add_int(limb) }
  total
}

// The most limbs that each width allows. A number has over 9,000 digits before it needs the last.
fn each_full_width() -> (Size, Size) {
  each(
    (2, 50),
    (4, 49),
    (7, 48),
    (13, 47),
    (25, 46),
    (48, 45),
    (94, 44),
    (187, 43),
    (374, 42),
    (746, 41),
    (1491, 40),
  )
}

// Returns a ring whose modulus has the largest top limb that there can be, and `limb_at` below
// that.
fn full_ring(count: Size, limb_bits: Size, limb_at: fn(Size) -> Int) -> Ring {
  top = (1 << limb_bits) / min_headroom - 2
  limbs = List.filled_by(count, at => if at == count - 1 { top } else { limb_at(at) })
  ring = Ring(from_limbs(limbs, limb_bits).magnitude)
  expect ring.limb_count() == count and ring.limb_bits == limb_bits
  ring
}

// Random values never come near the limits of a column, so these are built by hand.
test "a product of the largest limbs is exact" {
  (count, limb_bits) = each_full_width()
  expect not sums_are_exact(count + 1, limb_bits)
  half = 1 << (limb_bits - 1)
  top = 2 * half / min_headroom - 2
  var ring = full_ring(count, limb_bits, _ => half - 1)

  // With these signs, a column's products are all the same way up, or else its pairs are.
  a = List.filled_by(count, at => {
    size = F64(if at == count - 1 { 2 * top } else { 2 * half })
    turn = if at % 2 == 0 { size } else { -size }
    side = if at < count / 2 { size } else { -size }
    row = Row { floats: [size, -size, size - 1.0, 3.0 - size, turn, turn - turn.sign(), side, 0.0] }
    [vouch_for<2, 2100>(row)]
  })

  var product = ring.zeros<1>(), square = ring.zeros<1>()
  ring.multiply(edit product, a, a.map(limb => [limb[0].negated_if(true)]))
  ring.square(edit square, a)
  expected = ring.values(a, 0).map(x => remainder(x.mul(x), ring.modulus))
  expect ring.values(square, 0) == expected
  expect ring.values(product.map(limb => [limb[0].negated_if(true)]), 0) == expected
  expect (product + square).all(limb => limb[0].row.floats.all(x => x.abs() <= F64(half)))
}

// Returns limbs that are nearly as large as their type allows. Their signs are all the same in the
// first two lanes, and then alternate, turn halfway or are random.
fn large_limbs<units, size>(ring: Ring, edit rng: random.Rng) -> List<[Limb<units, size>; 1]> {
  (count, half) = (ring.limb_count(), 1 << (ring.limb_bits - 1))
  largest = naturals.divide(ring.modulus.mul(nat(size)), nat(1000)).quotient
  List.filled_by(count, at => {
    // The top limb, and the next if that's 0, have to leave room for the ones below.
    room = largest.shr(at * ring.limb_bits).to_u64() else u64.max_value()
    most = Int((i128(room) - units).clamp(0, units * (half + max_carry)))
    var row = zeros
    for lane, sign in [1, -1, 1 - at % 2 * 2, if at < count / 2 { 1 } else { -1 }] {
      row.floats[lane] = F64(sign * (most - rng.below(min(most, 3) + 1)))
      row.floats[4 + lane] =
        F64((1 - 2 * rng.below(2)) * (most - rng.below((most >> (8 * lane)) + 1)))
    }

    [vouch_for<units, size>(row)]
  })
}

fn lane_of<units, size>(x: [[Limb<units, size>; 1]], lane: Size) -> List<Int> {
  x.map(([limb]) => {
    whole = limb.row.floats[lane].to_int() else panic("a limb isn't a number")
    expect F64(whole) == limb.row.floats[lane]
    whole
  })
}

// Checks that a lane's limbs and its value are no larger than its type says, and returns the value.
fn checked_value<units, size>(ring: Ring, x: [[Limb<units, size>; 1]], lane: Size) -> Integer {
  limbs = lane_of(x, lane)
  value = from_limbs(limbs, ring.limb_bits)
  expect limbs.all(limb => limb.abs() <= units * ((1 << (ring.limb_bits - 1)) + max_carry))
  expect not is_below(ring.modulus.mul(nat(size)), value.magnitude.mul(nat(1000)))
  value
}

fn expect_congruent(ring: Ring, a: Integer, b: Integer) {
  expect naturals.floor_remainder(a.sub(b), ring.modulus).is_zero()
}

fn check_product_limbs<size, a_units, a_size, b_units, b_size>(
  ring: Ring,
  product: [[Limb<1, size>; 1]],
  a: [[Limb<a_units, a_size>; 1]],
  b: [[Limb<b_units, b_size>; 1]],
  is_square: Bool,
) {
  for lane in 0..lanes {
    whole = WholeProduct {
      a: lane_of(a, lane).map(limb => i128(limb)),
      b: lane_of(b, lane).map(limb => i128(limb)),
      m: ring.modulus_limbs.map(limb => i128(limb.to_int() else panic("a limb isn't a number"))),
      inverse: ring.inverse.to_int() else panic("the inverse isn't a number"),
      half: 1 << (ring.limb_bits - 1),
      is_square,
    }

    expect whole.m.all(limb => limb.abs() <= whole.half) and whole.inverse.abs() <= whole.half
    expect lane_of(product, lane).map(limb => i128(limb)) == whole.limbs()
    expect_congruent(
      ring,
      checked_value(ring, product, lane).shl(ring.limb_count() * ring.limb_bits),
      checked_value(ring, a, lane).mul(checked_value(ring, b, lane)),
    )
  }
}

// These are the largest operands that the formulas have.
fn check_largest_products(take ring: Ring, edit rng: random.Rng) {
  (a, b) = (large_limbs<2, sum_size>(ring, edit rng), large_limbs<2, sum_size>(ring, edit rng))
  var of_sums = ring.blank<1, 1, sum_product_size>(), product = ring.zeros<1>()
  ring.multiply(edit of_sums, a, b)
  check_product_limbs(ring, of_sums, a, b, false)
  ring.square(edit product, a)
  check_product_limbs(ring, product, a, a, true)

  (e, f) = (large_limbs<4, e_size>(ring, edit rng), large_limbs<1, f_size>(ring, edit rng))
  ring.multiply(edit product, e, f)
  check_product_limbs(ring, product, e, f, false)
}

// Returns a ring for each of the shorter full widths, with the limbs of its modulus at their
// limits.
fn each_full_ring(edit rng: random.Rng) -> Ring {
  (count, limb_bits) =
    each((2, 50), (4, 49), (7, 48), (13, 47), (25, 46), (48, 45), (94, 44), (187, 43))
  turn = each(1, 2, count / 2)
  full_ring(
    count,
    limb_bits,
    at => (1 - at / turn % 2 * 2) * ((1 << (limb_bits - 1)) - 1 - 2 * rng.below(9)),
  )
}

test "the floats give the limbs that the whole numbers do, at each width's limit" {
  var rng = random.new(1)
  check_largest_products(each_full_ring(edit rng), edit rng)
}

test "the floats give the limbs that the whole numbers do, with any modulus" (
  limbs: List<u64>,
  seed: Int,
) {
  var rng = random.new(seed)
  check_largest_products(Ring(Nat.from_limbs(limbs.first_items(7)).shl(1).add(nat(11))), edit rng)
}

// Returns limbs near `size` for an `a` that makes each limb of q nearly as large as it can be.
fn limbs_for_largest_q(ring: Ring, size: Int, b: Integer) -> List<Int> {
  radix = i128(1 << ring.limb_bits)
  inverse = ring.inverse.to_int() else panic("the inverse isn't a number")
  var limbs = List<Int>(), total = Integer.from_int(0)
  for _ in 1..ring.limb_count() {
    (total_low, b_low) = (lowest_limb(ring, total), lowest_limb(ring, b))
    qs = List.filled_by(300, less => {
      q = ((total_low + (size - less) * b_low).floor_mod(radix) * inverse).floor_mod(radix)
      Int(if q > radix / 2 { q - radix } else { q })
    })

    best = qs.find_max_by(q => q) else panic("there are several")
    expect qs[best] > radix / 20 * 9
    limbs.push(size - best)
    total = total
      .add(b.mul_int(size - best))
      .add(ring.modulus.to_integer().mul_int(qs[best]))
      .shr(ring.limb_bits)
  }

  limbs + [0]
}

fn lowest_limb(ring: Ring, n: Integer) -> i128 {
  naturals.floor_remainder(n, one.shl(ring.limb_bits)).to_u64() else panic("that's one limb")
}

// With random limbs of q, a column only comes to four fifths of its limit.
test "a column whose terms of q m are as large as they can be too" {
  (count, limb_bits) = each((4, 49), (7, 48), (13, 47), (25, 46), (48, 45), (94, 44), (187, 43))
  half = 1 << (limb_bits - 1)
  var ring = full_ring(count, limb_bits, at => half - 1 - if at == 0 { 2 * 48_271 } else { 0 })
  b_limbs = List.filled(count - 1, 2 * half - 1) + [0]
  a_limbs = limbs_for_largest_q(ring, 2 * half, from_limbs(b_limbs, limb_bits))
  a = a_limbs.map(limb => [vouch_for<2, 2100>(repeated(F64(limb)))])
  b = b_limbs.map(limb => [vouch_for<2, 2100>(repeated(F64(limb)))])
  var product = ring.zeros<1>()
  ring.multiply(edit product, a, b)
  check_product_limbs(ring, product, a, b, false)
}

test "the largest value times the largest Short is exact, and fits its type" {
  var rng = random.new(2)
  ring = each_full_ring(edit rng)

  // These are nearly all ones in binary, or have limbs of nearly half of the radix.
  bits = each(ring.limb_bits - 2, 254)
  halves = from_limbs(List.filled(7, (1 << (ring.limb_bits - 1)) - 1), ring.limb_bits)
  values = List.filled_by(lanes, lane => {
    size = if lane % 4 < 2 { halves.magnitude.low_bits(bits) } else { mersenne(bits) }
    Integer.from_sign_and_magnitude(lane % 3 == 1, size)
  })

  short = Short(ring, values)
  x = large_limbs<1, sum_product_size>(ring, edit rng)
  var product: ShortProduct<a_product_size> = ShortProduct(ring), carry = zeros
  product.set(ring, short, at => x[at][0])
  carried = List.filled_by(x.size, at => [product.carried(ring, at, edit carry)])
  for lane, value in values {
    expect_congruent(
      ring,
      checked_value(ring, carried, lane).shl(2 * short.fours),
      checked_value(ring, x, lane).mul(value),
    )
  }
}

test "the largest sum is reduced, even if the top limb of the modulus is 0" {
  var rng = random.new(3)
  ring = each_full_ring(edit rng)
  smallest = Ring(one.shl((ring.limb_count() - 1) * ring.limb_bits - 3).add(one))
  expect smallest.modulus_limbs.last() == 0.0
  for chosen in [ring, smallest] {
    sum = large_limbs<3, f_size + h_size>(chosen, edit rng)
    var reduced = chosen.zeros<1>()
    chosen.reduce(edit reduced, sum)
    for lane in 0..lanes {
      expect_congruent(
        chosen,
        checked_value(chosen, reduced, lane),
        checked_value(chosen, sum, lane),
      )
    }
  }
}
