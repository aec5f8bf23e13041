// Suyama's curves in twisted Edwards form, a x^2 + y^2 = 1 + d x^2 y^2, with one in each lane.
//
// Any two points can be added here, so a long multiplier takes a doubling for each bit and few
// additions. That's under 8 products a bit, where a Lucas chain takes 9, and four are squares.
//
// The formulas are from Hisil, Wong, Carter and Dawson, "Twisted Edwards curves revisited" (2008),
// and don't use d. Modulo a prime where the curve isn't singular, each either gives the right point
// or leaves all of its coordinates 0, and then they stay 0.
import big { Integer, Nat }
import ./curves { Point, Seed, u_and_v }
import ./residues { Residues, Ring, Short }
import ./rows { Row, lanes, zeros }

// The ways are X, Y, Z and T, where x = X / Z, y = Y / Z and x y = T / Z.
pub type Extended = Residues<4>

// A point on each curve. It's kept as x = E / G and y = H / F, since what to multiply out next
// depends on whether it's to be doubled or added to. E has up to three times the limbs of a reduced
// value, G and H twice, and F once. None of them is above 2.5 times the modulus.
pub type Walker {
  pub readonly ring: Ring,
  a: Short,
  left: Residues<3>,   // E, G and F
  right: Residues<3>,  // F, H and G
  pub readonly extended: Extended,
  // The rest is scratch space.
  projective: Residues<3>,
  a_times: List<Row>,
  four_left: Residues<4>,
  four_right: Residues<4>,
  five_left: Residues<5>,
  five_right: Residues<5>,
  five_product: Residues<5>,
}

// Returns the start of the curve that `seed` names, as (E, G, H, F).
fn start_of(seed: Seed) -> [Integer; 4] {
  sigma = Integer.from_int(seed)
  (u, v) = u_and_v(seed)
  x_bottom = sigma.sub_int(1).mul(sigma.add_int(5)).mul(sigma.pow(2).add_int(5))
  [sigma.shl(1), x_bottom, u.pow(3).sub(v.pow(3)), u.pow(3).add(v.pow(3))]
}

fn a_of(seed: Seed) -> Integer {
  (u, v) = u_and_v(seed)
  v.sub(u).mul(u.mul_int(3).add(v))
}

// Returns a multiple of each odd prime where the curve is singular, or its start has no x or no y.
pub fn bad_primes(seed: Seed) -> Nat {
  (u, v) = u_and_v(seed)
  [_, x_bottom, _, y_bottom] = start_of(seed)
  a_of(seed)
    .mul(u)
    .mul(v)
    .mul(u.add(v))
    .mul(u.mul_int(3).sub(v))
    .mul(x_bottom)
    .mul(y_bottom).magnitude
}

// Starts at the same points as `curves.from_seeds`.
pub fn Walker.new(take ring: Ring, seeds: [Seed; lanes]) -> Walker {
  // A product with `a` also divides by 4 to some power, which is made up for by scaling x.
  a = Short(ring, seeds.map(seed => a_of(seed)))
  starts = seeds.map(seed => start_of(seed))
  start = ring.residues<4>((way, lane) => starts[lane][way].shl(if way == 0 { a.fours } else { 0 }))
  Walker {
    a,
    left: start.map(([e, g, _, f]) => [e, g, f]),
    right: start.map(([_, g, h, f]) => [f, h, g]),
    extended: ring.zeros<4>(),
    projective: ring.zeros<3>(),
    a_times: List.filled(ring.limb_count(), zeros),
    four_left: ring.zeros<4>(),
    four_right: ring.zeros<4>(),
    five_left: ring.zeros<5>(),
    five_right: ring.zeros<5>(),
    five_product: ring.zeros<5>(),
    ring,
  }
}

pub simd fn Walker.move_to(edit self, point: [[Row; 4]]) {
  for at, [x, y, z, _] in point {
    @left[at] = [x, z, z]
    @right[at] = [z, y, z]
  }
}

pub simd fn Walker.double(edit self) {
  @ring.multiply(edit @projective, @left, @right)
  for at, [x, y, z] in @projective { @four_left[at] = [x, y, z, x + y] }
  @ring.square(edit @four_right, @four_left)
  @ring.multiply_short(edit @a_times, @a, at => @four_right[at][0])

  var a_carry = zeros, f_carry = zeros
  for at, [xx, yy, zz, sum_squared] in @four_right {
    a_xx = @ring.carried(@a_times[at], edit a_carry)
    g = a_xx + yy
    f = @ring.carried(g - (zz + zz), edit f_carry)
    @left[at] = [sum_squared - xx - yy, g, f]
    @right[at] = [f, a_xx - yy, g]
  }
}

// Works out `extended`, for the current point.
pub simd fn Walker.extend(edit self) {
  var carry = zeros
  for at, [long_e, g, f] in @left {
    (e, h) = (@ring.carried(long_e, edit carry), @right[at][1])
    @four_left[at] = [e, g, f, e]
    @four_right[at] = [f, h, g, h]
  }

  @ring.multiply(edit @extended, @four_left, @four_right)
}

// Moves to the sum of `extended` and `point`, or their difference if `sign` is -1.
pub simd fn Walker.add(edit self, point: [[Row; 4]], sign: F64) {
  for at, [x, y, z, t] in @extended {
    [other_x, other_y, other_z, other_t] = point[at]
    @five_left[at] = [x, y, z, t, x - y]
    @five_right[at] = [other_x * sign, other_y, other_t * sign, other_z, other_x * sign + other_y]
  }

  @ring.multiply(edit @five_product, @five_left, @five_right)
  @ring.multiply_short(edit @a_times, @a, at => @five_product[at][0])

  var a_carry = zeros, f_carry = zeros
  for at, [xx, yy, zt, tz, crossed] in @five_product {
    g = @ring.carried(@a_times[at], edit a_carry) + yy
    f = @ring.carried(crossed + yy - xx, edit f_carry)
    @left[at] = [tz + zt, g, f]
    @right[at] = [f, tz - zt, g]
  }
}

// Returns the same point on Montgomery's form of the curve, where its x is (1 + y) / (1 - y).
pub fn Walker.montgomery_point(self) -> Point {
  var point = @right.map(([f, h, _]) => [f + h, f - h])
  @ring.reduce(edit point)
  point
}
