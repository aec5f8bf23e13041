// Suyama's curves in twisted Edwards form, a x^2 + y^2 = 1 + d x^2 y^2, with one in each lane.
//
// Any two points can be added here, so a long multiplier takes a doubling for each bit and few
// additions. That's under 8 products a bit, where a Lucas chain takes 9, and four are squares.
//
// The formulas are from Hisil, Wong, Carter and Dawson, "Twisted Edwards curves revisited" (2008),
// and don't use d. Modulo a prime where the curve isn't singular, each either gives the right point
// or leaves all of its coordinates 0, and then they stay 0.
import big { Integer, Nat }
import ./curves { Point, Seed, u_and_v }
import ./residues { Residues, Ring, Short }
import ./rows { Row, fused, lanes, repeated, zeros }

// The ways are X, Z, Y and T, where x = X / Z, y = Y / Z and x y = T / Z.
pub type Extended = Residues<4>

// A point on each curve.
pub type Walker {
  pub readonly ring: Ring,
  a: Short,
  // The ways are E, F, G and H, where x = E / G and y = H / F. Each times the next is a coordinate
  // of the Extended point, but a doubling has no need of T. E has up to three times the limbs of a
  // reduced value, G and H twice, and F once. None of them is above 2.5 times the modulus.
  fractions: Residues<4>,
  pub readonly extended: Extended,
  // The rest is scratch space.
  squares: Residues<4>,
  a_times: List<Row>,
  left: Residues<5>,
  right: Residues<5>,
  products: Residues<5>,
}

// Returns the start of the curve that `seed` names, as E, F, G and H.
fn start_of(seed: Seed) -> [Integer; 4] {
  sigma = Integer.from_int(seed)
  (u, v) = u_and_v(seed)
  x_bottom = sigma.sub_int(1).mul(sigma.add_int(5)).mul(sigma.pow(2).add_int(5))
  [sigma.shl(1), u.pow(3).add(v.pow(3)), x_bottom, u.pow(3).sub(v.pow(3))]
}

fn a_of(seed: Seed) -> Integer {
  (u, v) = u_and_v(seed)
  v.sub(u).mul(u.mul_int(3).add(v))
}

// Returns a multiple of each odd prime where the curve is singular, or its start has no x or no y.
pub fn bad_primes(seed: Seed) -> Nat {
  (u, v) = u_and_v(seed)
  [_, y_bottom, x_bottom, _] = start_of(seed)
  a_of(seed)
    .mul(u)
    .mul(v)
    .mul(u.add(v))
    .mul(u.mul_int(3).sub(v))
    .mul(x_bottom)
    .mul(y_bottom).magnitude
}

// Starts at the same points as `curves.from_seeds`.
pub fn Walker.new(take ring: Ring, seeds: [Seed; lanes]) -> Walker {
  // A product with `a` also divides by 4 to some power, which is made up for by scaling x.
  a = Short(ring, seeds.map(seed => a_of(seed)))
  starts = seeds.map(seed => start_of(seed))
  Walker {
    fractions: ring.residues<4>(
      (way, lane) => starts[lane][way].shl(if way == 0 { a.fours } else { 0 })
    ),
    a,
    extended: ring.zeros<4>(),
    squares: ring.zeros<4>(),
    a_times: List.filled(ring.limb_count(), zeros),
    left: ring.zeros<5>(),
    right: ring.zeros<5>(),
    products: ring.zeros<5>(),
    ring,
  }
}

pub fn Walker.move_to(edit self, point: [[Row; 4]]) {
  for at, [x, z, y, _] in point { @fractions[at] = [x, z, z, y] }
}

// This overwrites `extended`.
pub simd fn Walker.double(edit self) {
  @ring.multiply_neighbors<3>(edit @extended, @fractions)
  for edit limb in @extended { limb[3] = limb[0] + limb[2] }
  @ring.square(edit @squares, @extended)
  @ring.multiply_short(edit @a_times, @a, at => @squares[at][0])

  var a_carry = zeros, f_carry = zeros
  for at, [xx, zz, yy, sum_squared] in @squares {
    a_xx = @ring.carried(@a_times[at], edit a_carry)
    g = a_xx + yy
    f = @ring.carried(fused(zz, repeated(-2.0), g), edit f_carry)
    @fractions[at] = [sum_squared - xx - yy, f, g, a_xx - yy]
  }
}

// Works out `extended`, for the current point.
pub simd fn Walker.extend(edit self) {
  var carry = zeros
  for edit limb in @fractions { limb[0] = @ring.carried(limb[0], edit carry) }
  @ring.multiply_neighbors<4>(edit @extended, @fractions)
}

// Moves to the sum of `extended` and `point`, or their difference if `sign` is -1.
pub simd fn Walker.add(edit self, point: [[Row; 4]], sign: F64) {
  for at, [x, z, y, t] in @extended {
    [other_x, other_z, other_y, other_t] = point[at]
    @left[at] = [x, y, z, t, x - y]
    @right[at] = [other_x * sign, other_y, other_t * sign, other_z, other_x * sign + other_y]
  }

  @ring.multiply(edit @products, @left, @right)
  @ring.multiply_short(edit @a_times, @a, at => @products[at][0])

  var a_carry = zeros, f_carry = zeros
  for at, [xx, yy, zt, tz, crossed] in @products {
    g = @ring.carried(@a_times[at], edit a_carry) + yy
    f = @ring.carried(crossed + yy - xx, edit f_carry)
    @fractions[at] = [tz + zt, f, g, tz - zt]
  }
}

// Returns the same point on Montgomery's form of the curve, where its x is (1 + y) / (1 - y).
pub fn Walker.montgomery_point(self) -> Point {
  var point = @fractions.map(([_, f, _, h]) => [f + h, f - h])
  @ring.reduce(edit point)
  point
}
