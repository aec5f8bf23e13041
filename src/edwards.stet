// Suyama's curves in twisted Edwards form, a x^2 + y^2 = 1 + d x^2 y^2, with one in each lane.
//
// Any two points can be added here, so a long multiplier takes a doubling for each bit and few
// additions. That's under 8 products a bit, where a Lucas chain takes 9, and four are squares.
//
// The formulas are from Hisil, Wong, Carter and Dawson, "Twisted Edwards curves revisited" (2008),
// and don't use d. Modulo a prime where the curve isn't singular, each either gives the right point
// or leaves all of its coordinates 0, and then they stay 0.
import big { Integer, Nat }
import ./curves { Point, Seed, u_and_v }
import ./naturals
import ./operands { Limb, Reduced, Sum, half_size, small_product_size, sum_product_size }
import ./residues { Residues, Ring, Short, ShortProduct, Squares }
import ./rows { lanes, zeros }

// The ways are X, Z, Y and T, where x = X / Z, y = Y / Z and x y = T / Z.
pub type Extended = Residues<4>

// The sizes of `a` times a doubling's square and an addition's product, by the rule in
// `ShortProduct.set`.
const a_square_size = half_size + small_product_size / 2
pub const a_product_size = half_size + sum_product_size / 2

// A sum's size is the total of its terms' sizes. Each of these is that of the larger formula, which
// has a star. An addition's products are done side by side, so all count as products of sums.
//
//          Doubling                     Addition
//     E    (X + Y)^2 - X^2 - Y^2  *     T1 Z2 + Z1 T2
//     F    a X^2 + Y^2 - 2 Z^2    *     (X1 - Y1) (X2 + Y2) + Y1 Y2 - X1 X2
//     G    a X^2 + Y^2                  a X1 X2 + Y1 Y2                      *
//     H    a X^2 - Y^2                  T1 Z2 - Z1 T2                        *
pub const e_size = sum_product_size + 2 * small_product_size
pub const f_size = a_square_size + 3 * small_product_size
const g_size = a_product_size + sum_product_size
pub const h_size = 2 * sum_product_size

// These are E, F, G and H, where x = E / G and y = H / F. Each times the next is a coordinate of
// the Extended point, but a doubling has no need of T, which takes an E that's been carried.
type Fractions<e_units> =
  List<(Limb<e_units, e_size>, Limb<1, f_size>, Limb<2, g_size>, Limb<2, h_size>)>

// A point on each curve.
pub type Walker {
  pub readonly ring: Ring,
  a: Short,
  fractions: Fractions<3>,
  pub readonly extended: Extended,
  // The rest is scratch space.
  carried: Fractions<1>,
  squares: Squares,
  a_times_square: ShortProduct<a_square_size>,
  a_times_product: ShortProduct<a_product_size>,
  left: List<[Sum; 5]>,
  right: List<[Sum; 5]>,
  products: List<[Limb<1, sum_product_size>; 5]>,
}

// Returns the start of the curve that `seed` names, as E, F, G and H.
fn start_of(seed: Seed) -> [Integer; 4] {
  sigma = Integer.from_int(seed)
  (u, v) = u_and_v(seed)
  x_bottom = sigma.sub_int(1).mul(sigma.add_int(5)).mul(sigma.pow(2).add_int(5))
  [sigma.shl(1), u.pow(3).add(v.pow(3)), x_bottom, u.pow(3).sub(v.pow(3))]
}

fn a_of(seed: Seed) -> Integer {
  (u, v) = u_and_v(seed)
  v.sub(u).mul(u.mul_int(3).add(v))
}

// Returns a multiple of each odd prime where the curve is singular, or its start has no x or no y.
// Montgomery's form of the curve has the A for which:
//
//     4 u^3 v (A + 2) = (v - u)^3 (3 u + v)
//     4 u^3 v (A - 2) = (u + v)^3 (v - 3 u)
pub fn bad_primes(seed: Seed) -> Nat {
  (u, v) = u_and_v(seed)
  [_, y_bottom, x_bottom, _] = start_of(seed)

  // Each of these is 0 modulo a prime that has the fault beside it.
  factors = [
    u.mul(v),             // A has no value.
    a_of(seed),           // A is -2, so the curve is singular.
    u.mul_int(3).sub(v),  // A is 2, so the curve is singular.
    x_bottom,             // The start has no x. This covers A being 2 by u + v, which divides it.
    y_bottom,             // The start has no y.
  ]

  var product = copy naturals.one
  for factor in factors { product = product.mul(factor.magnitude) }
  product
}

// Starts at the same points as `curves.from_seeds`.
pub fn Walker.new(take ring: Ring, seeds: [Seed; lanes]) -> Walker {
  // A product with `a` also divides by 4 to some power, which is made up for by scaling x.
  a = Short(ring, seeds.map(seed => a_of(seed)))
  starts = seeds.map(seed => start_of(seed))
  start = ring.residues<4>((way, lane) => starts[lane][way].shl(if way == 0 { a.fours } else { 0 }))
  Walker {
    a,
    fractions: start.map(([e, f, g, h]) => (e.widened(), f.widened(), g.widened(), h.widened())),
    extended: ring.zeros<4>(),
    carried: start.map(([e, f, g, h]) => (e.widened(), f.widened(), g.widened(), h.widened())),
    squares: Squares(ring),
    a_times_square: ShortProduct(ring),
    a_times_product: ShortProduct(ring),
    left: ring.blank(),
    right: ring.blank(),
    products: ring.blank(),
    ring,
  }
}

pub fn Walker.move_to(edit self, point: [[Reduced; 4]]) {
  for at, [x, z, y, _] in point {
    @fractions[at] = (x.widened(), z.widened(), z.widened(), y.widened())
  }
}

// This overwrites `extended`.
pub simd fn Walker.double(edit self) {
  @ring.multiply_neighbors(edit @extended, @fractions)
  @squares.set(edit @ring, @extended)
  @a_times_square.set(@ring, @a, at => @squares.limbs_at(at).0)

  var a_carry = zeros, f_carry = zeros
  for at in 0..@fractions.size {
    (xx, zz, yy, sum_squared) = @squares.limbs_at(at)
    a_xx = @a_times_square.carried(@ring, at, edit a_carry)
    g = a_xx.plus(yy)
    f = @ring.carried(g.minus_twice(zz), edit f_carry)
    @fractions[at] = (sum_squared.minus(xx).minus(yy), f, g.widened(), a_xx.minus(yy).widened())
  }
}

// Works out `extended`, for the current point.
pub simd fn Walker.extend(edit self) {
  var carry = zeros
  for at, (e, f, g, h) in @fractions { @carried[at] = (@ring.carried(e, edit carry), f, g, h) }
  @ring.multiply_around(edit @extended, @carried)
}

// Moves to the sum of `extended` and `point`, or to their difference.
pub simd fn Walker.add(edit self, point: [[Reduced; 4]], is_subtracted: Bool) {
  for at, [x, z, y, t] in @extended {
    [other_x, other_z, other_y, other_t] = point[at]
    (signed_x, signed_t) = (other_x.negated_if(is_subtracted), other_t.negated_if(is_subtracted))
    @left[at] = [x.widened(), y.widened(), z.widened(), t.widened(), x.minus(y)]
    @right[at] = [
      signed_x.widened(),
      other_y.widened(),
      signed_t.widened(),
      other_z.widened(),
      signed_x.plus(other_y),
    ]
  }

  @ring.multiply(edit @products, @left, @right)
  @a_times_product.set(@ring, @a, at => @products[at][0])

  var a_carry = zeros, f_carry = zeros
  for at, [xx, yy, zt, tz, crossed] in @products {
    g = @a_times_product.carried(@ring, at, edit a_carry).plus(yy)
    f = @ring.carried(crossed.plus(yy).minus(xx), edit f_carry)
    @fractions[at] = (tz.plus(zt).widened(), f.widened(), g, tz.minus(zt))
  }
}

// Returns the same point on Montgomery's form of the curve, where its x is (1 + y) / (1 - y).
pub fn Walker.montgomery_point(self) -> Point {
  var point = @ring.zeros<2>()
  @ring.reduce(edit point, @fractions.map(((_, f, _, h)) => [f.plus(h), f.minus(h)]))
  point
}
