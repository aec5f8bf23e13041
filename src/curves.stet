// Points on eight Montgomery curves B y^2 = x^3 + A x^2 + x, one in each lane.
//
// Only x is kept, as a ratio x : z, so a point is the same as its negative, and adding two points
// takes their difference too. Modulo a prime, the point at infinity is the one whose z is 0.
import big { Integer, Nat }
import ./operands { Sum }
import ./residues { Residues, Ring }
import ./rows { lanes }

// Suyama's parameter sigma, which names a curve and a point on it. Some below 6 are singular.
pub const min_seed = 6

pub type Seed = Int where it >= min_seed

// The first way is x, and the second is z.
pub type Point = Residues<2>

pub type Curves {
  pub ring: Ring,
  // The bottom and top of (A + 2) / 4. A fraction costs a product in each doubling, but needs no
  // inverse.
  a24: Residues<2>,
  // The rest is scratch space.
  left: List<[Sum; 2]>,
  right: List<[Sum; 2]>,
  product: Residues<2>,
}

// Suyama's curve and its point are written in terms of these two numbers.
pub fn u_and_v(seed: Seed) -> (Integer, Integer) {
  sigma = Integer.from_int(seed)
  (sigma.pow(2).sub_int(5), sigma.shl(2))
}

// Returns the curve that each seed names, and its starting point. Modulo any prime, the number of
// points on such a curve is a multiple of 12.
pub fn from_seeds(modulus: Nat, seeds: [Seed; lanes]) -> (Curves, Point) {
  ring = Ring(modulus)
  a24 = ring.residues<2>((way, lane) => {
    (u, v) = u_and_v(seeds[lane])
    if way == 0 { u.pow(3).mul(v).shl(4) } else { v.sub(u).pow(3).mul(u.mul_int(3).add(v)) }
  })

  start = ring.residues<2>((way, lane) => {
    (u, v) = u_and_v(seeds[lane])
    if way == 0 { u.pow(3) } else { v.pow(3) }
  })

  (Curves { a24, left: ring.blank(), right: ring.blank(), product: ring.blank(), ring }, start)
}

inline fn set_sum_and_difference(edit out: [[Sum; 2]], pair: Residues<2>) {
  for at, [a, b] in pair { out[at] = [a.plus(b), a.minus(b)] }
}

pub simd fn Curves.double(edit self, edit point: Point) {
  set_sum_and_difference(edit @left, point)
  @ring.square(edit @product, @left)

  // The difference of those squares is 4 x z. The point is free to hold it times the fraction.
  for at, [u, v] in @product { @left[at] = [v.widened(), u.minus(v)] }
  @ring.multiply(edit point, @left, @a24)

  for at, [u, v] in @product {
    [w, t] = point[at]
    @left[at] = [u.widened(), u.minus(v)]
    @right[at] = [w.widened(), w.plus(t)]
  }

  @ring.multiply(edit point, @left, @right)
}

// Sets `sum` to p + q, where `gap` is p - q. If it's p + q instead, the result is p - q.
pub simd fn Curves.add(edit self, edit sum: Point, p: Point, q: Point, gap: Point) {
  set_sum_and_difference(edit @left, p)
  for at, [x, z] in q { @right[at] = [x.minus(z), x.plus(z)] }
  @ring.multiply(edit @product, @left, @right)

  set_sum_and_difference(edit @left, @product)
  @ring.square(edit @product, @left)

  for at, [x, z] in gap { @right[at] = [z.widened(), x.widened()] }
  @ring.multiply(edit sum, @product, @right)
}

// Two neighbors in an evenly spaced run of a point's multiples, and room to work out the next.
pub type Pair { pub readonly low: Point, pub readonly high: Point, spare: Point }

pub fn Pair.blank(ring: Ring) -> Pair {
  Pair { low: ring.zeros<2>(), high: ring.zeros<2>(), spare: ring.zeros<2>() }
}

// Sets the pair to k and k + 1 times the point, by Montgomery's ladder.
pub fn Pair.climb_to(edit self, edit curves: Curves, k: Int, point: Point) {
  require k > 0

  @low.copy_from(point)
  @high.copy_from(point)
  curves.double(edit @high)
  for bit in reverse 0..k.bit_width() - 1 {
    curves.add(edit @spare, @low, @high, point)
    if (k >> bit) % 2 == 1 {
      swap(edit @low, edit @spare)
      curves.double(edit @high)
    } else {
      swap(edit @high, edit @spare)
      curves.double(edit @low)
    }
  }
}

// Sets the pair to -1 and 1 times the point.
pub fn Pair.start_around_zero(edit self, point: Point) {
  @low.copy_from(point)
  @high.copy_from(point)
}

// Moves both points up by `step`, which has to be their difference.
pub fn Pair.advance(edit self, edit curves: Curves, step: Point) {
  curves.add(edit @spare, @high, step, @low)
  swap(edit @low, edit @high)
  swap(edit @high, edit @spare)
}
