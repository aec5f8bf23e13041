// Points on eight Montgomery curves B y^2 = x^3 + A x^2 + x, one in each lane.
//
// Only x is kept, as a ratio x : z, so a point is the same as its negative, and adding two points
// takes their difference too. Modulo a prime, the point at infinity is the one whose z is 0.
import big { Nat }
import ./naturals { difference, nat }
import ./residues { Residue, Ring, Sum }

// Suyama's parameter sigma, which names a curve and a point on it. Some below 6 are singular.
pub const min_seed = 6

pub type Seed = Int where it >= min_seed

pub data Point { x: Residue, z: Residue }

pub fn Point.blank(ring: Ring) -> Point { Point { x: ring.zero(), z: ring.zero() } }

pub fn Point.set(edit self, point: Point) {
  @x.set(point.x)
  @z.set(point.z)
}

pub type Curves {
  pub readonly ring: Ring,
  // (A + 2) / 4 stays a fraction. That costs a product in each doubling, but needs no inverse.
  a24_top: Residue,
  a24_bottom: Residue,
  // The rest is scratch space.
  plus: Sum,
  minus: Sum,
  u: Residue,
  v: Residue,
  w: Residue,
}

// Returns the curve that each seed names, and its starting point. Modulo any prime, the number of
// points on such a curve is a multiple of 12.
pub fn from_seeds(modulus: Nat, seeds: [Seed; residues.lanes]) -> (Curves, Point) {
  ring = Ring(modulus)
  u = seeds.map(seed => difference(nat(seed).pow(2), nat(5)))
  v = seeds.map(seed => nat(seed).shl(2))
  curves = Curves {
    a24_top: ring.residue(lane => {
      gap = v[lane].to_integer().sub(u[lane].to_integer())
      top = gap.pow(3).mul(u[lane].mul(nat(3)).add(v[lane]).to_integer())
      naturals.floor_remainder(top, modulus)
    }),
    a24_bottom: ring.residue(lane => u[lane].pow(3).mul(v[lane]).shl(4)),
    plus: ring.zero_sum(),
    minus: ring.zero_sum(),
    u: ring.zero(),
    v: ring.zero(),
    w: ring.zero(),
    ring,
  }

  start = Point {
    x: curves.ring.residue(lane => u[lane].pow(3)),
    z: curves.ring.residue(lane => v[lane].pow(3)),
  }

  (curves, start)
}

pub fn Curves.double(edit self, edit point: Point) {
  residues.add(edit @plus, point.x, point.z)
  residues.subtract(edit @minus, point.x, point.z)
  @ring.multiply(edit @u, @plus, @plus)
  @ring.multiply(edit @v, @minus, @minus)
  @ring.multiply(edit @w, @v, @a24_bottom)
  @ring.multiply(edit point.x, @u, @w)

  residues.subtract(edit @minus, @u, @v)  // This is 4 x z.
  @ring.multiply(edit @u, @minus, @a24_top)
  residues.add(edit @plus, @u, @w)
  @ring.multiply(edit point.z, @minus, @plus)
}

// Sets `sum` to p + q, where `gap` is p - q. If it's p + q instead, the result is p - q.
pub fn Curves.add(edit self, edit sum: Point, p: Point, q: Point, gap: Point) {
  residues.add(edit @plus, p.x, p.z)
  residues.subtract(edit @minus, q.x, q.z)
  @ring.multiply(edit @u, @plus, @minus)
  residues.add(edit @plus, q.x, q.z)
  residues.subtract(edit @minus, p.x, p.z)
  @ring.multiply(edit @v, @plus, @minus)

  residues.add(edit @plus, @u, @v)
  residues.subtract(edit @minus, @u, @v)
  @ring.multiply(edit @u, @plus, @plus)
  @ring.multiply(edit @v, @minus, @minus)
  @ring.multiply(edit sum.x, @u, gap.z)
  @ring.multiply(edit sum.z, @v, gap.x)
}

// Two neighbors in an evenly spaced run of a point's multiples, and room to work out the next.
pub type Pair { pub readonly low: Point, pub readonly high: Point, spare: Point }

pub fn Pair.blank(ring: Ring) -> Pair {
  Pair { low: Point.blank(ring), high: Point.blank(ring), spare: Point.blank(ring) }
}

// Sets the pair to k and k + 1 times the point, by Montgomery's ladder.
pub fn Pair.climb_to(edit self, edit curves: Curves, k: Int, point: Point) {
  require k > 0

  @low.set(point)
  @high.set(point)
  curves.double(edit @high)
  for bit in reverse 0..k.bit_width() - 1 {
    curves.add(edit @spare, @low, @high, point)
    if (k >> bit) % 2 == 1 {
      swap(edit @low, edit @spare)
      curves.double(edit @high)
    } else {
      swap(edit @high, edit @spare)
      curves.double(edit @low)
    }
  }
}

// Sets the pair to -1 and 1 times the point.
pub fn Pair.start_around_zero(edit self, point: Point) {
  @low.set(point)
  @high.set(point)
}

// Moves both points up by `step`, which has to be their difference.
pub fn Pair.advance(edit self, edit curves: Curves, step: Point) {
  curves.add(edit @spare, @high, step, @low)
  swap(edit @low, edit @high)
  swap(edit @high, edit @spare)
}
