// Lays out the multiples of a point Q so that they can be compared cheaply.
//
// A number that's coprime to a fixed stride D is g D + b or g D - b, for some b below D / 2. If it
// takes Q to infinity, the giant point g D Q and the baby point b Q have the same x. A grid gives
// the babies one denominator. A block of giants has that times a denominator of its own, so once
// the babies are scaled by the block's, their xs can just be subtracted.
import ./curves { Curves, Pair, Point }
import ./operands { Reduced }
import ./residues { Residues, Ring }

// A stride with many small factors needs few baby points, since b has to be coprime to it. With
// each of these, the babies come in fours.
pub const strides = [30, 210, 630, 2310, 4620, 9240]

// Babies cost about as much as giants when D^2 is a few times B2.
pub fn stride_for(b2: Size) -> Int {
  claim strides.has(result)

  strides.last_where(stride => stride * stride <= 6 * b2) else strides[0]
}

// Returns the g whose g D is nearest to `n`.
pub fn nearest_giant(n: Int, stride: Int) -> Int {
  claim if n >= 0 and stride > 0 { (n - result * stride).abs() <= stride / 2 }

  (n + stride / 2) / stride
}

// The lists of limbs hold one value after another.
pub type Grid {
  pub readonly stride: Int,
  pub readonly slots: List<u16?>,  // For each b, its baby's position, if it has one.
  pub readonly baby_count: Size,
  limb_count: Size,
  baby_xs: List<Reduced>,
  giant_xs: List<Reduced>,
  // This holds the points' zs until they've been used, and then the babies' scaled xs.
  shared: List<Reduced>,
  pub readonly step: Point,  // This is D Q, once the grid has started.
  pair: Pair,
  pub readonly baby_denominator: List<Reduced>,
  scaler: Scaler,
}

pub fn Grid.new(ring: Ring, stride: Int, block_size: Size) -> Grid {
  var slots = List<u16?>.filled(stride / 2 + 1, none), baby_count: Size = 0
  for b in 1..stride / 2 {
    if b.gcd(stride) == 1 {
      slots[b] = u16(baby_count)
      baby_count += 1
    }
  }

  limb_count = ring.limb_count()
  zero: Reduced = operands.zero()
  Grid {
    stride,
    slots,
    baby_count,
    limb_count,
    baby_xs: List.filled(baby_count * limb_count, zero),
    giant_xs: List.filled(block_size * limb_count, zero),
    shared: List.filled(max(baby_count, block_size) * limb_count, zero),
    step: ring.zeros<2>(),
    pair: Pair.blank(ring),
    baby_denominator: List.filled(limb_count, zero),
    scaler: Scaler(ring),
  }
}

pub inline fn Grid.baby_x(self, slot: Size) -> [Reduced] { @baby_xs.chunk(slot, @limb_count) }

pub inline fn Grid.scaled_baby_x(self, slot: Size) -> [Reduced] { @shared.chunk(slot, @limb_count) }

// Returns a limb of the current block's own denominator.
pub inline fn Grid.block_denominator(self, at: Size) -> Reduced { @scaler.factor[at][0] }

pub inline fn Grid.giant_x(self, at: Size) -> [Reduced] { @giant_xs.chunk(at, @limb_count) }

// Makes the babies, and gets ready to make giants from the one whose g is `first`.
pub fn Grid.start(edit self, edit curves: Curves, point: Point, first: Int) {
  @step.copy_from(point)
  curves.double(edit @step)

  @pair.start_around_zero(point)
  for b in 1..@slots.size by 2 {
    if @slots[b] is some(slot) { store(@pair.high, slot, edit @baby_xs, edit @shared) }
    @pair.advance(edit curves, @step)
  }

  @scaler.reset()
  @scaler.share_denominator(edit curves.ring, edit @baby_xs, @shared)
  for at, [limb, _] in @scaler.factor { @baby_denominator[at] = limb }

  @pair.climb_to(edit curves, @stride, point)
  @step.copy_from(@pair.low)
  @pair.climb_to(edit curves, first, @step)
}

pub fn Grid.next_block(edit self, edit curves: Curves, count: Size) {
  for at in 0..count {
    store(@pair.low, at, edit @giant_xs, edit @shared)
    @pair.advance(edit curves, @step)
  }

  for at, limb in @baby_denominator { @scaler.factor[at] = [limb, limb] }
  @scaler.share_denominator(edit curves.ring, edit @giant_xs[..count * @limb_count], @shared)
}

// Works out the babies' scaled xs, which last until the next block.
pub fn Grid.scale_babies(edit self, edit ring: Ring) {
  @shared[..@baby_xs.size].copy_from(@baby_xs)
  @scaler.scale_all(edit ring, edit @shared[..@baby_xs.size])
}

simd fn store(point: Point, position: Size, edit xs: [Reduced], edit zs: [Reduced]) {
  start = position * point.size
  for at, [x, z] in point { (xs[start + at], zs[start + at]) = (x, z) }
}

// Multiplies two values at a time by one factor, which it has in both ways.
type Scaler { factor: Residues<2>, one: Residues<2>, values: Residues<2>, scaled: Residues<2> }

fn Scaler.new(ring: Ring) -> Scaler {
  blank = ring.zeros<2>()
  Scaler { factor: blank, one: ring.ones<2>(), values: blank, scaled: blank }
}

fn Scaler.reset(edit self) { @factor.copy_from(@one) }

// Multiplies each x by the factor and by every other point's z. The product of the zs is left as
// the factor.
fn Scaler.share_denominator(edit self, edit ring: Ring, edit xs: [Reduced], zs: [Reduced]) {
  size = @factor.size
  count = xs.size / size
  for at in 0..count {
    @scale_point(edit ring, edit xs.chunk(at, size), zs.chunk(at, size))
  }

  @reset()
  for at in reverse 0..count {
    @scale_point(edit ring, edit xs.chunk(at, size), zs.chunk(at, size))
  }
}

// Multiplies x by the factor, and the factor by z.
simd fn Scaler.scale_point(edit self, edit ring: Ring, edit x: [Reduced], z: [Reduced]) {
  for at in 0..@values.size { @values[at] = [x[at], z[at]] }
  ring.multiply(edit @scaled, @values, @factor)
  for at, [scaled_x, factor] in @scaled {
    x[at] = scaled_x
    @factor[at] = [factor, factor]
  }
}

// Multiplies an even number of values by the factor.
simd fn Scaler.scale_all(edit self, edit ring: Ring, edit xs: [Reduced]) {
  size = @factor.size
  for start in 0..xs.size by 2 * size {
    for at in 0..size { @values[at] = [xs[start + at], xs[start + size + at]] }
    ring.multiply(edit @scaled, @values, @factor)
    for at, [first, second] in @scaled { (xs[start + at], xs[start + size + at]) = (first, second) }
  }
}
