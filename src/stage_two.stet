// Stage 2 catches a prime factor if the order of stage 1's point Q is one further prime, up to B2.
//
// Each such prime is g D + b or g D - b, for a fixed stride D and some b below D / 2. If it takes Q
// to infinity, the giant point g D Q and the baby point b Q have the same x. So the stage
// multiplies the differences of those xs together. It first gives them a common denominator, so
// that a prime costs one product, or none if it shares its g and b with another.
import ./curves { Curves, Pair, Point }
import ./naturals
import ./residues { Residue, Ring, Sum }
import ./sieve { Sieve }

// A stride with many small factors needs few baby points, since b has to be coprime to it.
const strides = [30, 210, 630, 2310, 4620, 9240]

// How many giant points share a denominator.
const block_size = 128

// A running product in each lane.
type Product { value: Residue, spare: Residue }

fn Product.new(ring: Ring) -> Product {
  Product { value: ring.residue(_ => naturals.one), spare: ring.zero() }
}

fn Product.multiply_by(edit self, ring: Ring, factor: any residues.Operand) {
  ring.multiply(edit @spare, @value, factor)
  swap(edit @value, edit @spare)
}

// Multiplies `x` by this product.
fn Product.scale(edit self, ring: Ring, edit x: Residue) {
  ring.multiply(edit @spare, x, @value)
  swap(edit x, edit @spare)
}

// All of the memory that the stage uses.
type Workspace {
  stride: Int,
  slots: List<Size?>,  // For each b, its baby's position, if it has one.
  babies: List<Point>,
  scaled_xs: List<Residue>,  // Each baby's x, over the denominator of the current block.
  last_giants: List<Int>,    // The g that each baby was last paired with.
  giants: List<Point>,
  step: Point,
  pair: Pair,
  one: Residue,
  baby_denominator: Residue,
  denominator: Product,
  gap: Sum,
  gaps: Product,
}

// Returns a multiple of each prime factor for which the point's order is a prime above `b1` and at
// most `b2`. It may catch a few others too.
pub fn run(edit curves: Curves, point: Point, b1: Size, b2: Size) -> Residue {
  var work = Workspace(curves.ring, b2), primes = Sieve(b2)
  work.cover_primes(edit curves, point, edit primes, b1, b2)
  work.gaps.value
}

fn Workspace.new(ring: Ring, b2: Size) -> Workspace {
  // Babies cost about as much as giants when D^2 is a few times B2.
  stride = strides.last_where(each_stride => each_stride * each_stride <= 6 * b2) else strides[0]
  var slots = List<Size?>.filled(stride / 2 + 1, none), baby_count: Size = 0
  for b in 1..stride / 2 {
    if b.gcd(stride) == 1 {
      slots[b] = baby_count
      baby_count += 1
    }
  }

  Workspace {
    stride,
    slots,
    babies: List.filled(baby_count, Point.blank(ring)),
    scaled_xs: List.filled(baby_count, ring.zero()),
    last_giants: List.filled(baby_count, 0),
    giants: List.filled(min(block_size, b2 / stride + 1), Point.blank(ring)),
    step: Point.blank(ring),
    pair: Pair.blank(ring),
    one: ring.residue(_ => naturals.one),
    baby_denominator: ring.zero(),
    denominator: Product(ring),
    gap: ring.zero_sum(),
    gaps: Product(ring),
  }
}

// Returns the g whose g D is nearest to `n`.
fn nearest_giant(n: Int, stride: Int) -> Int { (n + stride / 2) / stride }

fn Workspace.cover_primes(
  edit self,
  edit curves: Curves,
  point: Point,
  edit primes: Sieve,
  b1: Size,
  b2: Size,
) {
  claim never allocates

  @make_babies(edit curves, point)
  @pair.climb_to(edit curves, @stride, point)
  @step.set(@pair.low)

  // A prime below D / 2 has no giant. It divides D or is some baby's b, so these zs catch it.
  @gaps.multiply_by(curves.ring, @baby_denominator)
  @gaps.multiply_by(curves.ring, @step.z)

  var first = max(nearest_giant(b1 + 1, @stride), 1)
  last = nearest_giant(b2, @stride)
  @pair.climb_to(edit curves, first, @step)
  while first <= last {
    count = min(@giants.size, last + 1 - first)
    @make_giants(edit curves, count)
    low = max(first * @stride - @stride / 2, b1 + 1)
    high = min((first + count) * @stride - @stride / 2 - 1, b2)
    primes.each_prime(low, high, prime => @cover_prime(curves.ring, prime, first))
    first += count
  }
}

fn Workspace.make_babies(edit self, edit curves: Curves, point: Point) {
  @step.set(point)
  curves.double(edit @step)

  @pair.start_around_zero(point)
  for b in 1..@slots.size by 2 {
    if @slots[b] is some(slot) { @babies[slot].set(@pair.high) }
    @pair.advance(edit curves, @step)
  }

  share_denominator(curves.ring, edit @babies, @one, @one, edit @denominator)
  @baby_denominator.set(@denominator.value)
}

// Makes the next block of giants, and gives them and the babies one denominator.
fn Workspace.make_giants(edit self, edit curves: Curves, count: Size) {
  for edit giant in @giants[..count] {
    giant.set(@pair.low)
    @pair.advance(edit curves, @step)
  }

  share_denominator(curves.ring, edit @giants[..count], @baby_denominator, @one, edit @denominator)
  for slot, baby in @babies {
    curves.ring.multiply(edit @scaled_xs[slot], baby.x, @denominator.value)
  }
}

// Multiplies each point's x by `factor` and by every other point's z. It leaves the product of the
// zs in `denominator`, and the zs themselves mean nothing afterward.
fn share_denominator(
  ring: Ring,
  edit points: [Point],
  factor: Residue,
  one: Residue,
  edit denominator: Product,
) {
  denominator.value.set(factor)
  for edit point in points {
    denominator.scale(ring, edit point.x)
    denominator.multiply_by(ring, point.z)
  }

  denominator.value.set(one)
  for at in reverse 0..points.size {
    denominator.scale(ring, edit points[at].x)
    denominator.multiply_by(ring, points[at].z)
  }
}

// `first` is the g of the current block's first giant.
fn Workspace.cover_prime(edit self, ring: Ring, prime: Int, first: Int) {
  g = nearest_giant(prime, @stride)
  slot = @slots[(prime - g * @stride).abs()] else panic("a prime above D / 2 is coprime to D")
  if @last_giants[slot] == g { return }

  @last_giants[slot] = g
  residues.subtract(edit @gap, @giants[g - first].x, @scaled_xs[slot])
  @gaps.multiply_by(ring, @gap)
}
