// Stage 2 catches a prime factor if the order of stage 1's point Q is one further prime, up to B2.
//
// For each such prime, it takes the gap between the xs of a giant and a baby in the grid of Q, and
// it multiplies those gaps together. So a prime costs one product, or none if it shares its giant
// and baby with another.
import big { Nat }
import ./curves { Curves, Point }
import ./grids { Grid, nearest_giant }
import ./operands { Sum }
import ./residues { Product, Residues, Ring }
import ./sieve { Sieve }

// How many giant points share a denominator.
const block_size = 128

// The product of the gaps so far. They're gathered until there's one for each way.
type Gaps {
  product: Product<4>,
  waiting: List<[Sum; 4]>,
  waiting_count: Size = 0,
  ones: Residues<4>,
}

fn Gaps.new(ring: Ring) -> Gaps {
  Gaps { product: Product.new<4>(ring), waiting: ring.blank(), ones: ring.ones<4>() }
}

inline fn Gaps.include(edit self, edit ring: Ring, limb_at: fn(Size) -> Sum) {
  for at in 0..@waiting.size { @waiting[at][@waiting_count] = limb_at(at) }
  @waiting_count += 1
  if @waiting_count == 4 {
    @product.multiply_by(edit ring, @waiting)
    @waiting_count = 0
  }
}

fn Gaps.finish(edit self, edit ring: Ring) {
  for at in 0..@waiting.size {
    for way in @waiting_count..4 { @waiting[at][way] = @ones[at][way].widened() }
  }

  @product.multiply_by(edit ring, @waiting)
}

// All of the memory that the stage uses.
type Workspace {
  grid: Grid,
  last_giants: List<Int>,  // The g that each baby was last paired with.
  gaps: Gaps,
}

// Returns, for each lane, a multiple of each prime factor for which the point's order is a prime
// above `b1` and at most `b2`. It may catch a few others too.
pub fn run(edit curves: Curves, point: Point, b1: Size, b2: Size) -> List<Nat> {
  var work = Workspace(curves.ring, b2), primes = Sieve(b2)
  work.cover_primes(edit curves, point, edit primes, b1, b2)
  work.gaps.product.totals(curves.ring)
}

fn Workspace.new(ring: Ring, b2: Size) -> Workspace {
  stride = grids.stride_for(b2)
  grid = Grid(ring, stride, min(block_size, b2 / stride + 1))
  Workspace { last_giants: List.filled(grid.baby_count, 0), grid, gaps: Gaps(ring) }
}

fn Workspace.cover_primes(
  edit self,
  edit curves: Curves,
  point: Point,
  edit primes: Sieve,
  b1: Size,
  b2: Size,
) {
  claim never allocates

  stride = @grid.stride
  var first = max(nearest_giant(b1 + 1, stride), 1)
  last = last_giant(b2, stride)
  @grid.start(edit curves, point, first)

  // A prime below D / 2 has no giant. It divides D or is some baby's b, so these zs catch it.
  @gaps.include(edit curves.ring, at => @grid.baby_denominator[at].widened())
  @gaps.include(edit curves.ring, at => @grid.step[at][1].widened())

  while first <= last {
    count = min(block_size, last + 1 - first)
    @grid.next_block(edit curves, count)
    @grid.scale_babies(edit curves.ring)
    low = max(first * stride - stride / 2, b1 + 1)
    high = min((first + count) * stride - stride / 2 - 1, b2)
    primes.each_prime(low, high, prime => @cover_prime(edit curves.ring, prime, first))
    first += count
  }

  @gaps.finish(edit curves.ring)
}

fn last_giant(b2: Size, stride: Int) -> Int {
  // Screening only looks this far, so no giant and baby may reach further.
  claim if stride > 0 { result * stride + stride / 2 <= b2 + stride }

  nearest_giant(b2, stride)
}

// `first` is the g of the current block's first giant.
simd fn Workspace.cover_prime(edit self, edit ring: Ring, prime: Int, first: Int) {
  g = nearest_giant(prime, @grid.stride)
  b = (prime - g * @grid.stride).abs()
  slot = @grid.slots[b] else panic("a prime above D / 2 is coprime to D")
  if @last_giants[slot] == g { return }

  @last_giants[slot] = g
  giant_x = @grid.giant_x(g - first)
  baby_x = @grid.scaled_baby_x(slot)
  @gaps.include(edit ring, at => giant_x[at].minus(baby_x[at]))
}
