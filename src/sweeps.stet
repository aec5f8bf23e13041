// Multiplies together the gaps between every giant and every baby in a grid.
//
// That's about twice as many gaps as stage 2 takes, but each costs a small part of a product. The
// giants' xs become the roots of polynomials, whose values at a baby's x are products of gaps. A
// value is a sum of coefficients times powers of x. Each coefficient is used for every baby and
// each power for every polynomial, so those sums are worked out in remainders.
import big { Nat }
import parallel
import ./curves { Curves, Point }
import ./grids { Grid }
import ./operands { Reduced, Sum }
import ./remainders { Basis, Quad, BasisScratch, zero_tile }
import ./residues { Product, Residues, Ring }
import ./rows { Packed, fused, lanes, packed, unpacked, zeros }

// More polynomials would make better use of each power, but wouldn't fit in a core's cache.
const max_polynomials = 36
const max_degree = remainders.max_terms - 1

// The babies are taken this many at a time, so that a core that has finished its own curves can
// help. It has to be a multiple of 4.
const babies_per_part = 60

// The giants are taken in passes, each of which makes `4 * groups` polynomials.
type Shape { passes: Size, groups: Size, degree: Size }
  claim @degree + 1 <= remainders.max_terms  // So a value's sums of remainders are exact.

// A baby's powers cost about as much as its values when there are as many of each.
fn Shape.new(giant_count: Size) -> Shape {
  require giant_count > 0
  claim result.passes * result.groups * 4 * result.degree >= giant_count

  passes = giant_count.ceil_div(max_polynomials * max_degree)
  least_size = giant_count.ceil_div(passes)
  groups = max(least_size.isqrt(), least_size.ceil_div(max_degree)).ceil_div(4)
  Shape { passes, groups, degree: least_size.ceil_div(4 * groups) }
}

fn Shape.terms(self) -> Size { @degree + 1 }

// Returns, for each lane, a multiple of each prime factor for which the point's order divides a
// number from `low` to `high` that's coprime to the stride.
//
// If a point in the grid has a z that's 0 modulo a prime, so do the xs of others, and so their gap.
// That covers the numbers below half of the stride, and any sum that the formulas get wrong.
pub fn run(edit curves: Curves, point: Point, stride: Int, low: Size, high: Size) -> List<Nat> {
  require low <= high

  (first, shape) = giants_for(stride, low, high)
  var grid = Grid(curves.ring, stride, 4 * shape.degree)
  var polynomials = Polynomials(curves.ring, shape), gaps = Product.new<4>(curves.ring)
  grid.start(edit curves, point, first)
  for _ in 0..shape.passes {
    polynomials.make_next(edit curves, edit grid)
    ring = curves.ring
    parts = parallel.filled_by(grid.baby_count.ceil_div(babies_per_part), part => {
      var evaluator = Evaluator(ring, polynomials)
      start = part * babies_per_part
      end = min(start + babies_per_part, grid.baby_count)
      evaluator.cover_babies(polynomials, grid, start, end)
      evaluator.gaps.value
    })

    for product in parts { gaps.multiply_by(edit curves.ring, product) }
  }

  gaps.totals(curves.ring)
}

// Returns the g of the first giant, and the shape of the run of giants from there.
fn giants_for(stride: Int, low: Size, high: Size) -> (Int, Shape) {
  require low <= high, stride > 0

  // Each number in the range is a baby's, or is within a baby of one of the giants.
  claim every n in low..=high {
    g = grids.nearest_giant(n, stride)
    g == 0 or result.0 <= g < result.0 + result.1.passes * result.1.groups * 4 * result.1.degree
  }

  first = max(grids.nearest_giant(low, stride), 1)
  last = max(grids.nearest_giant(high, stride), 1)
  (first, Shape(last + 1 - first))
}

// The polynomials of one pass. Each Quad is for a group of four of them.
type Polynomials {
  shape: Shape,
  basis: Basis,
  coefficients: List<[Packed; 4]>,  // Remainders, by prime, then group, then power.
  // The rest is scratch space.
  polynomial: List<[Reduced; 4]>,   // Limbs, by term from the leading one down.
  one: Residues<4>,
  factor: Residues<4>,
  scale: Residues<4>,
  product: Residues<4>,
  difference: List<[Sum; 4]>,
  scratch: BasisScratch,
}

fn Polynomials.new(ring: Ring, shape: Shape) -> Polynomials {
  basis = Basis(ring)
  coefficient_count = basis.primes.size * shape.groups * shape.terms()
  Polynomials {
    shape,
    basis,
    coefficients: List.filled(coefficient_count, [[F32(0); lanes]; 4]),
    polynomial: List.filled(
      shape.terms() * ring.limb_count(),
      [operands.zero<1, operands.reduced_size>(); 4],
    ),
    one: ring.ones<4>(),
    factor: ring.zeros<4>(),
    scale: ring.zeros<4>(),
    product: ring.zeros<4>(),
    difference: ring.blank(),
    scratch: BasisScratch(ring),
  }
}

fn Polynomials.make_next(edit self, edit curves: Curves, edit grid: Grid) {
  claim never allocates

  for group in 0..@shape.groups {
    grid.next_block(edit curves, 4 * @shape.degree)
    @multiply_out(edit curves.ring, grid)
    @store_coefficients(edit curves.ring, grid, group)
  }
}

// Makes four polynomials from the grid's block, a root at a time.
simd fn Polynomials.multiply_out(edit self, edit ring: Ring, grid: Grid) {
  size = @one.size
  @polynomial.fill([operands.zero(); 4])
  @polynomial[..size].copy_from(@one)
  for degree in 0..@shape.degree {
    for way in 0..4 {
      for at, limb in grid.giant_x(4 * degree + way) { @factor[at][way] = limb }
    }

    for term in reverse 0..=degree {
      if term == 0 {
        @product.copy_from(@factor)
      } else {
        ring.multiply(edit @product, @polynomial.chunk(term, size), @factor)
      }

      edit next = @polynomial.chunk(term + 1, size)
      for at, limb in @product {
        for way in 0..4 { @difference[at][way] = next[at][way].minus(limb[way]) }
      }

      ring.reduce(edit next, @difference)
    }
  }
}

// Scaling each power of x by the block's denominator saves scaling the babies.
simd fn Polynomials.store_coefficients(edit self, edit ring: Ring, grid: Grid, group: Size) {
  for at in 0..@factor.size { @factor[at] = [grid.block_denominator(at); 4] }
  @scale.copy_from(@one)

  (groups, terms) = (@shape.groups, @shape.terms())
  for power in 0..terms {
    ring.multiply(edit @product, @polynomial.chunk(terms - 1 - power, @one.size), @scale)
    @basis.split(edit @scratch, @product, :right, (prime, way, remainder) => {
      @coefficients[(prime * groups + group) * terms + power][way] = packed(remainder)
    })

    ring.multiply(edit @product, @scale, @factor)
    swap(edit @scale, edit @product)
  }
}

// Multiplies together the polynomials' values at some babies. Each Quad is for four babies.
type Evaluator {
  ring: Ring,
  gaps: Product<4>,
  // The rest is scratch space.
  powers: List<Quad>,  // Remainders, by prime and then power.
  values: List<Quad>,  // Remainders, by polynomial and then prime.
  x: Residues<4>,
  result: Residues<4>,
  spare: Residues<4>,
  scratch: BasisScratch,
}

fn Evaluator.new(ring: Ring, polynomials: Polynomials) -> Evaluator {
  prime_count = polynomials.basis.primes.size
  Evaluator {
    ring,
    gaps: Product.new<4>(ring),
    powers: List.filled(prime_count * polynomials.shape.terms(), [zeros; 4]),
    values: List.filled(4 * polynomials.shape.groups * prime_count, [zeros; 4]),
    x: ring.zeros<4>(),
    result: ring.zeros<4>(),
    spare: ring.zeros<4>(),
    scratch: BasisScratch(ring),
  }
}

fn Evaluator.cover_babies(edit self, polynomials: Polynomials, grid: Grid, start: Size, end: Size) {
  claim never allocates

  for slot in start..end by 4 {
    @make_powers(polynomials, grid, slot)
    @evaluate(polynomials)
    for values in @values.chunks(polynomials.basis.primes.size) {
      polynomials.basis.join(edit @scratch, edit @result, values)
      @gaps.multiply_by(edit @ring, @result)
    }
  }
}

// Works out the powers of the xs of four babies, from `slot` on.
simd fn Evaluator.make_powers(edit self, polynomials: Polynomials, grid: Grid, slot: Size) {
  for way in 0..4 {
    for at, limb in grid.baby_x(slot + way) { @x[at][way] = limb }
  }

  terms = polynomials.shape.terms()
  for power in 0..terms {
    match power {
      0 => @result.copy_from(polynomials.one)
      1 => @result.copy_from(@x)
      else => {
        @ring.multiply(edit @spare, @result, @x)
        swap(edit @result, edit @spare)
      }
    }

    polynomials.basis.split(edit @scratch, @result, :left, (prime, way, remainder) => {
      @powers[prime * terms + power][way] = remainder
    })
  }
}

// Works out each polynomial's value at each of the four babies.
simd fn Evaluator.evaluate(edit self, polynomials: Polynomials) {
  (groups, terms, prime_count) =
    (polynomials.shape.groups, polynomials.shape.terms(), polynomials.basis.primes.size)
  for at, prime in polynomials.basis.primes {
    powers = @powers.chunk(at, terms)
    for group in 0..groups {
      coefficients = polynomials.coefficients.chunk(at * groups + group, terms)
      var sums = copy zero_tile
      for power in 0..terms {
        for k in 0..4 {
          coefficient = unpacked(coefficients[power][k])
          for way in 0..4 {
            sums[k][way] = fused(coefficient, powers[power][way], sums[k][way])
          }
        }
      }

      for k in 0..4 {
        edit value = @values[(4 * group + k) * prime_count + at]
        for way in 0..4 { value[way] = prime.divide(sums[k][way]).1 }
      }
    }
  }
}
