// Multiplies together the gaps between every giant and every baby in a grid.
//
// That's about twice as many gaps as stage 2 takes, but each costs a small part of a product. The
// giants' xs become the roots of polynomials, whose values at a baby's x are products of gaps. A
// value is a sum of coefficients times powers of x. Each coefficient is used for every baby and
// each power for every polynomial, so those sums are worked out in remainders.
import big { Nat }
import ./curves { Curves, Point }
import ./grids { Grid }
import ./remainders { Basis, Quad, zero_tile }
import ./residues { Product, Residues, Ring }
import ./rows { Packed, fused, lanes, packed, unpacked, zeros }

// More polynomials would make better use of each power, but wouldn't fit in a core's cache.
const max_polynomials = 36
const max_degree = remainders.max_terms - 1

// The giants are taken in blocks, each of which makes `4 * groups` polynomials.
type Shape { blocks: Size, groups: Size, degree: Size }

// A baby's powers cost about as much as its values when there are as many of each.
fn Shape.new(giant_count: Size) -> Shape {
  blocks = giant_count.ceil_div(max_polynomials * max_degree)
  least_size = giant_count.ceil_div(blocks)
  groups = max(least_size.isqrt(), least_size.ceil_div(max_degree)).ceil_div(4)
  Shape { blocks, groups, degree: least_size.ceil_div(4 * groups) }
}

fn Shape.block_size(self) -> Size { 4 * @groups * @degree }

fn Shape.terms(self) -> Size { @degree + 1 }

// All of the memory that a sweep uses. Each Quad is for a group of four polynomials or four babies.
type Workspace {
  shape: Shape,
  grid: Grid,
  basis: Basis,
  coefficients: List<[Packed; 4]>,  // Remainders, by prime, then group, then power.
  powers: List<Quad>,               // Remainders, by prime and then power.
  values: List<Quad>,               // Remainders, by polynomial and then prime.
  polynomial: List<Quad>,           // Limbs, by term from the leading one down.
  one: Residues<4>,
  x: Residues<4>,
  result: Residues<4>,
  spare: Residues<4>,
  gaps: Product<4>,
}

// Returns, for each lane, a multiple of each prime factor for which the point's order divides a
// number from `low` to `high` that's coprime to the stride.
//
// If a point in the grid has a z that's 0 modulo a prime, so do the xs of others, and so their gap.
// That covers the numbers below half of the stride, and any sum that the formulas get wrong.
pub fn run(edit curves: Curves, point: Point, stride: Int, low: Size, high: Size) -> List<Nat> {
  require low <= high

  first = max(grids.nearest_giant(low, stride), 1)
  last = max(grids.nearest_giant(high, stride), 1)
  var work = Workspace(curves.ring, stride, Shape(last + 1 - first))
  work.sweep(edit curves, point, first)
  work.gaps.totals(curves.ring)
}

fn Workspace.new(ring: Ring, stride: Int, shape: Shape) -> Workspace {
  basis = Basis(ring)
  prime_count = basis.primes.size
  Workspace {
    shape,
    grid: Grid(ring, stride, shape.block_size()),
    basis,
    coefficients: List.filled(prime_count * shape.groups * shape.terms(), [[F32(0); lanes]; 4]),
    powers: List.filled(prime_count * shape.terms(), [zeros; 4]),
    values: List.filled(4 * shape.groups * prime_count, [zeros; 4]),
    polynomial: List.filled(shape.terms() * ring.limb_count(), [zeros; 4]),
    one: ring.ones<4>(),
    x: ring.zeros<4>(),
    result: ring.zeros<4>(),
    spare: ring.zeros<4>(),
    gaps: Product.new<4>(ring),
  }
}

fn Workspace.sweep(edit self, edit curves: Curves, point: Point, first: Int) {
  claim never allocates

  @grid.start(edit curves, point, first)
  for _ in 0..@shape.blocks {
    @grid.next_block(edit curves, @shape.block_size())
    for group in 0..@shape.groups {
      @make_polynomials(edit curves.ring, group)
      @store_coefficients(group)
    }

    for slot in 0..@grid.baby_count by 4 {
      @make_powers(edit curves.ring, slot)
      @evaluate()
      for values in @values.chunks(@basis.primes.size) {
        @basis.join(edit @result, values)
        @gaps.multiply_by(edit curves.ring, @result)
      }
    }
  }
}

// Multiplies out a group's polynomials, a root at a time.
simd fn Workspace.make_polynomials(edit self, edit ring: Ring, group: Size) {
  size = @x.size
  @polynomial.fill([zeros; 4])
  @polynomial[..size].copy_from(@one)
  for root in 0..@shape.degree {
    for way in 0..4 {
      for at, limb in @grid.giant_x(4 * (group * @shape.degree + root) + way) { @x[at][way] = limb }
    }

    for term in reverse 0..=root {
      ring.multiply(edit @result, @polynomial.chunk(term, size), @x)
      edit next = @polynomial.chunk(term + 1, size)
      for at, limb in @result {
        for way in 0..4 { next[at][way] = next[at][way] - limb[way] }
      }

      ring.reduce(edit next)
    }
  }
}

simd fn Workspace.store_coefficients(edit self, group: Size) {
  (groups, terms) = (@shape.groups, @shape.terms())
  for power in 0..terms {
    coefficient = @polynomial.chunk(terms - 1 - power, @x.size)
    @basis.split(coefficient, :right, (prime, way, remainder) => {
      @coefficients[(prime * groups + group) * terms + power][way] = packed(remainder)
    })
  }
}

// Works out the powers of the xs of four babies, from `slot` on.
simd fn Workspace.make_powers(edit self, edit ring: Ring, slot: Size) {
  for way in 0..4 {
    for at, limb in @grid.baby_x(slot + way) { @x[at][way] = limb }
  }

  terms = @shape.terms()
  for power in 0..terms {
    match power {
      0 => @result.copy_from(@one)
      1 => @result.copy_from(@x)
      else => {
        ring.multiply(edit @spare, @result, @x)
        swap(edit @result, edit @spare)
      }
    }

    @basis.split(@result, :left, (prime, way, remainder) => {
      @powers[prime * terms + power][way] = remainder
    })
  }
}

// Works out each polynomial's value at each of the four babies.
simd fn Workspace.evaluate(edit self) {
  (groups, terms, prime_count) = (@shape.groups, @shape.terms(), @basis.primes.size)
  for at, prime in @basis.primes {
    powers = @powers.chunk(at, terms)
    for group in 0..groups {
      coefficients = @coefficients.chunk(at * groups + group, terms)
      var sums = copy zero_tile
      for power in 0..terms {
        for k in 0..4 {
          coefficient = unpacked(coefficients[power][k])
          for way in 0..4 {
            sums[k][way] = fused(coefficient, powers[power][way], sums[k][way])
          }
        }
      }

      for k in 0..4 {
        edit value = @values[(4 * group + k) * prime_count + at]
        for way in 0..4 { value[way] = prime.divide(sums[k][way]).1 }
      }
    }
  }
}
