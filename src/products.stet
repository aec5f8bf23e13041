// Montgomery's product (a b + q M) / R, worked out a column at a time. Each of the low columns
// gives the limb of q that clears it, and each of the high ones gives a limb of the result.
//
// A column's terms come in pairs, and Karatsuba's identity does a pair in one product:
//
//     a[i] b[j] + a[j] b[i] = (a[i] - a[j]) (b[j] - b[i]) + a[i] b[i] + a[j] b[j]
//
// So a column starts from a sum of the *diagonal* terms a[i] b[i] and q[i] m[i]. For a low column
// that's a running sum, and for a high one it's the total less an earlier running sum.
part of residues

// An exact sum of products of limbs, which is `high + low` less a bias. The bias is the rounder
// times the radix, with either sign, and so keeps `high` rounded to a multiple of the radix.
type Column<ways> { high: [Row; ways], low: [Row; ways] }

inline fn Column.add_product(edit self, way: Size, a: Row, b: Row) {
  rounded = fused(a, b, @high[way])
  @low[way] = @low[way] + fused(a, b, @high[way] - rounded)
  @high[way] = rounded
}

// Leaves `low` at most half of the radix.
inline fn Column.carry_to_high(edit self, way: Size) {
  rounded = @high[way] + @low[way]
  @low[way] = @low[way] + (@high[way] - rounded)
  @high[way] = rounded
}

// Call half of the radix a unit. If the operands' limbs multiply to at most 4 square units, each
// limb adds at most 5 to a column, along with q m. That holds for each partial sum too, since a
// pair is always counted either as itself or as its diagonal terms. The top limbs of operands up to
// 2.5 M are so small that they add less than 1 more. That's proved in proofs/whole_product.stet,
// which has to follow any change to the steps here.
fn sums_are_exact(limb_count: Size, limb_bits: Size) -> Bool {
  room = 1 << (53 - limb_bits)
  high_stays_rounded = 5 * (limb_count - 1) + 1 <= room

  // With a half of the radix from each product's `low`, the last column that's multiplied by the
  // inverse as it stands has to be below 2^52.
  multiplier_is_exact = 11 * limb_count - 20 < 2 * room
  high_stays_rounded and multiplier_is_exact
}

// What a product keeps for each limb: the diagonal of the limbs below it, and a square's limb
// twice.
type LimbScratch {
  diagonal_high: [Row; max_ways] = [zeros; max_ways],
  diagonal_low: [Row; max_ways] = [zeros; max_ways],
  doubled: [Row; max_ways] = [zeros; max_ways],
}

// Returns m[j] - m[i] for each pair from i = 1 up, in the order that a product uses them.
fn limb_gaps(m: [F64]) -> List<F64> {
  var gaps = List<F64>()
  for column in 0..2 * m.size - 1 {
    for i in max(column + 1 - m.size, 1)..(column + 1) / 2 { gaps.push(m[column - i] - m[i]) }
  }

  gaps
}

// Returns the limb of q that clears a low column, and the carry from that column.
inline fn Ring.clear(self, high: Row, low: Row) -> (Row, Row) {
  (bias, scale, inverse) = (repeated(@bias), repeated(@radix.reciprocal), repeated(@inverse))
  limb = fused(low, inverse, bias - fused(low, inverse, bias))
  cleared = fused(limb, repeated(@modulus_limbs[0]), low)
  (limb, fused(cleared, scale, fused(high, scale, repeated(-rounder))))
}

pub simd fn Ring.multiply<ways, size, a_units, a_size, b_units, b_size>(
  edit self,
  edit product: [[Limb<1, size>; ways]],
  a: [[Limb<a_units, a_size>; ways]],
  b: [[Limb<b_units, b_size>; ways]],
) {
  require a.size == product.size, b.size == product.size

  check_product<a_units, a_size, b_units, b_size, size>()
  @reduce_product<ways, ways, size>(
    edit product,
    (at, way) => a[at][way].row,
    (at, way) => b[at][way].row,
    false,
  )
}

pub simd fn Ring.square<ways, units, size>(
  edit self,
  edit square: [[Reduced; ways]],
  a: [[Limb<units, size>; ways]],
) {
  require a.size == square.size

  check_product<units, size, units, size, reduced_size>()
  @reduce_product<ways, ways, reduced_size>(
    edit square,
    (at, way) => a[at][way].row,
    (at, way) => a[at][way].row,
    true,
  )
}

// Multiplies each of the first three values in `x` by the next. The products share their
// differences of limbs.
pub simd fn Ring.multiply_neighbors<u0, s0, u1, s1, u2, s2, u3, s3>(
  edit self,
  edit product: [[Reduced; 4]],
  x: [(Limb<u0, s0>, Limb<u1, s1>, Limb<u2, s2>, Limb<u3, s3>)],
) {
  require x.size == product.size

  check_product<u0, s0, u1, s1, reduced_size>()
  check_product<u1, s1, u2, s2, reduced_size>()
  check_product<u2, s2, u3, s3, reduced_size>()
  @reduce_product<3, 4, reduced_size>(
    edit product,
    (at, way) => row_in(x[at], way),
    (at, way) => row_in(x[at], way + 1),
    false,
  )
}

// Does the same, and also multiplies the last by the first.
pub simd fn Ring.multiply_around<u0, s0, u1, s1, u2, s2, u3, s3>(
  edit self,
  edit product: [[Reduced; 4]],
  x: [(Limb<u0, s0>, Limb<u1, s1>, Limb<u2, s2>, Limb<u3, s3>)],
) {
  require x.size == product.size

  check_product<u0, s0, u1, s1, reduced_size>()
  check_product<u1, s1, u2, s2, reduced_size>()
  check_product<u2, s2, u3, s3, reduced_size>()
  check_product<u3, s3, u0, s0, reduced_size>()
  @reduce_product<4, 4, reduced_size>(
    edit product,
    (at, way) => row_in(x[at], way),
    (at, way) => row_in(x[at], way + 1),
    false,
  )
}

inline fn row_in<u0, s0, u1, s1, u2, s2, u3, s3>(
  limbs: (Limb<u0, s0>, Limb<u1, s1>, Limb<u2, s2>, Limb<u3, s3>),
  way: Size,
) -> Row {
  match way % 4 {
    0 => limbs.0.row
    1 => limbs.1.row
    2 => limbs.2.row
    else => limbs.3.row
  }
}

// The squares of three reduced values x, z and y, and of x + y. The first three can't be as large
// as the last, and a doubling on an Edwards curve has no room for them to be taken so.
pub type Squares { limbs: Residues<4> }

pub fn Squares.new(ring: Ring) -> Squares { Squares { limbs: ring.zeros<4>() } }

pub simd fn Squares.set(edit self, edit ring: Ring, values: [[Reduced; 4]]) {
  require values.size == @limbs.size

  ring.reduce_product<4, 4, reduced_size>(
    edit @limbs,
    (at, way) => with_sum(values[at], way),
    (at, way) => with_sum(values[at], way),
    true,
  )
}

inline fn with_sum(limbs: [Reduced; 4], way: Size) -> Row {
  if way == 3 { limbs[0].plus(limbs[2]).row } else { limbs[way].row }
}

pub inline fn Squares.limbs_at(
  self,
  at: Size,
) -> (
  Limb<1, small_product_size>,
  Limb<1, small_product_size>,
  Limb<1, small_product_size>,
  Limb<1, sum_product_size>,
) {
  check_product<1, reduced_size, 1, reduced_size, small_product_size>()
  check_product<2, sum_size, 2, sum_size, sum_product_size>()
  [xx, zz, yy, sum_squared] = @limbs[at]
  (vouch_for(xx.row), vouch_for(zz.row), vouch_for(yy.row), vouch_for(sum_squared.row))
}

// A square's own pairs are already one product each, so its diagonal only has the terms of q m.
//
// `a` and `b` give an operand's limb at a position and way. `q` ends up holding the result, each
// limb of which replaces one that's no longer needed.
inline fn Ring.reduce_product<ways, width, q_size>(
  edit self,
  edit q: [[Limb<1, q_size>; width]],
  a: fn(Size, Size) -> Row,
  b: fn(Size, Size) -> Row,
  is_square: Bool,
) {
  require q.size == @modulus_limbs.size

  size = q.size
  bias = repeated(@bias)
  var diagonal = Column { high: [zeros; ways], low: [zeros; ways] }
  var column = copy diagonal, carry = [zeros; ways], gaps_used: Size = 0

  for way in 0..ways {
    (x, y) = (a(0, way), b(0, way))
    high = fused(x, y, bias)
    low = fused(x, y, bias - high)
    (limb, next_carry) = @clear(high, low)
    (q[0][way], carry[way]) = (vouch_for(limb), next_carry)
    (diagonal.high[way], diagonal.low[way]) = if is_square { (bias, zeros) } else { (high, low) }
  }

  for k in 1..size {
    // The first pair has just one term of q m, since q[k] isn't known yet.
    m_limb = repeated(@modulus_limbs[k])
    for way in 0..ways {
      @scratch[k].diagonal_high[way] = diagonal.high[way]
      @scratch[k].diagonal_low[way] = diagonal.low[way]
      if is_square {
        @scratch[k].doubled[way] = a(k, way) + a(k, way)
      } else {
        diagonal.add_product(way, a(k, way), b(k, way))
      }

      (column.high[way], column.low[way]) = (diagonal.high[way], diagonal.low[way] + carry[way])
      column.add_pair(way, a, b, @scratch, 0, k, is_square)
      column.add_product(way, q[0][way].row, m_limb)
    }

    @add_pairs(edit column, edit gaps_used, a, b, q, 1, k - 1, is_square)
    if k == size - 1 {
      for way in 0..ways { column.carry_to_high(way) }
    }

    for way in 0..ways {
      (limb, next_carry) = @clear(column.high[way], column.low[way])
      (q[k][way], carry[way]) = (vouch_for(limb), next_carry)
      diagonal.add_product(way, limb, m_limb)
    }
  }

  // This leaves the high columns with a negative bias.
  for way in 0..ways { diagonal.high[way] = diagonal.high[way] - bias }

  for k in 1..size {
    for way in 0..ways {
      column.high[way] = diagonal.high[way] - @scratch[k].diagonal_high[way]
      column.low[way] = diagonal.low[way] - @scratch[k].diagonal_low[way]
    }

    @add_pairs(edit column, edit gaps_used, a, b, q, k, size - 1, is_square)
    for way in 0..ways {
      column.low[way] = column.low[way] + carry[way]
      column.carry_to_high(way)
      q[k - 1][way] = vouch_for(column.low[way])
      carry[way] = fused(column.high[way], repeated(@radix.reciprocal), repeated(rounder))
    }
  }

  for way in 0..ways { q[size - 1][way] = vouch_for(carry[way]) }
}

// Adds the terms between limbs `first` and `last` that the column's diagonal leaves out.
inline fn Ring.add_pairs<ways, width, q_size>(
  self,
  edit column: Column<ways>,
  edit gaps_used: Size,
  a: fn(Size, Size) -> Row,
  b: fn(Size, Size) -> Row,
  q: [[Limb<1, q_size>; width]],
  first: Size,
  last: Size,
  is_square: Bool,
) {
  var i = first, j = last
  while i < j {
    gap = repeated(@limb_gaps[gaps_used])
    for way in 0..ways {
      column.add_pair(way, a, b, @scratch, i, j, is_square)
      column.add_product(way, q[i][way].row - q[j][way].row, gap)
    }

    (i, j, gaps_used) = (i + 1, j - 1, gaps_used + 1)
  }

  if is_square and i == j {
    for way in 0..ways { column.add_product(way, a(i, way), a(i, way)) }
  }
}

inline fn Column.add_pair(
  edit self,
  way: Size,
  a: fn(Size, Size) -> Row,
  b: fn(Size, Size) -> Row,
  scratch: [LimbScratch],
  i: Size,
  j: Size,
  is_square: Bool,
) {
  if is_square {
    @add_product(way, a(i, way), scratch[j].doubled[way])
  } else {
    // With both differences the same way round, neighbors can share one.
    @add_product(way, -(a(j, way) - a(i, way)), b(j, way) - b(i, way))
  }
}

// A number in each lane that has few limbs, and so is cheap to multiply by. It stands for that
// number over 4 to the power `fours`, since a product with it drops as many limbs as it has.
pub type Short { limbs: List<Row>, pub readonly fours: Size }

pub fn Short.new(ring: Ring, values: [Integer]) -> Short {
  require values.size == lanes

  // One spare bit is for the sign, and one is to make the power of 2 even.
  bits = values.map(value => value.magnitude.bit_length()).max() else 0
  count = (bits + 2).ceil_div(ring.limb_bits)
  dropped_bits = count * ring.limb_bits
  var limbs = List.filled(count, zeros)
  for lane, value in values {
    for at, limb in to_limbs(value.shl(dropped_bits % 2), count, ring.limb_bits) {
      limbs[at].floats[lane] = limb
    }
  }

  Short { limbs, fours: dropped_bits / 2 }
}

// Room for a value times a Short, whose limbs haven't been carried.
pub type ShortProduct<size> { limbs: List<Row> }

pub fn ShortProduct.new(ring: Ring) -> ShortProduct<size> {
  ShortProduct { limbs: List.filled(ring.limb_count(), zeros) }
}

// Multiplies the value x whose limbs `x_at` gives. The product is at most (M + |x|) / 2.
pub inline fn ShortProduct.set<size, x_size>(
  edit self,
  ring: Ring,
  short: Short,
  x_at: fn(Size) -> Limb<1, x_size>,
) {
  require @limbs.size == ring.modulus_limbs.size

  at_most<operands.half_size + x_size / 2, size>()
  ring.add_limb_product(edit @limbs, short.limbs[0], at => x_at(at).row, is_first: true)
  for factor in short.limbs[1..] {
    ring.add_limb_product(edit @limbs, factor, at => x_at(at).row, is_first: false)
  }
}

// Returns a limb with its excess carried on. They have to be taken from the lowest up.
pub inline fn ShortProduct.carried(self, ring: Ring, at: Size, edit carry: Row) -> Limb<1, size> {
  at_most<size, operands.max_size>()
  vouch_for(ring.carried_row(@limbs[at], edit carry))
}

// Adds a limb times x to `total`, or to nothing if it's the first, and divides by the radix.
inline fn Ring.add_limb_product(
  self,
  edit total: [Row],
  factor: Row,
  x_at: fn(Size) -> Row,
  is_first: Bool,
) {
  bias = repeated(@bias)
  var q = zeros, carry = zeros
  for at, m_limb in @modulus_limbs {
    high = fused(factor, x_at(at), bias)
    low = fused(factor, x_at(at), bias - high)
    var column = Column { high: [high], low: [if is_first { low } else { low + total[at] }] }
    if at == 0 {
      (q, carry) = @clear(column.high[0], column.low[0])
    } else {
      column.add_product(0, q, repeated(m_limb))
      total[at - 1] = column.low[0] + carry
      carry = fused(column.high[0], repeated(@radix.reciprocal), repeated(-rounder))
    }
  }

  total[total.size - 1] = carry
}
