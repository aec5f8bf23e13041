// Montgomery's product (a b + q M) / R, worked out a column at a time. Each of the low columns
// gives the limb of q that clears it, and each of the high ones gives a limb of the result.
//
// A column's terms come in pairs, and Karatsuba's identity does a pair in one product:
//
//     a[i] b[j] + a[j] b[i] = (a[i] - a[j]) (b[j] - b[i]) + a[i] b[i] + a[j] b[j]
//
// So a column starts from a sum of the *diagonal* terms a[i] b[i] and q[i] m[i]. For a low column
// that's a running sum, and for a high one it's the total less an earlier running sum.
part of residues

// An exact sum of products of limbs, which is `high + low` less a bias. The bias is the rounder
// times the radix, with either sign, and so keeps `high` rounded to a multiple of the radix.
type Column<ways> { high: [Row; ways], low: [Row; ways] }

inline fn Column.add_product(edit self, way: Size, a: Row, b: Row) {
  rounded = fused(a, b, @high[way])
  @low[way] = @low[way] + fused(a, b, @high[way] - rounded)
  @high[way] = rounded
}

// Call half of the radix a unit. If the operands' limbs multiply to at most 4 square units, each
// limb adds at most 5 to a column, along with q m. That holds for each partial sum too, since a
// pair is always counted either as itself or as its diagonal terms. The top limbs of operands up to
// 2.5 M are so small that they add less than 1 more.
fn sums_are_exact(limb_count: Size, limb_bits: Size) -> Bool {
  room = 1 << (53 - limb_bits)
  high_stays_rounded = 5 * (limb_count - 1) + 1 <= room

  // With a half of the radix from each product's `low`, the last column that's multiplied by the
  // inverse as it stands has to be below 2^52.
  multiplier_is_exact = 11 * limb_count - 20 < 2 * room
  high_stays_rounded and multiplier_is_exact
}

// What a product keeps for each limb.
type Scratch {
  diagonal_high: [Row; max_ways] = [zeros; max_ways],
  diagonal_low: [Row; max_ways] = [zeros; max_ways],
  doubled: [Row; max_ways] = [zeros; max_ways],
}

// Returns m[j] - m[i] for each pair, in the order that a product uses them. A low column's first
// pair has just the term q[0] m[j], since q[j] isn't known yet.
fn limb_gaps(m: [F64]) -> List<F64> {
  var gaps = List<F64>()
  for column in 0..2 * m.size - 1 {
    for i in max(column + 1 - m.size, 0)..(column + 1) / 2 {
      gaps.push(if i == 0 { m[column] } else { m[column - i] - m[i] })
    }
  }

  gaps
}

pub simd fn Ring.multiply<ways>(
  edit self,
  edit product: [[Row; ways]],
  a: [[Row; ways]],
  b: [[Row; ways]],
) {
  @reduce_product(edit product, a, b, is_square: false)
}

pub simd fn Ring.square<ways>(edit self, edit square: [[Row; ways]], a: [[Row; ways]]) {
  @reduce_product(edit square, a, a, is_square: true)
}

// A square's own pairs are already one product each, so its diagonal only has the terms of q m.
// `q` ends up holding the result, each limb of which replaces one that's no longer needed.
inline fn Ring.reduce_product<ways>(
  edit self,
  edit q: [[Row; ways]],
  a: [[Row; ways]],
  b: [[Row; ways]],
  is_square: Bool,
) {
  require a.size == @modulus_limbs.size, b.size == a.size, q.size == a.size

  m = @modulus_limbs[..]
  all_gaps = @limb_gaps[..]
  edit scratch = @scratch[..]
  size = m.size

  bias = repeated(rounder * @radix.value)
  scale = repeated(@radix.reciprocal)
  inverse = repeated(@inverse)
  var diagonal = Column { high: [bias; ways], low: [zeros; ways] }
  var carry = [zeros; ways], gaps_used: Size = 0

  for k in 0..size {
    for way in 0..ways {
      q[k][way] = zeros
      if is_square {
        scratch[k].doubled[way] = a[k][way] + a[k][way]
      } else {
        diagonal.add_product(way, a[k][way], b[k][way])
      }
    }

    var column = copy diagonal
    gaps = all_gaps[gaps_used..gaps_used + (k + 1) / 2]
    gaps_used += gaps.size
    column.add_pairs(a, b, q, scratch, gaps, 0, k, is_square)

    for way in 0..ways {
      total = column.low[way] + carry[way]
      short = if k == size - 1 { @radix.divide(total).1 } else { total }
      limb = fused(short, inverse, bias - fused(short, inverse, bias))
      q[k][way] = limb

      cleared = fused(limb, repeated(m[0]), total)
      carry[way] = fused(cleared, scale, fused(column.high[way], scale, repeated(-rounder)))
      if k > 0 { diagonal.add_product(way, limb, repeated(m[k])) }
      scratch[k].diagonal_high[way] = diagonal.high[way]
      scratch[k].diagonal_low[way] = diagonal.low[way]
    }
  }

  // This leaves the high columns with a negative bias.
  for way in 0..ways { diagonal.high[way] = diagonal.high[way] - bias }

  for k in 0..size - 1 {
    var column = copy diagonal
    for way in 0..ways {
      column.high[way] = column.high[way] - scratch[k].diagonal_high[way]
      column.low[way] = column.low[way] - scratch[k].diagonal_low[way]
    }

    gaps = all_gaps[gaps_used..gaps_used + (size - 1 - k) / 2]
    gaps_used += gaps.size
    column.add_pairs(a, b, q, scratch, gaps, k + 1, size - 1, is_square)

    for way in 0..ways {
      total = column.low[way] + carry[way]
      rounded = column.high[way] + total
      q[k][way] = total + (column.high[way] - rounded)
      carry[way] = fused(rounded, scale, repeated(rounder))
    }
  }

  q[size - 1] = carry
}

// Adds the terms of column `first + last` that its diagonal leaves out.
inline fn Column.add_pairs(
  edit self,
  a: [[Row; ways]],
  b: [[Row; ways]],
  q: [[Row; ways]],
  scratch: [Scratch],
  gaps: [F64],
  first: Size,
  last: Size,
  is_square: Bool,
) {
  if is_square and (first + last) % 2 == 0 {
    middle = (first + last) / 2
    for way in 0..ways { @add_product(way, a[middle][way], a[middle][way]) }
  }

  for pair, gap in gaps {
    (i, j) = (first + pair, last - pair)
    for way in 0..ways {
      if is_square {
        @add_product(way, a[i][way], scratch[j].doubled[way])
      } else {
        @add_product(way, a[i][way] - a[j][way], b[j][way] - b[i][way])
      }

      @add_product(way, q[i][way] - q[j][way], repeated(gap))
    }
  }
}

// A number in each lane that has few limbs, and so is cheap to multiply by. It stands for that
// number over 4 to the power `fours`, since a product with it drops as many limbs as it has.
pub type Short { limbs: List<Row>, pub readonly fours: Size }

pub fn Short.new(ring: Ring, values: [Integer]) -> Short {
  require values.size == lanes

  // One spare bit is for the sign, and one is to make the power of 2 even.
  bits = values.map(value => value.magnitude.bit_length()).max() else 0
  count = (bits + 2).ceil_div(ring.limb_bits)
  dropped_bits = count * ring.limb_bits
  var limbs = List.filled(count, zeros)
  for lane, value in values {
    for at, limb in to_limbs(value.shl(dropped_bits % 2), count, ring.limb_bits) {
      limbs[at].floats[lane] = limb
    }
  }

  Short { limbs, fours: dropped_bits / 2 }
}

// Multiplies the reduced value x whose limbs `x_at` gives. The product is at most (M + |x|) / 2,
// and its limbs still have to be `carried`.
pub inline fn Ring.multiply_short(self, edit product: [Row], short: Short, x_at: fn(Size) -> Row) {
  require product.size == @modulus_limbs.size

  m = @modulus_limbs[..]
  bias = repeated(rounder * @radix.value)
  scale = repeated(@radix.reciprocal)
  inverse = repeated(@inverse)
  for edit limb in product { limb = zeros }
  for factor in short.limbs {
    var column = Column { high: [bias], low: [product[0]] }
    column.add_product(0, factor, x_at(0))
    q = fused(column.low[0], inverse, bias - fused(column.low[0], inverse, bias))
    cleared = fused(q, repeated(m[0]), column.low[0])
    var carry = fused(cleared, scale, fused(column.high[0], scale, repeated(-rounder)))
    for at in 1..m.size {
      column = Column { high: [bias], low: [product[at]] }
      column.add_product(0, factor, x_at(at))
      column.add_product(0, q, repeated(m[at]))
      product[at - 1] = column.low[0] + carry
      carry = fused(column.high[0], scale, repeated(-rounder))
    }

    product[m.size - 1] = carry
  }
}
