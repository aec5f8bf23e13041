// Why a product's floats stay exact. The prover can't follow a rounding that's meant to be exact,
// so this is one lane of `reduce_product` again, step for step, in whole numbers. Each step
// requires what a float needs to do it exactly, and that's proved for every width and every operand
// that the types allow. The tests check that the floats give the same limbs. The program never runs
// this.
part of residues

// A float holds whole numbers up to this.
const exact_limit = 1 << 53

// The longest number that a command line holds gets limbs of 37 bits.
const min_proved_bits = 32

// A limb's unit may be this much over half of the radix, by a carry.
const max_carry = 16

type WholeColumn { high: i128 = 0, low: i128 = 0 }

spec fn WholeColumn.total(self) -> Int { @high + @low }

spec fn within(n: Int, limit: Int) -> Bool { -limit <= n <= limit }

// Rounds to a multiple of the radix as adding the bias does, where a tie goes to the even one.
fn rounded_to_radix(n: i128, half: Int) -> i128 {
  proved require half > 0 and within(n, half << 52)
  claim within(n - result, half)

  radix = 2 * i128(half)
  left = n.floor_mod(radix)
  is_odd = (n - left) / radix % 2 != 0
  if left > half or (left == half and is_odd) { n - left + radix } else { n - left }
}

fn WholeColumn.add_product(edit self, a: i128, b: i128, half: Int) {
  proved require half > 0 and within(a, exact_limit) and within(b, exact_limit)
  proved require within(@total() + a * b, (half << 52) - exact_limit)
  proved require within(@low, exact_limit - half)
  claim @total() == (old self).total() + a * b and within(@low - old @low, half)

  rounded = rounded_to_radix(@high + a * b, half)
  @low += @high + a * b - rounded
  @high = rounded
}

fn WholeColumn.carry_to_high(edit self, half: Int) {
  proved require half > 0 and within(@total(), half << 52) and within(@low, exact_limit)
  claim @total() == (old self).total() and within(@low, half)

  rounded = rounded_to_radix(@high + @low, half)
  @low += @high - rounded
  @high = rounded
}

// The operands of one product, with half of the radix. A square has the same `a` and `b`.
pub type WholeProduct {
  a: List<i128>,
  b: List<i128>,
  m: List<i128>,
  inverse: i128,
  half: Int,
  is_square: Bool,
}

// These are the most that a term of a b can be, and that it can be along with a term of q m.
spec fn most_ab(half: Int) -> Int { 4 * half * half + 129 * half }

spec fn most(half: Int) -> Int { most_ab(half) + half * half }

// A column's total has to stay within this, to leave room for its `low`.
spec fn capacity(half: Int) -> Int { (half << 52) - exact_limit }

// What the steps rely on. `has_room_by_types` shows that it holds.
pub spec fn WholeProduct.has_room(self) -> Bool {
  (size, half) = (@m.size, @half)
  size > 0
    and @a.size == size
    and @b.size == size
    and (not @is_square or @a == @b)
    and 1 << (min_proved_bits - 1) <= half <= 1 << (max_limb_bits - 1)
    and (5 * size - 4) * half <= exact_limit / 2
    and (11 * size - 19) * half <= exact_limit
    and within(@inverse, half)
    and (every at in 0..size {
      within(@m[at], half) and within(@a[at], 5 * half) and within(@b[at], 5 * half)
    })
    and @terms_fit()
}

spec fn WholeProduct.terms_fit(self) -> Bool {
  opaque
  every i, x in @a {
    every j, y in @b {
      within(x * y, most_term(@half, i + 1 == @a.size, j + 1 == @b.size))
    }
  }
}

// The top limbs are much smaller than the rest.
spec fn most_term(half: Int, is_top_of_a: Bool, is_top_of_b: Bool) -> Int {
  if is_top_of_a and is_top_of_b { return half * half / 4 }
  if is_top_of_a or is_top_of_b { most_ab(half) / 2 } else { most_ab(half) }
}

// The term that a limb adds to the diagonal.
spec fn WholeProduct.own_term(self, q: [i128], at: Int) -> Int {
  require 0 <= at < min(min(@a.size, @b.size), min(@m.size, q.size))

  q[at] * @m[at] + if @is_square { 0 } else { @a[at] * @b[at] }
}

// Each of the diagonals has the terms of the limbs below it.
spec fn WholeProduct.are_diagonals(self, diagonals: [WholeColumn], q: [i128]) -> Bool {
  q.size <= min(@m.size, min(@a.size, @b.size))
    and diagonals.size == q.size + 1
    and (every limb in q { within(limb, @half) })
    and (every at in 1..q.size {
      diagonals[at + 1].total() - diagonals[at].total() == @own_term(q, at)
    })
    and every at in 1..diagonals.size { within(diagonals[at].low, (2 * at - 1) * @half) }
}

// Returns the limbs of (a b + q M) / R.
pub fn WholeProduct.limbs(self) -> List<i128> {
  proved require @has_room()
  claim result.size == @m.size and every at in 0..result.size - 1 { within(result[at], @half) }

  (size, half) = (@m.size, @half)

  var first = WholeColumn {}
  first.add_product(@a[0], @b[0], half)
  var (limb, carry) = @clear(first, 1)
  var q: List<i128> = [limb]
  var diagonals: List<WholeColumn> = [
    WholeColumn {},
    if @is_square { WholeColumn {} } else { first },
  ]

  for k in 1..size {
    invariant q.size == k and @are_diagonals(diagonals, q) and within(2 * carry, (5 * k + 1) * half)

    proof {
      @has_capacity(k)
      if k + 1 < size { @has_capacity(k + 1) }
      @term_fits(k, k)
      @run_fits(diagonals, q, 1, k)
    }

    var diagonal = diagonals[k]
    if not @is_square { diagonal.add_product(@a[k], @b[k], half) }
    (limb, carry) = @clear(@low_column(diagonal, carry, diagonals, q), k + 1)
    proof product_fits(limb, half, @m[k], half)
    diagonal.add_product(limb, @m[k], half)
    q.push(limb)
    diagonals.push(diagonal)
  }

  var limbs = List<i128>()
  for k in 1..size {
    (low, next_carry) = @high_column(k, carry, diagonals, q)
    limbs.push(low)
    carry = next_carry
  }

  limbs.push(carry)
  limbs
}

// Returns the column after the limbs of q that are known, given its diagonal.
fn WholeProduct.low_column(
  self,
  diagonal: WholeColumn,
  carry: i128,
  diagonals: [WholeColumn],
  q: [i128],
) -> WholeColumn {
  proved require @has_room() and 0 < q.size < @m.size and @are_diagonals(diagonals, q)
  proved require within(2 * carry, (5 * q.size + 1) * @half)
    and within(diagonal.low, 2 * q.size * @half)
  proved require diagonal.total() - (diagonals[q.size].total() - diagonals[1].total())
    == if @is_square { 0 } else { @a[0] * @b[0] + @a[q.size] * @b[q.size] }
  claim within(result.low, exact_limit / 2)
  claim within(result.total(), (q.size + 1) * most(@half) - @half * @half + exact_limit / 2)

  k = q.size
  spec is_last = k == @m.size - 1
  spec outside = exact_limit / 2 + most(@half) + if is_last { 0 } else { most_ab(@half) }
  proof {
    @has_capacity(k)
    if not is_last { @has_capacity(k + 1) }
    @term_fits(0, k)
    @term_fits(k, 0)
    @run_fits(diagonals, q, 1, k)
    product_fits(q[0], @half, @m[k], @half)
  }

  var column = WholeColumn { ..diagonal, low: diagonal.low + carry }
  @add_pair(edit column, 0, k)
  column.add_product(q[0], @m[k], @half)
  @add_pairs(edit column, diagonals, q, 1, k - 1, proof_only(outside))
  if k == @m.size - 1 { column.carry_to_high(@half) }
  column
}

// Returns a limb of the result, and the next carry.
fn WholeProduct.high_column(
  self,
  k: Size,
  carry: i128,
  diagonals: [WholeColumn],
  q: [i128],
) -> (i128, i128) {
  proved require @has_room()
    and 0 < k < @m.size
    and q.size == @m.size
    and @are_diagonals(diagonals, q)
  proved require within(carry, exact_limit / 2)
  claim within(result.0, @half) and within(result.1, exact_limit / 2)

  (all, below) = (diagonals[q.size], diagonals[k])

  var column = WholeColumn { high: all.high - below.high, low: all.low - below.low }
  @add_pairs(edit column, diagonals, q, k, q.size - 1, proof_only(0))
  column.low += carry
  column.carry_to_high(@half)
  (column.low, column.high / (2 * @half))
}

// `count` is how many limbs the column has terms of.
fn WholeProduct.clear(self, column: WholeColumn, count: Size) -> (i128, i128) {
  proved require @has_room() and 0 < count <= @m.size and within(column.low, exact_limit / 2)
  proved require within(column.total(), count * most(@half) - @half * @half + exact_limit / 2)
  claim within(result.0, @half) and within(2 * result.1, (5 * count + 1) * @half)

  limb = column.low * @inverse - rounded_to_radix(column.low * @inverse, @half)
  cleared = column.high + column.low + limb * @m[0]
  proof carry_fits(cleared, count, @half)

  (limb, cleared / (2 * @half))
}

// `outside` is the most that the column has besides the diagonal of these limbs.
fn WholeProduct.add_pairs(
  self,
  edit column: WholeColumn,
  diagonals: [WholeColumn],
  q: [i128],
  first: Size,
  last: Size,
  outside: ProofOnly<i128>,
) {
  spec count = last + 1 - first
  proved require @has_room() and @are_diagonals(diagonals, q) and 0 < first <= last + 1 <= q.size
  proved require within(
    column.total() - diagonals[last + 1].total() + diagonals[first].total(),
    outside,
  )
  proved require outside + count * most(@half) <= capacity(@half)
  proved require within(column.low, exact_limit - count * @half)
  claim within(column.total(), outside + count * most(@half))
  claim within(column.low - (old column).low, count * @half)

  var i = first, j = last
  while i < j {
    spec done = 2 * (i - first)

    invariant first <= i <= j + 1 and i + j == first + last
    invariant within(
      column.total() - diagonals[j + 1].total() + diagonals[i].total(),
      outside + done * most(@half),
    )
    invariant within(column.low - (old column).low, done * @half)

    proof {
      @run_fits(diagonals, q, i + 1, j)
      @pair_fits(q, i, j)
      prove (done + 2) * @half <= count * @half
    }

    @add_pair(edit column, i, j)
    column.add_product(q[i] - q[j], @m[j] - @m[i], @half)
    (i, j) = (i + 1, j - 1)
  }

  proof if i == j { @pair_fits(q, i, i) }
  if @is_square and i == j { column.add_product(@a[i], @a[i], @half) }
}

// Puts the terms a[i] b[j] and a[j] b[i] in place of any that the diagonal has for those limbs.
fn WholeProduct.add_pair(self, edit column: WholeColumn, i: Size, j: Size) {
  proved require @has_room() and i < j < @m.size
  proved require within(column.total() + @pair_change(i, j), capacity(@half))
  proved require within(column.low, exact_limit - @half)
  claim column.total() == (old column).total() + @pair_change(i, j)
  claim within(column.low - (old column).low, @half)

  if @is_square {
    column.add_product(@a[i], 2 * @a[j], @half)
  } else {
    column.add_product(@a[i] - @a[j], @b[j] - @b[i], @half)
  }
}

spec fn WholeProduct.pair_change(self, i: Int, j: Int) -> Int {
  require 0 <= i < j < min(@a.size, @b.size)

  @a[i] * @b[j] + @a[j] * @b[i] - if @is_square { 0 } else { @a[i] * @b[i] + @a[j] * @b[j] }
}

proof fn product_fits(x: Int, x_limit: Int, y: Int, y_limit: Int) {
  require within(x, x_limit), within(y, y_limit)
  claim within(x * y, x_limit * y_limit)
}

proof fn WholeProduct.term_fits(self, i: Int, j: Int) {
  require @has_room(), 0 <= i < @m.size, 0 <= j < @m.size
  claim within(@a[i] * @b[j], most_term(@half, i + 1 == @m.size, j + 1 == @m.size))
  claim within(@a[i] * @b[j], most_ab(@half))
}

proof fn WholeProduct.pair_fits(self, q: [i128], i: Int, j: Int) {
  require @has_room(), 0 <= i <= j < q.size <= @m.size, within(q[i], @half), within(q[j], @half)
  claim within(@a[i] * @b[j], most_ab(@half)) and within(@a[j] * @b[i], most_ab(@half))
  claim within(q[i] * @m[j], @half * @half) and within(q[j] * @m[i], @half * @half)
  claim within(q[i] * @m[i], @half * @half) and within(q[j] * @m[j], @half * @half)
}

proof fn WholeProduct.run_fits(self, diagonals: [WholeColumn], q: [i128], start: Int, end: Int) {
  require @has_room(), @are_diagonals(diagonals, q), 0 < start <= end <= q.size
  decreases end
  claim within(diagonals[end].total() - diagonals[start].total(), (end - start) * most(@half))

  if start < end {
    @run_fits(diagonals, q, start, end - 1)
    @pair_fits(q, end - 1, end - 1)
  }
}

// A column has room for the terms of all but one of the limbs, the top limb's own, and a carry.
proof fn WholeProduct.has_capacity(self, count: Int) {
  require @has_room(), 0 <= count < @m.size
  claim count * most(@half) + @half * @half / 4 + exact_limit / 2 <= capacity(@half)
  claim 0 <= count * @half <= (@m.size - 1) * @half

  prove 0 <= count * @half <= (@m.size - 1) * @half
}

proof fn carry_fits(cleared: Int, count: Int, half: Int) {
  require half >= 1 << (min_proved_bits - 1), count > 0, (5 * count - 4) * half <= exact_limit / 2
  require within(cleared, count * most(half) + exact_limit / 2)
  claim within(2 * (cleared / (2 * half)), (5 * count + 1) * half)
}

// A limb that's of this type, in a ring with this radix.
spec fn fits_type(limbs: [i128], units: Int, half: Int) -> Bool {
  top = limbs.last() else return false
  (every limb in limbs { within(limb, units * (half + max_carry)) })
    and within(top, 2 * half * operands.max_size / (1000 * min_headroom) + max_carry)
}

// Any operands that `check_product` lets through have room, in any ring that `Ring.new` makes.
pub proof fn has_room_by_types(product: WholeProduct, limb_bits: Size, a_units: Int, b_units: Int) {
  require min_proved_bits <= limb_bits <= max_limb_bits, product.half == 1 << (limb_bits - 1)
  require product.m.size > 0, product.a.size == product.m.size, product.b.size == product.m.size
  require product.m.size < 1 << 40, sums_are_exact(product.m.size, limb_bits)
  require within(product.inverse, product.half),
    every limb in product.m { within(limb, product.half) }
  require a_units > 0, b_units > 0, a_units * b_units <= operands.max_square_units
  require fits_type(product.a, a_units, product.half), fits_type(product.b, b_units, product.half)
  require not product.is_square or product.a == product.b
  claim product.has_room()

  (size, half) = (product.m.size, product.half)
  prove 1 << (min_proved_bits - 1) <= half <= 1 << (max_limb_bits - 1)
  prove (5 * size - 4) * half <= exact_limit / 2 and (11 * size - 19) * half <= exact_limit

  prove every i, x in product.a {
    every j, y in product.b { within(x * y, most_term(half, i + 1 == size, j + 1 == size)) }
  } by {
    term_fits_by_types(x, a_units, i + 1 == size, y, b_units, j + 1 == size, half)
  }
}

proof fn term_fits_by_types(
  x: Int,
  x_units: Int,
  is_x_top: Bool,
  y: Int,
  y_units: Int,
  is_y_top: Bool,
  half: Int,
) {
  require half >= 1 << (min_proved_bits - 1), x_units > 0, y_units > 0, x_units * y_units <= 4
  require within(x, x_units * (half + max_carry)), within(y, y_units * (half + max_carry))
  require not is_x_top or within(5 * x, 2 * half), not is_y_top or within(5 * y, 2 * half)
  claim within(x * y, most_term(half, is_x_top, is_y_top))

  unit = half + max_carry
  prove x_units <= 4 and y_units <= 4
  if is_x_top {
    product_fits(5 * x, 2 * half, y, 4 * unit)
  } else if is_y_top {
    product_fits(x, 4 * unit, 5 * y, 2 * half)
  } else {
    product_fits(x, x_units * unit, y, y_units * unit)
  }
}
