// Arithmetic modulo an odd number, on eight values at once: one in each lane of a vector.
//
// A value is written in limbs of about 24 bits, each of which is a whole number held in a float, so
// that a product and its sum take one fused instruction. Limbs are signed and at most half of the
// radix, and they're narrow enough that every sum stays within 2^53, where floats are exact.
//
// Values are in Montgomery form: x is kept as x R, where R is the radix to the number of limbs.
// They're reduced by a multiple M of the modulus whose lowest limb is -1, so that the multiplier
// that clears a limb is that limb itself. With R > 16 |M|, a product of two values up to 2 |M| is
// below |M| again. So nothing is ever compared or conditionally subtracted, and a sum needs no
// carries as long as it's multiplied next.
import big { Nat }
import big/limbs
import ./naturals { is_below, nat, one }

pub const lanes = 8

// The same limb of each lane's value.
type Row = [F64; lanes]

const zeros: Row = [0.0; lanes]
const max_limb_bits = 24
const spare_bits = 4

// How many limbs of one operand a pass over the other multiplies by. These stay in registers.
const pass_limbs = 4

// Adding this and subtracting it again rounds a float to a whole number.
const rounder = F64(3 << 51)

// A reduced value in each lane.
pub type Residue { rows: List<Row> }

// A sum or difference of two Residues. Its limbs are twice as large, so it can only be multiplied.
pub type Sum { rows: List<Row> }

pub trait Operand { limbs(self) -> [Row] }

pub Residue is Operand {
  fn limbs(self) -> [Row] { @rows }
}

pub Sum is Operand {
  fn limbs(self) -> [Row] { @rows }
}

pub type Ring {
  pub readonly modulus: Nat,
  limb_bits: Size,
  multiple: List<F64>,  // The limbs of M.
}

pub fn Ring.new(modulus: Nat) -> Ring {
  require modulus.is_odd()

  var limb_bits = max_limb_bits
  while not sums_are_exact(limb_count(modulus, limb_bits), limb_bits) { limb_bits -= 1 }

  // The factor is -1 / modulus modulo the radix, and is at most half of the radix in size.
  radix = 1 << limb_bits
  positive = Int(limbs.montgomery_inverse(modulus.limbs[0]) % u64(radix))
  factor = if positive > radix / 2 { positive - radix } else { positive }

  magnitude = to_limbs(modulus.mul(nat(factor.abs())), limb_count(modulus, limb_bits), limb_bits)
  Ring { modulus, limb_bits, multiple: magnitude.map(limb => F64(limb * factor.sign())) }
}

fn limb_count(modulus: Nat, limb_bits: Size) -> Size {
  multiple_bits = modulus.bit_length() + limb_bits - 1
  (multiple_bits + spare_bits).ceil_div(limb_bits)
}

// For each limb, a column of a product adds a product of two Sums' limbs and a product of two
// reduced limbs. Then it adds the carry from the column before.
fn sums_are_exact(count: Size, limb_bits: Size) -> Bool {
  half = 1 << (limb_bits - 1)
  exact_limit = 1 << 53
  count * (4 + 1) * half * half + (exact_limit >> limb_bits) <= exact_limit
}

// Writes a number in signed limbs, with the lowest first.
fn to_limbs(n: Nat, count: Size, limb_bits: Size) -> List<Int> {
  radix = 1 << limb_bits
  var result = List<Int>(), carry = 0
  for at in 0..count {
    var limb = carry
    for bit in 0..limb_bits { limb += Int(n.has_bit(at * limb_bits + bit)) << bit }
    carry = Int(limb > radix / 2)
    result.push(limb - carry * radix)
  }

  result
}

fn Ring.rows(self) -> List<Row> { List.filled(@multiple.size, zeros) }

pub fn Ring.zero(self) -> Residue { Residue { rows: @rows() } }

pub fn Ring.zero_sum(self) -> Sum { Sum { rows: @rows() } }

// Returns the Residue that has `value_in(lane)` in each lane.
pub fn Ring.residue(self, value_in: fn(Size) -> Nat) -> Residue {
  var rows = @rows()
  for lane in 0..lanes {
    form = naturals.remainder(value_in(lane).shl(rows.size * @limb_bits), @modulus)
    for at, limb in to_limbs(form, rows.size, @limb_bits) { rows[at][lane] = F64(limb) }
  }

  Residue { rows }
}

// Returns the value in each lane, below the modulus.
pub fn Ring.values(self, x: Residue) -> List<Nat> {
  // A product with a bare 1 divides by R, which takes the value out of Montgomery form.
  var bare_one = @zero(), bare = @zero()
  bare_one.rows[0] = [1.0; lanes]
  @multiply(edit bare, x, bare_one)

  List.filled_by(lanes, lane => {
    var total = big.Integer.from_int(0)
    for row in reverse bare.rows {
      total = total.shl(@limb_bits).add_int(row[lane].to_int() else panic("a limb isn't a number"))
    }

    naturals.floor_remainder(total, @modulus)
  })
}

pub fn Residue.set(edit self, value: Residue) { @rows.copy_from(value.rows) }

pub fn add(edit sum: Sum, a: Residue, b: Residue) { add_rows(edit sum.rows, a.rows, b.rows, 1.0) }

pub fn subtract(edit difference: Sum, a: Residue, b: Residue) {
  add_rows(edit difference.rows, a.rows, b.rows, -1.0)
}

simd fn add_rows(edit out: [Row], a: [Row], b: [Row], sign: F64) {
  require a.size == out.size, b.size == out.size

  for at in 0..out.size {
    var row = zeros
    for lane in 0..lanes { row[lane] = b[at][lane].mul_add(sign, a[at][lane]) }
    out[at] = row
  }
}

pub fn Ring.multiply(self, edit product: Residue, a: any Operand, b: any Operand) {
  multiply_rows(edit product.rows, a.limbs(), b.limbs(), @multiple, F64(1 << @limb_bits))
}

// Sets `out` to a b / R, modulo `m`.
simd fn multiply_rows(edit out: [Row], a: [Row], b: [Row], m: [F64], radix: F64) {
  require a.size == m.size, b.size == m.size, out.size == m.size

  for edit row in out { row = zeros }

  var done = 0
  while done + pass_limbs <= a.size {
    add_product<pass_limbs>(edit out, a[done..done + pass_limbs], b, m, radix)
    done += pass_limbs
  }

  match a.size - done {
    1 => add_product<1>(edit out, a[done..], b, m, radix)
    2 => add_product<2>(edit out, a[done..], b, m, radix)
    3 => add_product<3>(edit out, a[done..], b, m, radix)
    else => {}
  }

  var carry = zeros
  for edit row in out { (row, carry) = split_column(row, carry, radix) }
}

// Adds the product of `b` and a few limbs `a` to `total`. It also adds the multiple q of `m` that
// clears that many of the lowest columns, and drops them. The other columns aren't carried.
inline fn add_product<count>(edit total: [Row], a: [Row], b: [Row], m: [F64], radix: F64) {
  require a.size == count, count <= m.size, b.size == m.size, total.size == m.size

  var x = [zeros; count], q = [zeros; count], carry = zeros
  for r in 0..count { x[r] = a[r] }

  // Each of the lowest columns gives a limb of q. Since m[0] is -1, that limb clears itself.
  for column in 0..count {
    var sum = total[column]
    for r in 0..count {
      if r <= column { sum = multiply_add(x[r], b[column - r], sum) }
    }

    for r in 0..count {
      if r < column { sum = multiply_add(q[r], [m[column - r]; lanes], sum) }
    }

    (q[column], carry) = split_column(sum, carry, radix)
  }

  // These are the next columns, with what the first `count` limbs of b and m add to them.
  var open = [zeros; count]
  open[0] = carry
  for column in 0..count {
    for r in 0..count {
      if r > column {
        j = count + column - r
        open[column] = multiply_add(q[r], [m[j]; lanes], multiply_add(x[r], b[j], open[column]))
      }
    }
  }

  // Each further limb adds to all of the open columns, and finishes the first of them.
  for j in count..m.size {
    b_limb = b[j]
    m_limb = [m[j]; lanes]
    for r in 0..count {
      open[r] = multiply_add(q[r], m_limb, multiply_add(x[r], b_limb, open[r]))
    }

    var finished = total[j]
    for lane in 0..lanes { finished[lane] += open[0][lane] }
    total[j - count] = finished
    for r in 1..count { open[r - 1] = open[r] }
    open[count - 1] = zeros
  }

  for r in 0..count { total[m.size - count + r] = open[r] }
}

inline fn multiply_add(a: Row, b: Row, c: Row) -> Row {
  var result = zeros
  for lane in 0..lanes { result[lane] = a[lane].mul_add(b[lane], c[lane]) }
  result
}

// Adds a carry to a column, and returns the column's limb and the next carry.
inline fn split_column(column: Row, carry: Row, radix: F64) -> (Row, Row) {
  var limb = zeros, next_carry = zeros
  for lane in 0..lanes {
    sum = column[lane] + carry[lane]
    next_carry[lane] = sum.mul_add(1.0 / radix, rounder) - rounder
    limb[lane] = next_carry[lane].mul_add(-radix, sum)
  }

  (limb, next_carry)
}
