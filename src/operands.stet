// Says in a limb's type how large it may be, so that a formula with one addition too many doesn't
// compile. The compiler then reports that a size in `at_most` is below 0.
import ./rows { Row }

// One limb of a value modulo M, in each lane. The limb is at most `units` halves of the radix, give
// or take a carry, and the whole value is at most `size` thousandths of M.
pub type Limb<units, size> { pub readonly row: Row }

// Any product has to fit in this size. The largest is E times F in edwards.stet, whose own sizes
// depend on this one. That product comes to 846, and this is the next round number.
pub const reduced_size = 850

// Two reduced values are just added limb by limb, with no carries.
pub const sum_size = 2 * reduced_size

pub type Reduced = Limb<1, reduced_size>
pub type Sum = Limb<2, sum_size>

// A product's size starts from a half of M, and one more thousandth to make up for rounding down.
pub const half_size = 501

// The sizes of a product of two reduced values, and of two sums, by the rule in `check_product`.
pub const small_product_size = half_size + reduced_size * reduced_size / (1000 * min_headroom)
pub const sum_product_size = half_size + sum_size * sum_size / (1000 * min_headroom)

// R is over this many times M.
pub const min_headroom = 13

// An operand that's larger than this would have too much in its top limb.
pub const max_size = 2500

// A product's operands may have limbs whose units multiply to this.
pub const max_square_units = 4

// Nothing checks the type that this is given, so package.stet keeps it to the code that reduces.
pub inline fn vouch_for<units, size>(row: Row) -> Limb<units, size> { Limb { row } }

pub inline fn zero<units, size>() -> Limb<units, size> { Limb { row: rows.zeros } }

pub inline fn at_most<size, limit>() { _ = [0; limit - size] }

// Only compiles if such a product is exact and fits in `size`. It's at most M / 2 + |a b| / R.
pub inline fn check_product<a_units, a_size, b_units, b_size, size>() {
  at_most<a_units * b_units, max_square_units>()
  at_most<max(a_size, b_size), max_size>()
  at_most<half_size + a_size * b_size / (1000 * min_headroom), size>()
}

pub inline fn Limb.plus<units, size, more_units, more_size>(
  self,
  other: Limb<more_units, more_size>,
) -> Limb<units + more_units, size + more_size> {
  Limb { row: @row + other.row }
}

pub inline fn Limb.minus<units, size, more_units, more_size>(
  self,
  other: Limb<more_units, more_size>,
) -> Limb<units + more_units, size + more_size> {
  Limb { row: @row - other.row }
}

pub inline fn Limb.minus_twice<units, size, more_units, more_size>(
  self,
  other: Limb<more_units, more_size>,
) -> Limb<units + 2 * more_units, size + 2 * more_size> {
  Limb { row: rows.fused(other.row, rows.repeated(-2.0), @row) }
}

pub inline fn Limb.negated_if(self, is_negated: Bool) -> Limb<units, size> {
  Limb { row: @row * if is_negated { -1.0 } else { 1.0 } }
}

// Returns the same limb, in a type that has at least as much room.
pub inline fn Limb.widened<units, size, new_units, new_size>(self) -> Limb<new_units, new_size> {
  at_most<units, new_units>()
  at_most<size, new_size>()
  Limb { row: @row }
}
