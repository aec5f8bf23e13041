// Arithmetic modulo an odd number M, on eight values at once: one in each lane of a vector.
//
// A value is written in signed limbs of about 48 bits, each of which is held in a float. It's in
// Montgomery form: x is kept as x R, where R is the radix to the number of limbs.
//
// Nothing is ever compared or conditionally subtracted. A product of a and b is at most
// M / 2 + |a b| / R in size, and its limbs are at most half of the radix. The types in
// operands.stet keep track of how far each value has grown since.
import big { Integer, Nat }
import big/limbs
import ./naturals { is_below, nat }
import ./operands {
  Limb, Reduced, at_most, check_product, min_headroom, reduced_size, small_product_size,
  sum_product_size, sum_size, vouch_for,
}
import ./rows { Divisor, Row, fused, lanes, repeated, rounder, zeros }

part products, proofs/whole_product

const max_limb_bits = 50

// With any width of limb, a float holds this many halves of the radix exactly.
const max_exact_units = 1 << (54 - max_limb_bits)

// One product has too few independent steps to keep a core busy, so several are done side by side.
const max_ways = 5

// A value for each way and lane. Its lowest limbs come first.
pub type Residues<ways> = List<[Reduced; ways]>

pub type Ring {
  pub readonly modulus: Nat,
  pub readonly limb_bits: Size,
  pub readonly radix: Divisor,
  bias: F64,
  modulus_limbs: List<F64>,
  limb_gaps: List<F64>,
  inverse: F64,  // This is -1 / M modulo the radix.
  scratch: List<LimbScratch>,
} where modulus_limbs.size > 0, scratch.size == modulus_limbs.size

pub fn Ring.new(modulus: Nat) -> Ring {
  require modulus.is_odd()
  claim result.limb_bits <= max_limb_bits and sums_are_exact(result.limb_count(), result.limb_bits)
  claim min_headroom * modulus.value() < big.power(2, result.limb_count() * result.limb_bits)

  var limb_bits = max_limb_bits
  while not sums_are_exact(limb_count(modulus, limb_bits), limb_bits) { limb_bits -= 1 }

  radix = 1 << limb_bits
  inverse = Int(limbs.montgomery_inverse(modulus.limbs[0]) % u64(radix))
  modulus_limbs = to_limbs(modulus.to_integer(), limb_count(modulus, limb_bits), limb_bits)
  Ring {
    modulus,
    limb_bits,
    radix: Divisor(radix),
    bias: rounder * F64(radix),
    limb_gaps: limb_gaps(modulus_limbs),
    inverse: F64(if inverse > radix / 2 { inverse - radix } else { inverse }),
    scratch: List.filled(modulus_limbs.size, LimbScratch {}),
    modulus_limbs,
  }
}

fn limb_count(modulus: Nat, limb_bits: Size) -> Size {
  require limb_bits > 0
  claim min_headroom * modulus.value() < big.power(2, result * limb_bits)

  bits = modulus.mul(nat(min_headroom)).bit_length()
  proof big.power_of_two_is_monotonic(bits, bits.ceil_div(limb_bits) * limb_bits)
  bits.ceil_div(limb_bits)
}

// Writes a number in signed limbs, with the lowest first.
fn to_limbs(n: Integer, count: Size, limb_bits: Size) -> List<F64> {
  radix = 1 << limb_bits
  var result = List<F64>(), carry = 0
  for at in 0..count {
    limb = carry + naturals.bits_at(n.magnitude.limbs, at * limb_bits, limb_bits)
    carry = Int(limb > radix / 2)
    result.push(F64((limb - carry * radix) * n.sign()))
  }

  result
}

pub fn Ring.limb_count(self) -> Size { @modulus_limbs.size }

// Returns the limbs of a number that's at most M in size, as it is and not in Montgomery form.
pub fn Ring.limbs_of(self, n: Integer) -> List<F64> { to_limbs(n, @limb_count(), @limb_bits) }

// Returns zeros, in limbs that have room for what's to be put there.
pub fn Ring.blank<ways, units, size>(self) -> List<[Limb<units, size>; ways]> {
  List.filled(@limb_count(), [operands.zero<units, size>(); ways])
}

pub fn Ring.zeros<ways>(self) -> Residues<ways> { @blank() }

pub fn Ring.ones<ways>(self) -> Residues<ways> {
  @form_of(Integer.from_int(1)).map(limb => [vouch_for<1, reduced_size>(repeated(limb)); ways])
}

// Returns the Residues that have `value_in(way, lane)` in each place.
pub fn Ring.residues<ways>(self, value_in: fn(Size, Size) -> Integer) -> Residues<ways> {
  var result = @zeros<ways>()
  for way in 0..ways {
    var way_rows = List.filled(@limb_count(), zeros)
    for lane in 0..lanes {
      for at, limb in @form_of(value_in(way, lane)) { way_rows[at].floats[lane] = limb }
    }

    for at, row in way_rows { result[at][way] = vouch_for(row) }
  }

  result
}

fn Ring.form_of(self, n: Integer) -> List<F64> {
  @limbs_of(naturals.least_remainder(n.shl(@limb_count() * @limb_bits), @modulus))
}

// Returns the value in each lane of one way, below the modulus.
pub fn Ring.values<ways, units, size>(
  self,
  x: [[Limb<units, size>; ways]],
  way: Size,
) -> List<Nat> {
  claim result.size == lanes

  // A product with a bare 1 divides by R, which takes the value out of Montgomery form.
  var ring = copy self, bare_one = @zeros<1>(), bare = @zeros<1>()
  bare_one[0] = [vouch_for(repeated(1.0))]
  ring.multiply(edit bare, x.map(limb => [limb[way]]), bare_one)

  List.filled_by(lanes, lane => {
    var total = Integer.from_int(0)
    for [bare_limb] in reverse bare {
      limb = bare_limb.row.floats[lane].to_int() else panic("a limb isn't a number")
      total = total.shl(@limb_bits).add_int(limb)
    }

    naturals.floor_remainder(total, @modulus)
  })
}

// Takes the limbs of a value from the lowest up, and returns them with their excess carried on. A
// limb may still be a little over half of the radix, by the carry that it's given.
pub inline fn Ring.carried<units, size>(
  self,
  limb: Limb<units, size>,
  edit carry: Row,
) -> Limb<1, size> {
  at_most<size, operands.max_size>()  // So the top limb has no excess.
  at_most<units, max_exact_units>()
  vouch_for(@carried_row(limb.row, edit carry))
}

inline fn Ring.carried_row(self, limb: Row, edit carry: Row) -> Row {
  (excess, rest) = @radix.divide(limb)
  rest + replace(edit carry, excess)
}

// Reduces a sum of a few values.
pub simd fn Ring.reduce<ways, units, size>(
  self,
  edit reduced: [[Reduced; ways]],
  x: [[Limb<units, size>; ways]],
) {
  require x.size == @modulus_limbs.size, reduced.size == x.size

  // Each limb and its multiple of M's have to add up exactly.
  at_most<units + size / 1000 + 1, max_exact_units>()

  // The top two limbs are enough to tell which multiple of M is nearest.
  m = @modulus_limbs[..]
  var m_top = 0.0, tops = [zeros; ways]
  for at in max(m.size - 2, 0)..m.size {
    m_top = m_top * @radix.reciprocal + m[at]
    for way in 0..ways {
      tops[way] = fused(tops[way], repeated(@radix.reciprocal), x[at][way].row)
    }
  }

  var multiples = [zeros; ways], carries = [zeros; ways]
  for way in 0..ways { multiples[way] = rows.rounded(tops[way] * (-1.0 / m_top)) }
  for at in 0..m.size {
    for way in 0..ways {
      limb = fused(multiples[way], repeated(m[at]), x[at][way].row)
      reduced[at][way] = vouch_for(@carried_row(limb, edit carries[way]))
    }
  }
}

// A running product in each way.
pub type Product<ways> { pub readonly value: Residues<ways>, spare: Residues<ways> }

pub fn Product.new<ways>(ring: Ring) -> Product<ways> {
  Product { value: ring.ones<ways>(), spare: ring.zeros<ways>() }
}

pub fn Product.multiply_by<ways, units, size>(
  edit self,
  edit ring: Ring,
  factor: [[Limb<units, size>; ways]],
) {
  ring.multiply(edit @spare, @value, factor)
  swap(edit @value, edit @spare)
}

// Returns the product of all of the ways, for each lane.
pub fn Product.totals(self, ring: Ring) -> List<Nat> {
  var totals = ring.values(@value, 0)
  for way in 1..ways {
    for lane, value in ring.values(@value, way) {
      totals[lane] = naturals.remainder(totals[lane].mul(value), ring.modulus)
    }
  }

  totals
}
