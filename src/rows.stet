// A row is a vector of eight floats, one in each lane. Here they all hold whole numbers, which are
// exact up to 2^53.

pub const lanes = 8

pub data Row { floats: [F64; lanes] }

pub Row is vector

pub const zeros = Row { floats: [0.0; lanes] }

// Floats within 2^51 of this are 1 apart, so adding it to a number rounds that to a whole one.
pub const rounder = F64(3 << 51)

pub inline fn repeated(x: F64) -> Row { Row { floats: [x; lanes] } }

// Returns a b + c, which is only rounded once.
pub inline fn fused(a: Row, b: Row, c: Row) -> Row {
  var floats = [0.0; lanes]
  for lane in 0..lanes {
    floats[lane] = a.floats[lane].mul_add(b.floats[lane], c.floats[lane])
  }

  Row { floats }
}

pub inline fn rounded(x: Row) -> Row { (x + repeated(rounder)) - repeated(rounder) }

// A row of numbers up to 2^24 in size, in half of the memory.
pub type Packed = [F32; lanes]

pub inline fn packed(x: Row) -> Packed {
  var floats = [F32(0); lanes]
  for lane in 0..lanes { floats[lane] = F32(x.floats[lane]) }
  floats
}

pub inline fn unpacked(x: Packed) -> Row {
  var floats = [0.0; lanes]
  for lane in 0..lanes { floats[lane] = F64(x[lane]) }
  Row { floats }
}

// Divides by whole numbers that are held in floats.
pub data Divisor { value: F64, reciprocal: F64 }

pub fn Divisor.new(n: Int) -> Divisor { Divisor { value: F64(n), reciprocal: 1.0 / F64(n) } }

// Returns the nearest quotient, which has to be below 2^51, and the signed remainder.
pub inline fn Divisor.divide(self, x: Row) -> (Row, Row) {
  quotient = fused(x, repeated(@reciprocal), repeated(rounder)) - repeated(rounder)
  (quotient, fused(quotient, repeated(-@value), x))
}
