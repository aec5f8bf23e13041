import ./curves { Seed }
import ./helpers { mersenne }
import ./naturals { nat, small_remainder }
import ./stage_one
import ./textbook

const prime = 3_000_017

test "a shape has room for every giant, and little to spare" (below_count: u16) {
  count = Int(below_count) + 1
  shape = Shape(count)
  expect shape.degree <= max_degree and 4 * shape.groups <= max_polynomials
  room = shape.passes * 4 * shape.groups * shape.degree
  expect count <= room < count + shape.passes * (4 * shape.groups + 1)
}

// Returns whether a sweep catches the prime, once B1 = 12 has left the point with a prime order.
fn is_caught(seed: Seed, stride: Int, low: Size, high: Size) -> Bool {
  var (batch, point) = curves.from_seeds(nat(prime).mul(mersenne(31)), [seed; 8])
  stage_one.run(edit batch, edit point, 12)
  small_remainder(run(edit batch, point, stride, low, high)[0], prime) == 0
}

test "an order is caught at each giant of a pass, and not outside the range" {
  (seed, order) = textbook.curve_with_large_order(prime)
  for before in 0..24 {
    expect is_caught(seed, 210, order - 210 * before, order + 210 * (23 - before))
  }

  expect not is_caught(seed, 210, order - 210 * 24, order - 210)
  expect not is_caught(seed, 210, order + 210, order + 210 * 24)
}

// These 1,152 giants make two passes of 576.
test "no order is lost between passes" {
  (seed, order) = textbook.curve_with_large_order(prime)
  before = each(0, 575, 576, 1151)
  expect is_caught(seed, 30, order - 30 * before, order + 30 * (1151 - before))
}

test "the order that src/check_screening takes as given" {
  expect textbook.curve_with_large_order(prime) == (7, 250_027)
}
