import ./curves { Seed }
import ./naturals { nat }
import ./stage_one
import ./textbook

const modulus = 3_000_017

fn is_caught(seed: Seed, above: Size, up_to: Size) -> Bool {
  var (batch, point) = curves.from_seeds(nat(modulus), [seed; 8])
  stage_one.run(edit batch, edit point, 12)
  run(edit batch, point, above, up_to)[0].is_zero()
}

// The stride is 630 here. Moving the start of the range puts the prime in the last giants of one
// block, and then in the first giants of the next.
test "no prime is lost between blocks" {
  (seed, order) = textbook.curve_with_large_order(modulus)
  expect is_caught(seed, order - 630 * each(0, 126, 127, 128, 129, 256) - 1, order)
}

test "a prime outside the range isn't caught" {
  (seed, order) = textbook.curve_with_large_order(modulus)
  expect not is_caught(seed, order - 90_000, order - 630)
  expect not is_caught(seed, order + 630, order + 90_000)
}
