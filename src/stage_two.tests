import ./curves { Seed }
import ./naturals { nat }
import ./stage_one
import ./textbook

const modulus = 3_000_017

// Returns the first seed whose point is left with a prime order above 200,000 by B1 = 12.
fn curve_with_large_order() -> (Seed, Int) {
  var seed = 6
  loop {
    if textbook.curve(seed, modulus)?.order_primes().last() is some(order) and order > 200_000 {
      return (seed, order)
    }

    seed += 1
  }
}

fn is_caught(seed: Seed, above: Size, up_to: Size) -> Bool {
  var (batch, point) = curves.from_seeds(nat(modulus), [seed; 8])
  stage_one.run(edit batch, edit point, 12)
  run(edit batch, point, above, up_to)[0].is_zero()
}

// The stride is 630 here. Moving the start of the range puts the prime in the last giants of one
// block, and then in the first giants of the next.
test "no prime is lost between blocks" {
  (seed, order) = curve_with_large_order()
  expect is_caught(seed, order - 630 * each(0, 126, 127, 128, 129, 256) - 1, order)
}

test "a prime outside the range isn't caught" {
  (seed, order) = curve_with_large_order()
  expect not is_caught(seed, order - 90_000, order - 630)
  expect not is_caught(seed, order + 630, order + 90_000)
}
