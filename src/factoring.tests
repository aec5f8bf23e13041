import ./helpers { is_prime, mersenne, number }

// Writes the pieces as in "2^3 5 c77", with a letter before each that isn't proven.
fn summary(found: [Piece]) -> Text {
  found
    .map(piece => {
      letter = match piece.label {
        :proven => ""
        :probable => "p"
        :composite => "c"
      }

      if piece.exponent == 1 {
        "{letter}{piece.base}"
      } else {
        "{letter}{piece.base}^{piece.exponent}"
      }
    })
    .join(" ")
}

test "a number below 2^32 is split into its primes, in order" (n: u32) {
  var total = 1, previous = 1
  for piece in factor(nat(Int(n) + 1)) {
    base = Int(piece.base.to_u64() else panic("a piece is larger than the number"))
    expect is_prime(base) and piece.label == :proven and piece.exponent > 0 and base > previous
    total *= base.pow(piece.exponent)
    previous = base
  }

  expect total == Int(n) + 1
}

test "trial division leaves a labeled remainder" {
  expect summary(factor(nat(360))) == "2^3 3^2 5"
  expect summary(factor(nat(65_521 * 65_521 * 65_537))) == "65521^2 65537"
  expect summary(factor(mersenne(521).shl(100))) == "2^100 p{mersenne(521)}"
  expect summary(factor(number("147573952589676412927"))) == "c147573952589676412927"
}

test "a power of the first prime past trial division" {
  exponent = each(2..40)
  expect summary(factor(nat(65_537).pow(exponent))) == "65537^{exponent}"
}

test "a power of a long number" {
  expect summary(factor(mersenne(521).pow(6).mul(nat(9)))) == "3^2 p{mersenne(521)}^6"
}
