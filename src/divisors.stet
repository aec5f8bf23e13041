// What the claims mean by a divisor. None of this is built into the program.

pub spec fn divides(divisor: Int, n: Int) -> Bool { divisor > 0 and n % divisor == 0 }

pub spec fn is_proper_divisor(divisor: Int, n: Int) -> Bool {
  1 < divisor < n and divides(divisor, n)
}

// The greatest common divisor, by Euclid's algorithm.
pub spec fn gcd(a: Int, b: Int) -> Int {
  require a >= 0, b >= 0
  decreases b
  claim result >= 0

  if b == 0 { a } else { gcd(b, a % b) }
}

pub proof fn divides_multiple(divisor: Int, times: Int) {
  require divisor > 0
  claim divides(divisor, divisor * times)
}

pub proof fn divides_combination(divisor: Int, a: Int, x: Int, b: Int, y: Int) {
  require divides(divisor, a), divides(divisor, b)
  claim divides(divisor, a * x + b * y)

  prove a * x + b * y == divisor * (a / divisor * x + b / divisor * y)

  divides_multiple(divisor, a / divisor * x + b / divisor * y)
}

pub proof fn gcd_divides(a: Int, b: Int) {
  require a > 0, b >= 0
  decreases b
  claim divides(gcd(a, b), a) and divides(gcd(a, b), b) and gcd(a, b) <= a

  if b > 0 {
    gcd_divides(b, a % b)
    divides_combination(gcd(a, b), b, a / b, a % b, 1)
  }
}
