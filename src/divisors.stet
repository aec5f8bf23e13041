// What the claims mean by a divisor. None of this is built into the program.

pub spec fn divides(divisor: Int, n: Int) -> Bool { divisor > 0 and n % divisor == 0 }

pub spec fn is_proper_divisor(divisor: Int, n: Int) -> Bool {
  1 < divisor < n and divides(divisor, n)
}

// The greatest common divisor, by Euclid's algorithm.
pub spec fn gcd(a: Int, b: Int) -> Int {
  require a >= 0, b >= 0
  decreases b
  claim result >= 0

  if b == 0 { a } else { gcd(b, a % b) }
}

pub proof fn divides_multiple(divisor: Int, times: Int) {
  require divisor > 0
  claim divides(divisor, divisor * times)
}

pub proof fn divides_combination(divisor: Int, a: Int, x: Int, b: Int, y: Int) {
  require divides(divisor, a), divides(divisor, b)
  claim divides(divisor, a * x + b * y)
}

pub proof fn gcd_divides(a: Int, b: Int) {
  require a > 0, b >= 0
  decreases b
  claim divides(gcd(a, b), a) and divides(gcd(a, b), b) and gcd(a, b) <= a

  if b > 0 { gcd_divides(b, a % b) }
}

pub proof fn gcd_is_greatest(divisor: Int, a: Int, b: Int) {
  require a >= 0, b >= 0, divides(divisor, a), divides(divisor, b)
  decreases b
  claim divides(divisor, gcd(a, b))

  if b > 0 { gcd_is_greatest(divisor, b, a % b) }
}

pub proof fn divides_gcd_times(divisor: Int, a: Int, b: Int, times: Int) {
  require a >= 0, b >= 0, divides(divisor, a * times), divides(divisor, b * times)
  decreases b
  claim divides(divisor, gcd(a, b) * times)

  if b > 0 { divides_gcd_times(divisor, b, a % b, times) }
}

pub proof fn remainder_is(left: Int, n: Int, divisor: Int) {
  require n >= 0, 0 <= left < divisor
  claim divides(divisor, n - left) == (n % divisor == left)
}

pub proof fn product_is_coprime(a: Int, b: Int, n: Int) {
  require a > 0, b > 0, n >= 0, gcd(a, n) == 1, gcd(b, n) == 1
  claim gcd(a * b, n) == 1

  common = gcd(a * b, n)
  gcd_divides(a * b, n)
  divides_gcd_times(common, a, n, b)
  gcd_is_greatest(common, b, n)
}

pub proof fn power_is_coprime(base: Int, exponent: Int, n: Int) {
  require base > 0, n >= 0, gcd(base, n) == 1
  decreases max(exponent, 0)
  claim base.power(exponent) > 0 and gcd(base.power(exponent), n) == 1

  if exponent > 0 {
    power_is_coprime(base, exponent - 1, n)
    product_is_coprime(base, base.power(exponent - 1), n)
  }
}
