// A slow model of the curves modulo a small prime. It keeps both coordinates of a point, uses the
// chord and tangent rules, and shares no code with the program.

// Products of two numbers below this fit in an Int.
pub type SmallPrime = Int where 5 <= it < 1 << 31

// The point at infinity is none.
type Affine = (Int, Int)?

// The curve b y^2 = x^3 + a x^2 + x, where b is chosen so that (start_x, 1) is on it.
pub type Curve { p: SmallPrime, a: Int, b: Int, start_x: Int }

fn times(a: Int, b: Int, p: Int) -> Int { (a.floor_mod(p) * b.floor_mod(p)) % p }

fn cube(a: Int, p: Int) -> Int { times(times(a, a, p), a, p) }

pub fn quotient(top: Int, bottom: Int, p: Int) -> Int {
  var result = top.floor_mod(p), square = bottom, exponent = p - 2
  while exponent > 0 {
    if exponent % 2 == 1 { result = times(result, square, p) }
    (square, exponent) = (times(square, square, p), exponent / 2)
  }

  result
}

// Returns Suyama's curve, or none if it isn't an elliptic curve modulo this prime.
pub fn curve(sigma: Int, p: SmallPrime) -> Curve? {
  u = times(sigma, sigma, p) - 5
  v = times(4, sigma, p)
  if times(u, v, p) == 0 { return none }

  a = quotient(times(cube(v - u, p), 3 * u + v, p), 4 * times(cube(u, p), v, p), p) - 2
  x = quotient(cube(u, p), cube(v, p), p)
  b = times(x, times(x, x + a, p) + 1, p)
  if b == 0 or times(a, a, p) == 4 { return none }
  Curve { p, a, b, start_x: x }
}

fn Curve.add(self, first: Affine, second: Affine) -> Affine {
  (x1, y1) = first else return second
  (x2, y2) = second else return first
  if x1 == x2 and (y1 + y2) % @p == 0 { return none }

  slope = if x1 == x2 {
    quotient(times(3 * x1 + 2 * @a, x1, @p) + 1, 2 * times(@b, y1, @p), @p)
  } else {
    quotient(y2 - y1, x2 - x1, @p)
  }

  x = (times(@b, times(slope, slope, @p), @p) - @a - x1 - x2).floor_mod(@p)
  (x, (times(slope, x1 - x, @p) - y1).floor_mod(@p))
}

fn Curve.multiple(self, k: Int) -> Affine { @multiple_of((@start_x, 1), k) }

fn Curve.multiple_of(self, point: Affine, k: Int) -> Affine {
  var total: Affine = none, power = point, left = k
  while left > 0 {
    if left % 2 == 1 { total = @add(total, power) }
    (power, left) = (@add(power, power), left / 2)
  }

  total
}

// Returns the x of k times the starting point, or none if that's at infinity.
pub fn Curve.x_of_multiple(self, k: Int) -> Int? { @multiple(k)?.0 }

// Does the same for a k that's the product of these factors.
pub fn Curve.x_of_product(self, factors: [Int]) -> Int? {
  var point: Affine = (@start_x, 1)
  for factor in factors { point = @multiple_of(point, factor) }
  point?.0
}

// Returns the prime factors of the starting point's order, in rising order and with repeats.
pub fn Curve.order_primes(self) -> List<Int> {
  // By Hasse's theorem, the number of points is at least this. It's a multiple of 12 too.
  var order = (@p - 2 * @p.isqrt() - 2) / 12 * 12, point = @multiple(order)
  step = @multiple(12)
  while point is not none { (order, point) = (order + 12, @add(point, step)) }

  for prime in prime_factors(order) {
    if @multiple(order / prime) is none { order /= prime }
  }

  prime_factors(order)
}

fn prime_factors(n: Int) -> List<Int> {
  var primes = List<Int>(), left = n, divisor = 2
  while divisor * divisor <= left {
    if left % divisor == 0 {
      primes.push(divisor)
      left /= divisor
    } else {
      divisor += 1
    }
  }

  if left > 1 { primes.push(left) }
  primes
}

// Returns the least B1 that covers these primes, which is the largest prime power among them.
pub fn covering_bound(primes: [Int]) -> Int {
  primes.map(prime => prime.pow(primes.count(other => other == prime))).max() else 1
}

// Returns the first seed whose point is left with a prime order above 200,000 by B1 = 12, and that
// order. The prime has to be about 3,000,000.
pub fn curve_with_large_order(p: SmallPrime) -> (Int, Int) {
  var seed = 6
  loop {
    if curve(seed, p)?.order_primes().last() is some(order) and order > 200_000 {
      return (seed, order)
    }

    seed += 1
  }
}
