// Arithmetic on natural numbers of any size, beyond what the library has. All of it allocates.
import big { Nat }
import ./divisors

pub const one: Nat = Nat.from_u64(1)

// A number that passes these and isn't a power only costs the time that its root takes.
const power_test_count = 4

pub fn nat(n: Int) -> Nat {
  require n >= 0
  claim result.value() == n

  Nat.from_u64(u64(n))
}

pub fn is_one(n: Nat) -> Bool {
  claim result == (n.value() == 1)

  proof n.equals_by_value(one)
  n == one
}

pub fn is_below(a: Nat, b: Nat) -> Bool {
  claim result == (a.value() < b.value())

  a.compare(b) < 0
}

pub fn difference(larger: Nat, smaller: Nat) -> Nat {
  claim result.value() == larger.value() - smaller.value()

  larger.checked_sub(smaller) else panic("the difference is negative")
}

pub fn divide(n: Nat, divisor: Nat) -> big.NatDivision {
  claim result.quotient.value() == n.value() / divisor.value()
  claim result.remainder.value() == n.value() % divisor.value()

  n.div_rem(divisor) else panic("the divisor is zero")
}

pub fn remainder(n: Nat, divisor: Nat) -> Nat { divide(n, divisor).remainder }

// Returns the remainder that isn't negative, even if `n` is.
pub fn floor_remainder(n: big.Integer, divisor: Nat) -> Nat {
  division = n.div_rem_floor(divisor.to_integer()) else panic("the divisor is zero")
  division.remainder.magnitude
}

// Returns the remainder that's nearest to zero.
pub fn least_remainder(n: big.Integer, divisor: Nat) -> big.Integer {
  left = floor_remainder(n, divisor)
  if is_below(divisor, left.shl(1)) {
    left.to_integer().sub(divisor.to_integer())
  } else {
    left.to_integer()
  }
}

// Returns the number that `count` bits of a Nat's limbs make, from bit `start` up.
pub fn bits_at(limbs: [u64], start: Size, count: Size) -> Int {
  require count < 63

  // The limbs past the last are zeros.
  low = limbs.get(start / 64) else 0
  high = limbs.get(start / 64 + 1) else 0
  shift = start % 64
  bits = if shift == 0 { low } else { (low >> shift) | (high <<% (64 - shift)) }
  Int(bits & u64((1 << count) - 1))
}

pub fn small_remainder(n: Nat, divisor: Int) -> Int {
  require divisor > 0

  var left: u64 = 0
  for limb in reverse n.limbs { left = left.div_wide(limb, u64(divisor)).1 }
  Int(left)
}

pub fn power_mod(base: Nat, exponent: Nat, modulus: Nat) -> Nat {
  claim result.value() == base.value().power(exponent.value()) % modulus.value()

  proof powers_agree(base.value(), exponent.value())
  big.pow_mod(base, exponent, modulus) else panic("the modulus is zero")
}

// Returns `(times, rest)` such that `n` is `rest` times `divisor` to the power `times`, with as
// many `times` as there can be.
pub fn divide_out(n: Nat, divisor: Nat) -> (Size, Nat) {
  require not n.is_zero(), is_below(one, divisor)
  claim divisor.value().power(result.0) * result.1.value() == n.value()
  claim result.1.value() % divisor.value() != 0
  claim divisors.divides(result.1.value(), n.value())

  first = divide(n, divisor)
  if not first.remainder.is_zero() { return (0, copy n) }

  // Dividing by the square halves the count of divisions, which could be 400,000.
  (pairs, rest) = divide_out(first.quotient, divisor.mul(divisor))
  last = divide(rest, divisor)
  proof {
    power_of_product(divisor.value(), divisor.value(), pairs)
    power_of_sum(divisor.value(), pairs, pairs)
    if last.remainder.is_zero() { square_divides(divisor.value(), last.quotient.value()) }
  }

  if last.remainder.is_zero() { (2 * pairs + 2, last.quotient) } else { (2 * pairs + 1, rest) }
}

proof fn square_divides(divisor: Int, n: Int) {
  require divisor > 0, n >= 0
  claim if n % divisor == 0 { divisor * n % (divisor * divisor) == 0 }
}

// The library's gcd is several times as fast, but isn't proved.
pub fn proved_gcd(a: Nat, b: Nat) -> Nat {
  claim result.value() == divisors.gcd(a.value(), b.value())

  var x = copy a, y = copy b
  while not y.is_zero() {
    left = remainder(x, y)
    (x, y) = (y, left)
  }

  x
}

// Returns the largest divisor of `n` whose primes all divide `multiple`.
pub fn part_made_of(n: Nat, multiple: Nat) -> Nat {
  var part = n.gcd(multiple)
  loop {
    larger = n.gcd(part.mul(part))
    if larger == part { return part }
    part = larger
  }
}

// Returns the number whose `degree`th power is `n`, if there is one.
pub fn exact_root(n: Nat, degree: Size) -> Nat? {
  require degree > 0
  claim if result is some(root) { root.value().power(degree) == n.value() }

  if not may_be_power(n, degree) { return none }

  root = floor_root(n, degree)
  proof powers_agree(root.value(), degree)
  if root.pow(degree) == n { root } else { none }
}

// A long number has thousands of degrees to try, and this rules out nearly all of them cheaply.
// Modulo a prime k degree + 1, a power is 0 or has a kth power of 1, like one number in `degree`.
fn may_be_power(n: Nat, degree: Size) -> Bool {
  var k = 0
  for _ in 0..power_test_count {
    k += 2
    while not is_odd_prime(k * degree + 1) { k += 2 }

    prime = k * degree + 1
    left = small_remainder(n, prime)
    if left != 0 and power_mod(nat(left), nat(k), nat(prime)) != one { return false }
  }

  true
}

fn is_odd_prime(odd: Int) -> Bool {
  for divisor in 3..=odd.isqrt() by 2 {
    if odd % divisor == 0 { return false }
  }

  true
}

// Newton's method, from above. It starts from the root of the top of `n`, which is near enough that
// it takes only a few steps.
fn floor_root(n: Nat, degree: Size) -> Nat {
  require degree > 0

  bits = n.bit_length().ceil_div(degree)
  if bits <= 1 { return nat(bits) }

  low_bits = max((bits - degree.bit_width()) / 2, 1)
  var root = floor_root(n.shr(low_bits * degree), degree).add(one).shl(low_bits)
  loop {
    total = root.mul(nat(degree - 1)).add(divide(n, root.pow(degree - 1)).quotient)
    next = divide(total, nat(degree)).quotient
    if not is_below(next, root) { return root }
    root = next
  }
}

// The library's claims use a definition of powers of their own.
pub proof fn powers_agree(base: Int, exponent: Int) {
  claim big.power(base, exponent) == base.power(exponent)

  if exponent > 0 { powers_agree(base, exponent - 1) }
}

pub proof fn power_of_one(exponent: Int) {
  claim Int(1).power(exponent) == 1

  if exponent > 0 { power_of_one(exponent - 1) }
}
