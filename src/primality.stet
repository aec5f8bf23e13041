// Tests whether a number is prime, and says how sure the answer is.
import big { Nat }
import ./naturals { difference, is_below, nat, one, remainder, small_remainder }
import ./primes { is_prime, is_strong_probable_prime, passes_from, thirteen_bases_decide }

pub table Label | words: Str {
  proven        | "proven prime"
  probable      | "probably prime"
  composite     | "composite"
}

// What a label promises about a number.
pub spec fn is_supported(label: Label, n: Nat) -> Bool {
  opaque

  claim not result or n.value() >= 2

  n.value() >= 2 and match label {
    :proven => is_prime(n.value()) or not thirteen_bases_decide()
    :probable => is_strong_probable_prime(n.value(), 2) and lucas_verdict(n) == some(true)
    :composite => not is_prime(n.value()) or lucas_verdict(n) == some(false)
  }
}

// To a proof this is none if the test never returns. That every prime passes is only tested.
fn lucas_verdict(n: Nat) -> Bool? { passes_lucas_test(n) }

// No composite below this limit is a strong probable prime to all of these bases. See Sorenson and
// Webster, "Strong pseudoprimes to twelve prime bases" (2017).
const deciding_bases = [2, 3, 5, 7, 11, 13, 17, 19, 23, 29, 31, 37, 41]
const deciding_limit: Nat = Nat.from_limbs([0x51ad_c5b2_2410_a5fd, 0x2_be69])

// Labels a number that's at least 2. Above the limit this is the Baillie-PSW test, which no
// composite is known to pass.
pub fn label_of(n: Nat) -> Label {
  require is_below(one, n)
  claim is_supported(result, n)

  // Below the limit, a prime is always proven, and "composite" doesn't rest on the Lucas test.
  claim if n.value() < primes.thirteen_base_limit() and is_prime(n.value()) { result == :proven }

  proof {
    bases_are_the_first_primes(n.value())
    prove every base in deciding_bases { (n == nat(base)) == (n.value() == base) } by {
      n.equals_by_value(nat(base))
    }
  }

  if deciding_bases.any(base => n == nat(base)) { return :proven }
  if not n.is_odd() { return :composite }
  if is_below(n, deciding_limit) {
    return if deciding_bases.all(base => passes_strong_test(n, base)) {
      :proven
    } else {
      :composite
    }
  }

  if passes_strong_test(n, 2) and passes_lucas_test(n) { :probable } else { :composite }
}

proof fn bases_are_the_first_primes(n: Int) {
  claim if n <= 41 {
    is_prime(n) == any base in deciding_bases { base == n }
  }
}

// The Miller-Rabin test, which every odd prime passes unless it divides the base.
fn passes_strong_test(n: Nat, base: Int) -> Bool {
  require is_below(one, n), base > 0
  claim result == is_strong_probable_prime(n.value(), base)
  claim if is_prime(n.value()) and base < n.value() { result }

  proof if is_prime(n.value()) and base < n.value() {
    primes.primes_pass_strong_test(n.value(), base)
  }

  minus_one = difference(n, one)
  (twos, odd) = naturals.divide_out(minus_one, nat(2))
  var x = naturals.power_mod(nat(base), odd, n)
  proof x.equals_by_value(one)
  proof later_squares_pass(n.value(), base, odd.value(), 0, twos)
  if x == one { return true }
  for done in 0..twos {
    spec exponent = Int(2).power(done) * odd.value()

    invariant x.value() == base.power(exponent) % n.value()
    invariant not passes_from(n.value(), base, exponent)

    proof {
      x.equals_by_value(minus_one)
      later_squares_pass(n.value(), base, odd.value(), done + 1, twos)
      squaring_doubles_exponent(base, exponent, n.value())
      prove Int(2).power(done + 1) * odd.value() == 2 * exponent and exponent > 0
    }

    if x == minus_one { return true }
    x = remainder(x.mul(x), n)
  }

  false
}

proof fn later_squares_pass(n: Int, base: Int, odd: Int, done: Int, twos: Int) {
  require odd > 0, 0 <= done <= twos
  decreases twos
  claim if passes_from(n, base, Int(2).power(done) * odd) {
    passes_from(n, base, Int(2).power(twos) * odd)
  }

  if done < twos { later_squares_pass(n, base, odd, done, twos - 1) }
}

proof fn squaring_doubles_exponent(base: Int, exponent: Int, n: Int) {
  require base >= 0, exponent >= 0, n > 0
  claim (base.power(exponent) % n) * (base.power(exponent) % n) % n == base.power(2 * exponent) % n

  power_of_sum(base, exponent, exponent)
}

// The extra strong Lucas test, which every odd prime passes. It uses the sequence with V(0) = 2,
// V(1) = p and V(k + 1) = p V(k) - V(k - 1), for the first p from 3 where p^2 - 4 has the
// symbol -1.
fn passes_lucas_test(n: Nat) -> Bool {
  if n.sqrt().pow(2) == n { return false }  // A square has no such p.

  var p = 3
  while jacobi_symbol(p * p - 4, n) == 1 { p += 1 }

  // A symbol of 0 means that n shares a factor with (p - 2)(p + 2), and with no earlier such
  // product.
  if jacobi_symbol(p * p - 4, n) == 0 { return n == nat(p + 2) }

  (twos, odd) = naturals.divide_out(n.add(one), nat(2))
  var v = nat(2), next = remainder(nat(p), n)
  for bit in reverse 0..odd.bit_length() {
    between = product_minus(v, next, p, n)
    if odd.has_bit(bit) {
      (v, next) = (between, product_minus(next, next, 2, n))
    } else {
      (v, next) = (product_minus(v, v, 2, n), between)
    }
  }

  u_is_zero = remainder(next.shl(1), n) == remainder(v.mul(nat(p)), n)
  if u_is_zero and (v == nat(2) or v.add(nat(2)) == n) { return true }
  for _ in 1..twos {
    if v.is_zero() { return true }
    v = product_minus(v, v, 2, n)
  }

  false
}

// Returns a b - c modulo n.
fn product_minus(a: Nat, b: Nat, c: Int, n: Nat) -> Nat {
  remainder(a.mul(b).add(difference(n, one).mul(nat(c))), n)
}

// Returns the Jacobi symbol of a positive `a` over an odd `n`.
fn jacobi_symbol(a: Int, n: Nat) -> Int {
  // The symbol depends only on n modulo 4 a.
  var bottom = small_remainder(n, 4 * a), top = a % bottom, sign = 1
  while top != 0 {
    if top % 2 == 0 {
      top /= 2
      if bottom % 8 is 3 | 5 { sign = -sign }
    } else {
      if top % 4 == 3 and bottom % 4 == 3 { sign = -sign }
      (top, bottom) = (bottom % top, top)
    }
  }

  if bottom == 1 { sign } else { 0 }
}
