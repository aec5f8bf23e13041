// Tests whether a number is prime, and says how sure the answer is.
import big { Nat }
import ./naturals { difference, is_below, nat, one, remainder, small_remainder }

pub table Label | words: Str {
  proven        | "proven prime"
  probable      | "probably prime"
  composite     | "composite"
}

// No composite below this limit is a strong probable prime to all of these bases. See Sorenson and
// Webster, "Strong pseudoprimes to twelve prime bases" (2017).
const deciding_bases = [2, 3, 5, 7, 11, 13, 17, 19, 23, 29, 31, 37, 41]
const deciding_limit: Nat = Nat.from_limbs([0x51ad_c5b2_2410_a5fd, 0x2_be69])

// Labels a number that's at least 2. Above the limit this is the Baillie-PSW test, which no
// composite is known to pass.
pub fn label_of(n: Nat) -> Label {
  require is_below(one, n)

  if deciding_bases.any(base => n == nat(base)) { return :proven }
  if not n.is_odd() { return :composite }
  if is_below(n, deciding_limit) {
    return if deciding_bases.all(base => passes_strong_test(n, base)) {
      :proven
    } else {
      :composite
    }
  }

  if passes_strong_test(n, 2) and passes_lucas_test(n) { :probable } else { :composite }
}

// The Miller-Rabin test, which every odd prime passes unless it divides the base.
fn passes_strong_test(n: Nat, base: Int) -> Bool {
  minus_one = difference(n, one)
  (odd, twos) = naturals.split_off_twos(minus_one)
  var x = naturals.power_mod(nat(base), odd, n)
  if x == one { return true }
  for _ in 0..twos {
    if x == minus_one { return true }
    x = remainder(x.mul(x), n)
  }

  false
}

// The extra strong Lucas test, which every odd prime passes. It uses the sequence with V(0) = 2,
// V(1) = p and V(k + 1) = p V(k) - V(k - 1), for the first p from 3 where p^2 - 4 has the
// symbol -1.
fn passes_lucas_test(n: Nat) -> Bool {
  if n.sqrt().pow(2) == n { return false }  // A square has no such p.

  var p = 3
  while jacobi_symbol(p * p - 4, n) == 1 { p += 1 }

  // A symbol of 0 means that n shares a factor with (p - 2)(p + 2), and with no earlier such
  // product.
  if jacobi_symbol(p * p - 4, n) == 0 { return n == nat(p + 2) }

  (odd, twos) = naturals.split_off_twos(n.add(one))
  var v = nat(2), next = remainder(nat(p), n)
  for bit in reverse 0..odd.bit_length() {
    between = product_minus(v, next, p, n)
    if odd.has_bit(bit) {
      (v, next) = (between, product_minus(next, next, 2, n))
    } else {
      (v, next) = (product_minus(v, v, 2, n), between)
    }
  }

  u_is_zero = remainder(next.shl(1), n) == remainder(v.mul(nat(p)), n)
  if u_is_zero and (v == nat(2) or v.add(nat(2)) == n) { return true }
  for _ in 1..twos {
    if v.is_zero() { return true }
    v = product_minus(v, v, 2, n)
  }

  false
}

// Returns a b - c modulo n.
fn product_minus(a: Nat, b: Nat, c: Int, n: Nat) -> Nat {
  remainder(a.mul(b).add(difference(n, one).mul(nat(c))), n)
}

// Returns the Jacobi symbol of a positive `a` over an odd `n`.
fn jacobi_symbol(a: Int, n: Nat) -> Int {
  // The symbol depends only on n modulo 4 a.
  var bottom = small_remainder(n, 4 * a), top = a % bottom, sign = 1
  while top != 0 {
    if top % 2 == 0 {
      top /= 2
      if bottom % 8 is 3 | 5 { sign = -sign }
    } else {
      if top % 4 == 3 and bottom % 4 == 3 { sign = -sign }
      (top, bottom) = (bottom % top, top)
    }
  }

  if bottom == 1 { sign } else { 0 }
}
