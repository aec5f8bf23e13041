// The proof of Pocklington's theorem.
part of pocklington

// This base meets the theorem's conditions for this prime of n - 1.
spec fn is_witness(base: Int, n: Int, prime: Int) -> Bool {
  if base < 0 or n < 2 or prime < 2 { return false }
  root = base.power((n - 1) / prime) % n
  root > 0 and base.power(n - 1) % n == 1 and gcd(n, root - 1) == 1
}

spec fn has_witness(n: Int, prime: Int) -> Bool {
  any base: Int { is_witness(base, n, prime) }
}

// `power` is the first base to the power (n - 1) / `divisor`, modulo n.
spec fn is_first_power(power: Int, n: Int, divisor: Int) -> Bool {
  n >= 2 and divides(divisor, n - 1) and power == Int(first_base).power((n - 1) / divisor) % n
}

proof fn raising_leaves_rest(power: Int, n: Int, exponent: Int, rest: Int) {
  require exponent >= 0, rest >= 0, is_first_power(power, n, exponent * rest)
  claim is_first_power(power.power(exponent) % n, n, rest)

  cofactor = (n - 1) / (exponent * rest)
  power_of_power(first_base, cofactor, exponent)
  power_of_remainder(Int(first_base).power(cofactor), exponent, n)
}

proof fn theorem(n: Int, part: [Piece]) {
  require n >= 2, divides(product(part), n - 1), product(part) * product(part) >= n
  require every piece in part {
    is_prime(piece.base.value()) and has_witness(n, piece.base.value())
  }

  claim is_prime(n)

  if not is_prime(n) {
    least = primes.least_divisor(n, 2)
    primes.composite_has_small_prime(n, least)

    // The witnesses keep each of F's primes out of `rest`, so all of F is in `shared`.
    shared = gcd(least - 1, n - 1)
    divisors.gcd_divides(least - 1, n - 1)
    rest = (n - 1) / shared
    prove every piece in part { gcd(piece.base.value(), rest) == 1 } by {
      prime = piece.base.value()
      prove every base: Int {
        if is_witness(base, n, prime) { not divides(prime, rest) }
      } by {
        witness_keeps_prime_out(base, n, prime, least, rest)
      }

      primes.coprime_unless_multiple(prime, rest)
    }

    pieces_are_coprime(part, rest)
    divisors.divides_gcd_times(product(part), product(part), rest, shared)
    prove product(part) <= shared < least

    // But the least prime is at most the square root of n, and F is at least that.
    prove product(part) * product(part) < least * least
  }
}

proof fn pieces_are_coprime(part: [Piece], n: Int) {
  require n >= 0, every piece in part { piece.base.value() > 0 and gcd(piece.base.value(), n) == 1 }
  claim product(part) > 0 and gcd(product(part), n) == 1

  if part.last() is some(last) {
    before = part[..part.size - 1]
    pieces_are_coprime(before, n)
    divisors.power_is_coprime(last.base.value(), last.exponent, n)
    divisors.product_is_coprime(product(before), last.base.value().power(last.exponent), n)
  }
}

proof fn witness_keeps_prime_out(base: Int, n: Int, prime: Int, least: Int, rest: Int) {
  require is_witness(base, n, prime), is_prime(least), divides(least, n)
  require rest >= 0, n - 1 == rest * gcd(least - 1, n - 1)
  claim not divides(prime, rest)

  // Modulo `least`, the base's order divides n - 1, and by Fermat it divides least - 1 too.
  power_grows_with_base(0, base, n - 1)
  if divides(least, base) {
    divides_combination(least, base, base.power(n - 2), base.power(n - 1) - 1, -1)
  }

  primes.fermat(base, least)
  order_divides_gcd(base, least, least - 1, n - 1)
  if divides(prime, rest) {
    shared = gcd(least - 1, n - 1)
    big.division_is_unique(n - 1, prime, shared * (rest / prime), 0)
    order_divides_multiple(base, least, shared, rest / prime)

    root = base.power((n - 1) / prime)
    divisors.gcd_is_greatest(least, n, root % n - 1)
  }
}

proof fn order_divides_multiple(base: Int, modulus: Int, exponent: Int, times: Int) {
  require exponent >= 0, times >= 0, divides(modulus, base.power(exponent) - 1)
  decreases times
  claim divides(modulus, base.power(exponent * times) - 1)

  if times > 0 {
    before = exponent * (times - 1)
    order_divides_multiple(base, modulus, exponent, times - 1)
    power_of_sum(base, before, exponent)
  }
}

proof fn order_divides_gcd(base: Int, modulus: Int, a: Int, b: Int) {
  require a >= 0, b >= 0, divides(modulus, base.power(a) - 1), divides(modulus, base.power(b) - 1)
  decreases b
  claim divides(modulus, base.power(gcd(a, b)) - 1)

  if b > 0 {
    whole = b * (a / b)
    order_divides_multiple(base, modulus, b, a / b)
    power_of_sum(base, whole, a % b)
    order_divides_gcd(base, modulus, b, a % b)
  }
}

// Modulo a prime, a root that isn't 0 or 1 comes from a witness.
proof fn any_base_suits_a_prime(base: Int, n: Int, prime: Int, root: Int) {
  require base >= 0, n >= 2, prime >= 2, divides(prime, n - 1)
  require root == base.power((n - 1) / prime) % n, root > 1
  claim root.power(prime) % n == base.power(n - 1) % n
  claim if is_prime(n) { is_witness(base, n, prime) }

  exponent = (n - 1) / prime
  power_of_power(base, exponent, prime)
  power_of_remainder(base.power(exponent), prime, n)
  if is_prime(n) {
    primes.fermat(base, n)
    divisors.remainder_is(1, base.power(n - 1), n)
    primes.coprime_unless_multiple(n, root - 1)
  }
}
