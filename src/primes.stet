// What the claims mean by a prime, and the theorems about primes that the labels rest on. None of
// this is built into the program.
import ./divisors { divides, divides_combination, gcd }

pub spec fn is_prime(n: Int) -> Bool {
  opaque

  claim not result or n >= 2

  n >= 2 and every divisor in 2..n { n % divisor != 0 }
}

pub proof fn coprime_unless_multiple(prime: Int, n: Int) {
  require is_prime(prime), n >= 0
  claim divides(prime, n) or gcd(prime, n) == 1

  divisors.gcd_divides(prime, n)
}

// Euclid's lemma.
pub proof fn divides_a_factor(prime: Int, a: Int, b: Int) {
  require is_prime(prime), a >= 0, divides(prime, a * b)
  claim divides(prime, a) or divides(prime, b)

  coprime_unless_multiple(prime, a)
  divisors.divides_gcd_times(prime, prime, a, b)
}

// The least divisor of `n` from `low` up.
pub spec fn least_divisor(n: Int, low: Int) -> Int {
  require 2 <= low <= n
  decreases n - low
  claim low <= result <= n and n % result == 0
  claim every divisor in low..result { n % divisor != 0 }

  if n % low == 0 { low } else { least_divisor(n, low + 1) }
}

pub proof fn composite_has_small_prime(n: Int, least: Int) {
  require n >= 2, not is_prime(n), least == least_divisor(n, 2)
  claim is_prime(least) and least * least <= n

  other = n / least
  prove other >= 2 and n % other == 0
}

spec fn choose(n: Int, k: Int) -> Int {
  decreases max(n, 0)
  claim result >= 0
  claim if k > n >= 0 { result == 0 }
  claim if k == n >= 0 { result == 1 }

  if k == 0 { 1 } else if n <= 0 or k < 0 { 0 } else { choose(n - 1, k - 1) + choose(n - 1, k) }
}

proof fn choose_absorbs(n: Int, k: Int) {
  require n > 0, k > 0
  decreases n
  claim k * choose(n, k) == n * choose(n - 1, k - 1)

  if n > 1 {
    choose_absorbs(n - 1, k)
    if k > 1 { choose_absorbs(n - 1, k - 1) }
  }
}

// The first few terms of (1 + a)^n.
spec fn expansion(a: Int, n: Int, terms: Int) -> Int {
  if terms <= 0 {
    0
  } else {
    expansion(a, n, terms - 1) + choose(n, terms - 1) * a.power(terms - 1)
  }
}

proof fn expansion_step(a: Int, n: Int, terms: Int) {
  require n > 0, terms > 0
  decreases terms
  claim expansion(a, n, terms) == expansion(a, n - 1, terms) + a * expansion(a, n - 1, terms - 1)

  if terms > 1 { expansion_step(a, n, terms - 1) }
}

proof fn binomial_theorem(a: Int, n: Int) {
  require n >= 0
  claim (a + 1).power(n) == expansion(a, n, n + 1)

  if n > 0 {
    binomial_theorem(a, n - 1)
    expansion_step(a, n, n + 1)
  }
}

proof fn middle_terms_vanish(a: Int, prime: Int, terms: Int) {
  require is_prime(prime), 1 <= terms <= prime
  decreases terms
  claim divides(prime, expansion(a, prime, terms) - 1)

  if terms > 1 {
    k = terms - 1
    middle_terms_vanish(a, prime, k)
    choose_absorbs(prime, k)
    divides_a_factor(prime, k, choose(prime, k))
  }
}

proof fn power_returns_to_base(a: Int, prime: Int) {
  require is_prime(prime), a >= 0
  decreases a
  claim divides(prime, a.power(prime) - a)

  if a > 0 {
    below = a - 1
    power_returns_to_base(below, prime)
    binomial_theorem(below, prime)
    middle_terms_vanish(below, prime, prime)
  }
}

// Fermat's little theorem.
pub proof fn fermat(a: Int, prime: Int) {
  require is_prime(prime), a >= 0, not divides(prime, a)
  claim divides(prime, a.power(prime - 1) - 1)

  power_returns_to_base(a, prime)
  divides_a_factor(prime, a, a.power(prime - 1) - 1)
}

// The strong test of Miller and Rabin. With n - 1 = 2^s d for an odd d, either base^d is 1 modulo
// n, or base^(2^r d) is -1 for some r below s.
pub spec fn is_strong_probable_prime(n: Int, base: Int) -> Bool { passes_from(n, base, n - 1) }

pub spec fn passes_from(n: Int, base: Int, exponent: Int) -> Bool {
  decreases max(exponent, 0)

  if n <= 1 or exponent <= 0 { return false }
  if exponent % 2 == 1 { return base.power(exponent) % n == 1 }
  base.power(exponent / 2) % n == n - 1 or passes_from(n, base, exponent / 2)
}

pub proof fn primes_pass_strong_test(prime: Int, base: Int) {
  require is_prime(prime), 0 < base, not divides(prime, base)
  claim is_strong_probable_prime(prime, base)

  fermat(base, prime)
  root_of_one_passes(prime, base, prime - 1)
}

// Modulo a prime, the only square roots of 1 are 1 and -1.
proof fn root_of_one_passes(prime: Int, base: Int, exponent: Int) {
  require is_prime(prime), base > 0, exponent > 0, divides(prime, base.power(exponent) - 1)
  decreases exponent
  claim passes_from(prime, base, exponent)

  if exponent % 2 == 0 {
    half = exponent / 2
    root = base.power(half)
    power_of_sum(base, half, half)

    // The prime divides a difference of squares.
    prove (root + 1) * (root - 1) == base.power(exponent) - 1
    divides_a_factor(prime, root + 1, root - 1)
    if divides(prime, root - 1) { root_of_one_passes(prime, base, half) }
  }
}

// This is taken from Sorenson and Webster, "Strong pseudoprimes to twelve prime bases" (2017). It
// took a long search, and isn't proved here.
pub spec fn thirteen_bases_decide() -> Bool {
  opaque
  every n in 3..thirteen_base_limit() {
    if n % 2 == 1 and passes_thirteen_bases(n) { is_prime(n) }
  }
}

pub spec fn thirteen_base_limit() -> Int { 3_317_044_064_679 * 1_000_000_000_000 + 887_385_961_981 }

pub spec fn passes_thirteen_bases(n: Int) -> Bool {
  every base in [2, 3, 5, 7, 11, 13, 17, 19, 23, 29, 31, 37, 41] {
    is_strong_probable_prime(n, base)
  }
}
