// Why the powers and the range between them cover every order.
part of coverage

proof fn Coverage.catches_twice(self, m: Int, primes: [Int], next_prime: Int) {
  require 1 <= m <= @high, wheel_primes.has(next_prime), @low <= @high / next_prime
  require @stride % 2 == 0, @stride % next_prime != 0
  require every prime in wheel_primes { @stride % prime != 0 or primes.has(prime) }
  require are_powers(@powers, primes, 2 * @high)
  claim @catches(2 * m)

  left = without_all(2 * m, primes)
  powers_clear(2 * m, primes, @powers, 2 * @high)
  prove is_on_wheel(left, @stride)

  // What's left is odd and divides 2 m, so it's low enough to be raised into the range.
  prove left <= m
  raising_keeps(left, next_prime, @high, @stride)
}

spec fn are_powers(powers: [Int], primes: [Int], limit: Int) -> Bool {
  powers.size == primes.size and every at, prime in primes {
    prime >= 2 and powers[at] >= 1 and powers[at] == power_up_to(prime, limit)
  }
}

spec fn without(n: Int, prime: Int) -> Int {
  decreases max(n, 0)

  if n > 0 and prime >= 2 and n % prime == 0 { without(n / prime, prime) } else { n }
}

spec fn without_all(n: Int, primes: [Int]) -> Int {
  last = primes.last() else return n
  without(without_all(n, primes[..primes.size - 1]), last)
}

proof fn power_clears(n: Int, prime: Int, limit: Int) {
  require 1 <= n <= limit, prime >= 2
  decreases n
  claim divides(without(n, prime), n) and without(n, prime) % prime != 0
  claim divides(n, without(n, prime) * power_up_to(prime, limit))

  if n % prime == 0 {
    rest = n / prime
    power_clears(rest, prime, limit / prime)
  }
}

proof fn powers_clear(n: Int, primes: [Int], powers: [Int], limit: Int) {
  require 1 <= n <= limit, are_powers(powers, primes, limit)
  decreases primes.size
  claim divides(without_all(n, primes), n) and divides(n, without_all(n, primes) * product(powers))
  claim every prime in primes { without_all(n, primes) % prime != 0 }

  if primes.last() is some(last) {
    count = primes.size - 1
    (before, left) = (without_all(n, primes[..count]), without_all(n, primes))
    powers_clear(n, primes[..count], powers[..count], limit)
    power_clears(before, last, limit)
  }
}

// `n` times the highest power of the prime that keeps it within `limit`.
spec fn raised(n: Int, prime: Int, limit: Int) -> Int {
  decreases max(limit - n, 0)

  if n > 0 and prime >= 2 and n * prime <= limit { raised(n * prime, prime, limit) } else { n }
}

proof fn raising_keeps(n: Int, prime: Int, limit: Int, stride: Int) {
  require 1 <= n <= limit, is_on_wheel(n, stride), wheel_primes.has(prime), stride % prime != 0
  decreases limit - n
  claim limit / prime <= raised(n, prime, limit) <= limit
  claim divides(n, raised(n, prime, limit)) and is_on_wheel(raised(n, prime, limit), stride)

  if n * prime <= limit {
    prove is_on_wheel(n * prime, stride)
    raising_keeps(n * prime, prime, limit, stride)
  }
}
