// Lists the primes in a range, a segment at a time, so that a long range takes little memory.

// How many odd numbers are usually sieved at once. Their flags fit in a processor's fastest cache.
const usual_segment_size = 1 << 14

pub type Sieve {
  limit: Size,
  odd_primes: List<Int>,  // Those up to the square root of the limit.
  is_prime: List<Bool>,   // A flag for each odd number in the current segment.
}

// Makes a sieve for any range that ends at or below `limit`.
pub fn Sieve.new(limit: Size) -> Sieve {
  odd_primes = if limit < 9 { List<Int>() } else { primes_between(3, limit.isqrt()) }

  // Each segment costs a division for each of those primes, so a high limit needs longer ones.
  segment_size = max(usual_segment_size, limit.isqrt())
  Sieve { limit, odd_primes, is_prime: List.filled(min(segment_size, limit / 2 + 1), true) }
}

// Visits each prime from `low` to `high`, inclusive, in rising order.
pub inline fn Sieve.each_prime(edit self, low: Int, high: Int, visit: fn(Int)) {
  require high <= @limit

  if low <= 2 <= high { visit(2) }

  var first = max(low, 3) | 1
  while first <= high {
    count = min(@is_prime.size, (high - first) / 2 + 1)
    mark_primes(edit @is_prime[..count], first, @odd_primes)
    for at in 0..count {
      if @is_prime[at] { visit(first + 2 * at) }
    }

    first += 2 * count
  }
}

// Sets the flags of the odd numbers `first`, `first + 2` and so on.
fn mark_primes(edit is_prime: [Bool], first: Int, odd_primes: [Int]) {
  is_prime.fill(true)
  end = first + 2 * is_prime.size
  for prime in odd_primes {
    if prime * prime >= end { break }

    first_odd_multiple = (max(first.ceil_div(prime), prime) | 1) * prime
    var at = (first_odd_multiple - first) / 2
    while at < is_prime.size {
      is_prime[at] = false
      at += prime
    }
  }
}

// Returns the primes from `low` to `high`, inclusive.
pub fn primes_between(low: Int, high: Size) -> List<Int> {
  claim every prime in result { low <= prime <= high }

  var primes = List<Int>(), sieve = Sieve(high)
  sieve.each_prime(low, high, prime => primes.push(prime))
  primes
}
