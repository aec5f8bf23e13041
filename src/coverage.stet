// Chooses what screening looks for, so that it misses no order that the stages could catch.
//
// The stages only catch a prime where stage 1's point Q has an order that divides 2 m, for some m
// up to B2 + D. Screening multiplies Q by a few more prime powers, and then sweeps a range of
// multiples.
import ./divisors { divides }
import ./grids

part proofs/coverage

// Each stride's primes are the first few of these.
const wheel_primes = [2, 3, 5, 7, 11, 13]

pub type Coverage {
  pub readonly stride: Int,
  pub readonly powers: List<Int>,
  pub readonly low: Size,
  pub readonly high: Size,
}

// If `multiple` takes Q to infinity, then so do the powers and some number that the sweep covers.
pub spec fn Coverage.catches(self, multiple: Int) -> Bool {
  any swept in @low..=@high {
    is_on_wheel(swept, @stride) and divides(multiple, swept * product(@powers))
  }
}

// A sweep only covers the numbers that have none of the stride's primes.
spec fn is_on_wheel(n: Int, stride: Int) -> Bool {
  every prime in [2, 3, 5, 7, 11, 13] { stride % prime != 0 or n % prime != 0 }
}

spec fn product(factors: [Int]) -> Int {
  last = factors.last() else return 1
  product(factors[..factors.size - 1]) * last
}

pub fn Coverage.new(b2: Size) -> Coverage {
  claim result.stride == grids.stride_for(b2)
  claim every m in 1..=b2 + result.stride { result.catches(2 * m) }

  stride = grids.stride_for(b2)
  reach = b2 + stride

  // These clear the stride's primes from the order. If what's left is low, a power of the next
  // prime brings it into the range.
  primes = wheel_primes.filter(prime => stride % prime == 0)
  next_prime = wheel_primes.first_where(prime => stride % prime != 0) else panic("13 is never used")
  coverage = Coverage {
    stride,
    powers: primes.map(prime => highest_power(prime, 2 * reach)),
    low: reach / next_prime,
    high: reach,
  }

  prove every m in 1..=reach { coverage.catches(2 * m) } by {
    coverage.catches_twice(m, primes, next_prime)
  }

  coverage
}

// Returns the highest power of a prime that's at most `limit`.
pub fn highest_power(prime: Int, limit: Size) -> Int {
  require prime >= 2
  claim result == power_up_to(prime, limit)

  var power = 1, room = limit
  while room >= prime {
    invariant power * power_up_to(prime, room) == power_up_to(prime, limit)

    (power, room) = (power * prime, room / prime)
  }

  power
}

pub spec fn power_up_to(prime: Int, limit: Int) -> Int {
  require prime >= 2
  decreases max(limit, 0)
  claim result >= 1
  claim if limit >= 1 { result <= limit < result * prime }

  if limit < prime { 1 } else { prime * power_up_to(prime, limit / prime) }
}
