import ./helpers { is_small_prime }

fn plain_primes(low: Int, high: Int) -> List<Int> {
  var primes = List<Int>()
  for n in low..=high {
    if is_small_prime(n) { primes.push(n) }
  }

  primes
}

test "every short range near zero" {
  for low in 0..52 {
    for high in 0..52 { expect primes_between(low, high) == plain_primes(low, high) }
  }
}

test "agrees with division" (low: u16, length: u8) {
  high = Int(low) + length
  expect primes_between(low, high) == plain_primes(low, high)
}

test "a range of many segments" {
  primes = primes_between(0, 1_000_000)
  expect primes.size == 78_498
  expect primes.sum() == 37_550_402_023
}

test "a range above 32 bits" {
  start = 1_000_000_000_000
  expect primes_between(start, start + 100).map(prime => prime - start) == [39, 61, 63, 91]
}
