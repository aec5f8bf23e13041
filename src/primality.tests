import ./helpers { is_small_prime, mersenne, number }
import ./sieve

fn plain_label(n: Int) -> Label {
  if is_small_prime(n) { :proven } else { :composite }
}

test "small numbers get an exact answer" {
  for n in 2..3000 { expect label_of(nat(n)) == plain_label(n) }
}

test "agrees with division" (n: u32) { expect label_of(nat(Int(n) + 2)) == plain_label(Int(n) + 2) }

test "the least composites that fool the first few bases are composite" {
  digits = each(
    "2047",
    "1373653",
    "25326001",
    "3215031751",
    "2152302898747",
    "3474749660383",
    "341550071728321",
    "3825123056546413051",
    "318665857834031151167461",
  )
  expect passes_strong_test(number(digits), 2)
  expect label_of(number(digits)) == :composite
}

test "the limit is the composite that fools all 13 bases, and nothing from there on is proven" {
  expect deciding_limit == number("3317044064679887385961981")
  expect deciding_bases.all(base => passes_strong_test(deciding_limit, base))
  expect label_of(deciding_limit) == :composite

  // These are the primes on each side of it.
  expect label_of(number("3317044064679887385961813")) == :proven
  expect label_of(number("3317044064679887385962123")) == :probable
}

// Each of these passes the strong test to base 2, so only the Lucas test tells them apart.
test "Mersenne numbers" {
  for bits in sieve.primes_between(83, 131) {
    expect label_of(mersenne(bits)) == if bits is 89 | 107 | 127 { :probable } else { :composite }
  }

  expect label_of(mersenne(521)) == :probable
}

test "the Lucas test passes every prime, and just the published composites" {
  fooled_by = [989, 3239, 5777, 10877]  // OEIS A217719
  for n in 3..11_000 by 2 {
    expect passes_lucas_test(nat(n)) == (is_small_prime(n) or fooled_by.has(n))
  }
}

test "the Lucas test ends on a large square" { expect not passes_lucas_test(mersenne(89).pow(2)) }

// That a prime passes the Lucas test is the one thing about "composite" that isn't proved.
test "the Lucas test agrees with the 13 strong tests, up to the next large prime" (
  limbs: [u64; 2],
) {
  var n = Nat.from_limbs(limbs).add(deciding_limit).shl(1).add(one)
  loop {
    seems_prime = deciding_bases.all(base => passes_strong_test(n, base))
    expect passes_lucas_test(n) == seems_prime
    if seems_prime { return }
    n = n.add(nat(2))
  }
}
