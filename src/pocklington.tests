import ./factoring
import ./helpers { is_small_prime }
import ./plans { Plan }

fn pieces_below(n: Int) -> List<Piece> {
  factoring.factor(nat(n - 1), Plan { levels: [], first_seed: 6, batches_at_once: 1 }, _ => {})
}

test "with all of n - 1, it proves the primes and nothing else" {
  for n in 3..1200 by 2 {
    expect (label_of(nat(n), pieces_below(n)) == :proven) == is_small_prime(n)
  }
}

// These Carmichael numbers pass Fermat's test to every base that's coprime to them, and 341 and
// 1387 are products of two primes that are both 1 modulo a large part of n - 1.
test "no part of n - 1 proves a composite" {
  n = each(341, 561, 1105, 1387, 1729, 2465, 41_041, 825_265, 321_197_185, 3_215_031_751)
  var below = pieces_below(n)
  unproven = each(0..1 << below.size)
  for at in 0..below.size {
    if (unproven >> at) % 2 == 1 { below[at].label = :probable }
  }

  expect label_of(nat(n), below) != :proven
}

test "only proven pieces count, and they have to reach the square root" {
  // 1009 - 1 is 2^4 3^2 7, and its square root is just under 32.
  var below = pieces_below(1009)
  below[0].label = :probable
  expect label_of(nat(1009), below) == :proven

  below[2].label = each(:probable, :composite)
  expect label_of(nat(1009), below) == :probable

  // 1013 - 1 is 2^2 11 23, and 23 alone is too little.
  below = pieces_below(1013)
  (below[0].label, below[1].label) = (:probable, :probable)
  expect label_of(nat(1013), below) == :probable
}
