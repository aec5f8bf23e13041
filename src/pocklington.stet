// Proves that a number n is prime from the factors of n - 1, by Pocklington's theorem.
//
// Say that F divides n - 1, and that each prime q in F has a base a such that a^(n - 1) is 1 modulo
// n and a^((n - 1) / q) - 1 is coprime to n. Then every prime factor of n is 1 modulo F. So if F is
// at least the square root of n, n is prime.
import big { Nat }
import ./divisors { divides, divides_combination, gcd }
import ./naturals { difference, is_below, is_one, nat, one, power_mod }
import ./pieces { Piece, are_pieces_of, product }
import ./primality { Label }
import ./primes { is_prime, thirteen_bases_decide }

part proofs/pocklington

// Small bases won't do, since they're all squares modulo a prime such as 427! + 1.
const first_base = 1_000_003
const base_count = 100

// Labels `n`, given the pieces of n - 1. It's `:probable` if they don't settle the question.
pub fn label_of(n: Nat, below: [Piece]) -> Label {
  require is_below(one, n)
  spec is_given = are_pieces_of(below, n.value() - 1)
  claim if is_given and result == :proven and thirteen_bases_decide() { is_prime(n.value()) }
  claim if is_given and result == :composite { not is_prime(n.value()) }

  part = enough_primes(n, below) else return :probable
  for piece in part {
    verdict = test_prime(n, piece.base)
    if verdict != :proven { return verdict }
  }

  proof if is_given and thirteen_bases_decide() { theorem(n.value(), part) }
  :proven
}

// Returns the pieces of an F that's large enough. It takes the largest first, to need few of them.
fn enough_primes(n: Nat, below: [Piece]) -> List<Piece>? {
  spec is_given = are_pieces_of(below, n.value() - 1)
  claim if is_given and result is some(part) {
    divides(product(part), n.value() - 1)
      and product(part) * product(part) >= n.value()
      and every piece in part { is_usable(piece, n.value()) }
  }

  var part = List<Piece>(), total = copy one
  spec var skipped = 1
  for at, piece in reverse below {
    invariant total.value() == product(part)
    invariant product(below[..at]) * product(part) * skipped == product(below)
    invariant if is_given {
      product(part) > 0 and every taken in part { is_usable(taken, n.value()) }
    }

    spec power = piece.base.value().power(piece.exponent)
    spec rest = product(below[..at])
    prove product(below[..at + 1]) == rest * power
    if piece.label != :proven {
      spec skipped *= power
      continue
    }

    proof naturals.powers_agree(piece.base.value(), piece.exponent)
    proof if is_given {
      divisors.divides_multiple(product(part) * power, rest * skipped)
      divisors.divides_multiple(
        piece.base.value(),
        piece.base.value().power(piece.exponent - 1) * product(part) * rest * skipped,
      )
    }

    spec before = part
    part.push(copy piece)
    prove product(part) == product(before) * power
    total = total.mul(piece.base.pow(piece.exponent))
    if not is_below(total.mul(total), n) { return part }
  }

  none
}

spec fn is_usable(piece: Piece, n: Int) -> Bool {
  primality.is_supported(:proven, piece.base) and divides(piece.base.value(), n - 1)
}

// Returns `:proven` if some base meets the theorem's conditions for this prime of n - 1.
fn test_prime(n: Nat, prime: Nat) -> Label {
  spec is_given = n.value() >= 2 and prime.value() >= 2 and divides(prime.value(), n.value() - 1)
  claim if is_given and result == :proven { has_witness(n.value(), prime.value()) }
  claim if is_given and result == :composite { not is_prime(n.value()) }

  exponent = naturals.divide(difference(n, one), prime).quotient
  for base in first_base..first_base + base_count {
    root = power_mod(nat(base), exponent, n)
    if is_one(root) or root.is_zero() { continue }

    proof if is_given {
      any_base_suits_a_prime(base, n.value(), prime.value(), root.value())
    }

    passes =
      is_one(power_mod(root, prime, n)) and is_one(naturals.proved_gcd(n, difference(root, one)))
    return if passes { :proven } else { :composite }
  }

  :probable
}
