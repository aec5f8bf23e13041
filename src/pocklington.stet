// Proves that a number n is prime from the factors of n - 1, by Pocklington's theorem.
//
// Say that F divides n - 1, and that each prime q in F has a base a such that a^(n - 1) is 1 modulo
// n and a^((n - 1) / q) - 1 is coprime to n. Then every prime factor of n is 1 modulo F. So if F is
// at least the square root of n, n is prime.
import big { Nat }
import ./naturals { difference, is_below, nat, one, power_mod }
import ./pieces { Piece }
import ./primality { Label }

// Small bases won't do, since they're all squares modulo a prime such as 427! + 1.
const first_base = 1_000_003
const base_count = 100

// Labels `n`, given the pieces of n - 1. It's `:probable` if they don't settle the question.
pub fn label_of(n: Nat, below: [Piece]) -> Label {
  primes = enough_primes(n, below) else return :probable
  for prime in primes {
    verdict = test_prime(n, prime)
    if verdict != :proven { return verdict }
  }

  :proven
}

// Returns the primes of an F that's large enough. It takes the largest first, to need few of them.
fn enough_primes(n: Nat, below: [Piece]) -> List<Nat>? {
  var primes = List<Nat>(), part = copy one
  for piece in reverse below {
    if piece.label != :proven { continue }

    primes.push(copy piece.base)
    part = part.mul(piece.base.pow(piece.exponent))
    if not is_below(part.mul(part), n) { return primes }
  }

  none
}

// Returns `:proven` if some base meets the theorem's conditions for this prime of n - 1.
fn test_prime(n: Nat, prime: Nat) -> Label {
  exponent = naturals.divide(difference(n, one), prime).quotient
  for base in first_base..first_base + base_count {
    root = power_mod(nat(base), exponent, n)
    if root == one or root.is_zero() { continue }

    is_witness = power_mod(root, prime, n) == one and n.gcd(difference(root, one)) == one
    return if is_witness { :proven } else { :composite }
  }

  :probable
}
