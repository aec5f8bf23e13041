// Proves that a number n is prime from the factors of n - 1, by Pocklington's theorem.
//
// Say that F divides n - 1, and that each prime q in F has a base a such that a^(n - 1) is 1 modulo
// n and a^((n - 1) / q) - 1 is coprime to n. Then every prime factor of n is 1 modulo F. So if F is
// at least the square root of n, n is prime.
import big { Nat }
import ./divisors { divides, divides_combination, gcd }
import ./naturals { difference, is_below, is_one, nat, one, power_mod }
import ./pieces { Piece, are_pieces_of, product }
import ./primality { Label }
import ./primes { is_prime, thirteen_bases_decide }

part proofs/pocklington

// Small bases won't do, since they're all squares modulo a prime such as 427! + 1.
const first_base = 1_000_003
const base_count = 100

// Labels `n`, given the pieces of n - 1. It's `:probable` if they don't settle the question.
pub fn label_of(n: Nat, below: [Piece]) -> Label {
  require is_below(one, n)
  spec is_given = are_pieces_of(below, n.value() - 1)
  claim if is_given and result == :proven and thirteen_bases_decide() { is_prime(n.value()) }
  claim if is_given and result == :composite { not is_prime(n.value()) }

  part = enough_primes(n, below) else return :probable
  cofactor = naturals.divide(difference(n, one), pieces.multiply(part)).quotient
  verdict = test_primes(n, part, power_mod(nat(first_base), cofactor, n))
  proof if is_given and verdict == :proven and thirteen_bases_decide() { theorem(n.value(), part) }
  verdict
}

// Returns the pieces of an F that's large enough. It takes the largest first, to need few of them.
fn enough_primes(n: Nat, below: [Piece]) -> List<Piece>? {
  spec is_given = are_pieces_of(below, n.value() - 1)
  claim if is_given and result is some(part) {
    divides(product(part), n.value() - 1)
      and product(part) * product(part) >= n.value()
      and every piece in part { is_usable(piece, n.value()) }
  }

  var part = List<Piece>(), total = copy one
  spec var skipped = 1
  for at, piece in reverse below {
    invariant total.value() == product(part)
    invariant product(below[..at]) * product(part) * skipped == product(below)
    invariant if is_given {
      product(part) > 0 and every taken in part { is_usable(taken, n.value()) }
    }

    spec power = piece.base.value().power(piece.exponent)
    spec rest = product(below[..at])
    prove product(below[..at + 1]) == rest * power
    if piece.label != :proven {
      spec skipped *= power
      continue
    }

    proof naturals.powers_agree(piece.base.value(), piece.exponent)
    proof if is_given {
      divisors.divides_multiple(product(part) * power, rest * skipped)
      divisors.divides_multiple(
        piece.base.value(),
        piece.base.value().power(piece.exponent - 1) * product(part) * rest * skipped,
      )
    }

    spec before = part
    part.push(copy piece)
    prove product(part) == product(before) * power
    total = total.mul(piece.base.pow(piece.exponent))
    if not is_below(total.mul(total), n) { return part }
  }

  none
}

spec fn is_usable(piece: Piece, n: Int) -> Bool {
  primality.is_supported(:proven, piece.base) and divides(piece.base.value(), n - 1)
}

// Returns `:proven` if each of these primes of n - 1 meets the theorem's conditions. `power` is the
// first base to the power of the rest of n - 1.
//
// A prime such as 1477! + 1 needs hundreds of them, and a power of the base for each would take
// minutes. So each half of the pieces shares the work of raising it to the other half.
fn test_primes(n: Nat, part: [Piece], power: Nat) -> Label {
  require part.size > 0
  spec is_given = is_first_power(power.value(), n.value(), product(part))
    and every piece in part { piece.base.value() >= 2 }
  claim if is_given and result == :proven {
    every piece in part { has_witness(n.value(), piece.base.value()) }
  }

  claim if is_given and result == :composite { not is_prime(n.value()) }

  if part is [piece] {
    repeats = piece.base.pow(piece.exponent - 1)
    proof naturals.powers_agree(piece.base.value(), piece.exponent - 1)
    proof if is_given {
      raising_leaves_rest(power.value(), n.value(), repeats.value(), piece.base.value())
    }

    return test_prime(n, piece.base, power_mod(power, repeats, n))
  }

  (front, back) = (part[..part.size / 2], part[part.size / 2..])
  proof if is_given {
    pieces.product_of_both(front, back)

    // Raising to one half leaves just the other out of the exponent.
    raising_leaves_rest(power.value(), n.value(), product(back), product(front))
    raising_leaves_rest(power.value(), n.value(), product(front), product(back))
  }

  verdict = test_primes(n, front, power_mod(power, pieces.multiply(back), n))
  if verdict != :proven { return verdict }
  test_primes(n, back, power_mod(power, pieces.multiply(front), n))
}

// Returns `:proven` if some base meets the theorem's conditions for this prime of n - 1. The first
// base nearly always does, and its root is given.
fn test_prime(n: Nat, prime: Nat, first_root: Nat) -> Label {
  spec is_given =
    prime.value() >= 2 and is_first_power(first_root.value(), n.value(), prime.value())
  claim if is_given and result == :proven { has_witness(n.value(), prime.value()) }
  claim if is_given and result == :composite { not is_prime(n.value()) }

  exponent = naturals.divide(difference(n, one), prime).quotient
  for base in first_base..first_base + base_count {
    root = if base == first_base { first_root } else { power_mod(nat(base), exponent, n) }
    if is_one(root) or root.is_zero() { continue }

    proof if is_given {
      any_base_suits_a_prime(base, n.value(), prime.value(), root.value())
    }

    passes =
      is_one(power_mod(root, prime, n)) and is_one(naturals.proved_gcd(n, difference(root, one)))
    return if passes { :proven } else { :composite }
  }

  :probable
}
