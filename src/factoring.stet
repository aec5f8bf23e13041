// Splits a number into labeled pieces.
import big { Nat }
import ./naturals { nat, one }
import ./pieces { Piece, product }
import ./primality
import ./sieve

const trial_primes: List<Int> = sieve.primes_between(2, 1 << 16)

// Returns the pieces of a positive number, in rising order.
pub fn factor(n: Nat) -> List<Piece> {
  require not n.is_zero()
  claim product(result) == n.value()

  var found = List<Piece>()
  rest = remove_small_primes(n, edit found)
  if rest != one {
    pieces.add(edit found, Piece { base: rest, exponent: 1, label: primality.label_of(rest) })
  }

  found
}

// Does the trial division, and returns what's left of `n`.
fn remove_small_primes(n: Nat, edit found: List<Piece>) -> Nat {
  claim product(found) * result.value() == product(old found) * n.value()

  var rest = copy n
  for prime in trial_primes {
    invariant product(found) * rest.value() == product(old found) * n.value()

    if rest == one { break }
    if naturals.small_remainder(rest, prime) != 0 { continue }

    base = nat(prime)
    (exponent, quotient) = naturals.divide_out(rest, base)
    pieces.add(edit found, Piece { base, exponent, label: primality.label_of(base) })
    rest = quotient
  }

  rest
}
