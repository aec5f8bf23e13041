// Splits a number into labeled pieces.
import big { Nat }
import ./curves
import ./divisors
import ./events { Event }
import ./naturals { nat, one }
import ./pieces { Piece, are_apart, are_pieces_of, are_supported, product }
import ./plans { Level, Plan }
import ./pocklington
import ./positions { Position }
import ./primality { Label }
import ./search
import ./sieve

const trial_bits = 16
const trial_primes: List<Int> = sieve.primes_between(2, 1 << trial_bits)

// A proof that n is prime looks for factors of n - 1 with up to this many digits. Past about 100
// digits they'd seldom add up to enough, so a longer n - 1 only gets trial division.
const proof_digits = 15
const max_bits_for_proof_curves = 333

// Returns the pieces of a positive number, in rising order. It stops if `notify` fails.
pub fn factor<E>(n: Nat, plan: Plan, notify: fn(Event) fails E) -> List<Piece> {
  require not n.is_zero()
  claim if succeeds { are_pieces_of(result, n.value()) }

  var found = List<Piece>()
  rest = remove_small_primes(n, edit found)
  split(rest, 1, plan, Position {}, notify, edit found)
  found
}

// Does the trial division, and returns what's left of `n`.
fn remove_small_primes(n: Nat, edit found: List<Piece>) -> Nat {
  claim product(found) * result.value() == product(old found) * n.value()
  claim if are_supported(old found) { are_supported(found) }
  claim if are_apart(old found) { are_apart(found) }

  var rest = copy n
  for prime in trial_primes {
    if rest == one { break }
    if naturals.small_remainder(rest, prime) != 0 { continue }

    base = nat(prime)
    (exponent, quotient) = naturals.divide_out(rest, base)
    add_piece(Piece { base, exponent, label: primality.label_of(base) }, edit found)
    rest = quotient
  }

  rest
}

// Adds the pieces of `n` to the power `exponent`, where `n` has been through trial division.
// `start` is where the search of a multiple of it left off.
fn split<E>(
  n: Nat,
  exponent: Size,
  plan: Plan,
  start: Position,
  notify: fn(Event) fails E,
  edit found: List<Piece>,
) {
  proved require start.suits(n, plan)
  claim if succeeds {
    product(found) == product(old found) * n.value().power(exponent)
  }

  claim if are_supported(old found) { are_supported(found) }
  claim if are_apart(old found) { are_apart(found) }

  proof naturals.power_of_one(exponent)
  if n == one { return }

  // This comes first, since testing a long power for primality could take days.
  if as_power(n) is some((root, degree)) {
    proof power_of_power(root.value(), degree, exponent)

    // The curves that ran with a find were saved for the power that it left, and not for its root.
    next = start.past_earlier(n, plan)
    proof next.suits_divisor(n, plan, root)
    split(root, degree * exponent, plan, next, notify, edit found)
    return
  }

  label = strongest_label(n, plan.batches_at_once)
  if label == :composite and search.next_find(n, plan, start, notify) is some((find, next)) {
    (times, rest) = naturals.divide_out(n, find.factor)
    proof power_of_product(find.factor.value().power(times), rest.value(), exponent)

    // Both parts divide n, so what screening has ruled out for n is ruled out for them.
    proof next.suits_divisor(n, plan, find.factor)
    proof next.suits_divisor(n, plan, rest)

    // This comes first, since testing a part, or searching the other, may take a long time.
    positions.report_ruled_out(rest, plan, next, notify)

    // The same curve gets another turn, since it may have caught more than one prime.
    split(find.factor, times * exponent, plan, next, notify, edit found)
    split(rest, exponent, plan, next, notify, edit found)
    return
  }

  add_piece(Piece { base: n, exponent, label }, edit found)
}

// A curve that catches p and q at once can split p^2 q into p q and p. So if a piece has a factor
// in common with an earlier one, that splits them both.
fn add_piece(piece: Piece, edit found: List<Piece>) {
  claim product(found) == product(old found) * piece.base.value().power(piece.exponent)
  claim if are_supported(old found) and primality.is_supported(piece.label, piece.base) {
    are_supported(found)
  }

  claim if are_apart(old found) { are_apart(found) }

  other = pieces.remove_overlap(edit found, piece) else return pieces.add(edit found, piece)
  common = naturals.proved_gcd(piece.base, other.base)
  (times, rest) = naturals.divide_out(piece.base, common)
  (other_times, other_rest) = naturals.divide_out(other.base, common)
  exponent = times * piece.exponent + other_times * other.exponent
  proof {
    power_of_product(common.value().power(times), rest.value(), piece.exponent)
    power_of_product(common.value().power(other_times), other_rest.value(), other.exponent)
    power_of_power(common.value(), times, piece.exponent)
    power_of_power(common.value(), other_times, other.exponent)
    power_of_sum(common.value(), times * piece.exponent, other_times * other.exponent)
  }

  // The curves couldn't split either piece, so they wouldn't split their divisors.
  no_curves = Plan { levels: [], first_seed: curves.min_seed, batches_at_once: 1 }
  split(common, exponent, no_curves, Position {}, _ => {}, edit found)
  split(rest, piece.exponent, no_curves, Position {}, _ => {}, edit found)
  split(other_rest, other.exponent, no_curves, Position {}, _ => {}, edit found)
}

// Tries to prove a probable prime. The seeds are fixed, so a number always gets the same label.
fn strongest_label(n: Nat, batches_at_once: Size) -> Label {
  claim primality.is_supported(result, n)

  label = primality.label_of(n)
  if label != :probable { return label }

  is_short = n.bit_length() <= max_bits_for_proof_curves
  levels = if is_short { plans.levels_up_to(proof_digits) } else { List<Level>() }
  plan = Plan { levels, first_seed: curves.min_seed, batches_at_once }
  pocklington.label_of(n, factor(naturals.difference(n, one), plan, _ => {}))
}

// Returns a root and its degree, if a number that has been through trial division is a perfect
// power. No curve can be relied on to split one, since a curve that finds p tends to find p^2.
fn as_power(n: Nat) -> (Nat, Size)? {
  require not n.is_zero()
  claim if result is some((root, degree)) { root.value().power(degree) == n.value() }
  claim if result is some((root, _)) { divisors.divides(root.value(), n.value()) }

  for degree in sieve.primes_between(2, n.bit_length() / trial_bits) {
    root = naturals.exact_root(n, degree) else continue
    return (root, degree)
  }

  none
}
