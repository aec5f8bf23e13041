// Tries a batch of curves on a number. What a curve finds depends on the number, its seed and the
// bounds, and on nothing else, which is why a recorded seed and bounds find the same factor again.
import big { Nat }
import ./curves { Seed }
import ./naturals { is_below, one }
import ./residues
import ./stage_one

pub const batch_size = residues.lanes

pub type Outcome =
  | nothing
  | everything  // The curve caught all of the number's primes at once, which doesn't split it.
  | factor(Nat)

// Returns what each seed's curve finds in an odd number.
pub fn try_curves(n: Nat, seeds: [Seed; batch_size], bound: Size) -> List<Outcome> {
  var (batch, point) = curves.from_seeds(n, seeds)
  stage_one.run(edit batch, edit point, bound)
  batch.ring.values(point.z).map(z => outcome_of(n, z))
}

// A curve's result is a multiple of each prime that it caught.
fn outcome_of(n: Nat, value: Nat) -> Outcome {
  divisor = n.gcd(value)
  if divisor == n {
    :everything
  } else if is_below(one, divisor) {
    :factor(divisor)
  } else {
    :nothing
  }
}
