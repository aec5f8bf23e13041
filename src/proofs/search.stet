// Why skipping curves, and merging the suspects of several batches, lose no find.
part of search

pub proof fn Position.suits_divisor(self, n: Nat, plan: Plan, part: Nat) {
  require @suits(n, plan), divides(part.value(), n.value())
  claim @suits(part, plan)
}

// The search has nothing more to get from this curve.
spec fn is_spent(n: Nat, plan: Plan, curve: Int) -> Bool {
  plain_split(n, plan, curve) is none and may_pass_over(n, plan, curve)
}

proof fn cleared_curves_fail(n: Nat, plan: Plan, start: Position) {
  require n.is_odd(), start.suits(n, plan), gcd(n.value(), start.suspects.value()) == 1
  claim if batches_are_faithful() {
    every curve in start.curve..start.screened { is_spent(n, plan, curve) }
  }
}

// These are the outcomes and the suspects of the curves from `first` on.
spec fn are_right(
  outcomes: [Outcome],
  suspects: Nat,
  n: Nat,
  plan: Plan,
  first: Int,
  bounds: Bounds,
) -> Bool {
  every at, outcome in outcomes {
    attempts.is_sound(outcome, n)
      and if batches_are_faithful() {
        attempts.is_faithful(outcome, suspects, n, plan.seed_at(first + at), bounds)
      } else {
        true
      }
  }
}

proof fn with_more_suspects(
  outcomes: [Outcome],
  some_suspects: Nat,
  others: Nat,
  all: Nat,
  n: Nat,
  plan: Plan,
  first: Int,
  bounds: Bounds,
) {
  require n.value() > 0, all.value() == some_suspects.value() * others.value() % n.value()
  require are_right(outcomes, some_suspects, n, plan, first, bounds)
  claim are_right(outcomes, all, n, plan, first, bounds)

  prove every part: Nat {
    if divides(part.value(), n.value()) and gcd(part.value(), all.value()) == 1 {
      gcd(part.value(), some_suspects.value()) == 1
    }
  } by {
    divisors.coprime_to_factor(part.value(), n.value(), some_suspects.value(), others.value())
  }
}
