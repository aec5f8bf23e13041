// What a plain search would do: one that tried a curve at a time, with no screening, and skipped
// none. The claims judge the real search by this, and none of it is built into the program.
import big { Nat }
import ./attempts { Bounds, plain_outcome }
import ./curves { Seed }
import ./plans { Plan, bounds_of }

// The bounds with which a curve splits `n` in a plain search, or none if it doesn't.
pub spec fn splitting_bounds(n: Nat, seed: Seed, bounds: Bounds) -> Bounds? {
  match try plain_outcome(n, seed, bounds) {
    :nothing => none
    :factor(_, _) => bounds
    :everything => splitting_bounds_between(n, seed, 0, 0, bounds)
  }
}

// The low bounds are the latest that caught no prime, or 0, and `high` the latest that caught all.
pub spec fn splitting_bounds_between(
  n: Nat,
  seed: Seed,
  low_b1: Int,
  low_b2: Int,
  high: Bounds,
) -> Bounds? {
  require 0 <= low_b1 <= high.b1, low_b1 <= low_b2 <= high.b2
  decreases high.b1 - low_b1 + high.b2 - low_b2

  next = Bounds { b1: (low_b1 + high.b1 + 1) / 2, b2: (low_b2 + high.b2 + 1) / 2 }
  if next == high { return none }

  match try plain_outcome(n, seed, next) {
    :nothing => splitting_bounds_between(n, seed, next.b1, next.b2, high)
    :factor(_, _) => next
    :everything => splitting_bounds_between(n, seed, low_b1, low_b2, next)
  }
}

pub spec fn plain_split(n: Nat, plan: Plan, curve: Int) -> Bounds? {
  splitting_bounds(n, plan.seed_at(curve), try bounds_of(plan.levels, curve))
}

// These are the only excuses for a curve that doesn't split `n`, however its bounds are searched.
// It catches nothing, or else it catches every prime and they go together at some lower bounds.
pub spec fn may_fail(n: Nat, seed: Seed, bounds: Bounds) -> Bool {
  match plain_outcome(n, seed, bounds) {
    some(:nothing) => true
    some(:everything) => any edge: Bounds {
      edge.b1 <= bounds.b1 and edge.b2 <= bounds.b2 and go_together(n, seed, edge)
    }
    else => false
  }
}

// These bounds catch every prime. Either they're 1, or lowering each by at most 1 loses them all.
spec fn go_together(n: Nat, seed: Seed, edge: Bounds) -> Bool {
  if plain_outcome(n, seed, edge) != some(:everything) { return false }
  if edge == Bounds { b1: 1, b2: 1 } { return true }

  any lower: Bounds {
    0 <= edge.b1 - lower.b1 <= 1
      and 0 <= edge.b2 - lower.b2 <= 1
      and plain_outcome(n, seed, lower) == some(:nothing)
  }
}

pub spec fn may_pass_over(n: Nat, plan: Plan, curve: Int) -> Bool {
  bounds = bounds_of(plan.levels, curve) else return true
  may_fail(n, plan.seed_at(curve), bounds)
}

// The search has nothing more to get from this curve.
pub spec fn is_spent(n: Nat, plan: Plan, curve: Int) -> Bool {
  plain_split(n, plan, curve) is none and may_pass_over(n, plan, curve)
}
