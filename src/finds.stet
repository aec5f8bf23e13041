// Turns a curve's outcome into a find, with lower bounds if its own caught every prime.
import big { Nat }
import ./attempts { Bound, Bounds, Outcome, Stage, batches_are_faithful, plain_outcome }
import ./curves { Seed }
import ./divisors { is_proper_divisor }
import ./plain_search { may_fail, splitting_bounds, splitting_bounds_between }

// The curve with this seed and these bounds finds `factor` in `number`.
pub type Find {
  pub readonly number: Nat,
  pub readonly factor: Nat,
  pub readonly seed: Seed,
  pub readonly bounds: Bounds,
  pub readonly stage: Stage,
}
  claim is_proper_divisor(@factor.value(), @number.value())
  claim if batches_are_faithful() {
    plain_outcome(@number, @seed, @bounds) == some(:factor(@factor, @stage))
  }

// If a curve caught every prime at once, this looks for lower bounds that catch just some of them.
// Otherwise a number whose primes are all small for the bounds would never be split.
pub fn from_outcome(outcome: Outcome, n: Nat, seed: Seed, bounds: Bounds) -> Find? {
  proved require attempts.is_sound(outcome, n)
  proved require if batches_are_faithful() { plain_outcome(n, seed, bounds) == some(outcome) }
  claim if result is some(find) { find.number == n and find.seed == seed }
  claim if batches_are_faithful() { result?.bounds == splitting_bounds(n, seed, bounds) }
  claim if batches_are_faithful() and result is none { may_fail(n, seed, bounds) }

  match outcome {
    :nothing => none
    :factor(factor, stage) => Find { number: copy n, factor, seed, bounds, stage }
    :everything => try_lower_bounds(n, seed, none, bounds)
  }
}

// `high` is the latest try that caught every prime, and `low` the latest that caught none. Until
// there's one of those, each try halves the bounds.
fn try_lower_bounds(n: Nat, seed: Seed, low: Bounds?, high: Bounds) -> Find? {
  proved require if batches_are_faithful() { plain_outcome(n, seed, high) == some(:everything) }
  proved require if low is some(lower) {
    lower.b1 <= high.b1 and lower.b2 <= high.b2 and plain_outcome(n, seed, lower) == some(:nothing)
  }

  claim if result is some(find) { find.number == n and find.seed == seed }
  claim if batches_are_faithful() {
    result?.bounds == splitting_bounds_between(n, seed, low?.b1 else 0, low?.b2 else 0, high)
  }

  claim if batches_are_faithful() and result is none { may_fail(n, seed, high) }

  bounds = Bounds { b1: halfway(low?.b1, high.b1), b2: halfway(low?.b2, high.b2) }
  if bounds == high { return none }

  match attempts.try_unscreened(n, seed, bounds) {
    :nothing => try_lower_bounds(n, seed, bounds, high)
    :factor(factor, stage) => Find { number: copy n, factor, seed, bounds, stage }
    :everything => try_lower_bounds(n, seed, low, bounds)
  }
}

fn halfway(low: Bound?, high: Bound) -> Bound { ((low else 0) + high).ceil_div(2) }
