// Tries a plan's curves on a number, on all cores, until one of them splits it.
import big { Nat }
import parallel
import ./attempts { Bounds, Outcome, Stage, batch_size }
import ./curves { Seed }
import ./plans { Level, Plan }

// The curve with this seed and these bounds finds `factor` in `number`.
pub data Find { number: Nat, factor: Nat, seed: Seed, bounds: Bounds, stage: Stage }

pub type Event =
  | trying(Nat, Level)  // These curves are about to be tried on this number.
  | found(Find)

// Returns the first find from curve number `start` on, along with its curve's number.
pub fn first_find(n: Nat, plan: Plan, start: Size, notify: fn(Event)) -> (Find, Size)? {
  var next = start, level_end: Size = 0
  for level in plan.levels {
    level_end += level.curve_count
    if next < level_end {
      notify(:trying(copy n, Level { ..level, curve_count: level_end - next }))
    }

    while next < level_end {
      count = min(level_end - next, plan.batches_at_once * batch_size)
      for outcome in try_round(n, plan, next, count, level.bounds) {
        if find_from(outcome, n, plan.seed_of(next), level.bounds) is some(find) {
          notify(:found(find))
          return (find, next)
        }

        next += 1
      }
    }
  }

  none
}

// Returns the outcomes of `count` curves in a row, in order.
fn try_round(n: Nat, plan: Plan, first: Size, count: Size, bounds: Bounds) -> List<Outcome> {
  batches = parallel.filled_by(count.ceil_div(batch_size), batch => {
    var seeds: [Seed; batch_size] = [plan.first_seed; batch_size]
    for lane in 0..batch_size {
      seeds[lane] = plan.seed_of(first + batch * batch_size + lane)
    }

    attempts.try_curves(n, seeds, bounds)
  })

  var outcomes = batches.flatten()
  outcomes.truncate(count)
  outcomes
}

// If a curve caught every prime at once, this halves its bounds until it misses some of them.
// Otherwise a number whose primes are all small for the bounds would never be split.
fn find_from(outcome: Outcome, n: Nat, seed: Seed, bounds: Bounds) -> Find? {
  match outcome {
    :nothing => none
    :factor(factor, stage) => Find { number: copy n, factor, seed, bounds, stage }
    :everything => {
      if bounds.b2 == 1 { return none }

      halved = Bounds { b1: bounds.b1.ceil_div(2), b2: bounds.b2.ceil_div(2) }
      find_from(attempts.try_curves_on(n, n, [seed; batch_size], halved)[0], n, seed, halved)
    }
  }
}
