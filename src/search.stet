// Tries a plan's curves on a number, on all cores, until one of them splits it.
import big { Nat }
import parallel
import ./attempts { Bounds, Outcome, Stage, batch_size }
import ./curves { Seed }
import ./divisors { is_proper_divisor }
import ./naturals { one }
import ./plans { Level, Plan }

// The curve with this seed and these bounds finds `factor` in `number`.
pub type Find {
  pub readonly number: Nat,
  pub readonly factor: Nat,
  pub readonly seed: Seed,
  pub readonly bounds: Bounds,
  pub readonly stage: Stage,
}
  claim is_proper_divisor(@factor.value(), @number.value())

pub type Event =
  | trying(Nat, Level)  // These curves are about to be tried on this number.
  | found(Find)

// Where a search of a number left off, so that its divisors can go on from there. The curves before
// `curve` have failed, and those from there up to `screened` catch no prime outside of `suspects`.
pub data Position { curve: Size = 0, screened: Size = 0, suspects: Nat = one }

// Returns the first find from `start` on, along with its position.
pub fn first_find(n: Nat, plan: Plan, start: Position, notify: fn(Event)) -> (Find, Position)? {
  var next = start.curve, level_end: Size = 0
  for level in plan.levels {
    level_end += level.curve_count
    if next >= level_end { continue }

    notify(:trying(copy n, Level { ..level, curve_count: level_end - next }))
    if next < start.screened and n.gcd(start.suspects) == one { next = start.screened }

    while next < level_end {
      count = min(level_end - next, plan.batches_at_once * batch_size)
      (outcomes, suspects) = try_round(n, plan, next, count, level.bounds)
      for at, outcome in outcomes {
        if find_from(outcome, n, plan.seed_of(next + at), level.bounds) is some(find) {
          notify(:found(find))
          return (find, Position { curve: next + at, screened: next + count, suspects })
        }
      }

      next += count
    }
  }

  none
}

// Returns the outcomes of `count` curves in a row, in order, and a multiple of each prime that they
// might catch.
fn try_round(n: Nat, plan: Plan, first: Size, count: Size, bounds: Bounds) -> (List<Outcome>, Nat) {
  claim every outcome in result.0 { attempts.is_sound(outcome, n) }

  batches = parallel.filled_by(count.ceil_div(batch_size), batch => {
    attempts.screen_and_try(n, seeds_from(plan, first + batch * batch_size), bounds)
  })

  prove every (batch, _) in batches {
    every outcome in batch { attempts.is_sound(outcome, n) }
  }

  var outcomes = List<Outcome>(), suspects = copy one
  for (batch_outcomes, part) in take batches {
    invariant every outcome in outcomes { attempts.is_sound(outcome, n) }

    outcomes.append(batch_outcomes)
    suspects = naturals.remainder(suspects.mul(part), n)
  }

  outcomes.truncate(count)
  (outcomes, suspects)
}

fn seeds_from(plan: Plan, first: Size) -> [Seed; batch_size] {
  var seeds: [Seed; batch_size] = [plan.first_seed; batch_size]
  for lane in 0..batch_size { seeds[lane] = plan.seed_of(first + lane) }
  seeds
}

// If a curve caught every prime at once, this halves its bounds until it misses some of them.
// Otherwise a number whose primes are all small for the bounds would never be split.
fn find_from(outcome: Outcome, n: Nat, seed: Seed, bounds: Bounds) -> Find? {
  proved require attempts.is_sound(outcome, n)

  match outcome {
    :nothing => none
    :factor(factor, stage) => Find { number: copy n, factor, seed, bounds, stage }
    :everything => {
      if bounds.b2 == 1 { return none }

      halved = Bounds { b1: bounds.b1.ceil_div(2), b2: bounds.b2.ceil_div(2) }
      find_from(attempts.try_curves(n, [seed; batch_size], halved)[0], n, seed, halved)
    }
  }
}
