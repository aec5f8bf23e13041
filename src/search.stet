// Tries a plan's curves on a number, on all cores, until one of them splits it.
//
// The claims say that this finds what the one in plain_search.stet would. They take it as given
// that `batches_are_faithful`.
import big { Nat }
import ./attempts { Batch, batch_size, batches_are_faithful }
import ./events { Event, failed_event }
import ./finds { Find }
import ./plain_search { is_spent, may_pass_over, plain_split }
import ./plans { Level, Plan, bounds_of }
import ./positions { Position }
import ./rounds { Round }

// Returns the first find from `start` on, and spends no time on curves that failed in earlier runs.
pub fn next_find<E>(
  n: Nat,
  plan: Plan,
  start: Position,
  notify: fn(Event) fails E,
) -> (Find, Position)? {
  require n.is_odd()
  proved require start.suits(n, plan)
  claim if succeeds and result is some((find, next)) { find.number == n and next.suits(n, plan) }

  // If the curves that the history has as failed did fail, it only saves time. The find is still a
  // plain search's, and no curve is passed over that had more to give.
  spec is_given = batches_are_faithful()
    and plan.tries_new_curves
    and every curve in start.curve..plan.earlier.tried_on(n).failed { is_spent(n, plan, curve) }
  claim if is_given and succeeds and result is some((find, next)) {
    find.seed == plan.seed_of(next.curve)
      and next.curve >= start.curve
      and plain_split(n, plan, next.curve) == some(find.bounds)
      and every curve in start.curve..next.curve { is_spent(n, plan, curve) }
  }

  claim if is_given and succeeds and result is none {
    every curve: Size {
      if curve >= start.curve { is_spent(n, plan, curve) }
    }
  }

  position = start.past_earlier(n, plan)
  if plan.earlier.tried_on(n).factor is not none
      and repeat_find(n, plan, position.curve) is some(find) {
    notify(:found(find, position.curve))
    return (find, position)
  }

  if plan.tries_new_curves { try_new_curves(n, plan, position, notify) } else { none }
}

// A history comes from a file, which could say anything. So a find is never taken on trust.
fn repeat_find(n: Nat, plan: Plan, curve: Size) -> Find? {
  claim if result is some(find) { find.number == n and find.seed == plan.seed_of(curve) }
  claim if batches_are_faithful() { result?.bounds == plain_split(n, plan, curve) }

  bounds = try plan.bounds_at(curve)
  seed = plan.seed_of(curve)
  batch = Batch { n, seeds: [seed], bounds }
  trials = batch.finish(batch.screen())
  finds.from_outcome(trials[0].outcome, n, seed, bounds)
}

// Returns the first find from `start` on, along with its position.
fn try_new_curves<E>(
  n: Nat,
  plan: Plan,
  start: Position,
  notify: fn(Event) fails E,
) -> (Find, Position)? {
  require n.is_odd()
  proved require start.suits(n, plan)
  claim if succeeds and result is some((find, position)) {
    find.number == n
      and find.seed == plan.seed_of(position.curve)
      and position.curve >= start.curve
      and position.suits(n, plan)
  }

  // The find is a plain search's, and no curve before it would have split the number.
  claim if succeeds and batches_are_faithful() and result is some((find, position)) {
    plain_split(n, plan, position.curve) == some(find.bounds)
      and every curve in start.curve..position.curve { plain_split(n, plan, curve) is none }
  }

  // It only gives up if none of the curves would.
  claim if succeeds and batches_are_faithful() and result is none {
    every curve: Size {
      if curve >= start.curve { plain_split(n, plan, curve) is none }
    }
  }

  // Whatever a plain search would do, this never gives up on a curve without an excuse.
  claim every curve: Size {
    is_passed_over = succeeds
      and if result is some((_, position)) { curve < position.curve } else { true }
    if batches_are_faithful() and curve >= start.curve and is_passed_over {
      may_pass_over(n, plan, curve)
    }
  }

  // What it reports as failed did fail, so a history that keeps that can be relied on.
  claim before failed_event(number, end, _) {
    if batches_are_faithful() {
      number == n and every curve in start.curve..end { is_spent(n, plan, curve) }
    }
  }

  // A recorded seed and bounds give the same find again.
  claim every record: Find {
    if succeeds
        and batches_are_faithful()
        and record.number == n
        and plan.is_one_curve(record.seed, record.bounds)
        and start.curve == 0 {
      result is some((find, _)) and find == record
    }
  }

  prove every record: Find {
    if batches_are_faithful()
        and record.number == n
        and plan.is_one_curve(record.seed, record.bounds) {
      plain_split(n, plan, 0) == some(record.bounds)
    }
  }

  first_open = start.first_open(n, plan)
  var next = start.curve, level_end: Size = 0
  for done, level in plan.levels {
    invariant next >= start.curve and next >= level_end
    invariant every curve: Size {
      if curve >= level_end {
        bounds_of(plan.levels, curve) == bounds_of(plan.levels[done..], curve - level_end)
      }
    }

    level_end += level.curve_count

    if next >= level_end { continue }

    notify(:trying(copy n, Level { ..level, curve_count: level_end - next }))
    next = max(next, first_open)
    while next < level_end {
      invariant if batches_are_faithful() {
        every curve in start.curve..next { is_spent(n, plan, curve) }
      }

      end = min(level_end, next + plan.batches_at_once * batch_size)
      round = Round { n, plan, first: next, end, bounds: level.bounds }
      if round.run(notify) is some(found) { return found }

      next = end
      notify(failed_event(n, next, if next < level_end { :another_round } else { :end_of_level }))
    }
  }

  none
}
