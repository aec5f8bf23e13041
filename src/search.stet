// Tries a plan's curves on a number, on all cores, until one of them splits it.
//
// The claims say that this finds what the one in plain_search.stet would. They take it as given
// that `batches_are_faithful`.
import big { Nat }
import parallel
import ./attempts { Batch, Bounds, Trial, Verdict, batch_size, batches_are_faithful, plain_outcome }
import ./curves { Seed }
import ./events { Event, failed_event }
import ./finds { Find }
import ./plain_search { is_spent, may_pass_over, plain_split }
import ./plans { Level, Plan, bounds_of }
import ./positions { Position }

part proofs/search

// Returns the first find from `start` on, and spends no time on curves that failed in earlier runs.
pub fn next_find<E>(
  n: Nat,
  plan: Plan,
  start: Position,
  notify: fn(Event) fails E,
) -> (Find, Position)? {
  require n.is_odd()
  proved require start.suits(n, plan)
  claim if succeeds and result is some((find, next)) { find.number == n and next.suits(n, plan) }

  // If the curves that the history has as failed did fail, it only saves time. The find is still a
  // plain search's, and no curve is passed over that had more to give.
  spec is_given = batches_are_faithful()
    and plan.tries_new_curves
    and every curve in start.curve..plan.earlier.tried_on(n).failed { is_spent(n, plan, curve) }
  claim if is_given and succeeds and result is some((find, next)) {
    find.seed == plan.seed_of(next.curve)
      and next.curve >= start.curve
      and plain_split(n, plan, next.curve) == some(find.bounds)
      and every curve in start.curve..next.curve { is_spent(n, plan, curve) }
  }

  claim if is_given and succeeds and result is none {
    every curve: Size {
      if curve >= start.curve { is_spent(n, plan, curve) }
    }
  }

  position = start.past_earlier(n, plan)
  if plan.earlier.tried_on(n).factor is not none
      and repeat_find(n, plan, position.curve) is some(find) {
    notify(:found(find, position.curve))
    return (find, position)
  }

  if plan.tries_new_curves { try_new_curves(n, plan, position, notify) } else { none }
}

// A history comes from a file, which could say anything. So a find is never taken on trust.
fn repeat_find(n: Nat, plan: Plan, curve: Size) -> Find? {
  claim if result is some(find) { find.number == n and find.seed == plan.seed_of(curve) }
  claim if batches_are_faithful() { result?.bounds == plain_split(n, plan, curve) }

  bounds = try plan.bounds_at(curve)
  seed = plan.seed_of(curve)
  batch = Batch { n, seeds: [seed], bounds }
  trials = batch.finish(batch.screen())
  finds.from_outcome(trials[0].outcome, n, seed, bounds)
}

// Returns the first find from `start` on, along with its position.
fn try_new_curves<E>(
  n: Nat,
  plan: Plan,
  start: Position,
  notify: fn(Event) fails E,
) -> (Find, Position)? {
  require n.is_odd()
  proved require start.suits(n, plan)
  claim if succeeds and result is some((find, position)) {
    find.number == n
      and find.seed == plan.seed_of(position.curve)
      and position.curve >= start.curve
      and position.suits(n, plan)
  }

  // The find is a plain search's, and no curve before it would have split the number.
  claim if succeeds and batches_are_faithful() and result is some((find, position)) {
    plain_split(n, plan, position.curve) == some(find.bounds)
      and every curve in start.curve..position.curve { plain_split(n, plan, curve) is none }
  }

  // It only gives up if none of the curves would.
  claim if succeeds and batches_are_faithful() and result is none {
    every curve: Size {
      if curve >= start.curve { plain_split(n, plan, curve) is none }
    }
  }

  // Whatever a plain search would do, this never gives up on a curve without an excuse.
  claim every curve: Size {
    is_passed_over = succeeds
      and if result is some((_, position)) { curve < position.curve } else { true }
    if batches_are_faithful() and curve >= start.curve and is_passed_over {
      may_pass_over(n, plan, curve)
    }
  }

  // What it reports as failed did fail, so a history that keeps that can be relied on.
  claim before failed_event(number, end, _) {
    if batches_are_faithful() {
      number == n and every curve in start.curve..end { is_spent(n, plan, curve) }
    }
  }

  // A recorded seed and bounds give the same find again.
  claim every record: Find {
    if succeeds
        and batches_are_faithful()
        and record.number == n
        and plan.is_one_curve(record.seed, record.bounds)
        and start.curve == 0 {
      result is some((find, _)) and find == record
    }
  }

  prove every record: Find {
    if batches_are_faithful()
        and record.number == n
        and plan.is_one_curve(record.seed, record.bounds) {
      plain_split(n, plan, 0) == some(record.bounds)
    }
  }

  first_open = start.first_open(n, plan)
  var next = start.curve, level_end: Size = 0
  for done, level in plan.levels {
    invariant next >= start.curve and next >= level_end
    invariant every curve: Size {
      if curve >= level_end {
        bounds_of(plan.levels, curve) == bounds_of(plan.levels[done..], curve - level_end)
      }
    }

    spec level_start = level_end
    level_end += level.curve_count
    prove every curve in level_start..level_end {
      bounds_of(plan.levels, curve) == some(level.bounds)
    }

    if next >= level_end { continue }

    notify(:trying(copy n, Level { ..level, curve_count: level_end - next }))
    next = max(next, first_open)
    while next < level_end {
      invariant if batches_are_faithful() {
        every curve in start.curve..next { is_spent(n, plan, curve) }
      }

      end = min(level_end, next + plan.batches_at_once * batch_size)
      verdicts = screen_round(n, plan, next, end, level.bounds)

      if verdicts.find_where(verdict => verdict != :cleared) is some(batch)
          and verdicts[batch] is :suspected(_) {
        proof cleared_batches_fail(verdicts, batch, n, plan, next, end, level.bounds)
        notify(failed_event(n, next + batch * batch_size, :stages))
      }

      trials = try_round(verdicts, n, plan, next, end, level.bounds)
      for at, trial in trials {
        invariant if batches_are_faithful() {
          every curve in start.curve..next + at { is_spent(n, plan, curve) }
        }

        if trial.outcome == :everything { notify(failed_event(n, next + at, :lower_bounds)) }
        if finds.from_outcome(trial.outcome, n, plan.seed_of(next + at), level.bounds)
            is some(find) {
          notify(:found(find, next + at))
          catchable = trials.map(each_trial => each_trial.catchable)
          return (find, Position { curve: next + at, round_start: next, catchable })
        }
      }

      next = end
      notify(failed_event(n, next, if next < level_end { :another_round } else { :end_of_level }))
    }
  }

  none
}

// Returns a verdict for each batch of the curves from `first` up to `end`.
fn screen_round(n: Nat, plan: Plan, first: Size, end: Size, bounds: Bounds) -> List<Verdict> {
  require first < end
  claim are_reliable(result, n, plan, first, end, bounds)

  parallel.filled_by((end - first).ceil_div(batch_size), batch => {
    screen_batch(n, plan, first + batch * batch_size, end, bounds)
  })
}

fn screen_batch(n: Nat, plan: Plan, first: Size, end: Size, bounds: Bounds) -> Verdict {
  require first < end
  claim is_about_batch(result, n, plan, first, end, bounds)

  batch_from(n, plan, first, end, bounds).screen()
}

// Returns the trials of a round that has been screened, in order.
fn try_round(
  verdicts: [Verdict],
  n: Nat,
  plan: Plan,
  first: Size,
  end: Size,
  bounds: Bounds,
) -> List<Trial> {
  require first < end
  proved require are_reliable(verdicts, n, plan, first, end, bounds)
  claim result.size == end - first and are_right(result, n, plan, first, bounds)

  batches = parallel.filled_by(verdicts.size, batch => {
    try_batch(verdicts[batch], n, plan, first + batch * batch_size, end, bounds)
  })

  var trials = List<Trial>()
  for done, batch in batches {
    invariant trials.size == min(done * batch_size, end - first)
    invariant are_right(trials, n, plan, first, bounds)

    trials.extend(batch)
  }

  trials
}

fn try_batch(
  verdict: Verdict,
  n: Nat,
  plan: Plan,
  first: Size,
  end: Size,
  bounds: Bounds,
) -> List<Trial> {
  require first < end
  proved require is_about_batch(verdict, n, plan, first, end, bounds)
  claim result.size == min(batch_size, end - first) and are_right(result, n, plan, first, bounds)

  batch_from(n, plan, first, end, bounds).finish(verdict)
}

fn batch_from(n: Nat, plan: Plan, first: Size, end: Size, bounds: Bounds) -> Batch {
  require first < end
  claim result.n == n and result.bounds == bounds and are_seeds_from(result.seeds, plan, first, end)

  seeds = List.filled_by(min(batch_size, end - first), lane => plan.seed_of(first + lane))
  Batch { n, seeds, bounds }
}
