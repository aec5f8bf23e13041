// Tries a plan's curves on a number, on all cores, until one of them splits it.
//
// The claims say that this finds what a plain search would: one that tried a curve at a time, with
// no screening, and skipped none. They take it as given that `batches_are_faithful`.
import big { Nat }
import parallel
import ./attempts {
  Batch, Bound, Bounds, Outcome, Stage, Trial, Verdict, batch_size, batches_are_faithful,
  catches_only, plain_outcome,
}
import ./curves { Seed }
import ./divisors { divides, gcd, is_proper_divisor }
import ./histories { History, Tried }
import ./naturals { one }
import ./plans { Level, Plan, bounds_of }

part proofs/search

// The curve with this seed and these bounds finds `factor` in `number`.
pub type Find {
  pub readonly number: Nat,
  pub readonly factor: Nat,
  pub readonly seed: Seed,
  pub readonly bounds: Bounds,
  pub readonly stage: Stage,
}
  claim is_proper_divisor(@factor.value(), @number.value())
  claim if batches_are_faithful() {
    plain_outcome(@number, @seed, @bounds) == some(:factor(@factor, @stage))
  }

// A failure is urgent unless all that comes next is another round like the last.
pub type Event =
  | trying(Nat, Level)                       // These curves are about to be tried on this number.
  | failed(Nat, end: Size, is_urgent: Bool)  // The curves before `end` have failed on it.
  | found(Find, curve: Size)

// Returns false if that adds nothing.
pub fn Event.add_to(self, edit history: History) -> Bool {
  match self {
    :trying(_, _) => false
    :failed(n, end, _) => history.add(n, Tried { failed: end })
    :found(find, curve) => history.add(find.number, Tried { failed: curve, factor: find.factor })
  }
}

// Where a search of a number left off, so that its divisors can go on from there. The curves before
// `curve` have failed. `catchable` is from each trial in the last round, from `round_start` on.
pub data Position { curve: Size = 0, round_start: Size = 0, catchable: List<Nat> = [] }

// The position holds for this number, so a curve that can catch none of its primes can be skipped.
pub spec fn Position.suits(self, n: Nat, plan: Plan) -> Bool {
  opaque
  if batches_are_faithful() {
    every at, multiple in @catchable {
      bounds_of(plan.levels, @round_start + at) is some(bounds)
        and catches_only(multiple, n, plan.seed_at(@round_start + at), bounds)
    }
  } else {
    true
  }
}

// Moves past the curves that failed on `n` in earlier runs.
pub fn Position.past_earlier(self, n: Nat, plan: Plan) -> Position {
  claim if @suits(n, plan) { result.suits(n, plan) }

  Position { ..self, curve: max(@curve, plan.earlier.tried_on(n).failed) }
}

// Returns the first curve from here on that the last round hasn't ruled out for `n`.
fn Position.first_open(self, n: Nat, plan: Plan) -> Size {
  require n.is_odd()
  proved require @suits(n, plan)
  claim result >= @curve
  claim if batches_are_faithful() {
    every curve in @curve..result { is_spent(n, plan, curve) }
  }

  var next = @curve
  while @catchable.get(next - @round_start) is some(multiple)
      and naturals.proved_gcd(n, multiple) == one {
    next += 1
  }

  next
}

// Reports the curves that ran with a find, and that have nothing to give in this part of its
// number.
pub fn report_ruled_out<E>(part: Nat, plan: Plan, start: Position, notify: fn(Event) fails E) {
  require part.is_odd()
  proved require start.suits(part, plan)
  claim before failed_event(number, end, _) {
    if batches_are_faithful() {
      number == part and every curve in start.curve..end { is_spent(part, plan, curve) }
    }
  }

  end = start.first_open(part, plan)
  if end > start.curve { notify(failed_event(part, end, true)) }
}

// The bounds with which a curve splits `n` in a plain search, or none if it doesn't.
spec fn splitting_bounds(n: Nat, seed: Seed, bounds: Bounds) -> Bounds? {
  match try plain_outcome(n, seed, bounds) {
    :nothing => none
    :factor(_, _) => bounds
    :everything => splitting_bounds_between(n, seed, 0, 0, bounds)
  }
}

// The low bounds are the latest that caught no prime, or 0, and `high` the latest that caught all.
spec fn splitting_bounds_between(
  n: Nat,
  seed: Seed,
  low_b1: Int,
  low_b2: Int,
  high: Bounds,
) -> Bounds? {
  require 0 <= low_b1 <= high.b1, low_b1 <= low_b2 <= high.b2
  decreases high.b1 - low_b1 + high.b2 - low_b2

  next = Bounds { b1: (low_b1 + high.b1 + 1) / 2, b2: (low_b2 + high.b2 + 1) / 2 }
  if next == high { return none }

  match try plain_outcome(n, seed, next) {
    :nothing => splitting_bounds_between(n, seed, next.b1, next.b2, high)
    :factor(_, _) => next
    :everything => splitting_bounds_between(n, seed, low_b1, low_b2, next)
  }
}

spec fn plain_split(n: Nat, plan: Plan, curve: Int) -> Bounds? {
  splitting_bounds(n, plan.seed_at(curve), try bounds_of(plan.levels, curve))
}

// These are the only excuses for a curve that doesn't split `n`, however its bounds are searched.
// It catches nothing, or else it catches every prime and they go together at some lower bounds.
spec fn may_fail(n: Nat, seed: Seed, bounds: Bounds) -> Bool {
  match plain_outcome(n, seed, bounds) {
    some(:nothing) => true
    some(:everything) => any edge: Bounds {
      edge.b1 <= bounds.b1 and edge.b2 <= bounds.b2 and go_together(n, seed, edge)
    }
    else => false
  }
}

// These bounds catch every prime. Either they're 1, or lowering each by at most 1 loses them all.
spec fn go_together(n: Nat, seed: Seed, edge: Bounds) -> Bool {
  if plain_outcome(n, seed, edge) != some(:everything) { return false }
  if edge == Bounds { b1: 1, b2: 1 } { return true }

  any lower: Bounds {
    0 <= edge.b1 - lower.b1 <= 1
      and 0 <= edge.b2 - lower.b2 <= 1
      and plain_outcome(n, seed, lower) == some(:nothing)
  }
}

spec fn may_pass_over(n: Nat, plan: Plan, curve: Int) -> Bool {
  bounds = bounds_of(plan.levels, curve) else return true
  may_fail(n, plan.seed_at(curve), bounds)
}

// Returns the first find from `start` on, and spends no time on curves that failed in earlier runs.
pub fn next_find<E>(
  n: Nat,
  plan: Plan,
  start: Position,
  notify: fn(Event) fails E,
) -> (Find, Position)? {
  require n.is_odd()
  proved require start.suits(n, plan)
  claim if succeeds and result is some((find, next)) { find.number == n and next.suits(n, plan) }

  // If the curves that the history has as failed did fail, it only saves time. The find is still a
  // plain search's, and no curve is passed over that had more to give.
  spec is_given = batches_are_faithful()
    and plan.tries_new_curves
    and every curve in start.curve..plan.earlier.tried_on(n).failed { is_spent(n, plan, curve) }
  claim if is_given and succeeds and result is some((find, next)) {
    find.seed == plan.seed_of(next.curve)
      and next.curve >= start.curve
      and plain_split(n, plan, next.curve) == some(find.bounds)
      and every curve in start.curve..next.curve { is_spent(n, plan, curve) }
  }

  claim if is_given and succeeds and result is none {
    every curve: Size {
      if curve >= start.curve { is_spent(n, plan, curve) }
    }
  }

  position = start.past_earlier(n, plan)
  if plan.earlier.tried_on(n).factor is not none
      and find_again(n, plan, position.curve) is some(find) {
    notify(:found(find, position.curve))
    return (find, position)
  }

  if plan.tries_new_curves { first_find(n, plan, position, notify) } else { none }
}

// A history comes from a file, which could say anything. So a find is never taken on trust.
fn find_again(n: Nat, plan: Plan, curve: Size) -> Find? {
  claim if result is some(find) { find.number == n and find.seed == plan.seed_of(curve) }
  claim if batches_are_faithful() { result?.bounds == plain_split(n, plan, curve) }

  bounds = try plan.bounds_at(curve)
  seed = plan.seed_of(curve)
  batch = Batch { n, seeds: [seed], bounds }
  trials = batch.finish(batch.screen())
  find_from(trials[0].outcome, n, seed, bounds)
}

// Returns the first find from `start` on, along with its position.
fn first_find<E>(
  n: Nat,
  plan: Plan,
  start: Position,
  notify: fn(Event) fails E,
) -> (Find, Position)? {
  require n.is_odd()
  proved require start.suits(n, plan)
  claim if succeeds and result is some((find, position)) {
    find.number == n
      and find.seed == plan.seed_of(position.curve)
      and position.curve >= start.curve
      and position.suits(n, plan)
  }

  // The find is a plain search's, and no curve before it would have split the number.
  claim if succeeds and batches_are_faithful() and result is some((find, position)) {
    plain_split(n, plan, position.curve) == some(find.bounds)
      and every curve in start.curve..position.curve { plain_split(n, plan, curve) is none }
  }

  // It only gives up if none of the curves would.
  claim if succeeds and batches_are_faithful() and result is none {
    every curve: Size {
      if curve >= start.curve { plain_split(n, plan, curve) is none }
    }
  }

  // Whatever a plain search would do, this never gives up on a curve without an excuse.
  claim every curve: Size {
    is_passed_over = succeeds
      and if result is some((_, position)) { curve < position.curve } else { true }
    if batches_are_faithful() and curve >= start.curve and is_passed_over {
      may_pass_over(n, plan, curve)
    }
  }

  // What it reports as failed did fail, so a history that keeps that can be relied on.
  claim before failed_event(number, end, _) {
    if batches_are_faithful() {
      number == n and every curve in start.curve..end { is_spent(n, plan, curve) }
    }
  }

  // A recorded seed and bounds give the same find again.
  claim every record: Find {
    if succeeds
        and batches_are_faithful()
        and record.number == n
        and plan.is_one_curve(record.seed, record.bounds)
        and start.curve == 0 {
      result is some((find, _)) and find == record
    }
  }

  prove every record: Find {
    if batches_are_faithful()
        and record.number == n
        and plan.is_one_curve(record.seed, record.bounds) {
      plain_split(n, plan, 0) == some(record.bounds)
    }
  }

  first_open = start.first_open(n, plan)
  var next = start.curve, level_end: Size = 0
  for done, level in plan.levels {
    invariant next >= start.curve and next >= level_end
    invariant every curve: Size {
      if curve >= level_end {
        bounds_of(plan.levels, curve) == bounds_of(plan.levels[done..], curve - level_end)
      }
    }

    spec level_start = level_end
    level_end += level.curve_count
    prove every curve in level_start..level_end {
      bounds_of(plan.levels, curve) == some(level.bounds)
    }

    if next >= level_end { continue }

    notify(:trying(copy n, Level { ..level, curve_count: level_end - next }))
    next = max(next, first_open)
    while next < level_end {
      invariant if batches_are_faithful() {
        every curve in start.curve..next { is_spent(n, plan, curve) }
      }

      end = min(level_end, next + plan.batches_at_once * batch_size)
      verdicts = screen_round(n, plan, next, end, level.bounds)

      // The stages may take many times as long as screening did.
      if verdicts.find_where(verdict => verdict != :cleared) is some(batch)
          and verdicts[batch] is :suspected(_) {
        proof cleared_batches_fail(verdicts, batch, n, plan, next, end, level.bounds)
        notify(failed_event(n, next + batch * batch_size, true))
      }

      trials = try_round(verdicts, n, plan, next, end, level.bounds)
      for at, trial in trials {
        invariant if batches_are_faithful() {
          every curve in start.curve..next + at { is_spent(n, plan, curve) }
        }

        // So may the tries with lower bounds.
        if trial.outcome == :everything { notify(failed_event(n, next + at, true)) }
        if find_from(trial.outcome, n, plan.seed_of(next + at), level.bounds) is some(find) {
          notify(:found(find, next + at))
          catchable = trials.map(each_trial => each_trial.catchable)
          return (find, Position { curve: next + at, round_start: next, catchable })
        }
      }

      next = end
      notify(failed_event(n, next, next >= level_end))
    }
  }

  none
}

fn failed_event(n: Nat, end: Size, is_urgent: Bool) -> Event { :failed(copy n, end, is_urgent) }

// Returns a verdict for each batch of the curves from `first` up to `end`.
fn screen_round(n: Nat, plan: Plan, first: Size, end: Size, bounds: Bounds) -> List<Verdict> {
  require first < end
  claim are_reliable(result, n, plan, first, end, bounds)

  parallel.filled_by((end - first).ceil_div(batch_size), batch => {
    screen_batch(n, plan, first + batch * batch_size, end, bounds)
  })
}

fn screen_batch(n: Nat, plan: Plan, first: Size, end: Size, bounds: Bounds) -> Verdict {
  require first < end
  claim is_about_batch(result, n, plan, first, end, bounds)

  batch_from(n, plan, first, end, bounds).screen()
}

// Returns the trials of a round that has been screened, in order.
fn try_round(
  verdicts: [Verdict],
  n: Nat,
  plan: Plan,
  first: Size,
  end: Size,
  bounds: Bounds,
) -> List<Trial> {
  require first < end
  proved require are_reliable(verdicts, n, plan, first, end, bounds)
  claim result.size == end - first and are_right(result, n, plan, first, bounds)

  batches = parallel.filled_by(verdicts.size, batch => {
    try_batch(verdicts[batch], n, plan, first + batch * batch_size, end, bounds)
  })

  var trials = List<Trial>()
  for done, batch in batches {
    invariant trials.size == min(done * batch_size, end - first)
    invariant are_right(trials, n, plan, first, bounds)

    trials.extend(batch)
  }

  trials
}

fn try_batch(
  verdict: Verdict,
  n: Nat,
  plan: Plan,
  first: Size,
  end: Size,
  bounds: Bounds,
) -> List<Trial> {
  require first < end
  proved require is_about_batch(verdict, n, plan, first, end, bounds)
  claim result.size == min(batch_size, end - first) and are_right(result, n, plan, first, bounds)

  batch_from(n, plan, first, end, bounds).finish(verdict)
}

fn batch_from(n: Nat, plan: Plan, first: Size, end: Size, bounds: Bounds) -> Batch {
  require first < end
  claim result.n == n and result.bounds == bounds and are_seeds_from(result.seeds, plan, first, end)

  seeds = List.filled_by(min(batch_size, end - first), lane => plan.seed_of(first + lane))
  Batch { n, seeds, bounds }
}

// If a curve caught every prime at once, this looks for lower bounds that catch just some of them.
// Otherwise a number whose primes are all small for the bounds would never be split.
fn find_from(outcome: Outcome, n: Nat, seed: Seed, bounds: Bounds) -> Find? {
  proved require attempts.is_sound(outcome, n)
  proved require if batches_are_faithful() { plain_outcome(n, seed, bounds) == some(outcome) }
  claim if result is some(find) { find.number == n and find.seed == seed }
  claim if batches_are_faithful() { result?.bounds == splitting_bounds(n, seed, bounds) }
  claim if batches_are_faithful() and result is none { may_fail(n, seed, bounds) }

  match outcome {
    :nothing => none
    :factor(factor, stage) => Find { number: copy n, factor, seed, bounds, stage }
    :everything => find_between(n, seed, none, bounds)
  }
}

// `high` is the latest try that caught every prime, and `low` the latest that caught none. Until
// there's one of those, each try halves the bounds.
fn find_between(n: Nat, seed: Seed, low: Bounds?, high: Bounds) -> Find? {
  proved require if batches_are_faithful() { plain_outcome(n, seed, high) == some(:everything) }
  proved require if low is some(lower) {
    lower.b1 <= high.b1 and lower.b2 <= high.b2 and plain_outcome(n, seed, lower) == some(:nothing)
  }

  claim if result is some(find) { find.number == n and find.seed == seed }
  claim if batches_are_faithful() {
    result?.bounds == splitting_bounds_between(n, seed, low?.b1 else 0, low?.b2 else 0, high)
  }

  claim if batches_are_faithful() and result is none { may_fail(n, seed, high) }

  bounds = Bounds { b1: halfway(low?.b1, high.b1), b2: halfway(low?.b2, high.b2) }
  if bounds == high { return none }

  match attempts.try_unscreened(n, seed, bounds) {
    :nothing => find_between(n, seed, bounds, high)
    :factor(factor, stage) => Find { number: copy n, factor, seed, bounds, stage }
    :everything => find_between(n, seed, low, bounds)
  }
}

fn halfway(low: Bound?, high: Bound) -> Bound { ((low else 0) + high).ceil_div(2) }
