// Lets the parts of a number go on from the round that split it.
import big { Nat }
import ./attempts { batches_are_faithful, catches_only }
import ./divisors { divides }
import ./events { Event, failed_event }
import ./naturals { one }
import ./plain_search { is_spent }
import ./plans { Plan, bounds_of }

// Where a search of a number left off, so that its divisors can go on from there. The curves before
// `curve` have failed. `catchable` is from each trial in the last round, from `round_start` on.
pub data Position { curve: Size = 0, round_start: Size = 0, catchable: List<Nat> = [] }

// The position holds for this number, so a curve that can catch none of its primes can be skipped.
pub spec fn Position.suits(self, n: Nat, plan: Plan) -> Bool {
  opaque
  if batches_are_faithful() {
    every at, multiple in @catchable {
      bounds_of(plan.levels, @round_start + at) is some(bounds)
        and catches_only(multiple, n, plan.seed_at(@round_start + at), bounds)
    }
  } else {
    true
  }
}

pub proof fn Position.suits_divisor(self, n: Nat, plan: Plan, part: Nat) {
  require @suits(n, plan), divides(part.value(), n.value())
  claim @suits(part, plan)
}

// Moves past the curves that failed on `n` in earlier runs.
pub fn Position.past_earlier(self, n: Nat, plan: Plan) -> Position {
  claim if @suits(n, plan) { result.suits(n, plan) }

  Position { ..self, curve: max(@curve, plan.earlier.tried_on(n).failed) }
}

// Returns the first curve from here on that the last round hasn't ruled out for `n`.
pub fn Position.first_open(self, n: Nat, plan: Plan) -> Size {
  require n.is_odd()
  proved require @suits(n, plan)
  claim result >= @curve
  claim if batches_are_faithful() {
    every curve in @curve..result { is_spent(n, plan, curve) }
  }

  var next = @curve
  while @catchable.get(next - @round_start) is some(multiple)
      and naturals.proved_gcd(n, multiple) == one {
    next += 1
  }

  next
}

// Reports the curves that ran with a find, and that have nothing to give in this part of its
// number.
pub fn report_ruled_out<E>(part: Nat, plan: Plan, start: Position, notify: fn(Event) fails E) {
  require part.is_odd()
  proved require start.suits(part, plan)
  claim before failed_event(number, end, _) {
    if batches_are_faithful() {
      number == part and every curve in start.curve..end { is_spent(part, plan, curve) }
    }
  }

  end = start.first_open(part, plan)
  if end > start.curve { notify(failed_event(part, end, :parts)) }
}
