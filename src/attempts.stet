// Tries a batch of curves on a number. What a curve finds depends on the number, its seed and the
// bounds, and on nothing else, which is why a recorded seed and bounds find the same factor again.
import big { Nat }
import ./curves { Curves, Point, Seed }
import ./divisors { divides, gcd, is_proper_divisor }
import ./naturals { one }
import ./rows
import ./screening { Screen }
import ./stage_one
import ./stage_two

pub const batch_size = rows.lanes

// One curve would take months to reach this, and the sieve's own primes still fit in memory.
pub const max_bound = 1_000_000_000_000_000

pub type Bound = Int where 1 <= it <= max_bound

// There's no stage 2 if the two are equal.
pub data Bounds { b1: Bound, b2: Bound } where b1 <= b2

// Curves that are tried on an odd number side by side, one in each lane.
pub data Batch { n: Nat, seeds: List<Seed>, bounds: Bounds } where 1 <= seeds.size <= batch_size

pub type Stage = Int where 1 <= it <= 2

pub type Outcome =
  | nothing
  | everything  // The curve caught all of the number's primes at once, which doesn't split it.
  | factor(Nat, Stage)

pub data Trial {
  outcome: Outcome,
  catchable: Nat,  // A multiple of each prime that the curve might catch in a part of the number.
}

// What screening says of a batch.
pub type Verdict =
  | unscreened
  | cleared               // No curve catches anything.
  | suspected(part: Nat)  // This divisor is made of the primes that any of the curves might catch.
  | settled(caught: Nat)  // The batch is one curve, whose stage 1 caught this divisor.

// A factor really does split the number.
pub spec fn is_sound(outcome: Outcome, n: Nat) -> Bool {
  opaque
  if outcome is :factor(factor, _) { is_proper_divisor(factor.value(), n.value()) } else { true }
}

// What a curve finds by itself, with no screening. To a proof it's none if that never returns.
pub spec fn plain_outcome(n: Nat, seed: Seed, bounds: Bounds) -> Outcome? {
  opaque
  outcome_if_any(n, seed, bounds)
}

fn outcome_if_any(n: Nat, seed: Seed, bounds: Bounds) -> Outcome? {
  try_unscreened(n, seed, bounds)
}

// A curve finds nothing in any divisor of `n` that's coprime to `catchable`.
pub spec fn catches_only(catchable: Nat, n: Nat, seed: Seed, bounds: Bounds) -> Bool {
  opaque
  every part: Nat {
    if divides(part.value(), n.value()) and gcd(part.value(), catchable.value()) == 1 {
      plain_outcome(part, seed, bounds) == some(:nothing)
    }
  }
}

// This is all that the search's claims assume about curves, and it's only tested.
pub spec fn batches_are_faithful() -> Bool {
  opaque
  every batch: Batch {
    if batch.screen() returns verdict { is_reliable(verdict, batch) }
  }
}

// In a screened batch, each curve finds what it does by itself, and catches only what its trial
// says.
pub spec fn is_reliable(verdict: Verdict, batch: Batch) -> Bool {
  opaque
  every lane, seed in batch.seeds {
    (verdict != :cleared or plain_outcome(batch.n, seed, batch.bounds) == some(:nothing))
      and if batch.finish(verdict) returns trials {
        trials.get(lane) is some(trial) and is_faithful(trial, batch.n, seed, batch.bounds)
      }
  }
}

pub spec fn is_faithful(trial: Trial, n: Nat, seed: Seed, bounds: Bounds) -> Bool {
  plain_outcome(n, seed, bounds) == some(trial.outcome)
    and catches_only(trial.catchable, n, seed, bounds)
}

// Screens the curves, if that saves time.
pub fn Batch.screen(self) -> Verdict {
  Bounds { b1, b2 } = @bounds
  if not screening.is_worthwhile(@n, b1, b2) { return :unscreened }

  // A curve by itself doesn't wait for a sweep up to B2 unless its stage 1 catches nothing.
  screen = Screen(@n, @seeds_by_lane(), b1, b2)
  if @seeds.size == 1 and b1 < b2 {
    caught = @caught_in_stage_one(screen.stage_one_suspect_part())
    if caught != one { return :settled(caught) }
  }

  part = screen.suspect_part()
  if part == one { :cleared } else { :suspected(part) }
}

// Does what screening has left to do, and returns what each curve finds.
pub fn Batch.finish(self, verdict: Verdict) -> List<Trial> {
  claim result.size == @seeds.size
  claim every trial in result { is_sound(trial.outcome, @n) }

  match verdict {
    :unscreened => @run_stages(@n)
    :cleared => @run_stages(one)
    :suspected(part) => @run_stages(part)
    :settled(caught) =>
      List.filled(@seeds.size, Trial { outcome: outcome_of(@n, caught, 1), catchable: @n })
  }
}

// Tries one curve with the stages alone.
pub fn try_unscreened(n: Nat, seed: Seed, bounds: Bounds) -> Outcome {
  claim is_sound(result, n)

  Batch { n, seeds: [seed], bounds }.run_stages(n)[0].outcome
}

// Runs the stages modulo a divisor of the number, which has to hold all that they would catch.
fn Batch.run_stages(self, part: Nat) -> List<Trial> {
  claim result.size == @seeds.size
  claim every trial in result { is_sound(trial.outcome, @n) }

  if part == one {
    return List.filled(@seeds.size, Trial { outcome: :nothing, catchable: one })
  }

  Bounds { b1, b2 } = @bounds
  var (all_lanes, point) = @after_stage_one(part)
  var trials = all_lanes.ring.values(point, 1)[..@seeds.size].map(z => {
    caught = part.gcd(z)
    Trial { outcome: outcome_of(@n, caught, 1), catchable: caught }
  })

  if b1 == b2 { return trials }

  // No curve needs stage 2 here, but it may catch something in what a find leaves.
  if trials.all(trial => trial.outcome != :nothing) {
    return trials.map(trial => Trial { ..trial, catchable: part })
  }

  for lane, product in stage_two.run(edit all_lanes, point, b1, b2)[..@seeds.size] {
    caught = part.gcd(product)
    edit trial = trials[lane]
    if trial.outcome == :nothing { trial.outcome = outcome_of(@n, caught, 2) }
    trial.catchable = trial.catchable.mul(caught)
  }

  trials
}

// Returns the divisor of `part` that the first curve's stage 1 catches.
fn Batch.caught_in_stage_one(self, part: Nat) -> Nat {
  if part == one { return one }

  (all_lanes, point) = @after_stage_one(part)
  part.gcd(all_lanes.ring.values(point, 1)[0])
}

fn Batch.after_stage_one(self, modulus: Nat) -> (Curves, Point) {
  var (all_lanes, point) = curves.from_seeds(modulus, @seeds_by_lane())
  stage_one.run(edit all_lanes, edit point, @bounds.b1)
  (all_lanes, point)
}

// Spare lanes repeat the last curve, so that nothing waits for a curve that wasn't asked for.
fn Batch.seeds_by_lane(self) -> [Seed; batch_size] {
  var seeds: [Seed; batch_size] = [@seeds[@seeds.size - 1]; batch_size]
  for lane, seed in @seeds { seeds[lane] = seed }
  seeds
}

// The value that a stage ends with is a multiple of each prime that it caught, and so is `caught`.
// That already divides `n`, so the proved gcd takes just one step.
fn outcome_of(n: Nat, caught: Nat, stage: Stage) -> Outcome {
  require not n.is_zero()
  claim is_sound(result, n)

  divisor = naturals.proved_gcd(n, caught)
  proof {
    divisors.gcd_divides(n.value(), caught.value())
    divisor.equals_by_value(one)
    divisor.equals_by_value(n)
  }

  if divisor == one { return :nothing }
  if divisor == n { :everything } else { :factor(divisor, stage) }
}
