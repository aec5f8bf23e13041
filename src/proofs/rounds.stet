// Why a round's trials are those of its curves.
part of rounds

pub spec fn Round.is_in_plan(self) -> Bool {
  every curve in @first..@end { bounds_of(@plan.levels, curve) == some(@bounds) }
}

pub spec fn Round.is_spent_before(self, end: Int) -> Bool {
  every curve in @first..end { is_spent(@n, @plan, curve) }
}

spec fn Round.has_batch(self, batch: Batch, at: Int) -> Bool {
  opaque
  start = @first + at * batch_size
  batch.n == @n
    and batch.bounds == @bounds
    and batch.seeds.size == min(batch_size, @end - start)
    and every lane, seed in batch.seeds { seed == @plan.seed_at(start + lane) }
}

// The verdict can be relied on for this one of the round's batches.
spec fn Round.is_reliable(self, verdict: Verdict, at: Int) -> Bool {
  opaque
  not batches_are_faithful() or any batch: Batch {
    @has_batch(batch, at) and attempts.is_reliable(verdict, batch)
  }
}

spec fn Round.are_trials_of_batch(self, trials: [Trial], at: Int) -> Bool {
  opaque
  start = @first + at * batch_size
  trials.size == min(batch_size, @end - start) and @are_right(trials, start)
}

// These are the trials of the curves from `start` on.
spec fn Round.are_right(self, trials: [Trial], start: Int) -> Bool {
  every at, trial in trials {
    attempts.is_sound(trial.outcome, @n)
      and if batches_are_faithful() {
        attempts.is_faithful(trial, @n, @plan.seed_at(start + at), @bounds)
      } else {
        true
      }
  }
}

proof fn Round.cleared_batches_fail(self, verdicts: [Verdict], count: Int) {
  require 0 <= count < verdicts.size, @first + count * batch_size < @end
  require every at in 0..count { verdicts[at] == :cleared and @is_reliable(verdicts[at], at) }
  claim if batches_are_faithful() {
    every curve in @first..@first + count * batch_size {
      plain_outcome(@n, @plan.seed_at(curve), @bounds) == some(:nothing)
    }
  }

  if count > 0 { @cleared_batches_fail(verdicts, count - 1) }
}
