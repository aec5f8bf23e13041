// Why skipping curves loses no find.
part of search

spec fn are_seeds_from(seeds: [Seed], plan: Plan, first: Int, end: Int) -> Bool {
  seeds.size == min(batch_size, end - first)
    and every lane, seed in seeds { seed == plan.seed_at(first + lane) }
}

// The verdict can be relied on for the batch that starts at `first`, in a round that ends at `end`.
spec fn is_about_batch(
  verdict: Verdict,
  n: Nat,
  plan: Plan,
  first: Int,
  end: Int,
  bounds: Bounds,
) -> Bool {
  not batches_are_faithful() or any batch: Batch {
    batch.n == n
      and batch.bounds == bounds
      and are_seeds_from(batch.seeds, plan, first, end)
      and attempts.is_reliable(verdict, batch)
  }
}

spec fn are_reliable(
  verdicts: [Verdict],
  n: Nat,
  plan: Plan,
  first: Int,
  end: Int,
  bounds: Bounds,
) -> Bool {
  verdicts.size == (end - first).ceil_div(batch_size) and every batch, verdict in verdicts {
    is_about_batch(verdict, n, plan, first + batch * batch_size, end, bounds)
  }
}

proof fn cleared_batches_fail(
  verdicts: [Verdict],
  count: Int,
  n: Nat,
  plan: Plan,
  first: Int,
  end: Int,
  bounds: Bounds,
) {
  require 0 <= count < verdicts.size, are_reliable(verdicts, n, plan, first, end, bounds)
  require every batch in 0..count { verdicts[batch] == :cleared }
  claim if batches_are_faithful() {
    every curve in first..first + count * batch_size {
      plain_outcome(n, plan.seed_at(curve), bounds) == some(:nothing)
    }
  }

  if count > 0 {
    cleared_batches_fail(verdicts, count - 1, n, plan, first, end, bounds)
  }
}

// These are the trials of the curves from `first` on.
spec fn are_right(trials: [Trial], n: Nat, plan: Plan, first: Int, bounds: Bounds) -> Bool {
  every at, trial in trials {
    attempts.is_sound(trial.outcome, n)
      and if batches_are_faithful() {
        attempts.is_faithful(trial, n, plan.seed_at(first + at), bounds)
      } else {
        true
      }
  }
}
