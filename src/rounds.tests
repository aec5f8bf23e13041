import ./helpers { mersenne }
import ./naturals { nat }
import ./plans { Level }

test "the default levels have short stages at 100 digits, and a high bound or length has not" {
  (bits, b1, b2, is_short) = each(
    (333, 50_000, 5_000_000, true),
    (333, 250_000, 250_000, false),
    (333, 1, 100_000_000, false),
    (8_192, 2_000, 200_000, false),
    (20, attempts.max_bound, attempts.max_bound, false),
  )
  (n, plan) = (mersenne(bits), Plan { levels: [], first_seed: 6, batches_at_once: 1 })
  round = Round { n, plan, first: 0, end: 1, bounds: Bounds { b1, b2 } }
  expect round.has_short_stages() == is_short
}

// Seed 40 is the first to catch a prime. The last batch has 1 to 8 curves.
test "a round has the same trials in one pass as in two" {
  n = nat(535_006_138_814_359).mul(mersenne(89))
  (end, bounds) = (each(9, 11, 16), Bounds { b1: 2_000, b2: 200_000 })
  short = Plan { levels: [Level { bounds, curve_count: end }], first_seed: 30, batches_at_once: 2 }
  long = Plan { ..short, max_short_cost: 0 }
  trials = Round { n, plan: short, first: 0, end, bounds }.trials(_ => {})
  expect trials == Round { n, plan: long, first: 0, end, bounds }.trials(_ => {})
  expect trials.any(trial => trial.outcome is :factor(_, _)) == (end > 10)
}
