import random
import ./attempts { Bounds }
import ./curves { Seed }
import ./events { Next }
import ./helpers
import ./naturals { nat, one }
import ./sieve

fn level(b1: Size, b2: Size, curve_count: Size) -> Level {
  Level { bounds: Bounds { b1, b2 }, curve_count }
}

fn rising_plan(first_seed: Seed, batches_at_once: Size) -> Plan {
  Plan {
    levels: [level(5, 20, 11), level(20, 300, 5), level(100, 2000, 200)],
    first_seed,
    batches_at_once,
  }
}

// Returns the first find from this curve on, and its curve's number.
fn find_from_curve(n: Nat, plan: Plan, curve: Size) -> (Find, Size)? {
  (find, position) = try try_new_curves(n, plan, Position { curve }, _ => {})
  (find, position.curve)
}

test "a find doesn't depend on the number of cores, and can be repeated" (seed: Seed, cores: u8) {
  n = nat(10_000_019 * 100_000_007)
  (find, curve) = find_from_curve(n, rising_plan(seed, 1), 0) else panic("216 curves are plenty")
  expect find.factor == nat(10_000_019) or find.factor == nat(100_000_007)
  expect find_from_curve(n, rising_plan(seed, 2 + cores % 3), 0) == (find, curve)
  expect find_from_curve(n, rising_plan(seed, 1), curve) == (find, curve)

  again = Plan {
    levels: [Level { bounds: find.bounds, curve_count: 1 }],
    first_seed: find.seed,
    batches_at_once: 1,
  }

  expect find_from_curve(n, again, 0) == (find, 0)
}

test "the bounds rise as curves fail" {
  n = helpers.mersenne(61).mul(helpers.mersenne(89))
  plan = Plan {
    levels: [level(5, 20, 11), level(20, 300, 5), level(30, 400, 9)],
    first_seed: 6,
    batches_at_once: 1,
  }

  var events = List<Event>()
  expect try_new_curves(n, plan, Position { curve: 13 }, event => events.push(event)) is none
  expect events == [
    :trying(n, level(20, 300, 3)),
    :failed(n, 16, :end_of_level),
    :trying(n, level(30, 400, 9)),
    :failed(n, 24, :another_round),
    :failed(n, 25, :end_of_level),
  ]
}

test "a curve past the end of the plan doesn't count, though it's in the last batch" {
  n = nat(10_000_019 * 100_000_007)
  (_, curve) = find_from_curve(n, rising_plan(6, 1), 0) else panic("216 curves are plenty")
  var plan = rising_plan(6, 1)
  plan.levels[2].curve_count = curve - 16
  expect curve % 8 != 0
  expect find_from_curve(n, plan, 0) is none
}

test "bounds that catch every prime are lowered, and the lower ones are recorded" {
  n = nat(65_537 * 65_539)
  plan = Plan { levels: [level(6000, 6000, 8)], first_seed: 6, batches_at_once: 1 }
  (find, _) = find_from_curve(n, plan, 0) else panic("it should have been split")
  expect find.bounds.b1 < 6000
  expect attempts.try_unscreened(n, find.seed, find.bounds) == :factor(find.factor, find.stage)
}

// Seed 565 loses both primes in a step of 1. Seed n still catches both with bounds of 1, and seed
// n + 1 with bounds of 2 but not 1.
test "a curve that can't part its primes finds nothing, and the search goes on" {
  n = nat(470_010_529_687)
  (first_seed, failures) = each((565, 1), (470_010_529_687, 2))
  plan = Plan { levels: [level(2_000, 200_000, 3)], first_seed, batches_at_once: 1 }
  expect attempts.try_unscreened(n, first_seed, plan.levels[0].bounds) == :everything
  expect find_from_curve(n, plan, 0) is some((_, curve)) and curve == failures
}

// The second prime is either caught in the same round as the first, or not at all.
test "skipping the curves that were screened doesn't change what a divisor gets" {
  rest = nat(each(10_000_000_019, 2_305_843_009_213_693_951)).mul(helpers.mersenne(89))
  plan = Plan {
    levels: [level(2_000, 2_000, 16)],
    first_seed: 6,
    batches_at_once: 1,
    max_short_cost: each(0, 1 << 56),
  }

  (find, position) = try_new_curves(rest.mul(nat(1_000_003)), plan, Position {}, _ => {})
    else panic("1,000,003 is easy")
  expect find.factor == nat(1_000_003) and position.catchable.size == 8

  var skipping = List<Event>(), plain = List<Event>()
  _ = try_new_curves(rest, plan, position, event => skipping.push(event))
  _ = try_new_curves(rest, plan, Position { curve: position.curve }, event => plain.push(event))

  // Their rounds end at different curves within a level.
  skipping.retain(event => event is not :failed(_, 0..16, _))
  plain.retain(event => event is not :failed(_, 0..16, _))
  expect skipping == plain
  expect plain.all(event => event is not :found(_, _))
    == position.catchable.all(multiple => rest.gcd(multiple) == one)
}

// Returns each count of failed curves that isn't followed by another round, up to the first find.
fn reports_before_waits(n: Nat, plan: Plan) -> List<(Size, Next)> {
  var reports = List<(Size, Next)>()
  _ = try_new_curves(n, plan, Position {}, event => {
    if event is :failed(_, end, next) and next != :another_round { reports.push((end, next)) }
  })

  reports
}

// Seed 40 is the first to catch a prime, and it's in the second batch.
test "the batches that screening cleared are saved before long stages are run on the next" {
  plan = Plan {
    levels: [level(2_000, 200_000, 16)],
    first_seed: 30,
    batches_at_once: each(1, 2),
    max_short_cost: 0,
  }

  expect reports_before_waits(nat(535_006_138_814_359).mul(helpers.mersenne(89)), plan)
    == [(8, :stages)]
}

// Seed 35 catches neither prime, and seed 36 catches both.
test "the curves that failed are saved before a later one tries lower bounds" {
  plan = Plan { levels: [level(100, 1_000, 8)], first_seed: 35, batches_at_once: 1 }
  expect reports_before_waits(nat(1_000_003 * 1_000_033), plan) == [(1, :lower_bounds)]
}

// A stage 2 with this bound would never end. With a B1 this low, many of the finds are lucky ones.
test "one curve whose tries stage 1 settles gets the same find with the highest B2" (draw: Int) {
  var rng = random.new(draw)
  start = 65_537 + rng.below(100_000)
  primes = sieve.primes_between(start, start + 300)
  n = nat(primes[0]).mul(if rng.below(3) == 0 { nat(primes[1]) } else { helpers.mersenne(61) })
  b1 = 10 + rng.below(300)
  first_seed = 6 + rng.below(1 << 32)
  for seed in first_seed..first_seed + 4 {
    expected = find_with_no_stage_two(n, seed, b1) else continue
    var plan = Plan {
      levels: [level(b1, attempts.max_bound, 1)],
      first_seed: seed,
      batches_at_once: 4,
    }

    for _ in ["at first", "from a history"] {
      (find, _) = next_find(n, plan, Position {}, _ => {}) else panic("stage 1 splits it")
      expect (find.factor, find.bounds.b1, find.stage) == (expected.0, expected.1, 1)
      _ = Event.found(find, 0).add_to(edit plan.earlier)
    }
  }
}

// Returns a factor and its B1, if stage 1 finds one before any halving of B1 has lost every prime.
fn find_with_no_stage_two(n: Nat, seed: Seed, b1: Size) -> (Nat, Size)? {
  match attempts.try_unscreened(n, seed, Bounds { b1, b2: b1 }) {
    :nothing => none
    :factor(factor, _) => (factor, b1)
    :everything => if b1 > 1 { find_with_no_stage_two(n, seed, b1.ceil_div(2)) } else { none }
  }
}
