import ./helpers
import ./naturals { nat }

fn level(b1: Size, b2: Size, curve_count: Size) -> Level {
  Level { bounds: Bounds { b1, b2 }, curve_count }
}

fn rising_plan(first_seed: Seed, batches_at_once: Size) -> Plan {
  Plan {
    levels: [level(5, 20, 11), level(20, 300, 5), level(100, 2000, 200)],
    first_seed,
    batches_at_once,
  }
}

test "a find doesn't depend on the number of cores, and can be repeated" (seed: Seed, cores: u8) {
  n = nat(10_000_019 * 100_000_007)
  (find, curve) =
    first_find(n, rising_plan(seed, 1), 0, _ => {}) else panic("216 curves are plenty")
  expect find.factor == nat(10_000_019) or find.factor == nat(100_000_007)
  expect first_find(n, rising_plan(seed, 2 + cores % 3), 0, _ => {}) == (find, curve)
  expect first_find(n, rising_plan(seed, 1), curve, _ => {}) == (find, curve)

  again = Plan {
    levels: [Level { bounds: find.bounds, curve_count: 1 }],
    first_seed: find.seed,
    batches_at_once: 1,
  }

  expect first_find(n, again, 0, _ => {}) == (find, 0)
}

test "the bounds rise as curves fail" {
  n = helpers.mersenne(61).mul(helpers.mersenne(89))
  plan = Plan {
    levels: [level(5, 20, 11), level(20, 300, 5), level(30, 400, 9)],
    first_seed: 6,
    batches_at_once: 1,
  }

  var events = List<Event>()
  expect first_find(n, plan, 13, event => events.push(event)) is none
  expect events == [:trying(n, level(20, 300, 3)), :trying(n, level(30, 400, 9))]
}

test "a curve past the end of the plan doesn't count, though it's in the last batch" {
  n = nat(10_000_019 * 100_000_007)
  (_, curve) = first_find(n, rising_plan(6, 1), 0, _ => {}) else panic("216 curves are plenty")
  var plan = rising_plan(6, 1)
  plan.levels[2].curve_count = curve - 16
  expect curve % 8 != 0
  expect first_find(n, plan, 0, _ => {}) is none
}

test "bounds that catch every prime are lowered, and the lower ones are recorded" {
  n = nat(65_537 * 65_539)
  plan = Plan { levels: [level(6000, 6000, 8)], first_seed: 6, batches_at_once: 1 }
  (find, _) = first_find(n, plan, 0, _ => {}) else panic("it should have been split")
  expect find.bounds.b1 < 6000
  expect attempts.try_curves(n, [find.seed; 8], find.bounds)[0] == :factor(find.factor, find.stage)
}
