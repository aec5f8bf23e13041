// No time passes in these tests, so a run only saves what it counts as unable to wait.
import big { Nat }
import random
import system { FakeDisk }
import ./attempts { Bounds }
import ./events { Next }
import ./factoring
import ./finds { Find }
import ./helpers { input, mersenne }
import ./naturals { nat }
import ./plans { Plan }

with Fs, Disk, FileInfo, FileControl = FakeDisk.new()

fn saved_work() -> Work { load("w").kept?.work else panic("a run saves as it starts") }

test "failed curves are saved at once, unless another round like the last comes next" {
  next = each(Next.all)
  work = Work { number: input("15"), first_seed: 6, goal: :rising(10) }
  var file = WorkFile.start(Loaded { path: "w", kept: none }, work)
  file.keep(:failed(nat(15), 8, next))
  expect saved_work().history.tried_on(nat(15)).failed == if next == :another_round { 0 } else { 8 }
}

// Returns the first curve from `first` on that isn't over for `rest`, once a round of all the
// plan's curves has been run on `n`. A batch gets no stage 2 if stage 1 settles each of its curves.
fn first_under_way(n: Nat, rest: Nat, plan: Plan, first: Size) -> Size {
  level = plan.levels[0]
  stage_one = Bounds { b1: level.bounds.b1, b2: level.bounds.b1 }
  is_settled = List.filled_by(level.curve_count, curve => {
    attempts.try_unscreened(n, plan.seed_of(curve), stage_one) != :nothing
  })

  for curve in first..level.curve_count {
    batch = is_settled[curve / 8 * 8..].first_items(8)
    if level.bounds != stage_one and not batch.has(false) { return curve }
    if attempts.try_unscreened(rest, plan.seed_of(curve), level.bounds) != :nothing { return curve }
  }

  level.curve_count
}

type Killed {}

// Stops a run when it starts on a part of its number, and returns its find and that find's curve.
fn kill_after_find(work: Work, plan: Plan) -> (Find, Size)? {
  var file = WorkFile.start(Loaded { path: "w", kept: none }, work), first: (Find, Size)? = none
  _ = factoring.factor(work.number.nat, plan, event => {
    if first is not none and event is :trying(_, _) { fail Killed {} }
    if event is :found(find, curve) { first = (copy find, curve) }
    file.keep(event)
  }) catch Killed(_) {
    return first
  }

  none
}

// The two long primes are seldom caught. If they are squared, a find may leave a perfect power.
test "a kill after a find loses no curve that's over, and going on repeats none" (draw: Int) {
  var rng = random.new(draw), n = mersenne(61).mul(nat(10_000_000_019)).pow(1 + rng.below(2))
  for prime in [65_537, 1_000_003, 99_999_989] {
    if rng.below(3) > 0 { n = n.mul(nat(prime)) }
  }

  b1 = 5 + rng.below(40)
  goal: works.Goal = :fixed(Bounds { b1, b2: b1 * [1, 20][rng.below(2)] }, 1 + rng.below(16))
  work = Work { number: input("{n}"), first_seed: 6 + rng.below(1 << 32), goal }
  plan = work.plan(2)
  (find, curve) = kill_after_find(work, plan) else return
  (_, rest) = naturals.divide_out(find.number, find.factor)
  over = first_under_way(find.number, rest, plan, curve)
  expect saved_work().history.curves_had_by(rest) == max(over, curve + 1)

  _ = factoring.factor(n, saved_work().plan(2), event => {
    if event is :trying(part, level) and naturals.remainder(rest, part).is_zero() {
      expect find.factor.gcd(part) != naturals.one
        or level.curve_count <= plan.levels[0].curve_count - over
    }
  })
}
