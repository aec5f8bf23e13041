import random
import ./attempts { Bounds, Outcome }
import ./curves { Seed }
import ./finds { Find }
import ./helpers { is_small_prime, mersenne, number }
import ./histories { History, Tried }
import ./textbook

// Writes the pieces as in "2^3 5 c77", with a letter before each that isn't proven.
fn summary(found: [Piece]) -> Text {
  found
    .map(piece => {
      letter = match piece.label {
        :proven => ""
        :probable => "p"
        :composite => "c"
      }

      if piece.exponent == 1 {
        "{letter}{piece.base}"
      } else {
        "{letter}{piece.base}^{piece.exponent}"
      }
    })
    .join(" ")
}

fn without_curves(n: Nat) -> List<Piece> {
  factor(n, Plan { levels: [], first_seed: 6, batches_at_once: 1 }, _ => {})
}

fn with_curves(n: Nat, first_seed: Seed) -> List<Piece> {
  factor(n, Plan { levels: plans.levels_up_to(15), first_seed, batches_at_once: 1 }, _ => {})
}

test "a number below 2^32 is split into its primes, in order" (n: u32) {
  var total = 1, previous = 1
  for piece in without_curves(nat(Int(n) + 1)) {
    base = Int(piece.base.to_u64() else panic("a piece is larger than the number"))
    expect is_small_prime(base)
      and piece.label == :proven
      and piece.exponent > 0
      and base > previous
    total *= base.pow(piece.exponent)
    previous = base
  }

  expect total == Int(n) + 1
}

test "trial division leaves a labeled remainder" {
  expect summary(without_curves(nat(360))) == "2^3 3^2 5"
  expect summary(without_curves(nat(65_521 * 65_521 * 65_537))) == "65521^2 65537"
  expect summary(without_curves(mersenne(521).shl(100))) == "2^100 p{mersenne(521)}"
  expect summary(without_curves(number("147573952589676412927"))) == "c147573952589676412927"
}

test "a power of the first prime past trial division" {
  exponent = each(2..40)
  expect summary(without_curves(nat(65_537).pow(exponent))) == "65537^{exponent}"
}

test "a power of a long number" {
  expect summary(without_curves(mersenne(521).pow(6).mul(nat(9)))) == "3^2 p{mersenne(521)}^6"
}

// There are few primes to choose from, so that they often repeat.
test "a product of primes past trial division is split completely" (choices: [u8; 4], seed: Seed) {
  primes = choices.map(choice => [65_537, 65_539, 1_000_003, 99_999_989][choice % 4]).sorted()
  var n = one
  for prime in primes { n = n.mul(nat(prime)) }

  expected = primes
    .chunks_by(prime => prime)
    .map(run => Piece { base: nat(run[0]), exponent: run.size, label: :proven })
  expect with_curves(n, seed) == expected
}

// One curve often catches several of these primes at once, and then can't tell them apart.
test "no two pieces share a prime, even if the curves run out" {
  var n = one
  for prime in [65_537, 65_539, 65_543] { n = n.mul(nat(prime).pow(each(1, 2, 5))) }

  levels: List<Level> = [Level { bounds: Bounds { b1: 20, b2: 3_000 }, curve_count: 1 }]
  found = factor(n, Plan { levels, first_seed: each(6..14), batches_at_once: 1 }, _ => {})
  expect pieces.multiply(found) == n
  for at, piece in found {
    expect as_power(piece.base) is none
    for earlier in found[..at] {
      expect naturals.is_below(earlier.base, piece.base) and earlier.base.gcd(piece.base) == one
    }
  }
}

// Returns a curve's last try, by the steps that README.md gives.
fn last_try(n: Nat, seed: Seed, own_bounds: Bounds) -> (Bounds, Outcome) {
  var bounds = own_bounds, caught_all: Bounds? = none, caught_none: Bounds? = none
  loop {
    outcome = attempts.try_unscreened(n, seed, bounds)
    match outcome {
      :factor(_, _) => return (bounds, outcome)
      :everything => caught_all = bounds
      :nothing => caught_none = bounds
    }

    high = caught_all else return (bounds, outcome)
    (low_b1, low_b2) = if caught_none is some(low) { (low.b1, low.b2) } else { (0, 0) }
    next = Bounds { b1: high.b1 - (high.b1 - low_b1) / 2, b2: high.b2 - (high.b2 - low_b2) / 2 }
    if next == high { return (bounds, outcome) }
    bounds = next
  }
}

fn first_split(n: Nat, plan: Plan) -> (Seed, Bounds, Outcome)? {
  for curve, level in plan.levels.flat_map(level => List.filled(level.curve_count, level)) {
    (bounds, outcome) = last_try(n, plan.seed_of(curve), level.bounds)
    if outcome is :factor(_, _) { return (plan.seed_of(curve), bounds, outcome) }
  }

  none
}

// Returns primes that a curve covers at about the same B1, so one halving often loses them all.
fn alike_primes(edit rng: random.Rng, seed: Seed, count: Size) -> List<Int> {
  start = 65_537 + rng.below(100_000)
  need = 20 + rng.below(150)
  var primes = List<Int>()
  for prime in sieve.primes_between(start, start + 10_000) {
    if primes.size == count { break }

    model = textbook.curve(seed, prime) else continue
    if need <= textbook.covering_bound(model.order_primes()) < 2 * need { primes.push(prime) }
  }

  primes
}

test "each part of a number is split by the first curve and bounds that can" (draw: Int) {
  var rng = random.new(draw), n = one
  first_seed = 6 + rng.below(1 << 32)
  for prime in alike_primes(edit rng, first_seed, 2 + rng.below(3)) {
    n = n.mul(nat(prime).pow(1 + rng.below(6) / 5))
  }

  if rng.below(2) == 0 { n = n.mul(mersenne(61)) }

  b1 = 1 + rng.below(400)
  b2 = b1 * [1, 2, 10, 100][rng.below(4)]
  levels = List.filled_by(1 + rng.below(2), at => {
    Level { bounds: Bounds { b1: b1 * 3.pow(at), b2: b2 * 3.pow(at) }, curve_count: 1 + at }
  })

  plan = Plan { levels, first_seed, batches_at_once: 1 }
  var finds = List<Find>()
  found = factor(n, plan, event => if event is :found(find, _) { finds.push(find) })
  for piece in found {
    if piece.label == :composite { expect first_split(piece.base, plan) is none }
  }

  for find in finds {
    expect first_split(find.number, plan)
      == (find.seed, find.bounds, :factor(find.factor, find.stage))
  }
}

test "what the curves can't split stays composite" {
  hard = mersenne(89).mul(mersenne(107))
  plan = Plan { levels: plans.levels_up_to(10), first_seed: 6, batches_at_once: 1 }
  expect summary(factor(hard.pow(2).mul(nat(2 * 1_000_003)), plan, _ => {}))
    == "2 1000003 c{hard}^2"
}

test "a prime past the limit of the strong tests is proven if n - 1 splits far enough" {
  // The second needs curves, and the third needs another proof for a prime in n - 1.
  digits = each(
    "170141183460469231731687303715884105727",
    "21800041420000000111180211243",
    "84179922671405858693140447097",
  )
  expect summary(without_curves(number(digits))) == digits
}

test "a prime whose n - 1 has a factor that's only probably prime isn't proven" {
  n = mersenne(521).mul(nat(336)).add(one)
  expect summary(without_curves(n)) == "p{n}"
}

type Stopped {}

// Returns a number with several primes, some repeated, and curves that find only some of them.
fn drawn_search(edit rng: random.Rng) -> (Nat, Plan) {
  primes = [65_537, 65_539, 65_543, 1_000_003, 99_999_989, 10_000_000_019]
  var n = if rng.below(2) == 0 { one } else { mersenne(61) }
  for _ in 0..2 + rng.below(5) { n = n.mul(nat(primes[rng.below(primes.size)])) }

  levels =
    [10, 40].map(b1 => Level { bounds: plans.usual_bounds(b1), curve_count: 1 + rng.below(12) })
  (n, Plan { levels, first_seed: 6 + rng.below(1 << 32), batches_at_once: 1 })
}

// Returns the finds and the pieces, and adds to the history.
fn run_with(edit history: History, n: Nat, plan: Plan) -> (List<Find>, List<Piece>) {
  var finds = List<Find>()
  found = factor(n, Plan { ..plan, earlier: history }, event => {
    _ = event.add_to(edit history)
    if event is :found(find, _) { finds.push(find) }
  })

  (finds, found)
}

fn run_unbroken(n: Nat, plan: Plan) -> (List<Find>, List<Piece>) {
  var history = History {}
  run_with(edit history, n, plan)
}

test "a search that's stopped and taken up, at any efforts, ends as an unbroken one" (draw: Int) {
  var rng = random.new(draw), history = History {}
  (n, plan) = drawn_search(edit rng)
  lower = Plan { ..plan, levels: [plan.levels[0]] }
  for _ in 0..1 + rng.below(3) {
    effort = if rng.below(3) == 0 { lower } else { plan }
    var events_left = rng.below(15)
    _ = factor(n, Plan { ..effort, batches_at_once: 1 + rng.below(3), earlier: history }, event => {
      if events_left == 0 { fail Stopped {} }
      events_left -= 1
      _ = event.add_to(edit history)
    }) catch Stopped(_) {
      continue
    }
  }

  expect run_with(edit history, n, lower) == run_unbroken(n, lower)
  expect run_with(edit history, n, plan) == run_unbroken(n, plan)

  // Nothing is left to try.
  _ = factor(n, Plan { ..plan, earlier: history }, event => { expect event is :found(_, _) })
}

test "a history that's made up gives no false find or piece" (draw: Int) {
  var rng = random.new(draw), history = History {}
  (n, plan) = drawn_search(edit rng)
  _ = run_with(edit history, n, plan)
  for part in history.by_number.keys() {
    made_up: Nat? = if rng.below(3) == 0 { none } else { nat([0, 1, 7, 65_537][rng.below(4)]) }
    history.by_number[part] = Tried { failed: rng.below(12), factor: made_up }
  }

  (finds, found) = run_with(edit history, n, plan)
  expect pieces.multiply(found) == n
  for find in finds {
    expect attempts.try_unscreened(find.number, find.seed, find.bounds)
      == :factor(find.factor, find.stage)
  }

  for at, piece in found {
    expect found[..at].all(earlier => earlier.base.gcd(piece.base) == one)
  }
}
