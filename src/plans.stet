// Says which curves to try, in what order and with what bounds.
import ./attempts { Bound, Bounds }
import ./curves { Seed, min_seed }
import ./histories { History }

// A run of curves with the same bounds.
pub data Level { bounds: Bounds, curve_count: Size }

// Curves are numbered from 0 across all of the levels, and take consecutive seeds. What's found
// doesn't depend on how many batches run at once.
pub data Plan {
  levels: List<Level>,
  first_seed: Seed,
  batches_at_once: Size,
  earlier: History = History {},  // What earlier runs got from these same curves.
  tries_new_curves: Bool = true,  // If not, it only makes the earlier finds again.
  max_short_cost: Size = usual_short_cost,
} where batches_at_once > 0

// A round's stages count as short up to this cost, which is (100 B1 + B2) times the square of the
// number's bits. That's under half a second with AVX-512, and two seconds with AVX2, so finished
// work can wait for them and still be saved within five.
const usual_short_cost = 2_000_000_000_000

pub const max_digits = 70

// The length of the largest factors to look for.
pub type Digits = Int where 1 <= it <= max_digits

// With B2 = 100 B1, it takes about this many curves on average to find a factor of this length.
// These are the usual figures, with the counts rounded up to fill whole batches on four cores.
table Effort | digits: Digits | b1: Bound     | curve_count: Size {
  to_10      | 10             | 200           | 32
  to_15      | 15             | 2_000         | 32
  to_20      | 20             | 11_000        | 96
  to_25      | 25             | 50_000        | 320
  to_30      | 30             | 250_000       | 704
  to_35      | 35             | 1_000_000     | 1_824
  to_40      | 40             | 3_000_000     | 5_120
  to_45      | 45             | 11_000_000    | 10_624
  to_50      | 50             | 43_000_000    | 19_328
  to_55      | 55             | 110_000_000   | 49_024
  to_60      | 60             | 260_000_000   | 124_000
  to_65      | 65             | 850_000_000   | 210_016
  to_70      | 70             | 2_900_000_000 | 340_000
}

// Stage 2 takes about as long as stage 1 with this B2.
pub fn usual_bounds(b1: Bound) -> Bounds { Bounds { b1, b2: min(100 * b1, attempts.max_bound) } }

// Returns the levels with rising bounds, up to the first that suits factors of this length.
pub fn levels_up_to(digits: Digits) -> List<Level> {
  var levels = List<Level>()
  for effort in Effort.all {
    levels.push(Level { bounds: usual_bounds(effort.b1), curve_count: effort.curve_count })
    if effort.digits >= digits { break }
  }

  levels
}

// Returns the levels that the first `count` curves are in, with just those curves.
pub fn first_curves(levels: [Level], count: Int) -> List<Level> {
  var first = List<Level>(), left = count
  for level in levels {
    if left == 0 { break }

    curve_count = min(left, level.curve_count)
    first.push(Level { ..level, curve_count })
    left -= curve_count
  }

  first
}

// After the largest seed comes the smallest, so every curve has a seed that can be given again.
pub fn Plan.seed_of(self, curve: Size) -> Seed {
  claim result == @seed_at(curve)

  seed_count = Int.max_value() - min_seed + 1
  min_seed + Int((i128(@first_seed) - min_seed + curve) % seed_count)
}

pub spec fn Plan.seed_at(self, curve: Int) -> Seed {
  opaque

  claim if curve == 0 { result == @first_seed }

  min_seed + (@first_seed - min_seed + curve).floor_mod((1 << 63) - min_seed)
}

pub spec fn Plan.is_one_curve(self, seed: Seed, bounds: Bounds) -> Bool {
  @first_seed == seed and @levels == [Level { bounds, curve_count: 1 }]
}

pub fn Plan.bounds_at(self, curve: Size) -> Bounds? {
  claim result == bounds_of(@levels, curve)

  var left = curve
  for level in @levels {
    if left < level.curve_count { return level.bounds }
    left -= level.curve_count
  }

  none
}

// The bounds of a curve, or none if it's past the last level.
pub spec fn bounds_of(levels: [Level], curve: Int) -> Bounds? {
  level = levels.first() else return none
  if curve < level.curve_count {
    level.bounds
  } else {
    bounds_of(levels[1..], curve - level.curve_count)
  }
}
