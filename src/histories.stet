// What a search has tried and found so far, on its number and on each part of it.
import big { Nat }
import ./naturals

// A number's first `failed` curves didn't split it, counting those that failed on a number that it
// came from. If there's a factor, the next curve found it.
pub data Tried { failed: Size = 0, factor: Nat? = none }

pub fn Tried.curve_count(self) -> Int {
  if @factor is none { @failed } else { @failed + 1 }
}

pub data History { by_number: Map<Nat, Tried> = Map() }

pub fn History.tried_on(self, n: Nat) -> Tried { @by_number.get(n) else Tried {} }

// Counts the curves that were tried on a piece, or on a number that it came from.
pub fn History.curves_had_by(self, piece: Nat) -> Int {
  var count = 0
  for n, tried in @by_number {
    if naturals.remainder(n, piece).is_zero() { count = max(count, tried.curve_count()) }
  }

  count
}

// Adds what a run has learned about `n`, or returns false if it's known already.
pub fn History.add(edit self, n: Nat, tried: Tried) -> Bool {
  is_new = tried.curve_count() > @tried_on(n).curve_count()
  if is_new { @by_number[n] = tried }
  is_new
}
