// Multiplies a point by a prime along a Lucas chain, by Montgomery's PRAC. That takes about 9
// products for each bit, where his ladder takes 12.
//
// A chain keeps three multiples a, b and c = a - b of the point, and two numbers d and e such that
// d a + e b is the answer. Each step makes d or e smaller, until both are 1.
import ./curves { Curves, Point }
import ./residues { Ring }

// These are the four of Montgomery's nine rules that matter. The others save under 0.1%.
table Step  | operations: Int {
  exchange  | 0
  subtract  | 1
  halve_gap | 2
  halve_d   | 2
  halve_e   | 2
}

type Chain { d: Int, e: Int }

// Starts from a = 2 and b = 1. The pivot is between a half of the prime and the whole of it.
fn Chain.new(prime: Int, pivot: Int) -> Chain { Chain { d: prime - pivot, e: 2 * pivot - prime } }

Chain is Iterator {
  fn next(edit self) -> Step? {
    if @d == @e { return none }
    if @d < @e {
      (@d, @e) = (@e, @d)
      :exchange
    } else if @d <= 4 * @e {
      @d -= @e
      :subtract
    } else if (@d - @e) % 2 == 0 {
      @d = (@d - @e) / 2
      :halve_gap
    } else if @d % 2 == 0 {
      @d /= 2
      :halve_d
    } else {
      @e /= 2
      :halve_e
    }
  }
}

// Returns the shortest chain for an odd prime, of the few whose pivots are nearest to the prime
// over the golden ratio.
fn short_chain(prime: Int) -> Chain {
  golden = Int(i128(prime) * 618_033_988_749_894_848 / 1_000_000_000_000_000_000)
  var best_pivot = prime - 1, fewest = Int.max_value()
  for pivot in max(golden - 1, prime / 2 + 1)..min(golden + 3, prime) {
    var operations = 0
    for step in Chain(prime, pivot) { operations += step.operations }
    if operations < fewest { (best_pivot, fewest) = (pivot, operations) }
  }

  Chain(prime, best_pivot)
}

// The points that a chain needs besides the one that it multiplies.
pub type ChainMultiplier { b: Point, c: Point, spare: Point }

pub fn ChainMultiplier.new(ring: Ring) -> ChainMultiplier {
  ChainMultiplier { b: ring.zeros<2>(), c: ring.zeros<2>(), spare: ring.zeros<2>() }
}

pub fn ChainMultiplier.multiply(edit self, edit curves: Curves, edit a: Point, prime: Int) {
  if prime == 2 { return curves.double(edit a) }

  @b.copy_from(a)
  @c.copy_from(a)
  curves.double(edit a)
  for step in short_chain(prime) { @take_step(edit curves, edit a, step) }
  curves.add(edit @spare, a, @b, @c)
  swap(edit a, edit @spare)
}

fn ChainMultiplier.take_step(edit self, edit curves: Curves, edit a: Point, step: Step) {
  match step {
    :exchange => swap(edit a, edit @b)
    :subtract => {  // (b, c) = (a + b, b)
      curves.add(edit @spare, a, @b, @c)
      swap(edit @c, edit @b)
      swap(edit @b, edit @spare)
    }
    :halve_gap => {  // (a, b) = (2 a, a + b)
      curves.add(edit @spare, a, @b, @c)
      swap(edit @b, edit @spare)
      curves.double(edit a)
    }
    :halve_d => {  // (a, c) = (2 a, a + c)
      curves.add(edit @spare, a, @c, @b)
      swap(edit @c, edit @spare)
      curves.double(edit a)
    }
    :halve_e => {  // (b, c) = (2 b, c - b)
      curves.add(edit @spare, @c, @b, a)
      swap(edit @c, edit @spare)
      curves.double(edit @b)
    }
  }
}
