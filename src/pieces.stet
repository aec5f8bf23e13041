// The pieces that a number has been split into.
import big { Nat }
import ./divisors { gcd }
import ./naturals
import ./primality { Label }

// A number that divides the input `exponent` times. The label is about the base.
pub data Piece { base: Nat, exponent: Size, label: Label } where exponent > 0

pub spec fn product(pieces: [Piece]) -> Int {
  claim result >= 0

  last = pieces.last() else return 1
  product(pieces[..pieces.size - 1]) * last.base.value().power(last.exponent)
}

pub proof fn product_of_both(front: [Piece], back: [Piece]) {
  claim product(front + back) == product(front) * product(back)

  if back.size > 0 { product_of_both(front, back[..back.size - 1]) }
}

pub fn multiply(pieces: [Piece]) -> Nat {
  claim result.value() == product(pieces)

  var total = copy naturals.one
  for piece in pieces {
    proof naturals.powers_agree(piece.base.value(), piece.exponent)
    total = total.mul(piece.base.pow(piece.exponent))
  }

  total
}

pub spec fn are_supported(pieces: [Piece]) -> Bool {
  every piece in pieces { primality.is_supported(piece.label, piece.base) }
}

// No composite piece has a factor in common with another piece.
pub spec fn are_apart(pieces: [Piece]) -> Bool {
  every at, piece in pieces {
    every other_at, other in pieces { at == other_at or is_apart(piece, other) }
  }
}

pub spec fn is_apart(a: Piece, b: Piece) -> Bool {
  (a.label != :composite and b.label != :composite) or gcd(a.base.value(), b.base.value()) == 1
}

proof fn apart_is_mutual(a: Piece, b: Piece) {
  about is_apart(a, b)
  claim is_apart(a, b) == is_apart(b, a)
}

// The pieces multiply back to `n`, none is labeled too strongly, and none would split another.
pub spec fn are_pieces_of(pieces: [Piece], n: Int) -> Bool {
  product(pieces) == n and are_supported(pieces) and are_apart(pieces)
}

// Removes and returns a piece that has a factor in common with this one, if either is composite.
pub fn remove_overlap(edit pieces: List<Piece>, piece: Piece) -> Piece? {
  claim if result is none {
    pieces == old pieces and every other in pieces { is_apart(piece, other) }
  }

  claim if result is some(other) {
    product(pieces) * other.base.value().power(other.exponent) == product(old pieces)
  }

  claim if are_supported(old pieces) { are_supported(pieces) }
  claim if are_apart(old pieces) { are_apart(pieces) }

  at = try pieces.find_where(other => overlaps(piece, other))
  proof product_without(pieces, at)
  pieces.remove(at)
}

fn overlaps(a: Piece, b: Piece) -> Bool {
  claim result == not is_apart(a, b)

  (a.label == :composite or b.label == :composite)
    and not naturals.is_one(naturals.proved_gcd(a.base, b.base))
}

proof fn product_without(pieces: [Piece], at: Int) {
  require 0 <= at < pieces.size
  claim product(pieces.without(at)) * pieces[at].base.value().power(pieces[at].exponent)
    == product(pieces)

  product_of_both(pieces[..at], pieces[at + 1..])
  product_of_both(pieces[..at + 1], pieces[at + 1..])
}

// Adds a piece to a list that's in rising order, and merges it with one that has the same base.
pub fn add(edit pieces: List<Piece>, take piece: Piece) {
  claim product(pieces)
    == product(old pieces) * (old piece).base.value().power((old piece).exponent)
  claim if are_supported(old pieces)
      and primality.is_supported((old piece).label, (old piece).base) {
    are_supported(pieces)
  }

  claim if are_apart(old pieces) and every other in old pieces { is_apart(old piece, other) } {
    are_apart(pieces)
  }

  claim every later: Piece {
    if is_apart(later, old piece) and every other in old pieces { is_apart(later, other) } {
      every other in pieces { is_apart(later, other) }
    }
  }

  if pieces.last() is none or naturals.is_below(pieces[pieces.size - 1].base, piece.base) {
    pieces.push(piece)
    return
  }

  last = pieces.pop() else panic("the list isn't empty")
  if last.base == piece.base {
    proof power_of_sum(last.base.value(), last.exponent, piece.exponent)
    pieces.push(Piece { ..last, exponent: last.exponent + piece.exponent })
  } else {
    add(edit pieces, piece)
    pieces.push(last)
  }
}
