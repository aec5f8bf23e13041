// The pieces that a number has been split into.
import big { Nat }
import ./divisors { gcd }
import ./naturals
import ./primality { Label }

// A number that divides the input `exponent` times. The label is about the base.
pub data Piece { base: Nat, exponent: Size, label: Label } where exponent > 0

pub spec fn product(pieces: [Piece]) -> Int {
  claim result >= 0

  last = pieces.last() else return 1
  product(pieces[..pieces.size - 1]) * last.base.value().power(last.exponent)
}

pub proof fn product_of_both(front: [Piece], back: [Piece]) {
  claim product(front + back) == product(front) * product(back)

  if back.size > 0 { product_of_both(front, back[..back.size - 1]) }
}

pub fn multiply(pieces: [Piece]) -> Nat {
  claim result.value() == product(pieces)

  var total = copy naturals.one
  for done, piece in pieces {
    invariant total.value() == product(pieces[..done])

    proof naturals.powers_agree(piece.base.value(), piece.exponent)
    total = total.mul(piece.base.pow(piece.exponent))
  }

  total
}

pub spec fn are_supported(pieces: [Piece]) -> Bool {
  every piece in pieces { primality.is_supported(piece.label, piece.base) }
}

// No composite piece has a factor in common with another piece.
pub spec fn are_apart(pieces: [Piece]) -> Bool {
  every at, piece in pieces {
    every other_at, other in pieces { at == other_at or is_apart(piece, other) }
  }
}

pub spec fn is_apart(a: Piece, b: Piece) -> Bool {
  (a.label != :composite and b.label != :composite) or gcd(a.base.value(), b.base.value()) == 1
}

// The pieces multiply back to `n`, none is labeled too strongly, and none would split another.
pub spec fn are_pieces_of(pieces: [Piece], n: Int) -> Bool {
  product(pieces) == n and are_supported(pieces) and are_apart(pieces)
}

// Adds a piece to a list that's in rising order, and merges it with one that has the same base.
pub fn add(edit pieces: List<Piece>, take piece: Piece) {
  claim product(pieces)
    == product(old pieces) * (old piece).base.value().power((old piece).exponent)
  claim if are_supported(old pieces)
      and primality.is_supported((old piece).label, (old piece).base) {
    are_supported(pieces)
  }

  if pieces.last() is none or naturals.is_below(pieces[pieces.size - 1].base, piece.base) {
    pieces.push(piece)
    return
  }

  last = pieces.pop() else panic("the list isn't empty")
  if last.base == piece.base {
    proof power_of_sum(last.base.value(), last.exponent, piece.exponent)
    pieces.push(Piece { ..last, exponent: last.exponent + piece.exponent })
  } else {
    add(edit pieces, piece)
    pieces.push(last)
  }
}
