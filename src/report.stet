// Words the results.
import ./pieces { Piece }

// Returns a line for each piece, with its label, the length of its base, and then the piece.
pub fn piece_lines(found: [Piece]) -> Text {
  bases = found.map(piece => piece.base.decimal())
  width = bases.map(base => "{base.size}".size).max() else 0

  var lines = ""
  for at, piece in found {
    length = "{bases[at].size}".pad_start(width)
    unit = if bases[at].size == 1 { "digit " } else { "digits" }
    power = if piece.exponent == 1 { "" } else { "^{piece.exponent}" }
    lines.add("{piece.label.words.pad_end(14)}  {length} {unit}  {bases[at]}{power}\n")
  }

  lines
}
