// Words the results.
import big { Nat }
import ./pieces { Piece }
import ./plans { Level }
import ./search { Find }

pub fn progress_line(n: Nat, level: Level) -> Text {
  count = level.curve_count.with_noun("curve", "curves")
  "trying {count} on {n.decimal().size} digits, with B1 {level.bounds.b1} and B2 {level.bounds.b2}"
}

// The seed and bounds are written as the command that finds the factor again.
pub fn find_lines(find: Find) -> Text {
  curve = "--seed {find.seed} --b1 {find.bounds.b1} --b2 {find.bounds.b2}"
  "found {find.factor} in stage {find.stage}\n  to repeat: ecfactor {curve} {find.number}\n"
}

// Returns a line for each piece, with its label, the length of its base, and then the piece.
pub fn piece_lines(found: [Piece]) -> Text {
  bases = found.map(piece => piece.base.decimal())
  width = bases.map(base => "{base.size}".size).max() else 0

  var lines = ""
  for at, piece in found {
    length = "{bases[at].size}".pad_start(width)
    unit = if bases[at].size == 1 { "digit " } else { "digits" }
    power = if piece.exponent == 1 { "" } else { "^{piece.exponent}" }
    lines.add("{piece.label.words.pad_end(14)}  {length} {unit}  {bases[at]}{power}\n")
  }

  lines
}
