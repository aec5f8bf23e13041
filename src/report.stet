// Words the results.
import big { Nat }
import ./finds { Find }
import ./listings
import ./numbers { Number }
import ./pieces { Piece }
import ./plans { Level }

pub fn progress_line(n: Nat, level: Level) -> Text {
  count = level.curve_count.with_noun("curve", "curves")
  "trying {count} on {n.decimal().size} digits, with B1 {level.bounds.b1} and B2 {level.bounds.b2}"
}

pub fn tried_line(level: Level) -> Text {
  noun = if level.curve_count == 1 { "curve" } else { "curves" }
  "tried {level.curve_count} {noun} with B1 {level.bounds.b1} and B2 {level.bounds.b2}\n"
}

// The seed and bounds are written as the command that finds the factor again.
pub fn find_lines(find: Find, input: Number, is_first: Bool) -> Text {
  claim listings.records(result, find, input, is_first)

  // Trial division and roots leave the same number in every run, so the form leads to the first
  // find again. A later find keeps its digits, since its curve may find another factor in the
  // whole.
  number = if is_first and input.form is some(form) { form } else { find.number.decimal() }
  curve = "--seed {find.seed} --b1 {find.bounds.b1} --b2 {find.bounds.b2}"
  "found {find.factor} in stage {find.stage}\n  to repeat: ecfactor {curve} {number}\n"
}

// Returns a line for each piece, with its label, the length of its base, and then the piece.
pub fn piece_lines(found: [Piece]) -> Text {
  claim listings.lists(result, found)

  width = found.map(piece => "{piece.base.decimal().size}".size).max() else 0
  var lines = ""
  for done, piece in found {
    line = piece_line(piece, width)
    proof one_more_line(lines, line, found[..done], piece)
    lines.add(line)
    lines.push('\n')
  }

  lines
}

fn piece_line(piece: Piece, width: Size) -> Text {
  claim listings.reads_as(result, piece) and not result.has('\n')

  base = piece.base.decimal()
  unit = if base.size == 1 { "digit " } else { "digits" }
  front = "{piece.label.words.pad_end(14)}  {"{base.size}".pad_start(width)} {unit} "
  power = if piece.exponent == 1 { "{base}" } else { "{base}^{piece.exponent}" }
  proof {
    decimal_back(piece.base.value())
    decimal_back(piece.exponent)
    prove listings.label_on(front + " " + power) == some(piece.label)
  }

  "{front} {power}"
}

proof fn one_more_line(text: [u8], line: [u8], pieces: [Piece], piece: Piece) {
  require listings.lists(text, pieces), listings.reads_as(line, piece), not line.has('\n')
  claim listings.lists(text + line + "\n", pieces + [piece])

  if text.size > 0 {
    before = text[..text.size - 1]
    prove text == before + "\n"
  }
}
