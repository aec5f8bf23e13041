// How a reader takes a NUMBER, and the finds and the list of pieces that are printed. It shares
// nothing with the code that reads or writes them, and none of it is built into the program.
import ./finds { Find }
import ./numbers { Number }
import ./pieces { Piece, are_pieces_of }
import ./primality { Label }

// The text lists pieces that multiply back to `n`, have labels that hold, and are apart.
pub spec fn is_listing_of(text: [u8], n: Int) -> Bool {
  any pieces: List<Piece> { lists(text, pieces) and are_pieces_of(pieces, n) }
}

// The text has a line for each piece, and nothing else.
pub spec fn lists(text: [u8], pieces: [Piece]) -> Bool {
  lines = text.parts('\n')
  lines.size == pieces.size + 1
    and lines[pieces.size].size == 0
    and every at, piece in pieces { reads_as(lines[at], piece) }
}

pub spec fn reads_as(line: [u8], piece: Piece) -> Bool {
  opaque
  label_on(line) == some(piece.label) and is_power(line.parts(' ').last() else [], piece)
}

pub spec fn label_on(line: [u8]) -> Label? {
  if line.starts_with("proven prime ") { return :proven }
  if line.starts_with("probably prime ") { return :probable }
  if line.starts_with("composite ") { :composite } else { none }
}

// The word is the piece's base, or its base and exponent as in 7^3.
pub spec fn is_power(word: [u8], piece: Piece) -> Bool {
  numbers = word.parts('^')
  if numbers.size == 1 {
    return spells(numbers[0], piece.base.value()) and piece.exponent == 1
  }

  numbers.size == 2
    and spells(numbers[0], piece.base.value())
    and spells(numbers[1], piece.exponent)
}

pub spec fn spells(digits: [u8], n: Int) -> Bool {
  digits.size > 0
    and (every digit in digits { '0' <= digit <= '9' })
    and value_of_digits(digits, 10) == n
}

// The value of a NUMBER, whatever its size, or none if it's neither plain digits nor a form.
pub spec fn number_value(text: [u8]) -> Int? { digits_value(text) else form_value(text) }

pub spec fn digits_value(text: [u8]) -> Int? {
  n = value_of_digits(text, 10)
  if spells(text, n) { n } else { none }
}

pub spec fn form_value(text: [u8]) -> Int? {
  sum = text.parts('+')
  if sum.size == 2 {
    return (try power_value(sum[0])) + (try digits_value(sum[1]))
  }

  difference = text.parts('-')
  if difference.size == 2 {
    return (try power_value(difference[0])) - (try digits_value(difference[1]))
  }

  power_value(text)
}

pub spec fn power_value(text: [u8]) -> Int? {
  words = text.parts('^')
  if words.size != 2 { return none }

  (base, exponent) = (try digits_value(words[0]), try digits_value(words[1]))
  if base >= 2 and exponent >= 1 { base.power(exponent) } else { none }
}

// The text names the find's factor, and ends with the options and the number that repeat it.
pub spec fn records(text: [u8], find: Find, input: Number, is_first: Bool) -> Bool {
  seed = " --seed " + decimal(find.seed)
  bounds = " --b1 " + decimal(find.bounds.b1) + " --b2 " + decimal(find.bounds.b2)
  number = recorded_number(find, input, is_first)
  text.starts_with("found " + decimal(find.factor.value()) + " ")
    and text.ends_with(" ecfactor" + seed + bounds + " " + number + "\n")
}

pub spec fn recorded_number(find: Find, input: Number, is_first: Bool) -> [u8] {
  // It's the number that was split, unless it's the whole input of a search's first find.
  claim number_value(result) == some(find.number.value())
    or (is_first and number_value(result) == some(input.nat.value()))

  if input.form is some(form) and is_first { return form.bytes }
  decimal(find.number.value())
}
