// Multiplies a point on an Edwards curve by a long product of small factors.
//
// The factors are gathered into one number, as many at a time as it has room for. Its bits are read
// in signed windows, each of which adds or subtracts one odd multiple of the point from a table.
import ./edwards { Walker }
import ./naturals { bits_at }
import ./operands { Reduced }
import ./residues { Residues }

// A longer number shares its table among more bits, but takes longer to multiply up.
const max_words = 2048
const widths = [2, 3, 4, 5, 6, 7, 8, 9]

pub type WindowMultiplier {
  width: Size,
  odd_multiples: List<[Reduced; 4]>,  // One point after another.
  twice: Residues<4>,
  identity: Residues<4>,
  // The factors that are waiting multiply to `word` times the number in the first of the `words`.
  word: u64 = 1,
  words: List<u64>,
  word_count: Size = 1,
}

// `bits` is about how long the whole product will be, and only affects the speed.
pub fn WindowMultiplier.new(walker: Walker, bits: Size) -> WindowMultiplier {
  word_limit = min(bits / 64 + 3, max_words)
  additions = widths.map(width => 64 * word_limit / (width + 1) + table_size(width))
  width = widths[additions.find_min_by(count => count) else panic("there are several widths")]
  zero: Reduced = operands.zero()
  WindowMultiplier {
    width,
    odd_multiples: List.filled(table_size(width) * walker.ring.limb_count(), [zero; 4]),
    twice: walker.ring.zeros<4>(),
    identity: walker.ring.ones<1>().map(([one]) => [zero, one, one, zero]),
    words: List.filled_by(word_limit, at => u64(Int(at == 0))),
  }
}

fn table_size(width: Size) -> Size { 1 << (width - 2) }

// The point may not have been multiplied by `factor` until `finish` is called.
pub fn WindowMultiplier.include(edit self, edit walker: Walker, factor: Int) {
  require factor > 0

  if @word.checked_mul(u64(factor)) is some(product) {
    @word = product
    return
  }

  @gather_word()
  @word = u64(factor)
  if @word_count == @words.size { @multiply_by_words(edit walker) }
}

pub fn WindowMultiplier.finish(edit self, edit walker: Walker) {
  @gather_word()
  @word = 1
  @multiply_by_words(edit walker)
}

fn WindowMultiplier.gather_word(edit self) {
  var carry: u64 = 0
  factor = @word
  for edit word in @words[..@word_count] {
    low = (word *% factor) +% carry
    carry = word.mul_high(factor) + u64(Int(low < carry))
    word = low
  }

  if carry > 0 {
    @words[@word_count] = carry
    @word_count += 1
  }
}

// A number is the sum of 2^i times the difference of its bits i - 1 and i. A window starts where
// that difference isn't 0, and takes in several of them.
fn WindowMultiplier.multiply_by_words(edit self, edit walker: Walker) {
  @make_table(edit walker)
  walker.move_to(@identity)

  words = @words[..@word_count]
  var top = 64 * (words.size - 1) + words[words.size - 1].bit_width()
  while top >= 0 {
    if bit(words, top) == bit(words, top - 1) {
      walker.double()
      top -= 1
      continue
    }

    width = min(@width, top + 1)
    bottom = top + 1 - width
    window = bits_at(words, bottom, width) - (bit(words, top) << width) + bit(words, bottom - 1)
    twos = window.trailing_zeros()
    for _ in twos..width { walker.double() }
    walker.extend()
    walker.add(@odd_multiples.chunk(window.abs() >> (twos + 1), @twice.size), window < 0)
    for _ in 0..twos { walker.double() }
    top -= width
  }

  (@words[0], @word_count) = (1, 1)
}

fn bit(words: [u64], at: Int) -> Int {
  if at < 0 { 0 } else { bits_at(words, at, 1) }
}

fn WindowMultiplier.make_table(edit self, edit walker: Walker) {
  size = @twice.size
  walker.extend()
  @odd_multiples[..size].copy_from(walker.extended)
  walker.double()
  walker.extend()
  @twice.copy_from(walker.extended)

  walker.move_to(@odd_multiples[..size])
  walker.extend()
  for at in 1..table_size(@width) {
    walker.add(@twice, false)
    walker.extend()
    @odd_multiples.chunk(at, size).copy_from(walker.extended)
  }
}
