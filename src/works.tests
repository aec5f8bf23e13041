import ./helpers { input, mersenne }
import ./naturals { nat }

// Users keep files like this one, so it has to stay readable.
const sample = """
  ecfactor work file 1
  number 147573952589676412927
  seed 6
  digits 25
  failed 9 on 147573952589676412927 then found 193707721
  crc32 e8b14d04

  """

test "a work file's text" {
  var work = Work { number: input("{mersenne(67)}"), first_seed: 6, goal: :rising(25) }
  _ = work.history.add(work.number.nat, Tried { failed: 9, factor: nat(193_707_721) })
  expect encode(work) == sample and decode(sample) == work
}

test "any work reads back" (first_seed: Seed, goal: Goal, parts: List<(Nat, CurveCount, Nat?)>) {
  var work = Work { number: input(each("{mersenne(257)}", "02^257-1")), first_seed, goal }
  for (n, failed, factor) in parts { _ = work.history.add(n, Tried { failed, factor }) }
  expect decode(encode(work)) == work
}

test "a number of 6,000 digits reads back" {
  work = Work { number: input("{mersenne(19_937)}"), first_seed: 6, goal: :rising(25) }
  expect decode(encode(work)) == work
}

test "a file that's cut short, or has any byte changed, lost or added, is refused" {
  for at in 0..=sample.size {
    (front, back) = (sample.bytes[..at], sample.bytes[at..])
    for byte in 0..256 { expect decode(concat([front, [u8(byte)], back])) is none }
    if back.is_empty() { continue }

    expect decode(front) is none and decode(concat([front, back[1..]])) is none
    for byte in 0..256 {
      expect (decode(concat([front, [u8(byte)], back[1..]])) is none) == (byte != back[0])
    }
  }
}

fn with_checksum(lines: Str) -> Text { heading + lines + checksum_line(heading + lines) }

test "a right checksum doesn't get a wrong line in" {
  lines = "number 15\nseed 6\nb1 5 b2 9 curves 3\nfailed 2 on 15 then found 3\n"
  (right, wrong) = each(
    ("number 15", "number 1"),
    ("number 15", "number 2^4-15"),
    ("number 15", "number 2^1000000000000"),
    ("number 15\n", ""),
    ("seed 6", "seed 5"),
    ("b1 5", "b1 0"),
    ("b2 9", "b2 4"),
    ("curves 3", "curves 0"),
    ("b1 5 b2 9 curves 3", "digits 71"),
    ("failed 2", "failed -1"),
    ("failed 2", "failed 1000000000000001"),
    ("found 3", "found"),
    ("found 3", "found x"),
  )
  expect decode(with_checksum(lines)) is not none
  expect decode(with_checksum(lines.replace(right, wrong))) is none
}

test "the curves that count are those that every composite piece has had" {
  var work = Work { number: input("{2 * 15 * 77}"), first_seed: 6, goal: :rising(10) }
  found = [
    Piece { base: nat(2), exponent: 1, label: :proven },
    Piece { base: nat(15), exponent: 1, label: :composite },
    Piece { base: nat(77), exponent: 1, label: :composite },
  ]

  // 77 has only had the curves of the number that it came from.
  _ = work.history.add(nat(15 * 77), Tried { failed: 40, factor: nat(15) })
  _ = work.history.add(nat(15), Tried { failed: 70 })
  expect work.levels_tried(found).map(level => level.curve_count) == [32, 9]

  _ = work.history.add(nat(77), Tried { failed: 160 })
  expect work.levels_tried(found).map(level => level.curve_count) == [32, 32, 6]
  expect work.levels_tried(found[..1]) == []
}
