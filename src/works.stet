// One number's search, and the text that keeps it in a work file:
//
//     ecfactor work file 1
//     number 147573952589676412927
//     seed 6
//     digits 25
//     failed 9 on 147573952589676412927 then found 193707721
//     crc32 e8b14d04
//
// If the number was last typed as a form, the second line is like `number 2^67-1`. With fixed
// bounds, the fourth is like `b1 2000 b2 200000 curves 4`.
import big { Nat }
import crc
import ./attempts { Bound, Bounds }
import ./curves { Seed }
import ./histories { History, Tried }
import ./naturals
import ./numbers { Number, parse_nat }
import ./pieces { Piece }
import ./plans { Digits, Level, Plan }

pub const max_curves = 1_000_000_000_000_000

pub type CurveCount = Int where 1 <= it <= max_curves

// The kind of search, and its effort.
pub type Goal = rising(Digits) | fixed(Bounds, CurveCount)

pub data Work { number: Number, first_seed: Seed, goal: Goal, history: History = History {} }

fn Goal.levels(self) -> List<Level> {
  match self {
    :rising(digits) => plans.levels_up_to(digits)
    :fixed(bounds, curve_count) => [Level { bounds, curve_count }]
  }
}

pub fn Work.plan(self, batches_at_once: Size) -> Plan {
  Plan { levels: @goal.levels(), first_seed: @first_seed, batches_at_once, earlier: @history }
}

// The levels of the highest effort, which take in every curve that any run has tried.
fn Goal.all_levels(self) -> List<Level> {
  match self {
    :rising(_) => Goal.rising(plans.max_digits).levels()
    :fixed(bounds, _) => Goal.fixed(bounds, max_curves).levels()
  }
}

// Makes every find so far again, whatever the last effort was, and tries nothing else.
pub fn Work.status_plan(self, batches_at_once: Size) -> Plan {
  Plan { ..@plan(batches_at_once), levels: @goal.all_levels(), tries_new_curves: false }
}

// Returns the curves that every composite piece has had, or no levels if there's no such piece.
pub fn Work.levels_tried(self, found: [Piece]) -> List<Level> {
  composites = found.filter(piece => piece.label == :composite)
  count = composites.map(piece => @history.curves_had_by(piece.base)).min() else return []
  plans.first_curves(@goal.all_levels(), count)
}

pub const heading = "ecfactor work file 1\n"

pub fn encode(work: Work) -> Text {
  var text = "{heading}number {work.number.as_typed()}\nseed {work.first_seed}\n"
  text.add(match work.goal {
    :rising(digits) => "digits {digits}\n"
    :fixed(bounds, count) => "b1 {bounds.b1} b2 {bounds.b2} curves {count}\n"
  })

  for n, tried in work.history.by_number {
    text.add("failed {tried.failed} on {n}")
    if tried.factor is some(factor) { text.add(" then found {factor}") }
    text.push('\n')
  }

  text + checksum_line(text)
}

fn checksum_line(body: [u8]) -> Text { "crc32 {crc.crc32(0, body).hex(8)}\n" }

// Returns none unless this is a whole work file, with nothing changed.
pub fn decode(contents: [u8]) -> Work? {
  body = try contents.slice(0, contents.size - checksum_line([]).size)
  if not contents.ends_with(checksum_line(body)) { return none }

  lines = (try (try body.strip_prefix(heading)).utf8()).lines().map(line => line.words().list())
  [["number", typed], ["seed", seed], goal, ..] = lines else return none
  number = try numbers.parse(typed)

  var history = History {}
  for words in lines[3..] {
    (n, tried) = try parse_tried(words)
    _ = history.add(n, tried)
  }

  Work { number, first_seed: try Seed.of(try seed.to_int()), goal: try parse_goal(goal), history }
}

fn parse_goal(words: [Str]) -> Goal? {
  if words is ["digits", digits] { return :rising(try Digits.of(try digits.to_int())) }

  ["b1", low, "b2", high, "curves", count] = words else return none
  (b1, b2) = (try Bound.of(try low.to_int()), try Bound.of(try high.to_int()))
  if b2 < b1 { return none }
  :fixed(Bounds { b1, b2 }, try CurveCount.of(try count.to_int()))
}

fn parse_tried(words: [Str]) -> (Nat, Tried)? {
  ["failed", count, "on", number, ..] = words else return none
  failed = try count.to_int()
  if not (0 <= failed <= max_curves) { return none }

  factor: Nat? = match words[4..] {
    [] => none
    ["then", "found", digits] => try parse_nat(digits)
    else => return none
  }

  (try parse_nat(number), Tried { failed, factor })
}
