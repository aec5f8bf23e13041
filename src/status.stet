// Does `--status`, which shows what a work file's search has tried and found.
import cores
import ./displays { Display }
import ./factoring
import ./listings
import ./options { Options, wrong_use }
import ./report
import ./works { Work }

pub fn check_options(options: Options) {
  path = options.work?.path() else fail wrong_use("--status needs --work")
  has_others = options.number is not none
    or options.seed is not none
    or options.digits is not none
    or options.b1 is not none
    or options.b2 is not none
    or options.curves is not none
  if has_others {
    fail wrong_use("--status of {path.display()} takes nothing else but -q")
  }
}

pub fn show(work: Work, edit display: Display) {
  claim last Stdout.write(text) returned _ and listings.is_listing_of(text, work.number.nat.value())

  plan = work.status_plan(cores.count())
  found = factoring.factor(work.number.nat, plan, event => display.show(event))
  for level in work.levels_tried(found) { Stdout.write(report.tried_line(level)) }
  Stdout.write(report.piece_lines(found))
}
