// The command: reads the options, factors the number and prints the pieces.
import cli
import cores
import file_changes
import io
import system
import ./attempts { Bound, Bounds }
import ./curves { Seed, min_seed }
import ./events { Event }
import ./factoring
import ./listings
import ./numbers { Number }
import ./plans { Digits }
import ./report
import ./work_files { FileError, Loaded, WorkFile }
import ./works { CurveCount, Goal, Work }

// Pulls prime factors out of a long integer with the elliptic curve method.
data Options {
  number: Text?,        // from 2 up, in digits or as A^B, A^B+C or A^B-C, unless --work has it
  digits: Digits?,      // raise the bounds until they suit factors of N digits, 25 by default
  seed: Seed?,          // the first curve's seed, which is random by default
  b1: Bound?,           // keep this bound for stage 1, instead of raising it
  b2: Bound?,           // the bound for stage 2, 100 times --b1 by default
  curves: CurveCount?,  // how many curves to try with --b1, one by default
  work: cli.File?,      // keep the search in FILE, and go on with it if FILE exists
  status: Bool,         // show what the search in FILE has tried and found, and change nothing
  quiet: Bool,          // don't report progress on standard error
}

const default_digits = 25

Options is cli.Cli {
  number as "NUMBER", digits as "-d --digits", work as "--work FILE", quiet as "-q --quiet"
}

fn wrong_use(message: LogLine) -> cli.Error { cli.invalid("ecfactor", message) }

fn wrong_number() -> cli.Error {
  var message: LogLine = "NUMBER must be at least 2, in digits alone or as A^B, A^B+C or A^B-C, "
  message.add("with A from 2, B from 1 and a value of at most {numbers.max_form_digits} digits")
  wrong_use(message)
}

fn read_number(typed: Str) -> Number { numbers.parse(typed) else fail wrong_number() }

fn new_goal(options: Options) -> Goal {
  b1 = options.b1 else {
    if options.b2 is not none or options.curves is not none {
      fail wrong_use("--b2 and --curves need --b1")
    }

    return :rising(options.digits else default_digits)
  }

  if options.digits is not none {
    fail wrong_use("--digits chooses the bounds, so it can't go with --b1")
  }

  b2 = options.b2 else plans.usual_bounds(b1).b2
  if b2 < b1 { fail wrong_use("--b2 is below --b1") }
  :fixed(Bounds { b1, b2 }, options.curves else 1)
}

fn new_work(options: Options) -> Work {
  // A record's options ask for just its curve.
  claim if succeeds
      and options.seed is some(seed)
      and options.b1 is some(b1)
      and options.b2 is some(b2)
      and options.curves is none {
    every count in 1..=256 {
      plan = result.plan(count)
      plan.is_one_curve(seed, Bounds { b1, b2 })
        and plan.tries_new_curves
        and plan.earlier.by_number.is_empty()
    }
  }

  typed = options.number else fail wrong_use("too few arguments for NUMBER: expected 1")
  goal = new_goal(options)
  number = read_number(typed)
  Work { number, first_seed: options.seed else (min_seed + Random.below(1 << 32)), goal }
}

// Returns the name of an option that doesn't go with a search that was kept.
fn disagreement(options: Options, kept: Work) -> LogLine? {
  if options.number is some(typed) and numbers.parse(typed)?.nat != kept.number.nat {
    return "NUMBER"
  }

  if options.seed is some(seed) and seed != kept.first_seed { return "--seed" }

  bounds: Bounds? = if kept.goal is :fixed(fixed, _) { fixed } else { none }
  if options.b1 is not none and options.b1 != bounds?.b1 { return "--b1" }
  if options.b2 is not none and options.b2 != bounds?.b2 { return "--b2" }
  if options.curves is not none and bounds is none { return "--curves" }
  if options.digits is not none and bounds is not none { return "--digits" }
  none
}

// Returns the search that was kept, with any new effort or way to write its number, or else a new
// one.
fn work_from(options: Options, loaded: Loaded?) -> Work {
  claim if succeeds and options.number is some(typed) {
    numbers.parse(typed) == some(result.number)
  }

  Loaded { path, kept: in_file } = loaded else return new_work(options)
  kept = in_file?.work else {
    if options.status { fail wrong_use("there's no work file {path.display()}") }
    return new_work(options)
  }

  if disagreement(options, kept) is some(name) {
    fail wrong_use("{name} disagrees with the search in {path.display()}")
  }

  goal: Goal = match kept.goal {
    :rising(digits) => :rising(options.digits else digits)
    :fixed(bounds, count) => :fixed(bounds, options.curves else count)
  }

  typed = options.number else return Work { ..kept, goal }
  Work { ..kept, goal, number: read_number(typed) }
}

// Shows one search's events.
type Display { input: Number, is_quiet: Bool, has_found: Bool = false }

// A find is written at once, so that it isn't lost if a long run is stopped.
fn Display.show(edit self, event: Event) {
  claim @has_found == (old @has_found or event is :found(_, _))
  claim if event is :found(find, _) {
    last Stdout.write(text) returned _ and listings.records(text, find, @input, not old @has_found)
  }

  match event {
    :trying(n, level) => if not @is_quiet { io.print_error(report.progress_line(n, level)) }
    :failed(_, _, _) => {}
    :found(find, _) => {
      Stdout.write(report.find_lines(find, @input, not @has_found))
      _ = Stdout.flush()  // The runtime reports lost output, and sets the exit code.
      @has_found = true
    }
  }
}

// A find is saved first, so that one which has been seen is in the file. It's shown either way.
fn Display.keep_and_show(edit self, event: Event, edit file: WorkFile) {
  claim if event is :found(find, _) {
    last Stdout.write(text) returned _ and listings.records(text, find, @input, not old @has_found)
  }

  file.keep(event) catch e {
    @show(event)
    fail e
  }

  @show(event)
}

fn finish<E>(work: Work, notify: fn(Event) fails E) {
  found = factoring.factor(work.number.nat, work.plan(cores.count()), notify)
  Stdout.write(report.piece_lines(found))
}

fn finish_and_keep(work: Work, loaded: Loaded, edit display: Display) {
  claim if succeeds {
    last Stdout.write(text) returned _ and listings.is_listing_of(text, work.number.nat.value())
  }

  var file = WorkFile.start(loaded, work)
  finish(work, event => display.keep_and_show(event, edit file))
}

fn check_status(options: Options) {
  path = options.work?.path() else fail wrong_use("--status needs --work")
  has_others = options.number is not none
    or options.seed is not none
    or options.digits is not none
    or options.b1 is not none
    or options.b2 is not none
    or options.curves is not none
  if has_others {
    fail wrong_use("--status of {path.display()} takes nothing else but -q")
  }
}

fn show_status(work: Work, edit display: Display) {
  plan = work.status_plan(cores.count())
  found = factoring.factor(work.number.nat, plan, event => display.show(event))
  for level in work.levels_tried(found) { Stdout.write(report.tried_line(level)) }
  Stdout.write(report.piece_lines(found))
}

fn run(options: Options) {
  // Whatever a work file holds, the pieces are those of its number.
  claim after work_files.load(_) returned loaded {
    if succeeds and loaded.kept is some(kept) {
      last Stdout.write(text) returned _
        and listings.is_listing_of(text, kept.work.number.nat.value())
    }
  }

  // A file is only ever replaced whole, after a check of what it holds, and never by a run that
  // only looks or is refused.
  claim never uses files except [files.read, file_changes.Snapshot.replace_if_unchanged]
  claim never uses files except [files.read, finish_and_keep]
  claim before finish_and_keep(_, _, _) { not options.status and work_from returned _ }

  // Without --work, no file is even read.
  claim never uses files except [work_files.load, finish_and_keep]
  claim if options.work is none {
    work_files.load never called and finish_and_keep never called
  }

  if options.status { check_status(options) }

  loaded = options.work.map(file => work_files.load(file.path()))
  work = work_from(options, loaded)
  var display = Display { input: work.number, is_quiet: options.quiet }
  if options.status {
    show_status(work, edit display)
  } else if loaded is some(file) {
    finish_and_keep(work, file, edit display)
  } else {
    finish(work, event => display.show(event))
  }
}

fn report_file_error(error: FileError) -> u8 {
  match error {
    :damaged(name) => io.report(2, "ecfactor: {name} isn't a work file, or has been damaged")
    :unreadable(reason) => io.report(74, "ecfactor: can't read {reason}")
    :unwritable(reason) => io.report(74, "ecfactor: can't write {reason}")
    :changed(name) => io.report(74, "ecfactor: can't write {name}: something else changed it")
  }
}

// The options go together and name no file, so nothing may stop the run.
spec fn is_plain_run(options: Options) -> Bool {
  options.work is none
    and not options.status
    and if options.b1 is some(b1) {
      options.digits is none and b1 <= (options.b2 else b1)
    } else {
      options.b2 is none and options.curves is none
    }
}

fn main() -> u8 {
  // The last thing that a run prints is a list of pieces that multiply back to the number on the
  // command line, and have labels that hold.
  claim after cli.read<Options>(_, _, _, _, _) returned options {
    if options.number is some(typed)
        and (result == 0 or (is_plain_run(options) and numbers.parse(typed) is not none)) {
      last Stdout.write(text) returned _
        and listings.number_value(typed) is some(n)
        and listings.is_listing_of(text, n)
    }
  }

  claim never uses files except [run]

  options = cli.read<Options>("ecfactor") catch e { return cli.report(e) }
  run(options) catch e {
    return match e {
      cli.Error(error) => cli.report(error)
      FileError(error) => report_file_error(error)
    }
  }

  0
}
