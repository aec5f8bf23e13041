// The command line, and the rules for which options go together in a new search.
import cli
import ./attempts { Bound, Bounds }
import ./curves { Seed, min_seed }
import ./numbers { Number }
import ./plans { Digits }
import ./works { CurveCount, Goal, Work }

// Pulls prime factors out of a long integer with the elliptic curve method.
pub data Options {
  number: Text?,        // from 2 up, in digits or as A^B, A^B+C or A^B-C, unless --work has it
  digits: Digits?,      // raise the bounds until they suit factors of N digits, 25 by default
  seed: Seed?,          // the first curve's seed, which is random by default
  b1: Bound?,           // keep this bound for stage 1, instead of raising it
  b2: Bound?,           // the bound for stage 2, 100 times --b1 by default
  curves: CurveCount?,  // how many curves to try with --b1, one by default
  work: cli.File?,      // keep the search in FILE, and go on with it if FILE exists
  status: Bool,         // show what the search in FILE has tried and found, and change nothing
  quiet: Bool,          // don't report progress on standard error
}

const default_digits = 25

pub Options is cli.Cli {
  number as "NUMBER", digits as "-d --digits", work as "--work FILE", quiet as "-q --quiet"
}

pub fn wrong_use(message: LogLine) -> cli.Error { cli.invalid("ecfactor", message) }

fn wrong_number() -> cli.Error {
  var message: LogLine = "NUMBER must be at least 2, in digits alone or as A^B, A^B+C or A^B-C, "
  message.add("with A from 2, B from 1 and a value of at most {numbers.max_form_digits} digits")
  wrong_use(message)
}

pub fn read_number(typed: Str) -> Number { numbers.parse(typed) else fail wrong_number() }

fn new_goal(options: Options) -> Goal {
  b1 = options.b1 else {
    if options.b2 is not none or options.curves is not none {
      fail wrong_use("--b2 and --curves need --b1")
    }

    return :rising(options.digits else default_digits)
  }

  if options.digits is not none {
    fail wrong_use("--digits chooses the bounds, so it can't go with --b1")
  }

  b2 = options.b2 else plans.usual_bounds(b1).b2
  if b2 < b1 { fail wrong_use("--b2 is below --b1") }
  :fixed(Bounds { b1, b2 }, options.curves else 1)
}

pub fn new_work(options: Options) -> Work {
  // A record's options ask for just its curve.
  claim if succeeds
      and options.seed is some(seed)
      and options.b1 is some(b1)
      and options.b2 is some(b2)
      and options.curves is none {
    every count in 1..=256 {
      plan = result.plan(count)
      plan.is_one_curve(seed, Bounds { b1, b2 })
        and plan.tries_new_curves
        and plan.earlier.by_number.is_empty()
    }
  }

  typed = options.number else fail wrong_use("too few arguments for NUMBER: expected 1")
  goal = new_goal(options)
  number = read_number(typed)
  Work { number, first_seed: options.seed else (min_seed + Random.below(1 << 32)), goal }
}
