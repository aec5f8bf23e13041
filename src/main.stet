// The command: reads the options, factors the number and prints the pieces.
import big { Nat }
import cli
import cores
import io
import system
import ./attempts { Bound, Bounds }
import ./curves { Seed, min_seed }
import ./factoring
import ./listings
import ./naturals
import ./plans { Digits, Level, Plan }
import ./report
import ./search { Event }

// Pulls prime factors out of a long integer with the elliptic curve method.
data Options {
  number: Text,         // a whole number from 2 up, in decimal
  digits: Digits?,      // raise the bounds until they suit factors of N digits, 25 by default
  seed: Seed?,          // the first curve's seed, which is random by default
  b1: Bound?,           // keep this bound for stage 1, instead of raising it
  b2: Bound?,           // the bound for stage 2, 100 times --b1 by default
  curves: CurveCount?,  // how many curves to try with --b1, one by default
  quiet: Bool,          // don't report progress on standard error
}
  where b1 is none or digits is none, "--digits chooses the bounds, so it can't go with --b1",
    b1 is not none or (b2 is none and curves is none), "--b2 and --curves need --b1",
    (b1 else 1) <= (b2 else attempts.max_bound), "--b2 is below --b1"

type CurveCount = Int where 1 <= it <= 1_000_000_000_000_000

const default_digits = 25

Options is cli.Cli {
  number as "NUMBER", digits as "-d --digits", quiet as "-q --quiet"
}

fn parse_number(digits: Str) -> Nat? {
  claim if result is some(number) { listings.spells(digits, number.value()) }

  // Any number from 2 up is accepted.
  claim every n: Nat {
    if n.value() >= 2 and listings.spells(digits, n.value()) { result is not none }
  }

  number = try Nat.parse_decimal(digits, system.no_limit)
  if naturals.is_below(naturals.one, number) { number } else { none }
}

fn levels_from(options: Options) -> List<Level> {
  b1 = options.b1 else return plans.levels_up_to(options.digits else default_digits)
  bounds = if options.b2 is some(b2) { Bounds { b1, b2 } } else { plans.usual_bounds(b1) }
  [Level { bounds, curve_count: options.curves else 1 }]
}

fn plan_from(options: Options) -> Plan {
  // A record's options ask for just its curve.
  claim if options.seed is some(seed)
      and options.b1 is some(b1)
      and options.b2 is some(b2)
      and options.curves is none {
    result.is_one_curve(seed, Bounds { b1, b2 })
  }

  Plan {
    levels: levels_from(options),
    first_seed: options.seed else (min_seed + Random.below(1 << 32)),
    batches_at_once: cores.count(),
  }
}

// A find is written at once, so that it isn't lost if a long run is stopped.
fn show(event: Event, is_quiet: Bool) {
  claim if event is :found(find, _) {
    last Stdout.write(text) returned _ and listings.records(text, find)
  }

  match event {
    :trying(n, level) => if not is_quiet { io.print_error(report.progress_line(n, level)) }
    :failed(_, _, _) => {}
    :found(find, _) => {
      Stdout.write(report.find_lines(find))
      _ = Stdout.flush()  // The runtime reports lost output, and sets the exit code.
    }
  }
}

fn main() -> u8 {
  // The last thing that a run prints is a list of pieces that multiply back to the number on the
  // command line, and have labels that hold.
  claim after cli.read<Options>(_, _, _, _, _) returned options {
    if parse_number(options.number) is not none {
      last Stdout.write(text) returned _
        and listings.is_listing_of(text, value_of_digits(options.number, 10))
    }
  }

  options = cli.read<Options>("ecfactor") catch e { return cli.report(e) }
  number = parse_number(options.number) else return cli.report(
    cli.invalid("ecfactor", "NUMBER must be at least 2, and written in digits alone")
  )

  found = factoring.factor(number, plan_from(options), event => show(event, options.quiet))
  Stdout.write(report.piece_lines(found))
  0
}
