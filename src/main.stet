// The command: reads the options, factors the number and prints the pieces.
import big { Nat }
import cli
import cores
import io
import system
import ./curves { Seed, min_seed }
import ./factoring
import ./naturals
import ./plans { Digits, Plan }
import ./report
import ./search { Event }

// Pulls prime factors out of a long integer with the elliptic curve method.
data Options {
  number: Text,         // a whole number from 2 up, in decimal
  digits: Digits = 30,  // look for factors of up to about this many digits
  seed: Seed?,          // the first curve's seed, which is random by default
  quiet: Bool,          // don't report progress on standard error
}

Options is cli.Cli {
  number as "NUMBER", digits as "-d --digits", quiet as "-q --quiet"
}

fn parse_number(digits: Str) -> Nat? {
  number = try Nat.parse_decimal(digits, system.no_limit)
  if naturals.is_below(naturals.one, number) { number } else { none }
}

fn plan_from(options: Options) -> Plan {
  Plan {
    levels: plans.levels_up_to(options.digits),
    first_seed: options.seed else (min_seed + Random.below(1 << 32)),
    batches_at_once: cores.count(),
  }
}

// A find is written at once, so that it isn't lost if a long run is stopped.
fn show(event: Event, is_quiet: Bool) {
  match event {
    :trying(n, level) => if not is_quiet { io.print_error(report.progress_line(n, level)) }
    :found(find) => {
      Stdout.write(report.find_lines(find))
      _ = Stdout.flush()  // The runtime reports lost output, and sets the exit code.
    }
  }
}

fn main() -> u8 {
  options = cli.read<Options>("ecm") catch e { return cli.report(e) }
  number = parse_number(options.number) else return cli.report(
    cli.invalid("ecm", "NUMBER must be at least 2, and written in digits alone")
  )

  found = factoring.factor(number, plan_from(options), event => show(event, options.quiet))
  Stdout.write(report.piece_lines(found))
  0
}
