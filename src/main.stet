// The command: reads the options, factors the number and prints the pieces.
import big { Nat }
import cli
import system
import ./factoring
import ./naturals
import ./report

// Pulls prime factors out of a long integer with the elliptic curve method.
data Options {
  number: Text,  // a whole number from 2 up, in decimal
}

Options is cli.Cli { number as "NUMBER" }

fn parse_number(digits: Str) -> Nat? {
  number = try Nat.parse_decimal(digits, system.no_limit)
  if naturals.is_below(naturals.one, number) { number } else { none }
}

fn main() -> u8 {
  options = cli.read<Options>("ecm") catch e { return cli.report(e) }
  number = parse_number(options.number) else return cli.report(
    cli.invalid("ecm", "NUMBER must be at least 2, and written in digits alone")
  )

  Stdout.write(report.piece_lines(factoring.factor(number)))
  0
}
