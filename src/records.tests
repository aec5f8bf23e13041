// The `to repeat` line that each find is printed with.
import server/scenarios { CommandResult, run_command }
import ./helpers
import ./naturals
import ./scenes { m67_output, with_tool }

test "a find is printed with its seed and bounds, and progress goes to standard error"
    with scenarios {
  expected = """
    found 193707721 in stage 2
      to repeat: ecfactor --seed 15 --b1 200 --b2 20000 147573952589676412927
    proven prime     9 digits  193707721
    proven prime    12 digits  761838257287

    """
  progress = "trying 32 curves on 21 digits, with B1 200 and B2 20000\n"
  with_tool(() => {
    expect run_command("--seed 6 {helpers.mersenne(67)}")
      == CommandResult { stdout: expected, stderr: progress }
    expect run_command("--seed 6 -q {helpers.mersenne(67)}") == CommandResult { stdout: expected }
  })
}

fn expect_records_to_repeat(output: Str) {
  lines = output.lines()
  expect lines[0].starts_with("found ")
  for at, line in lines {
    arguments = line.strip_prefix("  to repeat: ecfactor ") else continue
    expect run_command(arguments).stdout.starts_with("{lines[at - 1]}\n{line}\n")
  }
}

test "each printed command finds its factor again" (seed: u32) with scenarios {
  n = "{naturals.nat(3 * 65_537 * 65_539).mul(naturals.nat(1_000_003 * 99_999_989))}"
  with_tool(() => {
    expect_records_to_repeat(run_command("-q --seed {Int(seed) + 6} {n}").stdout)
  })
}

test "a record has a form just as it was typed, and plain digits without their zeros"
    with scenarios {
  fermat = """
    found 1238926361552897 in stage 2
      to repeat: ecfactor --seed 80 --b1 11000 --b2 1100000 016^064+01
    proven prime    16 digits  1238926361552897
    proven prime    62 digits  93461639715357977769163558199606896584051237541638188580280321

    """
  with_tool(() => {
    expect run_command("-q --seed 6 2^67-1") == CommandResult { stdout: m67_output }
    expect run_command("-q --seed 80 --b1 11000 --b2 1100000 016^064+01")
      == CommandResult { stdout: fermat }
    expect run_command("-q --seed 6 00147573952589676412927")
      == CommandResult { stdout: m67_output.replace("2^67-1", "147573952589676412927") }
  })
}

test "the first record has the form, whatever trial division or a root has left" with scenarios {
  (form, expected) = each(
    (
      "2^79-1",
      """
        found 1113491139767 in stage 2
          to repeat: ecfactor --seed 7 --b1 200 --b2 20000 2^79-1
        proven prime     4 digits  2687
        proven prime     9 digits  202029703
        proven prime    13 digits  1113491139767

        """,
    ),
    (
      "147573952589676412927^1000",
      """
        found 193707721 in stage 2
          to repeat: ecfactor --seed 15 --b1 200 --b2 20000 147573952589676412927^1000
        proven prime     9 digits  193707721^1000
        proven prime    12 digits  761838257287^1000

        """,
    ),
  )
  with_tool(() => {
    expect run_command("-q --seed 6 {form}") == CommandResult { stdout: expected }
  })
}

test "a run in plain digits records the part that was split" with scenarios {
  with_tool(() => {
    expect run_command("-q --seed 6 604462909807314587353087").stdout
      == run_command("-q --seed 6 2^79-1").stdout.replace("2^79-1", "224958284260258499201")
  })
}

test "later records have their part's digits, also in going on and in --status" with scenarios {
  expected = CommandResult {
    stdout: """
      found 65993 in stage 2
        to repeat: ecfactor --seed 6 --b1 200 --b2 20000 2^113-1
      found 1868569 in stage 2
        to repeat: ecfactor --seed 7 --b1 200 --b2 20000 1993423291715412685783
      proven prime     4 digits  3391
      proven prime     5 digits  23279
      proven prime     5 digits  65993
      proven prime     7 digits  1868569
      proven prime    16 digits  1066818132868207

      """,
  }

  with_tool(() => {
    expect run_command("-q --seed 6 --work w 2^113-1") == expected
    expect run_command("--work w") == expected and run_command("--work w --status") == expected
  })
}

// Returns how many records a form gets. They differ from its digits' only in the first one's
// number.
fn check_records_of(form: Str, seed: Int) -> Size {
  plain = run_command("--seed {seed} {helpers.input(form).nat}")
  var lines = plain.stdout.lines().map(line => "{line}\n")
  lines[1] = "{lines[1].cut_last(' ').0} {form}\n"

  result = run_command("--seed {seed} {form}")
  expect result == CommandResult { ..plain, stdout: lines.join("") }
  expect_records_to_repeat(result.stdout)
  result.stdout.count("to repeat")
}

// The parts are left by a find, by trial division and by a root.
test "a form is in its first record alone" with scenarios {
  (form, record_count) = each(("2^71-1", 2), ("2^79-1", 1), ("147573952589676412927^2", 1))
  with_tool(() => { expect check_records_of(form, 6) == record_count })
}

test "a form is in its first record alone, with any small factor, repeated primes and power" (
  seed: u32,
  small: u8,
  choices: [u8; 3],
) with scenarios {
  var root = naturals.nat((Int(small) + 1) * 99_999_989)
  for choice in choices[1..] {
    root = root.mul(naturals.nat([65_537, 65_539, 1_000_003][choice % 3]))
  }

  with_tool(() => {
    _ = check_records_of("0{root}^{1 + choices[0] % 4}", Int(seed) + 6)
  })
}
