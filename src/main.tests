// These tests run the real main on a simulated machine.
import server/scenarios { CommandResult, run_command }
import ./helpers

fn with_tool(scene: fn()) { scenarios.run(main, autostart: false, scene) }

test "the pieces are listed with their labels and lengths" with scenarios {
  expected = """
    proven prime      1 digit   2^3
    proven prime      2 digits  11
    probably prime  157 digits  {helpers.mersenne(521)}

    """
  with_tool(() => {
    expect run_command("{helpers.mersenne(521).mul(naturals.nat(88))}")
      == CommandResult { stdout: expected }
  })
}

test "anything but a number from 2 up is refused" with scenarios {
  with_tool(() => {
    result = run_command(each("0", "1", "-6", "+6", "12x", "1.5", "1e9"))
    expect result.exit_code == 2 and result.stdout == ""
    expect result.stderr.contains("NUMBER must be at least 2")
  })
}

test "a find is printed with its seed and bounds, and progress goes to standard error"
    with scenarios {
  expected = """
    found 193707721 in stage 2
      to repeat: ecfactor --seed 15 --b1 200 --b2 20000 147573952589676412927
    proven prime     9 digits  193707721
    proven prime    12 digits  761838257287

    """
  progress = "trying 32 curves on 21 digits, with B1 200 and B2 20000\n"
  with_tool(() => {
    expect run_command("--seed 6 {helpers.mersenne(67)}")
      == CommandResult { stdout: expected, stderr: progress }
    expect run_command("--seed 6 -q {helpers.mersenne(67)}") == CommandResult { stdout: expected }
  })
}

test "each printed command finds its factor again" (seed: u32) with scenarios {
  n = "{naturals.nat(3 * 65_537 * 65_539).mul(naturals.nat(1_000_003 * 99_999_989))}"
  with_tool(() => {
    output = run_command("-q --seed {Int(seed) + 6} {n}").stdout
    lines = output.lines()
    expect lines[0].starts_with("found ")
    for at, line in lines {
      arguments = line.strip_prefix("  to repeat: ecfactor ") else continue
      expect run_command(arguments).stdout.starts_with("{lines[at - 1]}\n{line}\n")
    }
  })
}

test "--b1 tries one curve, or as many as --curves says" with scenarios {
  n = helpers.mersenne(67)
  with_tool(() => {
    expect run_command("--seed 14 --b1 200 {n}") == CommandResult {
      stdout: "composite       21 digits  {n}\n",
      stderr: "trying 1 curve on 21 digits, with B1 200 and B2 20000\n",
    }

    expect run_command("--seed 14 --b1 200 --curves 2 {n}").stdout.contains("--seed 15 ")
    expect run_command("--seed 15 --b1 200 --b2 200 {n}").stdout.starts_with("composite")
  })
}

// The curve takes out just one copy of each prime, and no lower bounds that it tries part them.
test "a prime that's listed isn't also left inside a composite" with scenarios {
  expected = """
    found 1000036000099 in stage 2
      to repeat: ecfactor --seed 452 --b1 200 --b2 20000 1000039000207000297
    proven prime    7 digits  1000003^2
    proven prime    7 digits  1000033

    """
  with_tool(() => {
    expect run_command("-q --seed 452 --b1 200 1000039000207000297")
      == CommandResult { stdout: expected }
  })
}

// 2750 and 275000 catch both primes, and 1375 and 137500 catch neither.
test "primes that a halving loses together are split by the bounds in between" with scenarios {
  expected = """
    found 4167399773 in stage 2
      to repeat: ecfactor --seed 987900 --b1 2407 --b2 240625 19929044463426454121
    proven prime    10 digits  4167399773
    proven prime    10 digits  4782129277

    """
  with_tool(() => {
    expect run_command("-q --seed 987900 --b1 11000 19929044463426454121")
      == CommandResult { stdout: expected }
  })
}

test "a part of the number gets the bounds in between too" with scenarios {
  expected = """
    found 1000036000099 in stage 2
      to repeat: ecfactor --seed 9 --b1 200 --b2 20000 1000039000207000297
    found 1000033 in stage 2
      to repeat: ecfactor --seed 9 --b1 125 --b2 12500 1000036000099
    proven prime    7 digits  1000003^2
    proven prime    7 digits  1000033

    """
  with_tool(() => {
    expect run_command("-q --seed 9 --b1 200 1000039000207000297")
      == CommandResult { stdout: expected }
  })
}

test "options that are out of range or don't go together are refused" with scenarios {
  (options, message) = each(
    ("--seed 5", "--seed"),
    ("--digits 71", "--digits"),
    ("--b1 0", "--b1"),
    ("--b1 9 --curves 0", "--curves"),
    ("--b1 9 --b2 8", "--b2 is below --b1"),
    ("--b2 9", "need --b1"),
    ("--curves 9", "need --b1"),
    ("--b1 9 --digits 20", "can't go with --b1"),
  )
  with_tool(() => {
    result = run_command("{options} 15")
    expect result.exit_code == 2 and result.stdout == "" and result.stderr.contains(message)
  })
}
