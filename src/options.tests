import server/scenarios { CommandResult, run_command }
import ./helpers
import ./scenes { m67_output, with_tool }

test "anything but a number from 2 up is refused" with scenarios {
  with_tool(() => {
    result = run_command(each("0", "1", "-6", "+6", "12x", "1.5", "1e9"))
    expect result.exit_code == 2 and result.stdout == ""
    expect result.stderr.contains("NUMBER must be at least 2")
  })
}

test "--b1 tries one curve, or as many as --curves says" with scenarios {
  n = helpers.mersenne(67)
  with_tool(() => {
    expect run_command("--seed 14 --b1 200 {n}") == CommandResult {
      stdout: "composite       21 digits  {n}\n",
      stderr: "trying 1 curve on 21 digits, with B1 200 and B2 20000\n",
    }

    expect run_command("--seed 14 --b1 200 --curves 2 {n}").stdout.contains("--seed 15 ")
    expect run_command("--seed 15 --b1 200 --b2 200 {n}").stdout.starts_with("composite")
  })
}

// The first curve has the largest seed, the second has 6, and the eleventh has 15.
test "the seeds of a run's curves go on from the largest to the smallest" with scenarios {
  with_tool(() => {
    expect run_command("-q --seed 9223372036854775807 --b1 200 --curves 11 2^67-1")
      == CommandResult { stdout: m67_output }
  })
}

test "--digits is rounded up to the next level" with scenarios {
  expected = """
    found 535006138814359 in stage 2
      to repeat: ecfactor --seed 40 --b1 2000 --b2 200000 2^257-1
    proven prime    15 digits  535006138814359
    composite       63 digits  432862656469423142931042426214547535783388063929571229938474969

    """
  with_tool(() => {
    expect run_command("-q --seed 6 -d 11 2^257-1") == CommandResult { stdout: expected }
  })
}

test "options that are out of range or don't go together are refused" with scenarios {
  (options, message) = each(
    ("--seed 5", "--seed"),
    ("--digits 71", "--digits"),
    ("--b1 0", "--b1"),
    ("--b1 9 --curves 0", "--curves"),
    ("--b1 9 --b2 8", "--b2 is below --b1"),
    ("--b1 2000 --b2 1999", "--b2 is below --b1"),
    ("--b2 9", "need --b1"),
    ("--curves 9", "need --b1"),
    ("--b1 9 --digits 20", "can't go with --b1"),
    ("--status", "needs --work"),
  )
  with_tool(() => {
    result = run_command("{options} 15")
    expect result.exit_code == 2 and result.stdout == "" and result.stderr.contains(message)
  })
}
