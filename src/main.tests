// These tests run the real main on a simulated machine.
import server/scenarios { CommandResult, run_command }
import ./helpers

fn with_tool(scene: fn()) { scenarios.run(main, autostart: false, scene) }

test "the pieces are listed with their labels and lengths" with scenarios {
  expected = """
    proven prime      1 digit   2^3
    proven prime      2 digits  11
    probably prime  157 digits  {helpers.mersenne(521)}

    """
  with_tool(() => {
    expect run_command("{helpers.mersenne(521).mul(naturals.nat(88))}")
      == CommandResult { stdout: expected }
  })
}

test "anything but a number from 2 up is refused" with scenarios {
  with_tool(() => {
    result = run_command(each("0", "1", "-6", "+6", "12x", "1.5", "1e9"))
    expect result.exit_code == 2 and result.stdout == ""
    expect result.stderr.contains("NUMBER must be at least 2")
  })
}

test "a find is printed with its seed and bounds, and progress goes to standard error"
    with scenarios {
  expected = """
    found 193707721 in stage 2 (seed 15, B1 200, B2 20000)
    proven prime     9 digits  193707721
    proven prime    12 digits  761838257287

    """
  progress = "trying 32 curves on 21 digits, with B1 200 and B2 20000\n"
  with_tool(() => {
    expect run_command("--seed 6 {helpers.mersenne(67)}")
      == CommandResult { stdout: expected, stderr: progress }
    expect run_command("--seed 6 -q {helpers.mersenne(67)}") == CommandResult { stdout: expected }
  })
}
