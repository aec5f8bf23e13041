// How the command takes a NUMBER that's written as a form, such as 2^67-1.
import server/scenarios { CommandResult, run_command }
import ./helpers
import ./scenes { with_tool }

test "a form that's wrong, too small or too large is refused, and the forms are named"
    with scenarios {
  form = each("10^131071", "9^18446744073709551618+2", "2^3-10", "2^5+1+2", "-2^5")
  with_tool(() => {
    result = run_command("-q {form}")
    expect result.exit_code == 2 and result.stdout == ""
    expect result.stderr.contains("NUMBER") and result.stderr.contains("A^B, A^B+C or A^B-C")
  })
}

test "the help gives the forms" with scenarios {
  with_tool(() => {
    expect run_command("--help").stdout.contains("A^B, A^B+C or A^B-C")
  })
}

test "a form's pieces and progress are written as its value's are" with scenarios {
  with_tool(() => {
    expect run_command("-q 10^3000-0") == CommandResult {
      stdout: "proven prime    1 digit   2^3000\nproven prime    1 digit   5^3000\n",
    }

    expect run_command("--seed 6 -d 10 2^257-1") == CommandResult {
      stdout: "composite       78 digits  {helpers.mersenne(257)}\n",
      stderr: "trying 32 curves on 78 digits, with B1 200 and B2 20000\n",
    }
  })
}
