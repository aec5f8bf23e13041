import server/scenarios { CommandResult, read_file, run_command, write_file }
import ./helpers
import ./histories { Tried }
import ./plans
import ./scenes { expect_refusal, with_tool }

test "--status shows all the work so far, whatever the last effort was" with scenarios {
  n = helpers.mersenne(67)
  with_tool(() => {
    unsplit = run_command("-q --work w --seed 14 --b1 200 {n}")
    expect run_command("--work w --status")
      == CommandResult { stdout: "tried 1 curve with B1 200 and B2 20000\n{unsplit.stdout}" }

    split = run_command("-q --work w --curves 2")
    expect split.stdout.starts_with("found ") and run_command("--work w --curves 1") == unsplit

    before = read_file("w")
    expect run_command("--work w --status -q") == split and read_file("w") == before
  })
}

// The tenth curve would split the number.
test "--status of a stopped run tries no new curve" with scenarios {
  (failed, lines) = each(
    (0, ""),
    (9, "tried 9 curves with B1 200 and B2 20000\n"),
    (32, "tried 32 curves with B1 200 and B2 20000\n"),
    (33, "tried 32 curves with B1 200 and B2 20000\ntried 1 curve with B1 2000 and B2 200000\n"),
  )
  n = helpers.mersenne(67)
  var work = Work { number: helpers.input("{n}"), first_seed: 6, goal: :rising(10) }
  _ = work.history.add(n, Tried { failed })
  with_tool(() => {
    write_file("w", works.encode(work))
    expect run_command("--work w --status")
      == CommandResult { stdout: "{lines}composite       21 digits  {n}\n" }
  })
}

test "--status takes no other option, even one that agrees" with scenarios {
  (kind, option) = each(
    ("", "15"),
    ("", "--seed 6"),
    ("", "-d 25"),
    ("--b1 9", "--b1 9"),
    ("--b1 9", "--b2 900"),
    ("--b1 9", "--curves 1"),
  )
  with_tool(() => {
    expect run_command("--work wanted.txt --seed 6 {kind} 15").exit_code == 0
    expect_refusal("--status {option}")
  })
}

test "a count of curves is written in digits alone" {
  level = plans.Level { bounds: plans.usual_bounds(1_000_000), curve_count: 1_824 }
  expect report.tried_line(level) == "tried 1824 curves with B1 1000000 and B2 100000000\n"
}
