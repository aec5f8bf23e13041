// These tests run the real main on a simulated machine.
import sim
import tasks
import server/scenarios {
  CommandResult, main_host, read_file, remove_file, run_command, write_file,
}
import ./helpers
import ./histories { Tried }
import ./naturals
import ./plans

fn with_tool(scene: fn()) { scenarios.run(main, autostart: false, scene) }

// What a search of 2^67-1 prints, if it gets to seed 15 with the first level's bounds.
const m67_output = """
  found 193707721 in stage 2
    to repeat: ecfactor --seed 15 --b1 200 --b2 20000 2^67-1
  proven prime     9 digits  193707721
  proven prime    12 digits  761838257287

  """

test "the pieces are listed with their labels and lengths" with scenarios {
  expected = """
    proven prime      1 digit   2^3
    proven prime      2 digits  11
    probably prime  157 digits  {helpers.mersenne(521)}

    """
  with_tool(() => {
    expect run_command("{helpers.mersenne(521).mul(naturals.nat(88))}")
      == CommandResult { stdout: expected }
  })
}

test "anything but a number from 2 up is refused" with scenarios {
  with_tool(() => {
    result = run_command(each("0", "1", "-6", "+6", "12x", "1.5", "1e9"))
    expect result.exit_code == 2 and result.stdout == ""
    expect result.stderr.contains("NUMBER must be at least 2")
  })
}

test "a form that's wrong, too small or too large is refused, and the forms are named"
    with scenarios {
  form = each("10^131071", "9^18446744073709551618+2", "2^3-10", "2^5+1+2", "-2^5")
  with_tool(() => {
    result = run_command("-q {form}")
    expect result.exit_code == 2 and result.stdout == ""
    expect result.stderr.contains("NUMBER") and result.stderr.contains("A^B, A^B+C or A^B-C")
  })
}

test "the help gives the forms" with scenarios {
  with_tool(() => {
    expect run_command("--help").stdout.contains("A^B, A^B+C or A^B-C")
  })
}

test "a form's pieces and progress are written as its value's are" with scenarios {
  with_tool(() => {
    expect run_command("-q 10^3000-0") == CommandResult {
      stdout: "proven prime    1 digit   2^3000\nproven prime    1 digit   5^3000\n",
    }

    expect run_command("--seed 6 -d 10 2^257-1") == CommandResult {
      stdout: "composite       78 digits  {helpers.mersenne(257)}\n",
      stderr: "trying 32 curves on 78 digits, with B1 200 and B2 20000\n",
    }
  })
}

test "a find is printed with its seed and bounds, and progress goes to standard error"
    with scenarios {
  expected = """
    found 193707721 in stage 2
      to repeat: ecfactor --seed 15 --b1 200 --b2 20000 147573952589676412927
    proven prime     9 digits  193707721
    proven prime    12 digits  761838257287

    """
  progress = "trying 32 curves on 21 digits, with B1 200 and B2 20000\n"
  with_tool(() => {
    expect run_command("--seed 6 {helpers.mersenne(67)}")
      == CommandResult { stdout: expected, stderr: progress }
    expect run_command("--seed 6 -q {helpers.mersenne(67)}") == CommandResult { stdout: expected }
  })
}

fn expect_records_to_repeat(output: Str) {
  lines = output.lines()
  expect lines[0].starts_with("found ")
  for at, line in lines {
    arguments = line.strip_prefix("  to repeat: ecfactor ") else continue
    expect run_command(arguments).stdout.starts_with("{lines[at - 1]}\n{line}\n")
  }
}

test "each printed command finds its factor again" (seed: u32) with scenarios {
  n = "{naturals.nat(3 * 65_537 * 65_539).mul(naturals.nat(1_000_003 * 99_999_989))}"
  with_tool(() => {
    expect_records_to_repeat(run_command("-q --seed {Int(seed) + 6} {n}").stdout)
  })
}

test "a record has a form just as it was typed, and plain digits without their zeros"
    with scenarios {
  fermat = """
    found 1238926361552897 in stage 2
      to repeat: ecfactor --seed 80 --b1 11000 --b2 1100000 016^064+01
    proven prime    16 digits  1238926361552897
    proven prime    62 digits  93461639715357977769163558199606896584051237541638188580280321

    """
  with_tool(() => {
    expect run_command("-q --seed 6 2^67-1") == CommandResult { stdout: m67_output }
    expect run_command("-q --seed 80 --b1 11000 --b2 1100000 016^064+01")
      == CommandResult { stdout: fermat }
    expect run_command("-q --seed 6 00147573952589676412927")
      == CommandResult { stdout: m67_output.replace("2^67-1", "147573952589676412927") }
  })
}

test "the first record has the form, whatever trial division or a root has left" with scenarios {
  (form, expected) = each(
    (
      "2^79-1",
      """
        found 1113491139767 in stage 2
          to repeat: ecfactor --seed 7 --b1 200 --b2 20000 2^79-1
        proven prime     4 digits  2687
        proven prime     9 digits  202029703
        proven prime    13 digits  1113491139767

        """,
    ),
    (
      "147573952589676412927^1000",
      """
        found 193707721 in stage 2
          to repeat: ecfactor --seed 15 --b1 200 --b2 20000 147573952589676412927^1000
        proven prime     9 digits  193707721^1000
        proven prime    12 digits  761838257287^1000

        """,
    ),
  )
  with_tool(() => {
    expect run_command("-q --seed 6 {form}") == CommandResult { stdout: expected }
  })
}

test "a run in plain digits records the part that was split" with scenarios {
  with_tool(() => {
    expect run_command("-q --seed 6 604462909807314587353087").stdout
      == run_command("-q --seed 6 2^79-1").stdout.replace("2^79-1", "224958284260258499201")
  })
}

test "later records have their part's digits, also in going on and in --status" with scenarios {
  expected = CommandResult {
    stdout: """
      found 65993 in stage 2
        to repeat: ecfactor --seed 6 --b1 200 --b2 20000 2^113-1
      found 1868569 in stage 2
        to repeat: ecfactor --seed 7 --b1 200 --b2 20000 1993423291715412685783
      proven prime     4 digits  3391
      proven prime     5 digits  23279
      proven prime     5 digits  65993
      proven prime     7 digits  1868569
      proven prime    16 digits  1066818132868207

      """,
  }

  with_tool(() => {
    expect run_command("-q --seed 6 --work w 2^113-1") == expected
    expect run_command("--work w") == expected and run_command("--work w --status") == expected
  })
}

// Returns how many records a form gets. They differ from its digits' only in the first one's
// number.
fn check_records_of(form: Str, seed: Int) -> Size {
  plain = run_command("--seed {seed} {helpers.input(form).nat}")
  var lines = plain.stdout.lines().map(line => "{line}\n")
  lines[1] = "{lines[1].cut_last(' ').0} {form}\n"

  result = run_command("--seed {seed} {form}")
  expect result == CommandResult { ..plain, stdout: lines.join("") }
  expect_records_to_repeat(result.stdout)
  result.stdout.count("to repeat")
}

// The parts are left by a find, by trial division and by a root.
test "a form is in its first record alone" with scenarios {
  (form, record_count) = each(("2^71-1", 2), ("2^79-1", 1), ("147573952589676412927^2", 1))
  with_tool(() => { expect check_records_of(form, 6) == record_count })
}

test "the same for any small factor, repeated primes and power" (
  seed: u32,
  small: u8,
  choices: [u8; 3],
) with scenarios {
  var root = naturals.nat((Int(small) + 1) * 99_999_989)
  for choice in choices[1..] {
    root = root.mul(naturals.nat([65_537, 65_539, 1_000_003][choice % 3]))
  }

  with_tool(() => {
    _ = check_records_of("0{root}^{1 + choices[0] % 4}", Int(seed) + 6)
  })
}

test "--b1 tries one curve, or as many as --curves says" with scenarios {
  n = helpers.mersenne(67)
  with_tool(() => {
    expect run_command("--seed 14 --b1 200 {n}") == CommandResult {
      stdout: "composite       21 digits  {n}\n",
      stderr: "trying 1 curve on 21 digits, with B1 200 and B2 20000\n",
    }

    expect run_command("--seed 14 --b1 200 --curves 2 {n}").stdout.contains("--seed 15 ")
    expect run_command("--seed 15 --b1 200 --b2 200 {n}").stdout.starts_with("composite")
  })
}

// The first curve has the largest seed, the second has 6, and the eleventh has 15.
test "the seeds of a run's curves go on from the largest to the smallest" with scenarios {
  with_tool(() => {
    expect run_command("-q --seed 9223372036854775807 --b1 200 --curves 11 2^67-1")
      == CommandResult { stdout: m67_output }
  })
}

test "--digits is rounded up to the next level" with scenarios {
  expected = """
    found 535006138814359 in stage 2
      to repeat: ecfactor --seed 40 --b1 2000 --b2 200000 2^257-1
    proven prime    15 digits  535006138814359
    composite       63 digits  432862656469423142931042426214547535783388063929571229938474969

    """
  with_tool(() => {
    expect run_command("-q --seed 6 -d 11 2^257-1") == CommandResult { stdout: expected }
  })
}

test "the least composite that passes all 13 strong tests is labeled composite" with scenarios {
  with_tool(() => {
    expect run_command("-q --seed 6 --b1 1 --b2 1 3317044064679887385961981")
      == CommandResult { stdout: "composite       25 digits  3317044064679887385961981\n" }
  })
}

// The curve takes out just one copy of each prime, and no lower bounds that it tries part them.
test "a prime that's listed isn't also left inside a composite" with scenarios {
  expected = """
    found 1000036000099 in stage 2
      to repeat: ecfactor --seed 452 --b1 200 --b2 20000 1000039000207000297
    proven prime    7 digits  1000003^2
    proven prime    7 digits  1000033

    """
  with_tool(() => {
    expect run_command("-q --seed 452 --b1 200 1000039000207000297")
      == CommandResult { stdout: expected }
  })
}

// 2750 and 275000 catch both primes, and 1375 and 137500 catch neither.
test "primes that a halving loses together are split by the bounds in between" with scenarios {
  expected = """
    found 4167399773 in stage 2
      to repeat: ecfactor --seed 987900 --b1 2407 --b2 240625 19929044463426454121
    proven prime    10 digits  4167399773
    proven prime    10 digits  4782129277

    """
  with_tool(() => {
    expect run_command("-q --seed 987900 --b1 11000 19929044463426454121")
      == CommandResult { stdout: expected }
  })
}

test "a part of the number gets the bounds in between too" with scenarios {
  expected = """
    found 1000036000099 in stage 2
      to repeat: ecfactor --seed 9 --b1 200 --b2 20000 1000039000207000297
    found 1000033 in stage 2
      to repeat: ecfactor --seed 9 --b1 125 --b2 12500 1000036000099
    proven prime    7 digits  1000003^2
    proven prime    7 digits  1000033

    """
  with_tool(() => {
    expect run_command("-q --seed 9 --b1 200 1000039000207000297")
      == CommandResult { stdout: expected }
  })
}

test "options that are out of range or don't go together are refused" with scenarios {
  (options, message) = each(
    ("--seed 5", "--seed"),
    ("--digits 71", "--digits"),
    ("--b1 0", "--b1"),
    ("--b1 9 --curves 0", "--curves"),
    ("--b1 9 --b2 8", "--b2 is below --b1"),
    ("--b1 2000 --b2 1999", "--b2 is below --b1"),
    ("--b2 9", "need --b1"),
    ("--curves 9", "need --b1"),
    ("--b1 9 --digits 20", "can't go with --b1"),
    ("--status", "needs --work"),
  )
  with_tool(() => {
    result = run_command("{options} 15")
    expect result.exit_code == 2 and result.stdout == "" and result.stderr.contains(message)
  })
}

test "a search with fixed bounds goes on from its work file, at any effort" with scenarios {
  c57 = "548843188221584806044811155228628618695491537712912677879"
  after_four = """
    proven prime     1 digit   2^2
    proven prime     1 digit   3
    composite       57 digits  {c57}

    """
  after_five = """
    found 535006138814359 in stage 2
      to repeat: ecfactor --seed 40 --b1 2000 --b2 200000 {c57}
    proven prime     1 digit   2^2
    proven prime     1 digit   3
    proven prime    15 digits  535006138814359
    composite       43 digits  1025863346984934510522394926568340807877281

    """
  start = "--seed 36 --b1 2000 6586118258659017672537733862743543424345898452554952134548"
  with_tool(() => {
    expect run_command("-q --work w --curves 4 {start}") == CommandResult { stdout: after_four }
    expect run_command("-q --work w --curves 5") == CommandResult { stdout: after_five }
    expect run_command("--work w {start}") == CommandResult { stdout: after_five }
    expect run_command("--work w --curves 4 --b2 200000") == CommandResult { stdout: after_four }
    expect run_command("--work w") == CommandResult { stdout: after_four }
    expect run_command("--work w --curves 7") == CommandResult {
      stdout: run_command("--curves 7 {start}").stdout,
      stderr: "trying 2 curves on 43 digits, with B1 2000 and B2 200000\n",
    }
  })
}

test "a work file keeps a random seed, and is made even if no curve is needed" with scenarios {
  n = each("360", "{helpers.mersenne(67)}")
  with_tool(() => {
    first = run_command("-q --work w {n}")
    expect first.exit_code == 0 and run_command("--work w") == first
  })
}

test "a work file agrees with any way to write its number, and keeps the last" with scenarios {
  with_tool(() => {
    for typed in ["2^67-1", "147573952589676412927", "02^067-01", "2^67-1"] {
      unbroken = run_command("-q --seed 6 {typed}")
      expect unbroken.stdout.contains(" {typed}\n")
      expect run_command("-q --work w --seed 6 {typed}") == unbroken
      expect run_command("--work w") == unbroken
      expect run_command("--work w --status") == unbroken
    }
  })
}

fn expect_refusal(options: Str) {
  before = read_file("wanted.txt")
  result = run_command("--work wanted.txt {options}")
  expect result.exit_code == 2 and result.stdout == "" and result.stderr.contains("wanted.txt")
  expect read_file("wanted.txt") == before
}

test "options that disagree with the work file are refused" with scenarios {
  with_tool(() => {
    (kind, others) = each(("", "--curves 2"), ("--b1 9", "-d 20"))
    expect run_command("--work wanted.txt --seed 6 {kind} 15").exit_code == 0
    for options in [
      "21",
      "1",
      "2^4+1",
      "2^4-1+0",
      "--seed 7",
      "--b1 200",
      "--b2 20000",
      "--b1 9 --b2 8",
      "--b1 9 -d 20",
      others,
    ] {
      expect_refusal(options)
    }

    expect run_command("--work wanted.txt --seed 6 {kind} 015").exit_code == 0
  })
}

test "a file that isn't a whole work file is refused" with scenarios {
  with_tool(() => {
    _ = run_command("--work w --seed 6 15")
    good = read_file("w") else panic("the run makes it")
    write_file("wanted.txt", each("", "15\n", good.trim_end(), good.replace("seed 6", "seed 7")))
    expect_refusal("")
    expect_refusal("15")
    expect_refusal("--status")
  })
}

test "a factor that was edited into a work file gives way to what its curves find" with scenarios {
  edited = """
    ecfactor work file 1
    number 2^67-1
    seed 6
    digits 10
    failed 3 on 147573952589676412927 then found 7
    crc32 7907de5c

    """
  with_tool(() => {
    write_file("wanted.txt", edited)
    expect run_command("-q --work wanted.txt") == CommandResult { stdout: m67_output }
    expect_refusal("-q --seed 7")
  })
}

test "a new search with wrong options makes no work file" with scenarios {
  options =
    each("", "--status", "1", "--curves 2 15", "--b2 9 15", "--b1 9 -d 20 15", "--b1 9 --b2 8 15")
  with_tool(() => {
    result = run_command("--work w {options}")
    expect result.exit_code == 2 and result.stdout == "" and read_file("w") is none
  })
}

test "a work file that can't be read or written stops the run with 74" with scenarios {
  with_tool(() => {
    write_file("folder/file", "")
    name = each("folder", "missing/w", "folder/file/w", "on_a_full_disk")
    if name == "on_a_full_disk" {
      main_host().edit_disk(disk => { disk.free_bytes = 0 })
    }

    result = run_command("--work {name} 15")
    expect result.exit_code == 74 and result.stdout == "" and result.stderr.contains(name)
  })
}

// There's room for the file that the run starts with, but not for the one with its find.
test "a find is printed even if it can't be saved" with scenarios {
  start = "-q --seed 15 --b1 200 {helpers.mersenne(67)}"
  with_tool(() => {
    unbroken = run_command(start)
    main_host().edit_disk(disk => { disk.free_bytes = 120 })
    result = run_command("--work w {start}")
    expect result.exit_code == 74 and result.stderr.contains("can't write")
    expect result.stdout.lines() == unbroken.stdout.lines()[..2]

    main_host().edit_disk(disk => { disk.free_bytes = 1_000 })
    expect run_command("-q --work w") == unbroken
  })
}

test "--status shows all the work so far, whatever the last effort was" with scenarios {
  n = helpers.mersenne(67)
  with_tool(() => {
    unsplit = run_command("-q --work w --seed 14 --b1 200 {n}")
    expect run_command("--work w --status")
      == CommandResult { stdout: "tried 1 curve with B1 200 and B2 20000\n{unsplit.stdout}" }

    split = run_command("-q --work w --curves 2")
    expect split.stdout.starts_with("found ") and run_command("--work w --curves 1") == unsplit

    before = read_file("w")
    expect run_command("--work w --status -q") == split and read_file("w") == before
  })
}

// The tenth curve would split the number.
test "--status of a stopped run tries no new curve" with scenarios {
  (failed, lines) = each(
    (0, ""),
    (9, "tried 9 curves with B1 200 and B2 20000\n"),
    (32, "tried 32 curves with B1 200 and B2 20000\n"),
    (33, "tried 32 curves with B1 200 and B2 20000\ntried 1 curve with B1 2000 and B2 200000\n"),
  )
  n = helpers.mersenne(67)
  var work = Work { number: helpers.input("{n}"), first_seed: 6, goal: :rising(10) }
  _ = work.history.add(n, Tried { failed })
  with_tool(() => {
    write_file("w", works.encode(work))
    expect run_command("--work w --status")
      == CommandResult { stdout: "{lines}composite       21 digits  {n}\n" }
  })
}

test "--status takes no other option, even one that agrees" with scenarios {
  (kind, option) = each(
    ("", "15"),
    ("", "--seed 6"),
    ("", "-d 25"),
    ("--b1 9", "--b1 9"),
    ("--b1 9", "--b2 900"),
    ("--b1 9", "--curves 1"),
  )
  with_tool(() => {
    expect run_command("--work wanted.txt --seed 6 {kind} 15").exit_code == 0
    expect_refusal("--status {option}")
  })
}

test "a count of curves is written in digits alone" {
  level = plans.Level { bounds: plans.usual_bounds(1_000_000), curve_count: 1_824 }
  expect report.tried_line(level) == "tried 1824 curves with B1 1000000 and B2 100000000\n"
}

test "no kill, power cut or failing disk spoils a work file, even with two runs on it"
    with scenarios {
  start = "-q --seed 14 --b1 200 --curves 2 {helpers.mersenne(67)}"
  runs = each(1, 2)
  with_tool(() => {
    unbroken = run_command(start)
    simulate(() => {
      for result in tasks.map_index(runs, _ => run_command("--work w {start}")) {
        // 101 is for output that was lost, 137 for a kill or a power cut, and 143 for SIGTERM.
        expect result.exit_code is 0 | 74 | 101 | 137 | 143
        expect unbroken.stdout.starts_with(result.stdout)
        if result.exit_code == 0 { expect result == unbroken }
      }
    })

    expect run_command("--work w {start}") == unbroken
  })
}

// Runs a command once for each of its file operations, and calls `meanwhile` just before that one.
// Each run starts with `before` in wanted.txt.
fn interrupt_everywhere(
  command: Str,
  before: Str?,
  meanwhile: concurrent fn() -> CommandResult,
  check: fn(CommandResult, CommandResult),
) {
  var operation = 1
  loop {
    if before is some(text) { write_file("wanted.txt", text) } else { remove_file("wanted.txt") }
    (result, other) = sim.pause_at_file_operation(
      operation,
      1s,
      () => run_command("--work wanted.txt {command}"),
      _ => meanwhile(),
    )

    check(result, other else return)
    operation += 1
  }
}

fn expect_stop_for_change(result: CommandResult, unbroken: CommandResult) {
  expect result.exit_code == 74
  expect result.stderr.contains("wanted.txt") and result.stderr.contains("something else changed")
  expect unbroken.stdout.starts_with(result.stdout) and not result.stdout.contains(" digit")
}

fn work_text(typed: Str) -> Text {
  works.encode(Work { number: helpers.input(typed), first_seed: 14, goal: :rising(10) })
}

test "a change to the work file is only ever lost in the instant of a save" with scenarios {
  (command, own) = ("-q --seed 14 -d 10 2^67-1", work_text("2^67-1"))
  before: Str? = if each(true, false) { own[..] } else { none }
  changed = each("", "my notes\n", own + "\n", own.trim_end(), work_text("2^71-1"))
  with_tool(() => {
    unbroken = run_command(command)
    var lost_in_a_row = 0, stops = 0
    interrupt_everywhere(
      command,
      before,
      () => {
        write_file("wanted.txt", changed)
        CommandResult {}
      },
      (result, _) => {
        // The library takes five operations from its last look at a file to replacing it.
        lost_in_a_row = if read_file("wanted.txt") == changed { 0 } else { lost_in_a_row + 1 }
        expect lost_in_a_row <= 5

        // The change may also come before the file is read, or after the last save.
        if result.exit_code != 2 and result != unbroken {
          expect_stop_for_change(result, unbroken)
          stops += 1
        }
      },
    )

    expect stops > 0
  })
}

test "a second run's find stays kept, wherever the first was paused" with scenarios {
  start = "-q --seed 14 --b1 200 2^67-1"
  with_tool(() => {
    (unsplit, split) = (run_command("--curves 1 {start}"), run_command("--curves 2 {start}"))
    interrupt_everywhere(
      "--curves 1 {start}",
      none,
      () => run_command("--work wanted.txt --curves 2 {start}"),
      (first, second) => {
        if first != unsplit { expect_stop_for_change(first, unsplit) }
        if second == split {
          expect run_command("--work wanted.txt --status") == split
        } else {
          expect_stop_for_change(second, split)
          expect first == unsplit
        }
      },
    )
  })
}

test "a work file that goes missing is written again" with scenarios {
  command = "-q --seed 14 -d 10 2^67-1"
  with_tool(() => {
    unbroken = run_command(command)
    var times_written = 0
    interrupt_everywhere(
      command,
      none,
      () => {
        remove_file("wanted.txt")
        CommandResult {}
      },
      (result, _) => {
        expect result == unbroken
        if read_file("wanted.txt") is not none {
          expect run_command("--work wanted.txt --status") == unbroken
          times_written += 1
        }
      },
    )

    expect times_written > 0
  })
}
