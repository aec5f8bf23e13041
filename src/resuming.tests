import server/scenarios { CommandResult, read_file, run_command, write_file }
import ./helpers
import ./scenes { expect_refusal, m67_output, with_tool }

test "a search with fixed bounds goes on from its work file, at any effort" with scenarios {
  c57 = "548843188221584806044811155228628618695491537712912677879"
  after_four = """
    proven prime     1 digit   2^2
    proven prime     1 digit   3
    composite       57 digits  {c57}

    """
  after_five = """
    found 535006138814359 in stage 2
      to repeat: ecfactor --seed 40 --b1 2000 --b2 200000 {c57}
    proven prime     1 digit   2^2
    proven prime     1 digit   3
    proven prime    15 digits  535006138814359
    composite       43 digits  1025863346984934510522394926568340807877281

    """
  start = "--seed 36 --b1 2000 6586118258659017672537733862743543424345898452554952134548"
  with_tool(() => {
    expect run_command("-q --work w --curves 4 {start}") == CommandResult { stdout: after_four }
    expect run_command("-q --work w --curves 5") == CommandResult { stdout: after_five }
    expect run_command("--work w {start}") == CommandResult { stdout: after_five }
    expect run_command("--work w --curves 4 --b2 200000") == CommandResult { stdout: after_four }
    expect run_command("--work w") == CommandResult { stdout: after_four }
    expect run_command("--work w --curves 7") == CommandResult {
      stdout: run_command("--curves 7 {start}").stdout,
      stderr: "trying 2 curves on 43 digits, with B1 2000 and B2 200000\n",
    }
  })
}

test "a work file keeps a random seed, and is made even if no curve is needed" with scenarios {
  n = each("360", "{helpers.mersenne(67)}")
  with_tool(() => {
    first = run_command("-q --work w {n}")
    expect first.exit_code == 0 and run_command("--work w") == first
  })
}

test "a work file agrees with any way to write its number, and keeps the last" with scenarios {
  with_tool(() => {
    for typed in ["2^67-1", "147573952589676412927", "02^067-01", "2^67-1"] {
      unbroken = run_command("-q --seed 6 {typed}")
      expect unbroken.stdout.contains(" {typed}\n")
      expect run_command("-q --work w --seed 6 {typed}") == unbroken
      expect run_command("--work w") == unbroken
      expect run_command("--work w --status") == unbroken
    }
  })
}

test "options that disagree with the work file are refused" with scenarios {
  with_tool(() => {
    (kind, others) = each(("", "--curves 2"), ("--b1 9", "-d 20"))
    expect run_command("--work wanted.txt --seed 6 {kind} 15").exit_code == 0
    for options in [
      "21",
      "1",
      "2^4+1",
      "2^4-1+0",
      "--seed 7",
      "--b1 200",
      "--b2 20000",
      "--b1 9 --b2 8",
      "--b1 9 -d 20",
      others,
    ] {
      expect_refusal(options)
    }

    expect run_command("--work wanted.txt --seed 6 {kind} 015").exit_code == 0
  })
}

test "a file that isn't a whole work file is refused" with scenarios {
  with_tool(() => {
    _ = run_command("--work w --seed 6 15")
    good = read_file("w") else panic("the run makes it")
    write_file("wanted.txt", each("", "15\n", good.trim_end(), good.replace("seed 6", "seed 7")))
    expect_refusal("")
    expect_refusal("15")
    expect_refusal("--status")
  })
}

test "a factor that was edited into a work file gives way to what its curves find" with scenarios {
  edited = """
    ecfactor work file 1
    number 2^67-1
    seed 6
    digits 10
    failed 3 on 147573952589676412927 then found 7
    crc32 7907de5c

    """
  with_tool(() => {
    write_file("wanted.txt", edited)
    expect run_command("-q --work wanted.txt") == CommandResult { stdout: m67_output }
    expect_refusal("-q --seed 7")
  })
}

test "a new search with wrong options makes no work file" with scenarios {
  options =
    each("", "--status", "1", "--curves 2 15", "--b2 9 15", "--b1 9 -d 20 15", "--b1 9 --b2 8 15")
  with_tool(() => {
    result = run_command("--work w {options}")
    expect result.exit_code == 2 and result.stdout == "" and read_file("w") is none
  })
}
