// How a run keeps its work file through kills, failing disks and other writers.
import sim
import tasks
import server/scenarios {
  CommandResult, main_host, read_file, remove_file, run_command, write_file,
}
import ./helpers
import ./scenes { with_tool }
import ./works { Work }

test "a work file that can't be read or written stops the run with 74" with scenarios {
  with_tool(() => {
    write_file("folder/file", "")
    name = each("folder", "missing/w", "folder/file/w", "on_a_full_disk")
    if name == "on_a_full_disk" {
      main_host().edit_disk(disk => { disk.free_bytes = 0 })
    }

    result = run_command("--work {name} 15")
    expect result.exit_code == 74 and result.stdout == "" and result.stderr.contains(name)
  })
}

// There's room for the file that the run starts with, but not for the one with its find.
test "a find is printed even if it can't be saved" with scenarios {
  start = "-q --seed 15 --b1 200 {helpers.mersenne(67)}"
  with_tool(() => {
    unbroken = run_command(start)
    main_host().edit_disk(disk => { disk.free_bytes = 120 })
    result = run_command("--work w {start}")
    expect result.exit_code == 74 and result.stderr.contains("can't write")
    expect result.stdout.lines() == unbroken.stdout.lines()[..2]

    main_host().edit_disk(disk => { disk.free_bytes = 1_000 })
    expect run_command("-q --work w") == unbroken
  })
}

test "no kill, power cut or failing disk spoils a work file, even with two runs on it"
    with scenarios {
  start = "-q --seed 14 --b1 200 --curves 2 {helpers.mersenne(67)}"
  runs = each(1, 2)
  with_tool(() => {
    unbroken = run_command(start)
    simulate(() => {
      for result in tasks.map_index(runs, _ => run_command("--work w {start}")) {
        // 101 is for output that was lost, 137 for a kill or a power cut, and 143 for SIGTERM.
        expect result.exit_code is 0 | 74 | 101 | 137 | 143
        expect unbroken.stdout.starts_with(result.stdout)
        if result.exit_code == 0 { expect result == unbroken }
      }
    })

    expect run_command("--work w {start}") == unbroken
  })
}

// Runs a command once for each of its file operations, and calls `meanwhile` just before that one.
// Each run starts with `before` in wanted.txt.
fn interrupt_everywhere(
  command: Str,
  before: Str?,
  meanwhile: concurrent fn() -> CommandResult,
  check: fn(CommandResult, CommandResult),
) {
  var operation = 1
  loop {
    if before is some(text) { write_file("wanted.txt", text) } else { remove_file("wanted.txt") }
    (result, other) = sim.pause_at_file_operation(
      operation,
      1s,
      () => run_command("--work wanted.txt {command}"),
      _ => meanwhile(),
    )

    check(result, other else return)
    operation += 1
  }
}

fn expect_stop_for_change(result: CommandResult, unbroken: CommandResult) {
  expect result.exit_code == 74
  expect result.stderr.contains("wanted.txt") and result.stderr.contains("something else changed")
  expect unbroken.stdout.starts_with(result.stdout) and not result.stdout.contains(" digit")
}

fn work_text(typed: Str) -> Text {
  works.encode(Work { number: helpers.input(typed), first_seed: 14, goal: :rising(10) })
}

test "a change to the work file is only ever lost in the instant of a save" with scenarios {
  (command, own) = ("-q --seed 14 -d 10 2^67-1", work_text("2^67-1"))
  before: Str? = if each(true, false) { own[..] } else { none }
  changed = each("", "my notes\n", own + "\n", own.trim_end(), work_text("2^71-1"))
  with_tool(() => {
    unbroken = run_command(command)
    var lost_in_a_row = 0, stops = 0
    interrupt_everywhere(
      command,
      before,
      () => {
        write_file("wanted.txt", changed)
        CommandResult {}
      },
      (result, _) => {
        // The library takes five operations from its last look at a file to replacing it.
        lost_in_a_row = if read_file("wanted.txt") == changed { 0 } else { lost_in_a_row + 1 }
        expect lost_in_a_row <= 5

        // The change may also come before the file is read, or after the last save.
        if result.exit_code != 2 and result != unbroken {
          expect_stop_for_change(result, unbroken)
          stops += 1
        }
      },
    )

    expect stops > 0
  })
}

test "a second run's find stays kept, wherever the first was paused" with scenarios {
  start = "-q --seed 14 --b1 200 2^67-1"
  with_tool(() => {
    (unsplit, split) = (run_command("--curves 1 {start}"), run_command("--curves 2 {start}"))
    interrupt_everywhere(
      "--curves 1 {start}",
      none,
      () => run_command("--work wanted.txt --curves 2 {start}"),
      (first, second) => {
        if first != unsplit { expect_stop_for_change(first, unsplit) }
        if second == split {
          expect run_command("--work wanted.txt --status") == split
        } else {
          expect_stop_for_change(second, split)
          expect first == unsplit
        }
      },
    )
  })
}

test "a work file that goes missing is written again" with scenarios {
  command = "-q --seed 14 -d 10 2^67-1"
  with_tool(() => {
    unbroken = run_command(command)
    var times_written = 0
    interrupt_everywhere(
      command,
      none,
      () => {
        remove_file("wanted.txt")
        CommandResult {}
      },
      (result, _) => {
        expect result == unbroken
        if read_file("wanted.txt") is not none {
          expect run_command("--work wanted.txt --status") == unbroken
          times_written += 1
        }
      },
    )

    expect times_written > 0
  })
}
