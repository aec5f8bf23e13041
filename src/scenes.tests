// Helpers for the tests that run the real main on a simulated machine.
import server/scenarios { read_file, run_command }
import ./main

pub fn with_tool(scene: fn()) { scenarios.run(main.main, autostart: false, scene) }

// What a search of 2^67-1 prints, if it gets to seed 15 with the first level's bounds.
pub const m67_output = """
  found 193707721 in stage 2
    to repeat: ecfactor --seed 15 --b1 200 --b2 20000 2^67-1
  proven prime     9 digits  193707721
  proven prime    12 digits  761838257287

  """

// The run exits with 2, names wanted.txt and leaves it as it was.
pub fn expect_refusal(options: Str) {
  before = read_file("wanted.txt")
  result = run_command("--work wanted.txt {options}")
  expect result.exit_code == 2 and result.stdout == "" and result.stderr.contains("wanted.txt")
  expect read_file("wanted.txt") == before
}
