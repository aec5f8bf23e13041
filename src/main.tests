import server/scenarios { CommandResult, run_command }
import ./helpers
import ./naturals
import ./scenes { with_tool }

test "the pieces are listed with their labels and lengths" with scenarios {
  expected = """
    proven prime      1 digit   2^3
    proven prime      2 digits  11
    probably prime  157 digits  {helpers.mersenne(521)}

    """
  with_tool(() => {
    expect run_command("{helpers.mersenne(521).mul(naturals.nat(88))}")
      == CommandResult { stdout: expected }
  })
}

test "the least composite that passes all 13 strong tests is labeled composite" with scenarios {
  with_tool(() => {
    expect run_command("-q --seed 6 --b1 1 --b2 1 3317044064679887385961981")
      == CommandResult { stdout: "composite       25 digits  3317044064679887385961981\n" }
  })
}

// The curve takes out just one copy of each prime, and no lower bounds that it tries part them.
test "a prime that's listed isn't also left inside a composite" with scenarios {
  expected = """
    found 1000036000099 in stage 2
      to repeat: ecfactor --seed 452 --b1 200 --b2 20000 1000039000207000297
    proven prime    7 digits  1000003^2
    proven prime    7 digits  1000033

    """
  with_tool(() => {
    expect run_command("-q --seed 452 --b1 200 1000039000207000297")
      == CommandResult { stdout: expected }
  })
}

// 2750 and 275000 catch both primes, and 1375 and 137500 catch neither.
test "primes that a halving loses together are split by the bounds in between" with scenarios {
  expected = """
    found 4167399773 in stage 2
      to repeat: ecfactor --seed 987900 --b1 2407 --b2 240625 19929044463426454121
    proven prime    10 digits  4167399773
    proven prime    10 digits  4782129277

    """
  with_tool(() => {
    expect run_command("-q --seed 987900 --b1 11000 19929044463426454121")
      == CommandResult { stdout: expected }
  })
}

test "a part of the number gets the bounds in between too" with scenarios {
  expected = """
    found 1000036000099 in stage 2
      to repeat: ecfactor --seed 9 --b1 200 --b2 20000 1000039000207000297
    found 1000033 in stage 2
      to repeat: ecfactor --seed 9 --b1 125 --b2 12500 1000036000099
    proven prime    7 digits  1000003^2
    proven prime    7 digits  1000033

    """
  with_tool(() => {
    expect run_command("-q --seed 9 --b1 200 1000039000207000297")
      == CommandResult { stdout: expected }
  })
}
