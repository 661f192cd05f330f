// The command with --max and --step.
import server/scenarios { CommandResult, run_command }
import ./main { smeared_press, unsmeared_press, with_files, within_limits_verdict }

test "limits that aren't reached only change the verdict" with scenarios {
  expected = """
    Key  Opening
      1  26.1905
      2  21.4286
      3  59.5238

    Strip   Needed  Delivered   Error
        1  20.0000    20.0000  0.0000
        2  30.0000    30.0000  0.0000
        3  40.0000    40.0000  0.0000

    {within_limits_verdict}

    """
  with_files(smeared_press, "20 30 40\n", () => {
    expect run_command("--max 100 --step 50 press job") == CommandResult { stdout: expected }
  })
}

test "a key stops at --max" with scenarios {
  expected = """
    Key  Opening
      1  25.0000
      2  100.000  at max
      3  25.0000

    Strip   Needed  Delivered     Error
        1  30.0000    35.0000   +5.0000
        2  85.0000    70.0000  -15.0000
        3  30.0000    35.0000   +5.0000

    {within_limits_verdict}

    """
  with_files(smeared_press, "30 85 30\n", () => {
    expect run_command("--max 100 press job") == CommandResult { stdout: expected }
  })
}

test "neighbors stay within --step" with scenarios {
  expected = """
    Key  Opening
      1  26.6667  at step limit
      2  46.6667  at step limit
      3  26.6667  at step limit

    Strip   Needed  Delivered     Error
        1   0.0000    26.6667  +26.6667
        2  90.0000    46.6667  -43.3333
        3  10.0000    26.6667  +16.6667

    {within_limits_verdict}

    """
  with_files(unsmeared_press, "0 90 10\n", () => {
    expect run_command("--step 20 press job") == CommandResult { stdout: expected }
  })
}

test "a key that delivers no ink opens as far as --step demands" with scenarios {
  expected = """
    Key  Opening
      1  80.0000  at step limit
      2  55.0000  at step limit, delivers no ink
      3  40.0000  at step limit
      4  15.0000  at step limit, delivers no ink
      5        0  shut, delivers no ink

    Strip   Needed  Delivered   Error
        1  80.0000    80.0000  0.0000
        2  40.0000    40.0000  0.0000

    {within_limits_verdict}

    """
  with_files("1 0 0 0 0\n0 0 1 0 0\n", "80 40\n", () => {
    expect run_command("--step 25 press job") == CommandResult { stdout: expected }
  })
}

test "a strip that's out of reach is named, but not one that gets just its need" with scenarios {
  expected = """
    Key  Opening
      1  50.0000
      2  100.000  at max
      3  100.000  at max

    Strip   Needed  Delivered     Error
        1  50.0000    50.0000    0.0000
        2  50.0000     0.0100  -49.9900
        3  50.0000    50.0000    0.0000

    {within_limits_verdict}
    Out of reach: even with every key at max, too little ink gets to strip 2.

    """
  with_files("1 0 0\n0 0.0001 0\n0 0 0.5\n", "50 50 50\n", () => {
    expect run_command("--max 100 press job") == CommandResult { stdout: expected }
  })
}

test "strips that are out of reach are listed before the alike groups" with scenarios {
  expected = """
    Key  Opening
      1  100.000  at max, alike group 1
      2  100.000  at max, alike group 1

    Strip   Needed  Delivered    Error
        1  120.000    100.000  -20.000
        2   45.000     40.000   -5.000

    {within_limits_verdict}
    Out of reach: even with every key at max, too little ink gets to strips 1 and 2.
    Alike group 1: the data can't tell keys 1 and 2 apart. Don't trust the split between them.

    """
  with_files("0.5 0.5\n0.2 0.2\n", "120 45\n", () => {
    expect run_command("--max 100 --step 10 press job") == CommandResult { stdout: expected }
  })
}

test "an answer that fails the check isn't called optimal within limits either" with scenarios {
  with_files("0 1e300", "1e-300", () => {
    ran = run_command("press job {each("--max", "--step")} 1")
    expect ran.exit_code == 1
    expect ran.stdout.ends_with(
      "\n\nNOT OPTIMAL: the check found that moving key 2 would reduce the error.\n"
    )
  })
}
