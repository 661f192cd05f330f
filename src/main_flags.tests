// How the command flags the keys that it can't tell apart.
import server/scenarios { CommandResult, run_command }
import ./main { optimal_verdict, with_files }

test "alike keys are flagged together, even the one that ends up shut" with scenarios {
  expected = """
    Key  Opening
      1  10.0000
      2  20.0000  alike group 1
      3        0  shut, alike group 1

    Strip   Needed  Delivered   Error
        1  10.0000    10.0000  0.0000
        2  20.0000    20.0000  0.0000
        3   0.0000     0.0000  0.0000

    {optimal_verdict}
    Alike group 1: the data can't tell keys 2 and 3 apart. Don't trust the split between them.

    """
  with_files("1 0 0\n0 1 1\n0 0 0.01\n", "10 20 0", () => {
    expect run_command("press job") == CommandResult { stdout: expected }
    expect not run_command("press job --alike 0.5").stdout.contains("group")
    for percent in ["0", "-1", "101", "nan"] {
      expect run_command("press job --alike {percent}").exit_code == 2
    }
  })
}

test "each flagged key is labeled with its own group" with scenarios {
  expected = """
    Key  Opening
      1  15.0000  alike group 1
      2        0  shut, delivers no ink
      3  20.0000  alike group 2
      4        0  shut, alike group 1
      5  30.0000
      6        0  shut, alike group 2
      7  40.0000  alike group 3
      8        0  shut, alike group 3

    Strip   Needed  Delivered   Error
        1  15.0000    15.0000  0.0000
        2  20.0000    20.0000  0.0000
        3  30.0000    30.0000  0.0000
        4  40.0000    40.0000  0.0000

    {optimal_verdict}
    Alike group 1: the data can't tell keys 1 and 4 apart. Don't trust the split between them.
    Alike group 2: the data can't tell keys 3 and 6 apart. Don't trust the split between them.
    Alike group 3: the data can't tell keys 7 and 8 apart. Don't trust the split between them.

    """
  spread = """
    1 0 0 1 0 0 0 0
    0 0 1 0 0 1 0 0
    0 0 0 0 1 0 0 0
    0 0 0 0 0 0 1 1
    """
  with_files(spread, "15 20 30 40", () => {
    expect run_command("press job") == CommandResult { stdout: expected }
  })
}

test "a wider --alike flags pairs that aren't neighbors" with scenarios {
  expected = """
    Key  Opening
      1  40.0000  alike group 1
      2  30.0000  alike group 2
      3  20.0000  alike group 1
      4  60.0000  alike group 2

    Strip   Needed  Delivered   Error
        1  30.0000    30.0000  0.0000
        2  45.0000    45.0000  0.0000
        3   0.4000     0.4000  0.0000
        4   0.9000     0.9000  0.0000

    {optimal_verdict}
    Alike group 1: the data can't tell keys 1 and 3 apart. Don't trust the split between them.
    Alike group 2: the data can't tell keys 2 and 4 apart. Don't trust the split between them.

    """
  with_files("0.5 0 0.5 0\n0 0.5 0 0.5\n0 0 0.02 0\n0 0 0 0.015\n", "30 45 0.4 0.9\n", () => {
    expect run_command("--alike 5 press job") == CommandResult { stdout: expected }
  })
}

test "a key that a blend of its neighbors imitates is flagged with them" with scenarios {
  expected = """
    Key  Opening
      1  20.0000  alike group 1
      2  40.0000  alike group 1
      3  40.0000  alike group 1
      4  25.0000

    Strip   Needed  Delivered   Error
        1  32.0000    32.0000  0.0000
        2  48.0000    48.0000  0.0000
        3   0.2000     0.2000  0.0000
        4  20.0000    20.0000  0.0000

    {optimal_verdict}
    Alike group 1: the data can't tell keys 1, 2 and 3 apart. Don't trust the split between them.

    """
  with_files("0.8 0.4 0 0\n0 0.4 0.8 0\n0 0.005 0 0\n0 0 0 0.8\n", "32 48 0.2 20\n", () => {
    expect run_command("press job") == CommandResult { stdout: expected }
  })
}

test "a key that a blend hardly moves, and only just imitates, isn't flagged" with scenarios {
  expected = """
    Key  Opening
      1  50.0000  alike group 1
      2        0  shut, alike group 1
      3  50.0009

    Strip   Needed  Delivered    Error
        1  50.0000    50.0000   0.0000
        2  50.0000    50.0009  +0.0009
        3   1.0000     0.9500  -0.0500

    {optimal_verdict}
    Alike group 1: the data can't tell keys 1 and 2 apart. Don't trust the split between them.

    """
  with_files("1 1 0\n0 0.004 1\n0 0 0.019\n", "50 50 1\n", () => {
    expect run_command("press job") == CommandResult { stdout: expected }
  })
}
