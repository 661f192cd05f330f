// The command with --click, first alone and then with limits.
import server/scenarios { CommandResult, run_command }
import ./main { rounded_verdict, smeared_press, unsmeared_press, with_files }

test "--click rounds the openings, and the strips are about those" with scenarios {
  expected = """
    Key  Opening  Clicks
      1  26.0000      26
      2  21.0000      21
      3  60.0000      60

    Strip   Needed  Delivered    Error
        1  20.0000    19.8000  -0.2000
        2  30.0000    29.8000  -0.2000
        3  40.0000    40.2000  +0.2000

    {rounded_verdict}

    """
  with_files(smeared_press, "20 30 40\n", () => {
    expect run_command("--click 1 press job") == CommandResult { stdout: expected }
  })
}

test "an opening that's just halfway goes up" with scenarios {
  expected = """
    Key  Opening  Clicks
      1  15.0000       3

    Strip   Needed  Delivered    Error
        1  12.5000    15.0000  +2.5000

    {rounded_verdict}

    """
  with_files("1\n", "12.5\n", () => {
    expect run_command("--click 5 press job") == CommandResult { stdout: expected }
  })
}

test "a key that rounds to 0 is shut" with scenarios {
  expected = """
    Key  Opening  Clicks
      1  15.0000       3
      2        0       0  shut
      3  45.0000       9
      4        0       0  shut, delivers no ink

    Strip   Needed  Delivered    Error
        1  13.0000    15.0000  +2.0000
        2   2.4000     0.0000  -2.4000
        3  47.4000    45.0000  -2.4000

    {rounded_verdict}

    """
  with_files("1 0 0 0\n0 1 0 0\n0 0 1 0\n", "13 2.4 47.4\n", () => {
    expect run_command("--click 5 press job") == CommandResult { stdout: expected }
  })
}

test "three clicks of 0.1 are 0.3, with --full too" with scenarios {
  expected = """
    Key  Opening  Clicks
      1      0.3       3
      2      0.7       7
      3        2      20

    Strip  Needed  Delivered  Error
        1    0.31        0.3  -0.01
        2    1.38        1.4  +0.02
        3       2          2      0

    {rounded_verdict}

    """
  with_files("1 0 0\n0 2 0\n0 0 1\n", "0.31 1.38 2\n", () => {
    expect run_command("--click 0.1 --full press job") == CommandResult { stdout: expected }
  })
}

test "a key can have 1,000,000 clicks" with scenarios {
  expected = """
    Key  Opening   Clicks
      1  100.000  1000000
      2  40.0000   400000
      3  20.0000   200000

    Strip   Needed  Delivered  Error
        1  100.000    100.000  0.000
        2   40.000     40.000  0.000
        3   20.000     20.000  0.000

    {rounded_verdict}

    """
  with_files(unsmeared_press, "100 40 20\n", () => {
    expect run_command("--click 0.0001 press job") == CommandResult { stdout: expected }
  })
}

test "an answer that fails the check is rounded, and keeps its verdict and exit code"
    with scenarios {
  with_files("1e300", "1e-300", () => {
    ran = run_command("press job --click 1")
    expect ran.exit_code == 1
    expect ran.stdout.starts_with("Key  Opening  Clicks\n  1        0       0  shut\n")
    expect ran.stdout.ends_with(
      "\n\nNOT OPTIMAL: the check found that moving key 1 would reduce the error.\n"
    )
    expect not ran.stdout.contains("Rounded")
  })
}

test "a key that rounds up to --max is at max" with scenarios {
  expected = """
    Key  Opening  Clicks
      1  100.000     100  at max
      2  40.0000      40
      3  20.0000      20

    Strip   Needed  Delivered    Error
        1  99.7000   100.0000  +0.3000
        2  40.0000    40.0000   0.0000
        3  20.0000    20.0000   0.0000

    {rounded_verdict}

    """
  with_files(unsmeared_press, "99.7 40 20\n", () => {
    expect run_command("--click 1 --max 100 press job") == CommandResult { stdout: expected }
  })
}

test "the limits hold where the clicks nearest to the job's needs would break them" with scenarios {
  // Those are 17, 13 and 10, which give 102, 78 and 60.
  out_of_reach = "\nOut of reach: even with every key at max, too little ink gets to strip 1."
  (limits, first_notes, other_notes, ending) = each(
    ("--max 100", "  at max", "", out_of_reach),
    ("--step 20", "  at step limit", "  at step limit", ""),
    ("--max 100 --step 20", "  at max, at step limit", "  at step limit", out_of_reach),
  )
  expected = """
    Key  Opening  Clicks
      1  96.0000      16{first_notes}
      2  78.0000      13{other_notes}
      3  60.0000      10{other_notes}

    Strip   Needed  Delivered   Error
        1  100.000     96.000  -4.000
        2   80.000     78.000  -2.000
        3   61.000     60.000  -1.000

    {rounded_verdict}{ending}

    """
  with_files(unsmeared_press, "100 80 61\n", () => {
    expect run_command("--click 6 {limits} press job") == CommandResult { stdout: expected }
  })
}

test "a step that isn't whole clicks doesn't let idle keys starve a working one" with scenarios {
  expected = """
    Key  Opening  Clicks
      1  99.0000      33  at step limit
      2  96.0000      32  at step limit, delivers no ink
      3  93.0000      31  at step limit, delivers no ink
      4  90.0000      30  at step limit, delivers no ink
      5  87.0000      29  at step limit, delivers no ink
      6  84.0000      28  at step limit, delivers no ink
      7  81.0000      27  at step limit, delivers no ink
      8  78.0000      26  at step limit, delivers no ink
      9  75.0000      25  at step limit, delivers no ink
     10  72.0000      24  at step limit, delivers no ink
     11  69.0000      23  at step limit, delivers no ink
     12  66.0000      22  at step limit, delivers no ink
     13  63.0000      21  at step limit, delivers no ink
     14  60.0000      20  at step limit, delivers no ink
     15  57.0000      19  at step limit, delivers no ink
     16  54.0000      18  at step limit, delivers no ink
     17  51.0000      17  at step limit, delivers no ink
     18  48.0000      16  at step limit, delivers no ink
     19  45.0000      15  at step limit, delivers no ink
     20  42.0000      14  at step limit, delivers no ink
     21  39.0000      13  at step limit, delivers no ink
     22  36.0000      12  at step limit, delivers no ink
     23  33.0000      11  at step limit, delivers no ink
     24  30.0000      10  at step limit, delivers no ink

    Strip   Needed  Delivered   Error
        1  100.000     99.000  -1.000

    {rounded_verdict}

    """
  with_files("1{" 0".repeat(23)}\n", "100\n", () => {
    expect run_command("--step {each(3, 5)} --click 3 press job")
      == CommandResult { stdout: expected }
  })
}

test "the notes and the strips out of reach go by the whole clicks in each limit" with scenarios {
  expected = """
    Key  Opening  Clicks
      1  96.0000      16  at max
      2  90.0000      15  at step limit
      3  66.0000      11  at step limit
      4  48.0000       8  at step limit
      5  72.0000      12  at step limit
      6  48.0000       8  at step limit
      7  24.0000       4  at step limit
      8        0       0  shut, at step limit

    Strip   Needed  Delivered     Error
        1  90.0000    75.6000  -14.4000
        2  98.0000    86.4000  -11.6000
        3  50.0000    67.2000  +17.2000
        4  50.0000    56.4000   +6.4000
        5  90.0000    62.4000  -27.6000
        6  50.0000    48.0000   -2.0000
        7   0.0000    24.0000  +24.0000
        8   0.0000     4.8000   +4.8000

    {rounded_verdict}
    Out of reach: even with every key at max, too little ink gets to strips 1 and 2.

    """
  spread = """
    0.6 0.2 0 0 0 0 0 0
    0.2 0.6 0.2 0 0 0 0 0
    0 0.2 0.6 0.2 0 0 0 0
    0 0 0.2 0.6 0.2 0 0 0
    0 0 0 0.2 0.6 0.2 0 0
    0 0 0 0 0.2 0.6 0.2 0
    0 0 0 0 0 0.2 0.6 0.2
    0 0 0 0 0 0 0.2 0.6
    """
  with_files(spread, "90 98 50 50 90 50 0 0\n", () => {
    limits = each("--max 96 --step 24", "--max 100 --step 29")
    expect run_command("{limits} --click 6 press job") == CommandResult { stdout: expected }
  })
}

test "three clicks of 0.1 fit in a limit of 0.3, and in nothing less" with scenarios {
  with_files("1 0\n0 1000\n", "1 0\n", () => {
    option = each("--max", "--step")
    (limit, row) =
      each(("0.3", "1      0.3       3  at"), ("0.29999999999999993", "1      0.2       2  at"))
    expect run_command("{option} {limit} --click 0.1 --full press job").stdout.contains(row)
  })
}

test "a key at --max has every digit of its clicks, even more than a float holds" with scenarios {
  expected = """
    Key             Opening  Clicks
      1  2.3333333333333331       7  at max

    Strip  Needed          Delivered                Error
        1       3  2.333333333333333  -0.6666666666666669
        2       4  2.333333333333333   -1.666666666666667
        3       5  2.333333333333333   -2.666666666666667
        4       6  2.333333333333333   -3.666666666666667

    {rounded_verdict}
    Out of reach: even with every key at max, too little ink gets to strips 1 to 4.

    """
  with_files("1\n1\n1\n1\n", "3 4 5 6\n", () => {
    expect run_command("--max 2.4 --click 0.3333333333333333 --full press job")
      == CommandResult { stdout: expected }
  })
}
