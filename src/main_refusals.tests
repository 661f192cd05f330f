// What the command refuses: bad files, bad options, and jobs that have no answer to print.
import server/scenarios { CommandResult, run_command }
import ./main { unsmeared_press, with_files }

fn refused(message: Str) -> CommandResult {
  CommandResult { exit_code: 2, stderr: "inkkeys: {message}\n" }
}

test "bad input gets a message and no answer" with scenarios {
  with_files("1e-300", "-1", () => {
    expect run_command("x job") == refused("\"x\": no such file or folder")
    expect run_command("press x") == refused("\"x\": no such file or folder")
    expect run_command("job press")
      == refused("job: line 1: -1 is negative, and an amount of ink can't be")
    expect run_command("press job")
      == refused("job: line 1: -1 is negative, and an amount of ink can't be")
    expect run_command("press -", input: "") == refused("standard input: has no numbers")
    expect run_command("press -", input: "1e300")
      == refused("the answer is too large to work out. Check the units")
    expect run_command("press").exit_code == 2
  })
}

test "a mistake's line is counted by lone CRs too" with scenarios {
  with_files("# left to right\r0.8 0.2\r0.2 -0.8\r", "44 26\n", () => {
    expect run_command("press job")
      == refused("press: line 3: -0.8 is negative, and an amount of ink can't be")
  })
}

test "a coverage with more strips than the matrix has is refused" with scenarios {
  with_files("0.8 0.2\n0.2 0.8\n", "44 26 10\n", () => {
    expect run_command("press job")
      == refused("job: covers 3 strips, but the spreading matrix has 2 rows")
  })
}

test "a blank cell before a number is refused, in either file" with scenarios {
  problem = "has a blank cell before a number. Fill it in, with 0 for no ink"
  with_files("0.8\t0.2\t\n0.3\t0.7\t\n\t0.7\t0.3\n\t0.2\t0.8\n", "68 38 29 44\n", () => {
    expect run_command("press job") == refused("press: line 3: {problem}")
  })

  with_files(unsmeared_press, "# job\n20\t \t30\t40\n", () => {
    expect run_command("press job") == refused("job: line 2: {problem}")
  })
}

test "a spreadsheet's error cell is refused and quoted, in either file" with scenarios {
  problem = "looks like a spreadsheet's error. If it's a comment, put a space after the #"
  with_files("0.6\t#REF!\t0\n0.2\t#REF!\t0.2\n0\t#REF!\t0.6\n", "20 30 40\n", () => {
    expect run_command("press job") == refused("press: line 1: \"#REF!\" {problem}")
  })

  with_files("1,0\n#N/A,#N/A\n0,1\n", "20\n#N/A\n40\n", () => {
    expect run_command("press job") == refused("press: line 2: \"#N/A\" {problem}")
  })

  with_files("1,0\n0,1\n", "20\n#N/A\n40\n", () => {
    expect run_command("press job") == refused("job: line 2: \"#N/A\" {problem}")
  })
}

test "--alike can't be finer than the solver can split keys" with scenarios {
  // Only openings of 50 and 50 match this job, but the error is all but 0 for any other split too.
  with_files("1 1\n0 1e-7\n", "100 5e-6", () => {
    expect run_command("press job --alike {each("0.000001", "0.0099")}")
      == refused("--alike: has to be from 0.01 to 100 (see --help)")
    expect run_command("press job --alike 0.01").stdout.contains("can't tell keys 1 and 2 apart")
  })
}

test "a limit or a click has to be a finite number above 0" with scenarios {
  with_files("1", "1", () => {
    for option in ["--max", "--step", "--click"] {
      for value in ["0", "-0", "-5", "1e-999", "1e999", "inf", "nan", "wide", "0,5", ""] {
        ran = run_command("press job {option} {value}")
        expect ran.exit_code == 2 and ran.stdout.is_empty() and ran.stderr.contains(option)
      }
    }
  })
}

fn click_refused(limit: Str) -> CommandResult {
  refused("--click is larger than {limit}. Check the units (see --help)")
}

test "a click that's larger than a limit is refused, but not one that's equal" with scenarios {
  with_files("1 0\n0 1\n", "100 0\n", () => {
    expect run_command("--step 5 --click 6 press job") == click_refused("--step")
    expect run_command("--max 5 --click 6 press job") == click_refused("--max")
    expect run_command("--max 9 --step 5 --click 6 press job") == click_refused("--step")
    expect run_command("--max 5 --step 9 --click 6 press job") == click_refused("--max")
    expect run_command("--max 5 --step 5 --click 6 press job") == click_refused("--max")
    for limit in ["--max", "--step"] {
      expect run_command("{limit} 0.3 --click 0.30000000000000004 press job")
        == click_refused(limit)
      expect run_command("{limit} 0.3 --click 0.3 press job").exit_code == 0
    }
  })
}

test "a key that would need more than 1,000,000 clicks is refused" with scenarios {
  with_files(unsmeared_press, "101 40 20\n", () => {
    expect run_command("--click 0.0001 press job")
      == refused("--click: key 1 would need more than 1,000,000 clicks. Check the units")
  })
}
