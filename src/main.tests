// These tests run the real main on a simulated machine. This file has its main job, and the helpers
// that the tests of flags, limits, clicks and refusals in main_*.tests share.
import server/scenarios { CommandResult, run_command, start_command }

pub const optimal_verdict =
  "Optimal: opening a shut key, or nudging an open one either way, can't reduce the error."

pub const within_limits_verdict = "Optimal: within the limits, moving a key or a run of neighboring keys either way can't reduce the error."
pub const rounded_verdict = "Rounded to whole clicks, from openings that the check found optimal."

// Three keys that each ink only their own strip, and three that also ink their neighbors'.
pub const unsmeared_press = "1 0 0\n0 1 0\n0 0 1\n"
pub const smeared_press = "0.6 0.2 0\n0.2 0.6 0.2\n0 0.2 0.6\n"

pub fn with_files(spread: Str, coverage: Str, scene: fn()) {
  scenarios.run(main, autostart: false, files: [("press", spread), ("job", coverage)], scene)
}

test "prints the openings, each strip's error and the verdict" with scenarios {
  expected = """
    Key  Opening
      1  1.20000
      2        0  shut
      3        0  shut, delivers no ink

    Strip   Needed  Delivered     Error
        1  3.00000    2.40000  -0.60000
        2  0.00000    1.20000  +1.20000

    {optimal_verdict}

    """
  with_files("2 1 0\n1 2 0\n", "3\n0\n", () => {
    expect run_command("press job") == CommandResult { stdout: expected }
    expect run_command("press -", input: "3, 0") == CommandResult { stdout: expected }
  })
}

const example_press: Str = embed "../examples/press.txt"
const example_job: Str = embed "../examples/job.txt"
const readme: Str = embed "../README.md"

test "README.md shows the examples' files as they are" {
  lines = each(example_press, example_job).lines().map(line => "    {line}\n")
  expect readme.contains(":\n\n{lines.join("")}\n")
}

test "the examples print what README.md says they do" with scenarios {
  with_files(example_press, example_job, () => {
    options = each("", "--max 60 --step 50 ", "--click 2 --max 60 --step 50 ")
    ran = run_command("{options}press job")
    command = "inkkeys {options}examples/press.txt examples/job.txt"
    indented = ran.stdout.lines().map(line => if line.is_empty() { "" } else { "    {line}" })
    expect ran.exit_code == 0 and ran.stderr.is_empty() and ran.stdout.ends_with("\n")

    // README.md shows the whole report, and its indented block ends there.
    (_, after) = readme.cut_text("{command}\n\nThat prints:\n\n{indented.join("\n")}\n\n")
    expect after is some(rest) and rest.trim_start() == rest
  })
}

test "commas and CR LF are read, from a file and from standard input" with scenarios {
  expected = """
    Key  Opening
      1  88.6364
      2        0  shut
      3  38.6364

    Strip   Needed  Delivered     Error
        1  60.0000    53.1818   -6.8182
        2   5.0000    25.4545  +20.4545
        3  30.0000    23.1818   -6.8182

    {optimal_verdict}

    """
  with_files("0.6,0.2,0\r\n0.2,0.6,0.2\r\n0,0.2,0.6\r\n", "", () => {
    expect run_command("press -", input: "60\r\n5\r\n30\r\n") == CommandResult { stdout: expected }
  })
}

test "tabs and comments that move no number are read" with scenarios {
  expected = """
    Key  Opening
      1  80.0000
      2  20.0000
      3  50.0000

    Strip   Needed  Delivered   Error
        1  68.0000    68.0000  0.0000
        2  38.0000    38.0000  0.0000
        3  29.0000    29.0000  0.0000
        4  44.0000    44.0000  0.0000

    {optimal_verdict}

    """
  spread = "#Press 2\n0.8\t0.2\t0\t\n0.3\t0.7\t0\t\t# was #REF!\n\t\n0 \t 0.7\t0.3\n0,\t0.2,\t0.8\n"
  with_files(spread, "68\t38\t29\t44\n", () => {
    expect run_command("press job") == CommandResult { stdout: expected }
  })
}

test "--full prints the numbers that were checked" with scenarios {
  with_files("3", "1", () => {
    output = run_command("press job --full").stdout
    expect output.contains("1  0.3333333333333333\n")
    expect output.contains("1  0.9999999999999999  -1e-16\n")
  })
}

test "an answer that fails the check is never called optimal" with scenarios {
  expected = """
    Key  Opening
      1        0  shut

    Strip        Needed    Delivered          Error
        1  1.00000e-300  0.00000e+00  -1.00000e-300

    NOT OPTIMAL: the check found that moving key 1 would reduce the error.

    """
  with_files("1e300\n", "1e-300\n", () => {
    expect run_command("press job") == CommandResult { exit_code: 1, stdout: expected }
  })
}

test "a reader that goes away ends the tool with 141" with scenarios {
  with_files("1", "1", () => {
    process = start_command("press job")
    process.close_output()
    expect process.wait_for_exit(1m) == 141
  })
}
