// inkkeys SPREAD COVERAGE
//
// Only this module uses files and streams.
import cli
import io
import system
import ./alike
import ./answer
import ./dial { TooManyClicks }
import ./job { Job, Limit, Limits, has_room_for, max_clicks }
import ./parse
import ./report
import ./solver { Overflow }

// Fits a press's ink key openings to the coverage that a job needs.
data Options {
  spread: cli.File,          // a row for each strip, with what each key delivers to it
  coverage: cli.FileOrDash,  // the coverage that each strip needs, or - for standard input
  // flag keys whose patterns differ by this much or less
  alike: alike.Percent = alike.default_percent,
  max: Limit?,    // open no key further than this
  step: Limit?,   // let neighboring keys differ by no more than this
  click: Limit?,  // round the openings to whole clicks of this size
  full: Bool,     // print every digit
}
  where has_room_for(max, click), "--click is larger than --max. Check the units",
    has_room_for(step, click), "--click is larger than --step. Check the units"

Options is cli.Cli {
  spread as "SPREAD",
  coverage as "COVERAGE",
  alike as "--alike PERCENT",
  max as "--max OPENING",
  step as "--step OPENING",
  click as "--click SIZE"
}

fn Options.precision(self) -> report.Precision {
  if @full { :full } else { :rounded }
}

table Exit    | code: u8 {
  optimal     | 0
  not_optimal | 1
  bad_input   | 2
  output_lost | 3
}

type Failure { exit: Exit, message: Text }

fn read_job(options: Options) -> Job {
  claim if succeeds {
    identical(result.limits, Limits { max: options.max, step: options.step })
      and identical(result.click, options.click)
  }

  (spread, coverage) = (
    io.read(options.spread.path()),
    io.reader_or_stdin(options.coverage.path()).read_all(),
  ) catch e {
    fail Failure { exit: :bad_input, message: "{e}" }
  }

  // A byte that isn't UTF-8 does no harm in a comment, and is refused anywhere else.
  job = parse.read_job(spread.utf8_lossy(), coverage.utf8_lossy()) catch mistake {
    name = match mistake.source {
      :spread => options.spread.text()
      :coverage => if options.coverage.file() is some(file) {
        file.text()
      } else {
        "standard input"
      }
    }

    fail Failure { exit: :bad_input, message: "{name}: {mistake.message()}" }
  }

  Job { ..job, limits: Limits { max: options.max, step: options.step }, click: options.click }
}

fn run(options: Options) -> Exit {
  // All that's printed is the report on the job that was read, with its own answer and groups. The
  // exit code is 0 if no key failed the check, and otherwise 1.
  claim if succeeds {
    last read_job returned job
      and answer.fit(job) returns fitted
      and io.printed()
        == report.render(
          job,
          fitted,
          alike.find_groups(job, options.alike),
          options.precision(),
        ).bytes
      and result.code == if fitted.improvable_keys.is_empty() { 0 } else { 1 }
  }

  job = read_job(options)
  fitted = answer.fit(job) catch e {
    message: Text = match e {
      Overflow(_) => "the answer is too large to work out"
      TooManyClicks(at) =>
        "--click: key {at.key + 1} would need more than {max_clicks.with_commas()} clicks"
    }

    fail Failure { exit: :bad_input, message: "{message}. Check the units" }
  }

  alike_groups = alike.find_groups(job, options.alike)
  text = report.render(job, fitted, alike_groups, options.precision())
  io.with_stdout(add => add(text)) catch e {
    fail Failure { exit: :output_lost, message: "the output is incomplete: {e.text()}" }
  }

  if fitted.is_optimal() { :optimal } else { :not_optimal }
}

fn main() -> u8 {
  options = cli.read<Options>("inkkeys") catch e { return cli.report(e) }
  exit = run(options) catch failure {
    return io.report(failure.exit.code, "inkkeys: {system.unquoted_line(failure.message)}")
  }

  exit.code
}
