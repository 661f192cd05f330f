// These tests read a report back, as the operator would, and compare it with the answer.
import sim
import ./alike
import ./answer { fit }
import ./job { Limit }
import ./samples { Few, job_of, scaled, small_click, small_job, small_limits }

// The words of each row of a table, without its heading.
fn rows_of(report: Str, table_at: Size) -> List<List<Str>> {
  report.split_text("\n\n").list()[table_at].lines()[1..].map(line => line.words().list())
}

pub fn number_in(word: Str) -> F64 { word.to_float() else panic("a cell holds a number") }

// These units reach each way of writing a number, for the openings and for the ink.
fn in_each_unit(job: Job) -> Job {
  scaled(job, coverage: each(1e-30, 1e-5, 1.0, 1e5, 1e30), effects: each(1.0, 1e-9))
}

// Whether the word is the number itself or, if it's rounded, right to six digits of `scale`.
fn shows(word: Str, number: F64, scale: F64, precision: Precision) -> Bool {
  allowed = if precision is :full { 0.0 } else { 5e-6 * max(scale, number.abs()) }
  (number_in(word) - number).abs() <= allowed
}

test "each strip's row reads back as its ink and error" (seed: u32, strips: Few, keys: Few) {
  (job, precision) = (in_each_unit(small_job(seed, strips, keys)), each(Precision.all))
  fitted = fit(job)
  report = render(job, fitted, [], precision)
  rows = rows_of(report, 1)
  expect rows.size == strips

  scale = job.coverage.max() else panic("a job has a strip")
  for at, strip in fitted.strips {
    expect rows[at].size == 4 and rows[at][0] == "{at + 1}"
    expect shows(rows[at][1], strip.needed, scale, precision)
    expect shows(rows[at][2], strip.delivered, scale, precision)
    expect shows(rows[at][3], strip.error, scale, precision)
    expect rows[at][3].starts_with("+") == (number_in(rows[at][3]) > 0.0)
  }
}

test "each key's row reads back as its opening and notes" (seed: u32, strips: Few, keys: Few) {
  (job, precision) = (in_each_unit(small_job(seed, strips, keys)), each(Precision.all))
  (fitted, groups) = (fit(job), alike.find_groups(job, alike.default_percent))
  report = render(job, fitted, groups, precision)
  rows = rows_of(report, 0)
  expect rows.size == keys

  for key, opening in fitted.checked_openings {
    expect rows[key][0] == "{key + 1}"
    expect shows(rows[key][1], opening, opening, precision) and not rows[key][1].starts_with("-")

    notes = rows[key][2..].join(" ")
    expect notes.contains("shut") == (opening == 0.0)
    expect notes.contains("delivers no ink") == (job.effects[key].max() == 0.0)
    expect notes.contains("alike") == groups.any(group => group.has(key))
    for at, group in groups {
      expect notes.ends_with("alike group {at + 1}") == group.has(key)
    }
  }
}

test "an answer that fails the check names every key at fault, and keeps its flags" {
  job = job_of([[1e300, 0.0, 1e300]], [1e-300])
  ending = """
    NOT OPTIMAL: the check found that moving keys 1 and 3 would reduce the error.
    Alike group 1: the data can't tell keys 1 and 3 apart. Don't trust the split between them.

    """
  expect render(job, fit(job), [[0, 2]], :rounded).ends_with(ending)
}

test "a key is at a limit to within 10^-12 of its opening, and no further" {
  limits = Limits { max: 100.0, step: 10.0 }
  expect is_at_max(limits, 100.0 - 0.99e-10) and not is_at_max(limits, 100.0 - 1.01e-10)
  expect is_at_step_limit(limits, [90.0 + 0.99e-10, 100.0], each(0, 1))
  expect not is_at_step_limit(limits, [90.0 + 1.01e-10, 100.0], each(0, 1))
}

test "the first and last keys aren't at the step limit of each other" {
  expect not is_at_step_limit(Limits { step: 10.0 }, [0.0, 5.0, 10.0], each(0..3))
}

test "each key's notes say which limits it's at, in order" (seed: u32, strips: Few, keys: Few) {
  (small, whole, unit) = (small_job(seed, strips, keys), small_limits(seed), each(1.0, 0.1, 7e-30))
  job = scaled(Job { ..small, limits: whole }, coverage: unit, limits: unit)
  (fitted, groups) = (fit(job), alike.find_groups(job, alike.default_percent))
  rows = rows_of(render(job, fitted, groups, :full), 0)

  // In whole units, a small job's opening is either at a limit or well short of it.
  openings = rows.map(row => number_in(row[1]) / unit)
  for key, opening in openings {
    var notes = List<Text>()
    if opening.is_near(0.0, 1e-9) { notes.push("shut") }
    if whole.max is some(most) and opening.is_near(most, 1e-9) { notes.push("at max") }
    neighbors = openings[max(key - 1, 0)..min(key + 2, keys)]
    if whole.step is some(step) and neighbors.any(other => (other - opening).abs() > step - 1e-9) {
      notes.push("at step limit")
    }

    if job.effects[key].max() == 0.0 { notes.push("delivers no ink") }
    for at, group in groups {
      if group.has(key) { notes.push("alike group {at + 1}") }
    }

    expect rows[key][2..].join(" ") == notes.join(", ")
  }
}

test "an answer that fails the check still lists the strips that are out of reach" {
  job = Job { ..job_of([[1e300], [0.0]], [1e-300, 1e-300]), limits: Limits { max: 1.0 } }
  ending = """
    NOT OPTIMAL: the check found that moving key 1 would reduce the error.
    Out of reach: even with every key at max, too little ink gets to strip 2.

    """
  expect render(job, fit(job), [], :rounded).ends_with(ending)
}

test "with a click, each key's row has its clicks, and notes on its rounded opening" (
  seed: u32,
  strips: Few,
  keys: Few,
) {
  limits = small_limits(seed)
  (click, precision) = (small_click(limits), each(Precision.all))
  job = Job { ..small_job(seed, strips, keys), limits, click }
  fitted = fit(job)
  rows = rows_of(render(job, fitted, [], precision), 0)
  clicks = fitted.clicks else panic("a job with a click has clicks")
  expect rows.size == keys

  openings = rows.map(row => number_in(row[2]) * click)
  whole = samples.whole_limits(limits, click)
  for key, opening in openings {
    expect number_in(rows[key][1]) == opening and rows[key][2] == "{clicks[key]}"

    notes = rows[key][3..].join(" ")
    neighbors = openings[max(key - 1, 0)..min(key + 2, keys)]
    expect notes.contains("shut") == (opening == 0.0)
    expect notes.contains("at max") == (whole.max == opening)
    expect notes.contains("at step limit")
      == neighbors.any(other => whole.step == (other - opening).abs())
  }
}

// Returns a limit that's a number of thousandths of a click.
fn limit_at(thousandths: Int, click: Limit) -> Limit {
  (digits, exponent) = click.decimal_digits() else panic("a click is finite")
  number_in("{i128(digits) * thousandths}e{exponent - 3}")
}

test "limits that hold the same whole clicks give the same report" (
  seed: u32,
  strips: Few,
  keys: Few,
) {
  // A float can't hold most multiples of the last click, so its limits start just above them.
  (click, least_spare) = each((0.1, 0), (0.07, 0), (1.5, 0), (0.3333333333333333, 1))
  (has_max, has_step) = each((true, false), (false, true), (true, true))
  (most, step) = (1000 * (1 + Sim.below(20)), 1000 * (1 + Sim.below(8)))
  reports = [least_spare, 1 + Sim.below(999), 999].map(spare => {
    limits = Limits {
      max: if has_max { limit_at(most + spare, click) } else { none },
      step: if has_step { limit_at(step + spare, click) } else { none },
    }

    job = Job { ..small_job(seed, strips, keys), limits, click }
    render(job, fit(job), [], :full)
  })

  expect reports[0].contains("Rounded to whole clicks")
  for report in reports { expect report == reports[0] }
}
