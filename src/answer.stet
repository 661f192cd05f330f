// The solver proposes the openings, and the check decides whether they're optimal.
import big { Integer }
import ./check
import ./dial
import ./exact { Sheet }
import ./job { Amount, Clicks, Job, Limits }
import ./limited
import ./optimality
import ./reach
import ./reach_check
import ./rounding
import ./run_check
import ./run_optimality
import ./solver { Overflow }
import ./solver_limits

pub data Strip { needed: Amount, delivered: F64, error: F64 }

// What to set on the keys' dials, and the float that's nearest to each opening that it gives.
pub data Dials { clicks: List<Clicks>, openings: List<Amount> }

// Only `fit` can make one, so no answer skips the check.
pub type Answer {
  // The job's limits or, with a click, the whole clicks that fit in them.
  pub readonly fitted_limits: Limits,
  // These are the ones that were checked, before any rounding to clicks.
  pub readonly openings: List<Amount>,
  // Only a job with a click has these.
  pub readonly dials: Dials?,
  // What the dials leave on the sheet, or else what the openings do.
  pub readonly strips: List<Strip>,
  pub readonly improvable_keys: List<Size>,
  // The strips that --max leaves short, whatever the openings.
  pub readonly out_of_reach: List<Size>,
}

pub fn Answer.is_optimal(self) -> Bool { @improvable_keys.is_empty() }

pub fn fit(job: Job) -> Answer {
  claim if succeeds { result.openings.size == job.effects.size }

  // The other claims are about two sheets. The first has the job's own numbers and the openings.
  claim if succeeds {
    exact.sheet_of(job, result.openings).holds(job, result.openings)
  }

  // The one that's checked is the same, except that with a click its limits are whole clicks.
  claim if succeeds {
    rounding.is_in_whole_clicks(
      checked_sheet(job, result.openings),
      exact.sheet_of(job, result.openings),
    )
  }

  claim if succeeds and result.is_optimal() and not job.limits.has_any() {
    optimality.is_optimal(checked_sheet(job, result.openings))
  }

  claim if succeeds { reach.is_within_limits(checked_sheet(job, result.openings)) }

  claim if succeeds and result.is_optimal() and job.limits.has_any() {
    run_optimality.is_optimal(checked_sheet(job, result.openings))
  }

  claim if succeeds {
    are_the_strips_out_of_reach(result.out_of_reach, checked_sheet(job, result.openings))
  }

  // Without limits, the keys that are named as being at fault are exactly those that are.
  claim if succeeds and not job.limits.has_any() {
    are_the_keys_at_fault(result.improvable_keys, checked_sheet(job, result.openings))
  }

  // With limits, they're a run that some move would improve.
  claim if succeeds and not result.is_optimal() and job.limits.has_any() {
    is_a_run_at_fault(result.improvable_keys, checked_sheet(job, result.openings))
  }

  // A job with a click gets the nearest clicks to the openings that were checked.
  claim if succeeds { (result.dials is none) == (job.click is none) }
  claim if succeeds and result.dials is some(rounded) {
    are_the_clicks_to_dial(rounded.clicks, exact.sheet_of(job, result.openings))
  }

  // What the operator is told to set is within the limits as they were given.
  claim if succeeds {
    reach.is_within_limits(as_set(exact.sheet_of(job, result.openings), result.dials))
  }

  // Every strip is there, in order, with what it needs and what the operator's settings leave on
  // it.
  claim if succeeds {
    result.strips.size == job.coverage.size
      and are_true_strips(
        result.strips,
        job,
        as_set(checked_sheet(job, result.openings), result.dials),
      )
  }

  limits = solver_limits.of(job)
  openings = if limits.has_any() { limited.solve(Job { ..job, limits }) } else { solver.solve(job) }
  sheet = checked_sheet(job, openings)
  if not reach_check.is_within_limits(sheet) { panic("the solver keeps within the limits") }

  improvable_keys = if job.limits.has_any() {
    keys_of_improvable_run(sheet)
  } else {
    check.improvable_keys(sheet)
  }

  out_of_reach = reach_check.strips_out_of_reach(sheet)
  dials = if sheet.click is some(click) { some(dials_for(sheet, click)) } else { none }
  strips = strips_of(job, as_set(sheet, dials))
  Answer { fitted_limits: limits, openings, dials, strips, improvable_keys, out_of_reach }
}

// The check works out the whole clicks for itself, since a float can't always hold them.
fn checked_sheet(job: Job, openings: [Amount]) -> Sheet {
  dial.in_whole_clicks(exact.sheet_of(job, openings))
}

fn dials_for(sheet: Sheet, click: Integer) -> Dials {
  proved require rounding.has_whole_limits(sheet, click.value()), reach.is_within_limits(sheet)
  claim if succeeds {
    rounding.is_allowed(sheet, click.value(), result.clicks)
      and rounding.is_nearest(sheet, click.value(), result.clicks)
  }

  clicks = dial.clicks_for(sheet, click)
  var openings = List<Amount>()
  for count in clicks {
    openings.push(sheet.opening_as_float(click.mul_int(count)) else fail Overflow {})
  }

  Dials { clicks, openings }
}

// Returns the sheet with the openings that the operator will set.
fn as_set(take sheet: Sheet, dials: Dials?) -> Sheet {
  claim if dials is some(rounded)
      and old sheet.click is some(click)
      and click.value() > 0
      and rounding.is_allowed(old sheet, click.value(), rounded.clicks) {
    reach.is_within_limits(result)
  }

  if dials is some(rounded) { sheet.dialed(rounded.clicks) } else { sheet }
}

fn strips_of(job: Job, sheet: Sheet) -> List<Strip> {
  proved require sheet.coverage.size == job.coverage.size
  claim if succeeds {
    result.size == job.coverage.size and are_true_strips(result, job, sheet)
  }

  var strips = List<Strip>()
  for strip, error in check.strip_errors(sheet) {
    invariant strips.size == strip and are_true_strips(strips, job, sheet)

    strips.push(Strip {
      needed: job.coverage[strip],
      delivered: sheet.ink_as_float(sheet.coverage[strip].add(error)) else fail Overflow {},
      error: sheet.ink_as_float(error) else fail Overflow {},
    })
  }

  strips
}

fn keys_of_improvable_run(sheet: Sheet) -> List<Size> {
  proved require reach.is_within_limits(sheet)
  claim if result.is_empty() {
    run_optimality.is_optimal(sheet)
  } else {
    is_a_run_at_fault(result, sheet)
  }

  run = run_check.improvable_run(sheet) else return []
  List.filled_by(run.end - run.first, at => run.first + at)
}

spec fn are_the_clicks_to_dial(clicks: [Int], sheet: Sheet) -> Bool {
  sheet.click is some(click) and rounding.is_nearest(sheet, click.value(), clicks)
}

spec fn are_the_keys_at_fault(keys: [Size], sheet: Sheet) -> Bool {
  (every key in keys { key < sheet.openings.size }) and every key in 0..sheet.openings.size {
    keys.has(key) == not optimality.meets_dual_condition(sheet, key)
  }
}

spec fn is_a_run_at_fault(keys: [Size], sheet: Sheet) -> Bool {
  keys.first() is some(first)
    and first + keys.size <= sheet.openings.size
    and (every at, key in keys { key == first + at })
    and not run_optimality.is_settled(sheet, first, first + keys.size)
}

spec fn are_the_strips_out_of_reach(strips: [Size], sheet: Sheet) -> Bool {
  (every strip in strips { strip < sheet.coverage.size })
    and every strip in 0..sheet.coverage.size {
      strips.has(strip) == reach.is_out_of_reach(sheet, strip)
    }
}

// Whether these are the sheet's first strips, with their exact ink and error each rounded once.
spec fn are_true_strips(strips: [Strip], job: Job, sheet: Sheet) -> Bool {
  strips.size <= job.coverage.size
    and strips.size <= sheet.coverage.size
    and every at, strip in strips {
      strip.needed == job.coverage[at]
        and sheet.ink_rounds_to(
          optimality.ink_from(sheet, at, sheet.openings.size),
          strip.delivered,
        )
        and sheet.ink_rounds_to(optimality.error_at(sheet, at), strip.error)
    }
}
