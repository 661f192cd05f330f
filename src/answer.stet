// The solver proposes the openings, and the check decides whether they're optimal.
import ./big_decimal { BigDecimal }
import ./check
import ./dial
import ./exact { Sheet }
import ./job { Amount, Clicks, Job, Limits }
import ./limited
import ./optimality
import ./reach
import ./reach_check
import ./rounding
import ./run_check
import ./run_optimality
import ./solver { Overflow }
import ./solver_limits

pub data Strip { needed: Amount, delivered: F64, error: F64 }

// Only `fit` can make one, so no answer skips the check.
pub type Answer {
  // The job's limits or, with a click, the whole clicks that fit in them.
  pub readonly fitted_limits: Limits,
  // The solver's openings, which are checked before any rounding to clicks.
  pub readonly checked_openings: List<Amount>,
  // The keys that failed that check.
  pub readonly improvable_keys: List<Size>,
  // The strips that --max leaves short, whatever the openings.
  pub readonly out_of_reach: List<Size>,
  // What the operator is to set: the checked openings or, with a click, the nearest whole clicks.
  pub readonly openings: List<BigDecimal>,
  // What to dial for each of those. Only a job with a click has these.
  pub readonly clicks: List<Clicks>?,
  // What `openings` leave on the sheet.
  pub readonly strips: List<Strip>,
}

pub fn Answer.is_optimal(self) -> Bool { @improvable_keys.is_empty() }

pub fn fit(job: Job) -> Answer {
  // The claims are about the sheet with the job's own numbers, and the one that's checked, which is
  // the same but for its limits being whole clicks.
  spec given = exact.sheet_of(job, result.checked_openings)
  spec checked = dial.in_whole_clicks(given)

  claim if succeeds { result.checked_openings.size == job.effects.size }
  claim if succeeds { given.holds(job, result.checked_openings) }
  claim if succeeds { rounding.is_in_whole_clicks(checked, given) }
  claim if succeeds { reach.is_within_limits(checked) }
  claim if succeeds {
    is_true_verdict(result.improvable_keys, checked, job.limits.has_any())
  }

  claim if succeeds { are_the_strips_out_of_reach(result.out_of_reach, checked) }

  // The operator is told to set the checked openings or, with a click, the nearest clicks to them.
  // That's within the limits as they were given. Every strip is there, in order, with what it needs
  // and what that setting leaves on it.
  claim if succeeds {
    dial.nearest_setting(checked) returns setting
      and rounding.is_dialed(setting.sheet, result.clicks, checked)
      and are_the_openings(result.openings, setting.sheet)
      and reach.is_within_limits(Sheet { ..setting.sheet, max: given.max, step: given.step })
      and result.strips.size == job.coverage.size
      and are_true_strips(result.strips, job, setting.sheet)
  }

  limits = solver_limits.of(job)
  proposed = if limits.has_any() { limited.solve(Job { ..job, limits }) } else { solver.solve(job) }

  // The check works out the whole clicks for itself, since a float can't always hold them.
  sheet = dial.in_whole_clicks(exact.sheet_of(job, proposed))
  if not reach_check.is_within_limits(sheet) { panic("the solver keeps within the limits") }

  improvable_keys = keys_at_fault(sheet, job.limits.has_any())
  out_of_reach = reach_check.strips_out_of_reach(sheet)
  setting = dial.nearest_setting(sheet)
  Answer {
    fitted_limits: limits,
    checked_openings: proposed,
    improvable_keys,
    out_of_reach,
    openings: openings_of(setting.sheet),
    clicks: setting.clicks,
    strips: strips_of(job, setting.sheet),
  }
}

fn keys_at_fault(sheet: Sheet, has_limits: Bool) -> List<Size> {
  proved require reach.is_within_limits(sheet)
  claim is_true_verdict(result, sheet, has_limits)

  if not has_limits { return check.improvable_keys(sheet) }

  run = run_check.improvable_run(sheet) else return []
  List.filled_by(run.end - run.first, at => run.first + at)
}

fn openings_of(sheet: Sheet) -> List<BigDecimal> {
  claim if succeeds { are_the_openings(result, sheet) }

  openings = sheet.openings.map(digits => BigDecimal { digits, exponent: -sheet.places })

  // Rounding up to a click can take an opening past the largest float.
  if not openings.all(opening => opening.fits_in_a_float()) { fail Overflow {} }
  openings
}

fn strips_of(job: Job, sheet: Sheet) -> List<Strip> {
  proved require sheet.coverage.size == job.coverage.size
  claim if succeeds {
    result.size == job.coverage.size and are_true_strips(result, job, sheet)
  }

  var strips = List<Strip>()
  for strip, error in check.strip_errors(sheet) {
    invariant strips.size == strip and are_true_strips(strips, job, sheet)

    strips.push(Strip {
      needed: job.coverage[strip],
      delivered: sheet.ink_as_float(sheet.coverage[strip].add(error)) else fail Overflow {},
      error: sheet.ink_as_float(error) else fail Overflow {},
    })
  }

  strips
}

// If no key is named, the openings are optimal. Without limits, the keys that are named are
// exactly those at fault. With limits, they're a run that some move would improve.
spec fn is_true_verdict(keys: [Size], sheet: Sheet, has_limits: Bool) -> Bool {
  if not has_limits {
    are_the_keys_at_fault(keys, sheet) and if keys.is_empty() { optimality.is_optimal(sheet) }
  } else if keys.is_empty() {
    run_optimality.is_optimal(sheet)
  } else {
    is_a_run_at_fault(keys, sheet)
  }
}

spec fn are_the_keys_at_fault(keys: [Size], sheet: Sheet) -> Bool {
  (every key in keys { key < sheet.openings.size }) and every key in 0..sheet.openings.size {
    keys.has(key) == not optimality.meets_dual_condition(sheet, key)
  }
}

spec fn is_a_run_at_fault(keys: [Size], sheet: Sheet) -> Bool {
  keys.first() is some(first)
    and first + keys.size <= sheet.openings.size
    and (every at, key in keys { key == first + at })
    and not run_optimality.is_settled(sheet, first, first + keys.size)
}

spec fn are_the_strips_out_of_reach(strips: [Size], sheet: Sheet) -> Bool {
  (every strip in strips { strip < sheet.coverage.size })
    and every strip in 0..sheet.coverage.size {
      strips.has(strip) == reach.is_out_of_reach(sheet, strip)
    }
}

spec fn are_the_openings(openings: [BigDecimal], sheet: Sheet) -> Bool {
  openings.size == sheet.openings.size and every key, opening in openings {
    opening.digits.value() == sheet.openings[key].value() and opening.exponent == -sheet.places
  }
}

// Whether these are the sheet's first strips, with their exact ink and error each rounded once.
spec fn are_true_strips(strips: [Strip], job: Job, sheet: Sheet) -> Bool {
  strips.size <= job.coverage.size
    and strips.size <= sheet.coverage.size
    and every at, strip in strips {
      strip.needed == job.coverage[at]
        and sheet.ink_rounds_to(
          optimality.ink_from(sheet, at, sheet.openings.size),
          strip.delivered,
        )
        and sheet.ink_rounds_to(optimality.error_at(sheet, at), strip.error)
    }
}
