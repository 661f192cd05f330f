// The solver proposes the openings, and the check decides whether they're optimal.
import ./check
import ./exact
import ./job { Amount, Job }
import ./optimality
import ./solver { Overflow }

pub data Strip { needed: Amount, delivered: F64, error: F64 }

// Only `fit` can make one, so no answer skips the check.
pub type Answer {
  pub readonly openings: List<Amount>,
  pub readonly strips: List<Strip>,
  pub readonly improvable_keys: List<Size>,
}

pub fn Answer.is_optimal(self) -> Bool { @improvable_keys.is_empty() }

pub fn fit(job: Job) -> Answer {
  claim if succeeds { result.openings.size == job.effects.size }

  // The other claims are about this sheet, which has the job's own numbers and the openings.
  claim if succeeds {
    exact.sheet_of(job, result.openings).holds(job, result.openings)
  }

  claim if succeeds and result.is_optimal() {
    optimality.is_optimal(exact.sheet_of(job, result.openings))
  }

  openings = solver.solve(job)
  sheet = exact.sheet_of(job, openings)

  var strips = List<Strip>()
  for strip, error in check.strip_errors(sheet) {
    strips.push(Strip {
      needed: job.coverage[strip],
      delivered: sheet.ink_as_float(sheet.coverage[strip].add(error)) else fail Overflow {},
      error: sheet.ink_as_float(error) else fail Overflow {},
    })
  }

  Answer { openings, strips, improvable_keys: check.improvable_keys(sheet) }
}
