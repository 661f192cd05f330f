// A slow, obvious solver for jobs with limits. It shares no code with the real one.
import ./job { Job }
import ./plain
import ./samples { are_within, squared_error }

// Tries every way to cut the blade into ramps, whose keys go up or down by whole steps, with each
// ramp touching 0, touching the maximum or fitted freely.
pub fn least_error(job: Job) -> F64 { least_after(job, [], []) }

// `openings` has the first keys' openings, and each list in `free` has the keys of a ramp that the
// fit may still move.
fn least_after(job: Job, openings: [F64], free: [List<Size>]) -> F64 {
  if openings.size == job.effects.size { return fitted_error(job, openings, free) }

  var least = F64.infinity()
  for ramp in ramps(job, job.effects.size - openings.size) {
    (lowest, highest) = (ramp.min() else 0.0, ramp.max() else 0.0)
    keys: List<Size> = List.filled_by(ramp.size, at => openings.size + at)
    least = min(least, least_after(job, openings + ramp, free + [keys]))
    least = min(least, least_after(job, openings + ramp.map(x => x - lowest), free))
    if job.limits.max is some(most) {
      least = min(least, least_after(job, openings + ramp.map(x => x - highest + most), free))
    }
  }

  least
}

// Returns every ramp that starts at 0 and has no more than this many keys.
fn ramps(job: Job, keys: Size) -> List<List<F64>> {
  var all: List<List<F64>> = [[0.0]]
  step = job.limits.step else return all
  if keys == 1 { return all }
  for rest in ramps(job, keys - 1) {
    for rise in [-step, step] { all.push([0.0] + rest.map(x => x + rise)) }
  }

  all
}

// Returns infinity if there's no single fit, or it breaks a limit.
fn fitted_error(job: Job, openings: [F64], free: [List<Size>]) -> F64 {
  strips = job.coverage.size
  effects =
    free.map(keys => List.filled_by(strips, strip => keys.sum(key => job.effects[key][strip])))
  var rest: List<F64> = job.coverage.map(needed => needed)
  for key, opening in openings {
    for strip in 0..strips { rest[strip] -= opening * job.effects[key][strip] }
  }

  moves = plain.least_squares(effects, rest) else return F64.infinity()
  var fitted = copy openings
  for at, keys in free {
    for key in keys { fitted[key] += moves[at] }
  }

  if are_within(job.limits, fitted, slack: 1e-12) {
    squared_error(job, fitted)
  } else {
    F64.infinity()
  }
}
