import random
import ./exact
import ./job { Amount, Job, Limits }
import ./reach_check { is_within_limits }
import ./samples { Few, are_within, job_of, small_job, small_limits, squared_error }

// Each key inks a strip of its own.
pub fn sheet_for(coverage: [Amount], limits: Limits, openings: [Amount]) -> Sheet {
  effects: List<List<Amount>> = List.filled_by(coverage.size, key => {
    List.filled_by(coverage.size, strip => if strip == key { 1.0 } else { 0.0 })
  })

  exact.sheet_of(Job { coverage, effects, limits }, openings)
}

test "keys that can only move together fail together" {
  needs: List<Amount> = [0.0, 90.0, 0.0]
  limits = Limits { step: 30.0 }
  expect improvable_run(sheet_for(needs, limits, [20.0, 50.0, 20.0])) is none
  expect improvable_run(sheet_for(needs, limits, [0.0, 30.0, 0.0])) == Run { first: 0, end: 3 }
  expect improvable_run(sheet_for(needs, limits, [21.0, 51.0, 21.0])) == Run { first: 0, end: 3 }
}

test "a key that delivers no ink is moved with the key that it holds back" {
  job = Job { ..job_of([[1.0, 0.0]], [80.0]), limits: Limits { step: 25.0 } }
  expect improvable_run(exact.sheet_of(job, [25.0, 0.0])) == Run { first: 0, end: 2 }
}

test "a key that stops short of a limit fails if the rest of the way saves over 10^-12" {
  // The blank sheet's error is 4, and the last stretch saves twice its length.
  limits = Limits { max: 1.0 }
  expect improvable_run(sheet_for([2.0], limits, [1.0 - 1.99e-12])) is none
  expect improvable_run(sheet_for([2.0], limits, [1.0 - 2.01e-12])) == Run { first: 0, end: 1 }
}

test "a free key fails if its best move saves over 10^-12" {
  (side, limits) = (each(-1.0, 1.0), Limits { max: 5.0 })
  expect improvable_run(sheet_for([1.0], limits, [1.0 + side * 0.99e-6])) is none
  expect improvable_run(sheet_for([1.0], limits, [1.0 + side * 1.01e-6]))
    == Run { first: 0, end: 1 }
}

test "a run whose keys overlap is judged by what it would really save" {
  job = Job { ..job_of([[1.0, 1.0]], [1.0]), limits: Limits { step: 1e-9 } }
  expect improvable_run(exact.sheet_of(job, [0.50000049, 0.50000049])) is none
  expect improvable_run(exact.sheet_of(job, [0.50000051, 0.50000051])) == Run { first: 0, end: 2 }
}

// With small whole numbers, a nudge of 1/1024 helps if any move does, and floats are exact.
fn nudge_helps(job: Job, openings: [F64], run: Run) -> Bool {
  [-1.0, 1.0].any(way => {
    var moved = copy openings
    for key in run.first..run.end { moved[key] += way / 1024.0 }
    are_within(job.limits, moved) and squared_error(job, moved) < squared_error(job, openings)
  })
}

test "a run is found just when nudging one helps" (seed: u32, strips: Few, keys: Few) {
  job = Job { ..small_job(seed, strips, keys), limits: small_limits(seed) }
  var rng = random.new(seed)
  var openings: List<Amount> = List.filled(keys, 0.0)

  // This follows the check's advice, so it visits settings that are nearly optimal too.
  for _ in 0..30 {
    found = improvable_run(exact.sheet_of(job, openings))
    run = found else Run { first: 0, end: keys }
    for first in run.first..run.end {
      for end in first + 1..=run.end {
        inner = Run { first, end }
        expect nudge_helps(job, openings, inner) == (found == inner)
      }
    }

    var moved: List<F64> = openings.map(opening => opening)
    way = F64(rng.below(3) - 1)
    for key in run.first..run.end { moved[key] += way }
    if moved.any(opening => opening < 0.0) { continue }

    next: List<Amount> = moved.map(opening => opening)
    expect is_within_limits(exact.sheet_of(job, next)) == are_within(job.limits, next)
    if are_within(job.limits, next) { openings = next }
  }
}
