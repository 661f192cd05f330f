import ./job { Limits }
import ./plain_limited
import ./samples { Few, are_within, job_of, small_job, small_limits, squared_error }

fn solved(rows: [List<Amount>], coverage: [Amount], limits: Limits) -> List<Amount> {
  solve(Job { ..job_of(rows, coverage), limits })
}

fn rounded(openings: [Amount]) -> List<F64> { openings.map(opening => opening.round_to(9)) }

test "a key stops at the maximum, and its neighbors make up what they can" {
  rows: List<List<Amount>> = [[0.6, 0.2, 0.0], [0.2, 0.6, 0.2], [0.0, 0.2, 0.6]]
  expect rounded(solved(rows, [30.0, 85.0, 30.0], Limits { max: 100.0 })) == [25.0, 100.0, 25.0]
}

test "keys at the step limit move together" {
  rows: List<List<Amount>> = [[1.0, 0.0, 0.0], [0.0, 1.0, 0.0], [0.0, 0.0, 1.0]]
  expect rounded(solved(rows, [0.0, 90.0, 0.0], Limits { step: 30.0 })) == [20.0, 50.0, 20.0]
}

test "limits that the answer already meets change nothing, even between equal keys" {
  job = job_of([[1.0, 1.0, 0.0], [0.0, 0.0, 3.0]], [10.0, 1.0])
  expect solve(Job { ..job, limits: Limits { max: 11.0, step: 11.0 } }) == solver.solve(job)
}

test "a key with no ink, or next to none, opens only as far as the step demands" {
  rows: List<List<Amount>> = [[1.0, 0.0, 0.0, 0.0], [0.0, each(0.0, 1e-20, 1e-320), 0.0, 0.0]]
  openings = solved(rows, [50.0, 0.0], Limits { step: 25.0 })
  expect rounded(openings) == [50.0, 25.0, 0.0, 0.0] and openings[2] == 0.0
}

test "a feeble key that's needed goes as far as the limits allow" {
  rows: List<List<Amount>> = [[1.0, 0.0], [0.0, each(1e-4, 1e-20, 1e-320)]]
  expect solved(rows, [50.0, 50.0], Limits { max: 100.0 }) == [50.0, 100.0]
  expect solved(rows, [0.0, 50.0], Limits { max: 100.0, step: 25.0 })[1].round() == 25.0
}

test "an answer that's too large for a float is refused, unless there's a maximum" {
  expect solved([[1e-300]], [1e300], Limits { step: 1.0 }) fails Overflow {}
  expect solved([[0.0, 1e-315]], [3.0], Limits { step: 1.0 }) fails Overflow {}
  expect solved([[1e-300]], [1e300], Limits { max: 1.0 }) == [1.0]
}

test "a key whose opening would be too small for a float gives way to a twin" {
  rows: List<List<Amount>> = [[1e300, 1.0, 0.0], [0.0, 0.0, 1e-300]]
  expect solved(rows, [1e-300, 1e-300], Limits { max: 0.5 }) == [0.0, 1e-300, 0.5]
}

type VeryFew = Int where 1 <= it <= 5

test "no setting within the limits does better" (seed: u32, strips: Few, keys: VeryFew) {
  job = Job { ..small_job(seed, strips, keys), limits: small_limits(seed) }
  openings = solve(job)
  expect are_within(job.limits, openings, slack: 1e-14)
  expect (squared_error(job, openings) - plain_limited.least_error(job)).abs() <= 1e-9
}

test "a key that delivers no ink has the least opening that the others allow" (
  seed: u32,
  keys: Few,
) {
  job = Job { ..small_job(seed, each(1, 2), keys), limits: small_limits(seed) }
  (openings, step) = (solve(job), job.limits.step else 1e9)
  for key, opening in openings {
    if job.effects[key].max() != 0.0 { continue }
    var least = 0.0
    for other, effect in job.effects {
      if effect.max() != 0.0 {
        least = max(least, openings[other] - step * F64((key - other).abs()))
      }
    }

    expect (opening - least).abs() <= 1e-14 and (opening == 0.0) == (least < 1e-9)
  }
}
