import random
import ./plain
import ./samples { Few, job_of, press_job, small_job, squared_error }

fn rounded(job: Job) -> List<F64> { solve(job).map(opening => opening.round_to(9)) }

test "a job that the press can match is matched" {
  expect rounded(job_of([[0.8, 0.2], [0.2, 0.8]], [44.0, 26.0])) == [50.0, 20.0]
}

test "a key that would go negative is shut, and the rest are solved for again" {
  // Without the limit the answer is 2 and -1, and merely cutting that off would leave 2 and 0.
  expect rounded(job_of([[2.0, 1.0], [1.0, 2.0]], [3.0, 0.0])) == [1.2, 0.0]
}

test "the key that helps most at first can end up shut" {
  job = job_of([[1.0, 0.0, 3.0], [0.0, 1.0, 3.0], [0.0, 0.0, 1.0]], [1.0, 1.0, 0.0])
  expect rounded(job) == [1.0, 1.0, 0.0]
  expect solve(job)[2] == 0.0
}

test "a blank job, and a key that delivers nothing, stay shut" {
  expect solve(job_of([[1.0, 2.0]], [0.0])) == [0.0, 0.0]
  expect solve(job_of([[0.0, 2.0]], [6.0])) == [0.0, 3.0]
  expect solve(job_of([[0.0]], [6.0])) == [0.0]
}

test "a key is reported as shut only if its ink is under 10^-12 of the job's" {
  (strength, needed) = (each(1.0, 1e-30, 1e30), each(1.0, 1e-30, 1e30))
  rows: List<List<Amount>> = [[1.0, 0.0], [0.0, strength]]
  kept = solve(job_of(rows, [needed, 1.01e-12 * needed]))[1]
  expect (kept * strength / needed * 1e12).round_to(9) == 1.01
  expect solve(job_of(rows, [needed, 0.99e-12 * needed]))[1] == 0.0
}

test "the units don't matter" {
  openings = solve(job_of([[2e-200, 1e200], [1e-200, 2e200]], [4e100, 5e100]))
  expect (openings[0] / 1e300).round_to(9) == 1.0
  expect (openings[1] / 1e-100).round_to(9) == 2.0
}

expect solve(job_of([[1e-300]], [1e300])) fails Overflow {}

test "an opening that fits in a float isn't refused for a strip that no key reaches" {
  openings = solve(job_of([[1e-10], [0.0]], [1e295, 1e300]))
  expect (openings[0] / 1e305).round_to(9) == 1.0
}

test "no choice of open keys does better" (seed: u32, strips: Few, keys: Few) {
  job = small_job(seed, strips, keys)
  least_error = squared_error(job, plain.best_answers(job)[0])
  expect (squared_error(job, solve(job)) - least_error).abs() <= 1e-9
}

// Every key ends up open here, so each one that's shut on the way has to be opened again.
test "the openings that a job was made from are found again" (seed: u32) {
  var rng = random.new(seed)
  effects = press_job(seed, 16, 16, each(0.6, 1.5)).effects
  wanted = List.filled_by(16, _ => 1.0 + 99.0 * rng.float())
  coverage: List<Amount> = List.filled_by(16, strip => {
    List.filled_by(16, key => wanted[key] * effects[key][strip]).sum()
  })

  for key, opening in solve(Job { coverage, effects }) {
    expect (opening - wanted[key]).abs() <= 1e-7
  }
}
