import ./samples { Few, job_of, small_job, squared_error }

fn rounded(job: Job) -> List<F64> { solve(job).map(opening => opening.round_to(9)) }

test "a job that the press can match is matched" {
  expect rounded(job_of([[0.8, 0.2], [0.2, 0.8]], [44.0, 26.0])) == [50.0, 20.0]
}

test "a key that would go negative is shut, and the rest are solved for again" {
  // Without the limit the answer is 2 and -1, and merely cutting that off would leave 2 and 0.
  expect rounded(job_of([[2.0, 1.0], [1.0, 2.0]], [3.0, 0.0])) == [1.2, 0.0]
}

test "the key that helps most at first can end up shut" {
  job = job_of([[1.0, 0.0, 3.0], [0.0, 1.0, 3.0], [0.0, 0.0, 1.0]], [1.0, 1.0, 0.0])
  expect rounded(job) == [1.0, 1.0, 0.0]
  expect solve(job)[2] == 0.0
}

test "a blank job, and a key that delivers nothing, stay shut" {
  expect solve(job_of([[1.0, 2.0]], [0.0])) == [0.0, 0.0]
  expect solve(job_of([[0.0, 2.0]], [6.0])) == [0.0, 3.0]
  expect solve(job_of([[0.0]], [6.0])) == [0.0]
}

test "the units don't matter" {
  openings = solve(job_of([[2e-200, 1e200], [1e-200, 2e200]], [4e100, 5e100]))
  expect (openings[0] / 1e300).round_to(9) == 1.0
  expect (openings[1] / 1e-100).round_to(9) == 2.0
}

expect solve(job_of([[1e-300]], [1e300])) fails Overflow {}

// Solves the normal equations for these keys by Gauss-Jordan elimination, with the others shut.
// Returns none if there's no single answer.
fn plain_fit(job: Job, keys: [Size]) -> List<F64>? {
  var rows = keys.map(key => {
    keys.map(other => plain_dot(job.effects[key], job.effects[other]))
      + [plain_dot(job.effects[key], job.coverage)]
  })

  for at in 0..keys.size {
    if rows[at][at] < 1e-9 { return none }
    pivot = rows[at].map(x => x / rows[at][at])
    rows = rows.map(row => List.filled_by(row.size, i => row[i] - row[at] * pivot[i]))
    rows[at] = pivot
  }

  var openings = List.filled(job.effects.size, 0.0)
  for at, key in keys { openings[key] = rows[at][keys.size] }
  openings
}

fn plain_dot(a: [Amount], b: [Amount]) -> F64 {
  var total = 0.0
  for i, x in a { total += x * b[i] }
  total
}

// Tries every choice of open keys.
fn least_error(job: Job) -> F64 {
  var least = F64.infinity()
  for choice in 0..1 << job.effects.size {
    var keys = List<Size>()
    for key in 0..job.effects.size {
      if ((choice >> key) & 1) == 1 { keys.push(key) }
    }

    if plain_fit(job, keys) is some(openings) and openings.all(opening => opening >= 0.0) {
      least = min(least, squared_error(job, openings))
    }
  }

  least
}

test "no choice of open keys does better" (seed: u32, strips: Few, keys: Few) {
  job = small_job(seed, strips, keys)
  expect (squared_error(job, solve(job)) - least_error(job)).abs() <= 1e-9
}
