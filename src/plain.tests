// A slow, obvious solver, which the tests compare with. It shares no code with the real one.
import ./job { Job }
import ./samples { squared_error }

// Tries every choice of open keys, and returns all the answers that tie for the least error.
pub fn best_answers(job: Job) -> List<List<F64>> {
  var answers = List<List<F64>>()
  for choice in 0..1 << job.effects.size {
    var keys = List<Size>()
    for key in 0..job.effects.size {
      if ((choice >> key) & 1) == 1 { keys.push(key) }
    }

    if plain_fit(job, keys) is some(openings) and openings.all(opening => opening >= 0.0) {
      answers.push(openings)
    }
  }

  least = answers.map(openings => squared_error(job, openings)).min() else panic("all shut is one")
  answers.filter(openings => squared_error(job, openings) <= least + 1e-11)
}

// Fits these keys, with the others shut. Returns none if there's no single answer.
pub fn plain_fit(job: Job, keys: [Size]) -> List<F64>? {
  effects: List<List<F64>> = keys.map(key => job.effects[key].map(amount => amount))
  fit = try least_squares(effects, job.coverage.map(amount => amount))
  var openings = List.filled(job.effects.size, 0.0)
  for at, key in keys { openings[key] = fit[at] }
  openings
}

// Solves the normal equations by Gauss-Jordan elimination.
pub fn least_squares(effects: [List<F64>], target: [F64]) -> List<F64>? {
  var rows = effects.map(effect => {
    effects.map(other => plain_dot(effect, other)) + [plain_dot(effect, target)]
  })

  for at in 0..effects.size {
    if rows[at][at] < 1e-9 { return none }
    pivot = rows[at].map(x => x / rows[at][at])
    rows = rows.map(row => List.filled_by(row.size, i => row[i] - row[at] * pivot[i]))
    rows[at] = pivot
  }

  rows.map(row => row[effects.size])
}

fn plain_dot(a: [F64], b: [F64]) -> F64 {
  var total = 0.0
  for i, x in a { total += x * b[i] }
  total
}
