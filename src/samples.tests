// Jobs for the tests.
import random
import ./job { Amount, Job, Limit, Limits, has_room_for }

// Each row has what every key delivers to one strip.
pub fn job_of(rows: [List<Amount>], coverage: [Amount]) -> Job {
  Job { coverage, effects: List.filled_by(rows[0].size, key => rows.map(row => row[key])) }
}

pub type Few = Int where 1 <= it <= 6

// With so few values, there are often ties, equal keys, blends and keys that deliver nothing.
pub fn small_job(seed: u32, strips: Few, keys: Few) -> Job {
  var rng = random.new(seed)
  effects: List<List<Amount>> = List.filled_by(keys, _ => small_amounts(edit rng, strips, 3))
  Job { coverage: small_amounts(edit rng, strips, 10), effects }
}

// One limit or both, in whole numbers, so that several often stop the same key at once.
pub fn small_limits(seed: u32) -> Limits {
  var rng = random.new(~seed)
  (most, step) = (F64(1 + rng.below(6)), F64(1 + rng.below(2)))
  each(Limits { max: most }, Limits { step }, Limits { max: most, step })
}

// Each of these is exact as a float. Those that the command would refuse are left out.
pub fn small_click(limits: Limits) -> Limit {
  sizes: List<Limit> = [0.125, 0.75, 1.0, 2.5]
  each(sizes.filter(size => has_room_for(limits.max, size) and has_room_for(limits.step, size)))
}

// Returns the job in other units, with its needs, its keys' effects and its limits each multiplied
// by a factor.
pub fn scaled(job: Job, coverage: F64 = 1.0, effects: F64 = 1.0, limits: F64 = 1.0) -> Job {
  Job {
    ..job,
    coverage: times(job.coverage, coverage),
    effects: job.effects.map(effect => times(effect, effects)),
    limits: Limits {
      max: job.limits.max.map(most => most * limits),
      step: job.limits.step.map(step => step * limits),
    },
  }
}

// Returns the job with each key's effect multiplied by a factor of its own.
pub fn with_strengths(take job: Job, strengths: [F64]) -> Job {
  require strengths.size == job.effects.size

  for key, strength in strengths { job.effects[key] = times(job.effects[key], strength) }
  job
}

fn times(amounts: [Amount], factor: F64) -> List<Amount> { amounts.map(amount => amount * factor) }

// The whole clicks that fit in each limit. Floats get this right for small limits and clicks.
pub fn whole_limits(limits: Limits, click: Limit) -> Limits {
  Limits {
    max: limits.max.map(most => (most / click).floor() * click),
    step: limits.step.map(step => (step / click).floor() * click),
  }
}

// This goes by floats, and allows them to be over a limit by `slack`.
pub fn are_within(limits: Limits, openings: [F64], slack: F64 = 0.0) -> Bool {
  (most, step) = (limits.max else F64.infinity(), limits.step else F64.infinity())
  for key, opening in openings {
    if not (-slack <= opening <= most + slack) { return false }
    if key > 0 and (opening - openings[key - 1]).abs() > step + slack { return false }
  }

  true
}

fn small_amounts(edit rng: random.Rng, count: Size, limit: Int) -> List<Amount> {
  List.filled_by(count, _ => F64(rng.below(limit)))
}

// A press whose keys each spread their ink in a bell curve, `smear` keys wide. The job leaves
// about a third of the strips blank.
pub fn press_job(seed: u32, strips: Size, keys: Size, smear: F64) -> Job {
  var rng = random.new(seed)
  effects: List<List<Amount>> = List.filled_by(keys, key => List.filled_by(strips, strip => {
    distance = ((F64(strip) + 0.5) * F64(keys) / F64(strips) - (F64(key) + 0.5)) / smear
    (-0.5 * distance * distance).exp()
  }))

  Job { coverage: List.filled_by(strips, _ => max(150.0 * rng.float() - 50.0, 0.0)), effects }
}

pub fn squared_error(job: Job, openings: [F64]) -> F64 {
  var total = 0.0
  for strip, needed in job.coverage {
    var error: F64 = -needed
    for key, opening in openings { error += opening * job.effects[key][strip] }
    total += error * error
  }

  total
}
