import random
import ./job { Amount, Job, Limit, Limits }
import ./samples { Few, are_within }

fn clicks_at(openings: [Amount], click: Limit, limits: Limits = Limits {}) -> List<Clicks> {
  job = Job { coverage: [], effects: openings.map(_ => List<Amount>()), limits, click }
  nearest_setting(exact.sheet_of(job, openings)).clicks else panic("the job has a click")
}

test "an opening goes to its nearest click, by its printed digits" {
  expect clicks_at([13.0, 2.4, 47.4, 0.0, 15.0], 5.0) == [3, 0, 9, 0, 3]

  // In floats, 0.35 / 0.1 is under 3.5.
  expect clicks_at([0.3499999999999999, 0.35], 0.1) == [3, 4]
}

test "a click can be as large or as small as any float" {
  expect clicks_at([5e-324, 50.0, 1.7e308], 1e308) == [0, 0, 2]
  expect clicks_at([0.0, 5e-324, 1e-320], 5e-324) == [0, 1, 2000]
}

test "a key can have 1,000,000 clicks after rounding, and no more" {
  expect clicks_at([100.0, 100.000049], 0.0001) == [1_000_000, 1_000_000]
  expect clicks_at([100.0, 100.000051], 0.0001) fails TooManyClicks { key: 1 }
  expect clicks_at([0.0, 1e308, 1.0], 5e-324) fails TooManyClicks { key: 1 }
}

test "each limit is cut down to the whole clicks that fit in it" {
  job = Job { coverage: [], effects: [], limits: Limits { max: 0.39, step: 0.3 }, click: 0.1 }
  sheet = in_whole_clicks(exact.sheet_of(job, []))
  expect sheet.max is some(most) and sheet.step is some(step) and "{most} {step}" == "30 30"
}

test "openings that are halfway all go up, so they stay a step apart" {
  expect clicks_at([0.5, 1.5, 2.5], 1.0, Limits { step: 1.0 }) == [1, 2, 3]
  expect clicks_at([0.45, 0.35, 0.25], 0.1, Limits { step: 0.1 }) == [5, 4, 3]
}

test "openings that are at a limit stay there" {
  expect clicks_at([0.3], 0.1, Limits { max: 0.3 }) == [3]
  expect clicks_at([0.4, 0.3, 0.2], 0.1, Limits { step: 0.1 }) == [4, 3, 2]
}

// These are all whole numbers, so the floats are exact, and ties are common.
test "the nearest clicks keep within limits of whole clicks" (seed: u32, keys: Few) {
  var rng = random.new(seed)
  size = each(1..=8)
  (most, step, click) = (size * (1 + rng.below(40)), size * (1 + rng.below(14)), F64(size))
  var openings = List<Amount>(), height = rng.below(most + 1)
  for _ in 0..keys {
    openings.push(F64(height))
    height = (height + rng.below(4 * step + 1) - 2 * step)
      .clamp(height - step, height + step)
      .clamp(0, most)
  }

  limits = Limits { max: each<Limit?>(none, F64(most)), step: each<Limit?>(none, F64(step)) }
  rounded = clicks_at(openings, click, limits).map(clicks => F64(clicks) * click)
  expect are_within(limits, rounded)
  for key, opening in openings { expect (rounded[key] - opening).abs() <= click / 2.0 }
}
