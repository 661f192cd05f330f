import random
import ./job { Amount, Job, Limit, Limits }
import ./samples { Few, are_within }

fn clicks_at(openings: [Amount], click: Limit, limits: Limits = Limits {}) -> List<Clicks> {
  job = Job { coverage: [], effects: openings.map(_ => List<Amount>()), limits, click }
  sheet = exact.sheet_of(job, openings)
  clicks_for(sheet, sheet.click else panic("the job has a click"))
}

test "an opening goes to its nearest click, by its printed digits" {
  expect clicks_at([13.0, 2.4, 47.4, 0.0, 15.0], 5.0) == [3, 0, 9, 0, 3]

  // In floats, 0.35 / 0.1 is under 3.5.
  expect clicks_at([0.3499999999999999, 0.35], 0.1) == [3, 4]
}

test "a click can be as large or as small as any float" {
  expect clicks_at([5e-324, 50.0, 1.7e308], 1e308) == [0, 0, 2]
  expect clicks_at([0.0, 5e-324, 1e-320], 5e-324) == [0, 1, 2000]
}

test "a key can have 1,000,000 clicks after rounding, and no more" {
  expect clicks_at([100.0, 100.000049], 0.0001) == [1_000_000, 1_000_000]
  expect clicks_at([100.0, 100.000051], 0.0001) fails TooManyClicks { key: 1 }
  expect clicks_at([0.0, 1e308, 1.0], 5e-324) fails TooManyClicks { key: 1 }
}

test "a key stops at the last click under the maximum" {
  expect clicks_at([100.0, 97.0, 50.0], 6.0, Limits { max: 100.0 }) == [16, 16, 8]
  expect clicks_at([0.3], 0.1, Limits { max: 0.3 }) == [3]
}

test "where the nearest clicks would break the step, the key that loses less gives way" {
  limits = Limits { step: 2.5 }
  expect clicks_at([10.4, 12.9, 12.2], 1.0, limits) == [11, 13, 12]
  expect clicks_at([10.1, 12.6, 12.2], 1.0, limits) == [10, 12, 12]
  expect clicks_at([0.4, 0.3, 0.2], 0.1, Limits { step: 0.1 }) == [4, 3, 2]
}

test "an opening that's halfway goes whichever way the limits allow" {
  expect clicks_at([1.0, 2.5], 1.0, Limits { step: 1.5 }) == [1, 2]
  expect clicks_at([0.5, 2.0], 1.0, Limits { step: 1.5 }) == [1, 2]
  expect clicks_at([2.5], 1.0, Limits { max: 2.5 }) == [2]
}

test "both ends of a ramp that's too steep for whole clicks give way" {
  expect clicks_at([0.0, 1.9, 3.8, 5.7], 1.0, Limits { step: 1.9 }) == [1, 2, 3, 4]
}

test "a key that the maximum holds down doesn't pull its neighbor up" {
  expect clicks_at([10.9, 9.4], 1.0, Limits { max: 10.9, step: 1.5 }) == [10, 9]
}

// Tries every way to round each opening up or down. Returns how far the best of those that are
// within the limits moves the key that it moves most.
fn least_move(openings: [Amount], click: F64, limits: Limits) -> F64? {
  var moves = List<F64>()
  for choice in 0..1 << openings.size {
    rounded = List.filled_by(openings.size, key => {
      clicks = openings[key] / click
      click * if (choice >> key) % 2 == 0 { clicks.floor() } else { clicks.ceil() }
    })

    if are_within(limits, rounded) { moves.push(largest_move(openings, rounded)) }
  }

  moves.min()
}

fn largest_move(openings: [Amount], rounded: [F64]) -> F64 {
  var largest = 0.0
  for key, opening in openings { largest = max(largest, (rounded[key] - opening).abs()) }
  largest
}

// These are all whole numbers, so the floats are exact, and ties are common.
test "clicks keep within the limits, as near as any rounding up or down does" (
  seed: u32,
  keys: Few,
) {
  var rng = random.new(seed)
  size = each(1..=8)
  (most, step, click) = (size + rng.below(40), size + rng.below(14), F64(size))
  var openings = List<Amount>(), height = rng.below(most + 1)
  for _ in 0..keys {
    openings.push(F64(height))
    height = (height + rng.below(4 * step + 1) - 2 * step)
      .clamp(height - step, height + step)
      .clamp(0, most)
  }

  limits = Limits { max: each<Limit?>(none, F64(most)), step: each<Limit?>(none, F64(step)) }
  rounded = clicks_at(openings, click, limits).map(clicks => F64(clicks) * click)
  expect are_within(limits, rounded)
  if least_move(openings, click, limits) is some(least) {
    expect largest_move(openings, rounded) == least
  }
}
