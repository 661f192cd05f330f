import math
import random
import sim
import ./job { Amount, Limit, Limits }
import ./samples {
  Few, job_of, press_job, scaled, small_click, small_job, small_limits, squared_error,
  with_strengths,
}

test "an answer has each strip's ink and error" {
  answer = fit(job_of([[1.0], [1.0], [1.0], [1.0], [0.0]], [4.0, 4.0, 4.0, 4.0, 0.5]))
  expect answer.is_optimal()
  expect answer.strips[4] == Strip { needed: 0.5, delivered: 0.0, error: -0.5 }
  expect answer.strips[0].delivered.is_near(4.0, 1e-12)
}

test "a small job passes the check, with the errors that its openings leave" (
  seed: u32,
  strips: Few,
  keys: Few,
) {
  job = small_job(seed, strips, keys)
  answer = fit(job)
  expect answer.is_optimal()

  var total = 0.0
  for strip in answer.strips { total += strip.error * strip.error }
  expect (total - squared_error(job, answer.checked_openings)).abs() <= 1e-9
}

test "a press passes the check, however wide its smear" {
  job = press_job(each(1, 2), each(8, 24, 40), 24, each(0.2, 0.7, 2.0, 6.0, 1000.0))
  expect fit(job).is_optimal()
}

test "keys that differ by almost nothing pass the check" {
  gap = 10.0.powi(-each(1..17))
  job = job_of(
    [[1.0, 1.0, 0.0], [1.0, 1.0 + gap, 0.5], [0.0, gap, 1.0]],
    [2.0, each(2.5, 9.0), 1.0],
  )
  expect fit(job).is_optimal()
}

test "an opening that's too small for a float isn't called optimal" {
  answer = fit(job_of([[1e300]], [1e-300]))
  expect not answer.is_optimal()
  expect answer.improvable_keys == [0]
}

expect fit(job_of([[2.0], [1.0]], [1.7e308, 1.7e308])) fails Overflow {}

test "a key whose opening wouldn't fit in a float gives way to a twin whose opening does" {
  expect fit(job_of([[1e-310, 1.0]], [50.0])).checked_openings == [0.0, 50.0]
  expect fit(job_of([[1e300, 1.0]], [1e-300])).checked_openings == [0.0, 1e-300]
}

test "one more key, however weak or strong, doesn't cost a job its answer if the others cover it" (
  seed: u32,
  strips: Few,
  keys: Few,
) {
  (ink, strength) = each((1e3, 1e-310), (1e300, 1e-100), (1e-300, 1e300), (1e-20, 1e300))
  var job = scaled(small_job(seed, strips, keys), coverage: ink)

  // The new key is a twin of one key, or a blend of two.
  (first, second) = (job.effects[Sim.below(keys)], job.effects[Sim.below(keys)])
  extra: List<Amount> = List.filled_by(strips, strip => strength * (first[strip] + second[strip]))
  job.effects.insert(Sim.below(keys + 1), extra)
  expect fit(job).is_optimal()
}

test "a small job with limits passes the check, in any units" (seed: u32, strips: Few, keys: Few) {
  job = Job { ..small_job(seed, strips, keys), limits: small_limits(seed) }
  (ink, opening) = each((1.0, 1.0), (0.7, 0.1), (1e150, 1e-150), (1e-300, 1e-20), (1e10, 1e300))
  expect fit(scaled(job, coverage: ink, effects: ink / opening, limits: opening)).is_optimal()
}

test "keys of very different strengths pass the check with limits" (
  seed: u32,
  strips: Few,
  keys: Few,
) {
  strengths =
    List.filled_by(keys, _ => sim.one_of([1.0, 1.0, 1e-4, 1e-13, 1e-30, 1e-315, 1e8, 1e30]))
  job = Job {
    ..with_strengths(small_job(seed, strips, keys), strengths),
    limits: small_limits(seed),
  }

  // With no maximum, and only the feeblest keys to do the job, the answer really is too large.
  is_feeble = job.effects.all(effect => effect.all(amount => amount < 1e-300))
  can_help = job.effects.any(effect => math.dot(effect, job.coverage) > 0.0)
  if job.limits.max is none and is_feeble and can_help {
    expect fit(job) fails Overflow {}
  } else {
    expect fit(job).is_optimal()
  }
}

test "a press passes the check, however wide its smear and however tight its limits" {
  press = press_job(1, each(8, 40), 24, each(0.2, 0.7, 2.0, 1000.0))
  limits = Limits { max: each(1e-20, 30.0, 1e308), step: each(1e-300, 1e-14, 0.1, 10.0, 1e308) }
  expect fit(Job { ..press, limits }).is_optimal()
}

// The solver went round in circles here, while it kept each opening as a single float.
test "a key whose opening is far smaller than a step isn't lost beside its neighbors" {
  job = Job { ..small_job(982084518, 4, 6), limits: small_limits(982084518) }
  expect fit(with_strengths(job, [1e30, 1.0, 1e-30, 1e-4, 1e-315, 1e-315])).is_optimal()
}

test "a key that's tied to far stronger keys on both sides can still come down" {
  rows: List<List<Amount>> = [[2e30, 0.0, 1.0, 1e-30, 1e30, 0.0], [0.0, 1e-4, 2.0, 1e-30, 0.0, 2.0]]
  answer = fit(Job { ..job_of(rows, [8.0, 8.0]), limits: Limits { step: 2.0 } })
  expect answer.is_optimal() and answer.strips.all(strip => strip.error.abs() < 1e-12)
}

test "a key that's coming down stops at a far stronger key's tiny opening, and not at 0" {
  job = Job { ..small_job(4294967295, 5, 6), limits: Limits { step: 2.0 } }
  expect fit(with_strengths(job, [1.0, 1.0, 1e-4, 1e30, 1e-4, 1e30])).is_optimal()
}

test "a click rounds the answer for the limits' whole clicks, and the strips are about that" (
  seed: u32,
  strips: Few,
  keys: Few,
) {
  limits = if each(true, false) { small_limits(seed) } else { Limits {} }
  (job, click) = (Job { ..small_job(seed, strips, keys), limits }, small_click(limits))
  plain = fit(Job { ..job, limits: samples.whole_limits(limits, click) })
  rounded = fit(Job { ..job, click })
  expect plain.clicks is none
  expect plain.openings.map(opening => opening.to_float()) == plain.checked_openings
  expect rounded.checked_openings == plain.checked_openings
    and rounded.out_of_reach == plain.out_of_reach
  expect rounded.is_optimal()

  // These clicks are exact as floats, and so is all that follows from them.
  clicks = rounded.clicks else panic("a job with a click has clicks")
  openings = rounded.openings.map(opening => opening.to_float())
  expect openings == clicks.map(count => F64(count) * click)
  expect samples.are_within(limits, openings)
  for key, opening in openings {
    expect (opening - plain.checked_openings[key]).abs() <= click / 2.0
  }

  for at, strip in rounded.strips {
    ink = math.dot(job.effects.map(effect => effect[at]), openings)
    expect strip
      == Strip { needed: job.coverage[at], delivered: ink, error: ink - job.coverage[at] }
  }
}

test "an opening or its ink that rounding makes too large for a float is refused" {
  (strength, needed, click) = each((0.1, 1.7e307, 1e308), (10.0, 1.7e308, 1e307))
  job = job_of([[strength]], [needed])
  expect fit(job).is_optimal()
  expect fit(Job { ..job, click }) fails Overflow {}
}

// The solver's limits are floats and the check's are exact, and `fit` stops if the first are wider.
test "a click with any digits passes the check, at any number of clicks in a limit" (
  seed: u32,
  strips: Few,
  keys: Few,
) {
  var rng = random.new(seed)
  (small, unit) = (small_job(seed, strips, keys), each(1e-200, 1.0, 1e200))
  click: Limit = unit * (0.01 + rng.float())
  limits = Limits {
    max: click * each(1.0, 1.0 + 9.0 * rng.float(), 1e100),
    step: click * each(3.0, 1.0 + 4.0 * rng.float(), 1e100),
  }

  expect fit(Job { ..scaled(small, coverage: unit), limits, click }).is_optimal()
}

test "a strip is out of reach by every digit of the whole clicks, even more than a float holds" {
  // Seven clicks fit, and come to 2.3333333333333331.
  (needed, is_short) = each((2.5666666666666664, false), (2.566666666666667, true))
  job = Job { ..job_of([[1.1]], [needed]), limits: Limits { max: 2.4 }, click: 0.3333333333333333 }
  expect fit(job).out_of_reach.has(0) == is_short
}
