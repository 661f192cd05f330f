// Makes openings meet the limits exactly, where floats have only met them to within rounding.
//
// A float stands for the shortest decimal that prints it, so 0.4 and 0.3 are just 0.1 apart. The
// check has its own arithmetic for this, and doesn't rely on what's here.
import ./big_decimal { BigDecimal }
import ./job { Amount, Limit, Limits }

// An idle key that the step would hold open by less than this share of a step is only open through
// rounding. It's shut, and its neighbors come down to suit.
const least_idle_share = 1e-13

pub fn allows(limits: Limits, openings: [Amount]) -> Bool {
  if limits.max is some(most) and openings.any(opening => opening > most) { return false }
  step = limits.step else return true
  neighbors(openings.size)
    .all(((key, beside)) => not exceeds(openings[key], openings[beside], step))
}

// Returns openings that the limits allow. An idle key, which is given as none, gets the least
// opening that the others leave it.
//
// The others are only ever lowered. That changes each by a tiny share of itself, where raising one
// to suit a far wider neighbor could multiply its ink.
pub fn set(proposed: [Amount?], limits: Limits) -> List<Amount> {
  most = limits.max else F64.max_value()
  var openings: List<Amount> = proposed.map(opening => min(opening else 0.0, most))
  step = limits.step else return openings

  is_idle = proposed.map(opening => opening is none)
  give_least(edit openings, is_idle, step)
  for key, edit opening in openings {
    if is_idle[key] and opening < least_idle_share * step { opening = 0.0 }
  }

  for (key, beside) in neighbors(openings.size) {
    if exceeds(openings[key], openings[beside], step) {
      openings[key] = step_above(openings[beside], step)
    }
  }

  give_least(edit openings, is_idle, step)
  openings
}

fn give_least(edit openings: [Amount], is_idle: [Bool], step: Limit) {
  for key, edit opening in openings {
    if is_idle[key] { opening = 0.0 }
  }

  for (key, beside) in neighbors(openings.size) {
    if is_idle[key] and exceeds(openings[beside], openings[key], step) {
      openings[key] = step_below(openings[beside], step)
    }
  }
}

// Returns each key with its left neighbor, going right, and then with its right one, going left. In
// that order, one pass carries a change as far along the blade as it has to go.
fn neighbors(keys: Size) -> List<(Size, Size)> {
  var pairs = List<(Size, Size)>()
  for key in 1..keys { pairs.push((key, key - 1)) }
  for key in reverse 1..keys { pairs.push((key - 1, key)) }
  pairs
}

// Returns the highest opening that's no more than a step above `low`.
fn step_above(low: Amount, step: Limit) -> Amount {
  nearest = BigDecimal.of(low).plus(step).to_float()
  if exceeds(nearest, low, step) { nearest.nextafter(0.0) } else { nearest }
}

// Returns the lowest opening that's no more than a step below `high`, which is above the step.
fn step_below(high: Amount, step: Limit) -> Amount {
  nearest = BigDecimal.of(high).plus(-step).to_float()
  if exceeds(high, nearest, step) { nearest.nextafter(high) } else { nearest }
}

// Whether `high` is more than a step above `low`.
fn exceeds(high: F64, low: F64, step: Limit) -> Bool {
  BigDecimal.of(high).plus(-low).plus(-step).digits.sign() > 0
}
