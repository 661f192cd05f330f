// What "optimal" means for a job with limits, and the algebra behind the check of runs. None of
// this is built. A run is the keys in `first..end`.
import big { Integer }
import ./exact { Sheet }
import ./optimality { dot, effect_on, error_after, errors_of, values }

pub spec fn effect_of(sheet: Sheet, first: Int, end: Int) -> [Int] {
  require 0 <= first <= end <= sheet.openings.size

  range_list(0, sheet.coverage.size).map(strip => effect_on(sheet, strip, first, end))
}

// A key's opening after a run moves by `move / parts`, times parts.
spec fn moved(sheet: Sheet, key: Int, first: Int, end: Int, move: Int, parts: Int) -> Int {
  require 0 <= key < sheet.openings.size

  parts * sheet.openings[key].value() + if first <= key < end { move } else { 0 }
}

// Whether the key is within the limits after that move, and within a step of its left neighbor.
pub spec fn stays_within(
  sheet: Sheet,
  key: Int,
  first: Int,
  end: Int,
  move: Int,
  parts: Int,
) -> Bool {
  require 0 <= key < sheet.openings.size

  opening = moved(sheet, key, first, end, move, parts)
  opening >= 0
    and (if sheet.max is some(most) { opening <= parts * most.value() })
    and if key > 0 and sheet.step is some(step) {
      -(parts * step.value())
        <= opening - moved(sheet, key - 1, first, end, move, parts)
        <= parts * step.value()
    }
}

// Whether moving the run by `move / parts` keeps every key within the limits, and saves more than
// 10^-12 of the squared error that a blank sheet has.
pub spec fn move_helps(sheet: Sheet, first: Int, end: Int, move: Int, parts: Int) -> Bool {
  require 0 <= first < end <= sheet.openings.size

  (effect, errors, strips) = (effect_of(sheet, first, end), errors_of(sheet), sheet.coverage.size)
  saving =
    error_after(errors, effect, 0, parts, strips) - error_after(errors, effect, move, parts, strips)
  parts > 0
    and (every key in 0..sheet.openings.size { stays_within(sheet, key, first, end, move, parts) })
    and 1_000_000_000_000 * saving > parts * parts * blank_error(sheet)
}

// No move of the run, by any fraction and in either direction, helps.
pub spec fn is_settled(sheet: Sheet, first: Int, end: Int) -> Bool {
  require 0 <= first < end <= sheet.openings.size

  every move: Integer {
    every parts: Integer {
      not move_helps(sheet, first, end, move.value(), parts.value())
    }
  }
}

pub spec fn is_optimal(sheet: Sheet) -> Bool {
  every end in 1..=sheet.openings.size {
    every first in 0..end { is_settled(sheet, first, end) }
  }
}

pub spec fn blank_error(sheet: Sheet) -> Int {
  dot(values(sheet.coverage), values(sheet.coverage), sheet.coverage.size)
}

pub spec fn slope_of(sheet: Sheet, first: Int, end: Int) -> Int {
  require 0 <= first <= end <= sheet.openings.size

  dot(effect_of(sheet, first, end), errors_of(sheet), sheet.coverage.size)
}

pub spec fn curvature_of(sheet: Sheet, first: Int, end: Int) -> Int {
  require 0 <= first <= end <= sheet.openings.size

  dot(effect_of(sheet, first, end), effect_of(sheet, first, end), sheet.coverage.size)
}

pub spec fn removes_no_ink(sheet: Sheet) -> Bool {
  every effect in sheet.effects {
    every amount in effect { amount.value() >= 0 }
  }
}

// Whether a move of just `room` brings one of the run's keys to a limit.
pub spec fn meets_a_limit(sheet: Sheet, first: Int, end: Int, is_up: Bool, room: Int) -> Bool {
  require 0 <= first < end <= sheet.openings.size

  (any key in first..end { meets_a_bound(sheet, key, is_up, room) })
    or (first > 0 and meets_the_step(sheet, first, first - 1, is_up, room))
    or (end < sheet.openings.size and meets_the_step(sheet, end - 1, end, is_up, room))
}

pub spec fn meets_a_bound(sheet: Sheet, key: Int, is_up: Bool, room: Int) -> Bool {
  require 0 <= key < sheet.openings.size

  opening = sheet.openings[key].value()
  if is_up { sheet.max is some(most) and opening + room == most.value() } else { opening == room }
}

spec fn meets_the_step(sheet: Sheet, key: Int, beside: Int, is_up: Bool, room: Int) -> Bool {
  require 0 <= key < sheet.openings.size, 0 <= beside < sheet.openings.size

  rise = sheet.openings[key].value() - sheet.openings[beside].value()
  sheet.step is some(step) and room + (if is_up { rise } else { -rise }) == step.value()
}

// Whether the best move downhill, of no more than `room`, saves no more than the tolerance.
pub spec fn saves_little(pull: Int, curvature: Int, room: Integer?, blank: Int) -> Bool {
  if room is some(move) and move.value() * curvature < pull {
    1_000_000_000_000 * (move.value() * (2 * pull - move.value() * curvature)) <= blank
  } else {
    1_000_000_000_000 * (pull * pull) <= curvature * blank
  }
}

pub proof fn one_key_is_a_run(sheet: Sheet, key: Int) {
  require 0 <= key < sheet.openings.size
  claim effect_of(sheet, key, key + 1) == values(sheet.effects[key])
  claim curvature_of(sheet, key, key + 1) >= 0
}

pub proof fn runs_add_up(sheet: Sheet, first: Int, end: Int) {
  require removes_no_ink(sheet), 0 <= first < end <= sheet.openings.size
  claim slope_of(sheet, first, end)
    == slope_of(sheet, first, first + 1) + slope_of(sheet, first + 1, end)
  claim curvature_of(sheet, first, end)
    >= curvature_of(sheet, first, first + 1) + curvature_of(sheet, first + 1, end)

  dots_add_up(
    effect_of(sheet, first, first + 1),
    effect_of(sheet, first + 1, end),
    effect_of(sheet, first, end),
    errors_of(sheet),
    sheet.coverage.size,
  )
}

proof fn dots_add_up(a: [Int], b: [Int], both: [Int], other: [Int], count: Int) {
  require 0 <= count <= a.size, count <= b.size, count <= both.size, count <= other.size
  require every at in 0..count { a[at] >= 0 and b[at] >= 0 and both[at] == a[at] + b[at] }
  claim dot(both, other, count) == dot(a, other, count) + dot(b, other, count)
  claim dot(both, both, count) >= dot(a, a, count) + dot(b, b, count)

  if count > 0 { dots_add_up(a, b, both, other, count - 1) }
}

// It's enough to look at the best move downhill, even with a curvature that's too low.
pub proof fn little_saving_suffices(
  sheet: Sheet,
  first: Int,
  end: Int,
  curvature: Int,
  room: Integer?,
) {
  require 0 <= first < end <= sheet.openings.size, 0 <= curvature <= curvature_of(sheet, first, end)
  require if room is some(known) {
    meets_a_limit(sheet, first, end, slope_of(sheet, first, end) < 0, known.value())
  }

  require saves_little(slope_of(sheet, first, end).abs(), curvature, room, blank_error(sheet))
  claim is_settled(sheet, first, end)

  prove every move: Integer {
    every parts: Integer {
      not move_helps(sheet, first, end, move.value(), parts.value())
    }
  } by {
    no_move_helps(sheet, first, end, curvature, room, move.value(), parts.value())
  }
}

proof fn no_move_helps(
  sheet: Sheet,
  first: Int,
  end: Int,
  curvature: Int,
  room: Integer?,
  move: Int,
  parts: Int,
) {
  require 0 <= first < end <= sheet.openings.size, 0 <= curvature <= curvature_of(sheet, first, end)
  require if room is some(known) {
    meets_a_limit(sheet, first, end, slope_of(sheet, first, end) < 0, known.value())
  }

  require saves_little(slope_of(sheet, first, end).abs(), curvature, room, blank_error(sheet))
  claim not move_helps(sheet, first, end, move, parts)

  if move_helps(sheet, first, end, move, parts) {
    (slope, strips, blank) = (slope_of(sheet, first, end), sheet.coverage.size, blank_error(sheet))
    downhill = if slope < 0 { move } else { -move }
    optimality.error_is_a_parabola(
      errors_of(sheet),
      effect_of(sheet, first, end),
      move,
      parts,
      strips,
    )
    less_curvature_saves_more(
      slope,
      curvature_of(sheet, first, end),
      curvature,
      move,
      downhill,
      parts,
    )
    if room is some(known) and known.value() * curvature < slope.abs() {
      move_is_within_room(sheet, first, end, slope < 0, known.value(), move, parts)
      stopped_saving_is_small(slope.abs(), curvature, blank, known.value(), downhill, parts)
    } else {
      optimality.saving_is_small(1_000_000_000_000, slope.abs(), curvature, blank, downhill, parts)
    }
  }
}

proof fn move_is_within_room(
  sheet: Sheet,
  first: Int,
  end: Int,
  is_up: Bool,
  room: Int,
  move: Int,
  parts: Int,
) {
  require 0 <= first < end <= sheet.openings.size, meets_a_limit(sheet, first, end, is_up, room)
  require every key in 0..sheet.openings.size { stays_within(sheet, key, first, end, move, parts) }
  claim (if is_up { move } else { -move }) <= parts * room
}

proof fn less_curvature_saves_more(
  slope: Int,
  curvature: Int,
  less: Int,
  move: Int,
  downhill: Int,
  parts: Int,
) {
  require less <= curvature, downhill == if slope < 0 { move } else { -move }
  claim -(2 * move * parts * slope + move * move * curvature)
    <= 2 * downhill * parts * slope.abs() - downhill * downhill * less
}

proof fn stopped_saving_is_small(
  pull: Int,
  curvature: Int,
  blank: Int,
  room: Int,
  move: Int,
  parts: Int,
) {
  require curvature >= 0, parts > 0, move <= parts * room, room * curvature < pull
  require 1_000_000_000_000 * (room * (2 * pull - room * curvature)) <= blank
  claim 1_000_000_000_000 * (2 * move * parts * pull - move * move * curvature)
    <= parts * parts * blank

  // The error falls all the way to the limit, so a shorter move saves less, by `short * rate`.
  (short, rate) = (parts * room - move, 2 * parts * pull - curvature * (parts * room + move))
  prove curvature * short >= 0 and parts * (pull - room * curvature) >= 0
  prove short * rate >= 0
}
