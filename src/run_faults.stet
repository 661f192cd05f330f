// Why a run that fails the check really is at fault. None of this is built.
import big { Integer }
import ./exact { Sheet }
import ./optimality { errors_of }
import ./reach { is_within_limits }
import ./run_optimality {
  blank_error, curvature_of, effect_of, is_settled, move_helps, saves_little, slope_of,
  stays_within,
}

// Whether the run can move by `room` before it passes a limit, or by any amount if that's none.
pub spec fn is_clear(sheet: Sheet, first: Int, end: Int, is_up: Bool, room: Integer?) -> Bool {
  require 0 <= first < end <= sheet.openings.size

  (every key in first..end { clears_its_bound(sheet, key, is_up, room) })
    and (first == 0 or clears_the_step(sheet, first, first - 1, is_up, room))
    and (end == sheet.openings.size or clears_the_step(sheet, end - 1, end, is_up, room))
}

spec fn clears_its_bound(sheet: Sheet, key: Int, is_up: Bool, room: Integer?) -> Bool {
  require 0 <= key < sheet.openings.size

  opening = sheet.openings[key].value()
  if not is_up { return room is some(move) and move.value() <= opening }
  most = sheet.max else return true
  room is some(move) and opening + move.value() <= most.value()
}

spec fn clears_the_step(sheet: Sheet, key: Int, beside: Int, is_up: Bool, room: Integer?) -> Bool {
  require 0 <= key < sheet.openings.size, 0 <= beside < sheet.openings.size

  step = sheet.step else return true
  rise = sheet.openings[key].value() - sheet.openings[beside].value()
  room is some(move) and move.value() + (if is_up { rise } else { -rise }) <= step.value()
}

// The move that helps is the best one downhill: all of the room, or else pull / curvature.
pub proof fn best_move_helps(
  sheet: Sheet,
  first: Int,
  end: Int,
  slope: Integer,
  curvature: Integer,
  room: Integer?,
) {
  require 0 <= first < end <= sheet.openings.size, is_within_limits(sheet)
  require slope.value() == slope_of(sheet, first, end),
    curvature.value() == curvature_of(sheet, first, end)
  require is_clear(sheet, first, end, slope.value() < 0, room)
  require room is none or room is some(known) and known.value() >= 0
  require not saves_little(slope.value().abs(), curvature.value(), room, blank_error(sheet))
  claim not is_settled(sheet, first, end)

  (effect, errors, strips) = (effect_of(sheet, first, end), errors_of(sheet), sheet.coverage.size)
  (is_up, pull) = (slope.value() < 0, slope.value().abs())
  optimality.squares_are_nonnegative(effect, errors, strips)
  if room is some(known) and known.value() * curvature.value() < pull {
    (move, parts) = (if is_up { known } else { known.neg() }, Integer.from_int(1))
    optimality.error_is_a_parabola(errors, effect, move.value(), 1, strips)
    prove move_helps(sheet, first, end, move.value(), parts.value())
  } else {
    move = slope.neg()
    clear_move_stays_within(sheet, first, end, is_up, room, move.value(), curvature.value())
    optimality.error_is_a_parabola(errors, effect, move.value(), curvature.value(), strips)

    // This is the move that reaches the bottom of the parabola.
    prove move_helps(sheet, first, end, move.value(), curvature.value())
  }
}

proof fn clear_move_stays_within(
  sheet: Sheet,
  first: Int,
  end: Int,
  is_up: Bool,
  room: Integer?,
  move: Int,
  parts: Int,
) {
  require 0 <= first < end <= sheet.openings.size, is_within_limits(sheet)
  require is_clear(sheet, first, end, is_up, room),
    parts > 0,
    if is_up { move >= 0 } else { move <= 0 }
  require if room is some(known) { move.abs() <= parts * known.value() }
  claim every key in 0..sheet.openings.size {
    stays_within(sheet, key, first, end, move, parts)
  } by {
    key_stays_within(sheet, key, first, end, is_up, room, move, parts)
  }
}

proof fn key_stays_within(
  sheet: Sheet,
  key: Int,
  first: Int,
  end: Int,
  is_up: Bool,
  room: Integer?,
  move: Int,
  parts: Int,
) {
  require 0 <= first < end <= sheet.openings.size, 0 <= key < sheet.openings.size
  require reach.is_key_within_limits(sheet, key)
  require is_clear(sheet, first, end, is_up, room),
    parts > 0,
    if is_up { move >= 0 } else { move <= 0 }
  require if room is some(known) { move.abs() <= parts * known.value() }
  claim stays_within(sheet, key, first, end, move, parts)

  opening = sheet.openings[key].value()

  if key > 0 and sheet.step is some(step) {
    rise = opening - sheet.openings[key - 1].value()
    if room is some(known) {
      // The move can widen the gap to the left neighbor in either direction.
      scaling_keeps_order(known.value() + rise, step.value(), parts)
      scaling_keeps_order(known.value() - rise, step.value(), parts)
    }
  }
}

proof fn scaling_keeps_order(low: Int, high: Int, parts: Int) {
  require parts > 0
  claim if low <= high { parts * low <= parts * high }
}
