// The check for a job with limits. Keys that hold each other at the step limit may only be able to
// move together, so it tries every run of neighbors. Like the check of single keys, it's exact, and
// shares no code with the solver.
import big { Integer }
import ./check { dot, effect_on }
import ./exact { Sheet }
import ./job { Run }
import ./optimality { errors_of, values }
import ./reach
import ./run_faults { is_clear }
import ./run_optimality { is_settled, meets_a_limit, saves_little, slope_of }

// A run passes if moving it would save no more than one part in this many of the squared error that
// a blank sheet has. That's looser than for a job without limits. The error is flat around a free
// optimum, but it slopes at a limit, so there a float's last digit is worth about 10^-16.
const tolerance_parts = 1_000_000_000_000

// Returns a run that could be moved to reduce the error, and has no shorter such run inside it. The
// openings are optimal if there's none.
pub fn improvable_run(sheet: Sheet) -> Run? {
  proved require reach.is_within_limits(sheet)
  require every effect in sheet.effects {
    every amount in effect { amount.sign() >= 0 }
  }

  claim if result is none { run_optimality.is_optimal(sheet) }
  claim if result is some(found) {
    found.first < found.end <= sheet.openings.size and not is_settled(sheet, found.first, found.end)
  }

  errors = check.strip_errors(sheet)
  blank_error = dot(sheet.coverage, sheet.coverage)
  keys = List.filled_by(sheet.openings.size, key => single_key(sheet, errors, key))
  for last in 0..keys.size {
    invariant every end in 1..=last {
      every first in 0..end { is_settled(sheet, first, end) }
    }

    var run = copy keys[last]
    loop {
      invariant run.end == keys[last].end and run.describes(sheet)
      invariant every first in run.first + 1..run.end { is_settled(sheet, first, run.end) }

      if can_improve(sheet, run, blank_error) { return Run { first: run.first, end: run.end } }
      if run.first == 0 { break }
      proof run_optimality.runs_add_up(sheet, run.first - 1, run.end)
      run = joined(keys[run.first - 1], run)
    }
  }

  none
}

// The run `first..end`, with all that the check needs to know about it. Moving it by t adds
// 2 * t * slope + t² * curvature to the squared error.
data MeasuredRun {
  first: Size,
  end: Size,
  lowest: Integer,
  highest: Integer,
  slope: Integer,
  least_curvature: Integer,  // This leaves out the keys' overlap, which can only add to it.
}

spec fn MeasuredRun.describes(self, sheet: Sheet) -> Bool {
  @first < @end <= sheet.openings.size
    and (any key in @first..@end { sheet.openings[key].value() == @lowest.value() })
    and (any key in @first..@end { sheet.openings[key].value() == @highest.value() })
    and (every key in @first..@end {
      @lowest.value() <= sheet.openings[key].value() <= @highest.value()
    })
    and @slope.value() == slope_of(sheet, @first, @end)
    and 0 <= @least_curvature.value() <= run_optimality.curvature_of(sheet, @first, @end)
}

fn single_key(sheet: Sheet, errors: [Integer], key: Size) -> MeasuredRun {
  proved require key < sheet.openings.size, values(errors) == errors_of(sheet)
  claim result.first == key and result.end == key + 1 and result.describes(sheet)

  proof run_optimality.one_key_is_a_run(sheet, key)
  MeasuredRun {
    first: key,
    end: key + 1,
    lowest: sheet.openings[key],
    highest: sheet.openings[key],
    slope: dot(sheet.effects[key], errors),
    least_curvature: dot(sheet.effects[key], sheet.effects[key]),
  }
}

fn joined(left: MeasuredRun, take right: MeasuredRun) -> MeasuredRun {
  MeasuredRun {
    first: left.first,
    end: right.end,
    lowest: if left.lowest.compare(right.lowest) < 0 { left.lowest } else { right.lowest },
    highest: if left.highest.compare(right.highest) > 0 { left.highest } else { right.highest },
    slope: left.slope.add(right.slope),
    least_curvature: left.least_curvature.add(right.least_curvature),
  }
}

fn can_improve(sheet: Sheet, run: MeasuredRun, blank_error: Integer) -> Bool {
  proved require run.describes(sheet), blank_error.value() == run_optimality.blank_error(sheet)
  proved require reach.is_within_limits(sheet)
  claim result == not is_settled(sheet, run.first, run.end)

  (pull, room) = (run.slope.abs(), room_to_move(sheet, run, is_up: run.slope.sign() < 0))

  // The true curvature takes a pass over the run's whole matrix, so it's kept for a run in doubt.
  is_in_doubt = saves_too_much(pull, run.least_curvature, room, blank_error)
  curvature = if is_in_doubt { curvature_of(sheet, run) } else { run.least_curvature }
  if is_in_doubt and saves_too_much(pull, curvature, room, blank_error) {
    proof run_faults.best_move_helps(sheet, run.first, run.end, run.slope, curvature, room)
    return true
  }

  proof run_optimality.little_saving_suffices(sheet, run.first, run.end, curvature.value(), room)
  false
}

// Returns how far the limits let the run move, or none if nothing stops it.
fn room_to_move(sheet: Sheet, run: MeasuredRun, is_up: Bool) -> Integer? {
  proved require run.describes(sheet), reach.is_within_limits(sheet)
  claim is_clear(sheet, run.first, run.end, is_up, result)
  claim if result is some(room) {
    room.value() >= 0 and meets_a_limit(sheet, run.first, run.end, is_up, room.value())
  }

  prove reach.is_key_within_limits(sheet, run.first)

  var room: Integer? = if is_up { sheet.max.map(most => most.sub(run.highest)) } else { run.lowest }
  step = sheet.step else return room
  if run.first > 0 {
    room = lesser(
      room,
      room_beside(sheet.openings[run.first], sheet.openings[run.first - 1], step, is_up),
    )
  }

  if run.end < sheet.openings.size {
    room =
      lesser(room, room_beside(sheet.openings[run.end - 1], sheet.openings[run.end], step, is_up))
  }

  room
}

fn room_beside(opening: Integer, neighbor: Integer, step: Integer, is_up: Bool) -> Integer {
  step.add(if is_up { neighbor.sub(opening) } else { opening.sub(neighbor) })
}

fn lesser(room: Integer?, other: Integer) -> Integer {
  if room is some(known) and known.compare(other) < 0 { known } else { other }
}

// Whether the best move downhill, of no more than `room`, saves more than the tolerance.
fn saves_too_much(pull: Integer, curvature: Integer, room: Integer?, blank_error: Integer) -> Bool {
  claim result == not saves_little(pull.value(), curvature.value(), room, blank_error.value())

  // The error is least after a move of pull / curvature, unless the limits stop the run first.
  if room is some(move) and move.mul(curvature).compare(pull) < 0 {
    saving = move.mul(pull.mul_int(2).sub(move.mul(curvature)))
    return saving.mul_int(tolerance_parts).compare(blank_error) > 0
  }

  pull.mul(pull).mul_int(tolerance_parts).compare(curvature.mul(blank_error)) > 0
}

fn curvature_of(sheet: Sheet, run: MeasuredRun) -> Integer {
  proved require run.first < run.end <= sheet.openings.size
  claim result.value() == run_optimality.curvature_of(sheet, run.first, run.end)

  effect = List.filled_by(sheet.coverage.size, strip => effect_on(sheet, strip, run.first, run.end))
  prove values(effect) == run_optimality.effect_of(sheet, run.first, run.end)
  dot(effect, effect)
}
