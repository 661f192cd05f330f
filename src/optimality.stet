// What "optimal" means, and the algebra that ties it to the dual conditions. None of this is built.
import big { Integer }
import ./exact { Sheet }

// The ink that a strip gets, minus the ink that it needs.
pub spec fn error_at(sheet: Sheet, strip: Int) -> Int {
  require 0 <= strip < sheet.coverage.size

  ink_from(sheet, strip, sheet.openings.size) - sheet.coverage[strip].value()
}

// The ink that a strip gets from the first `keys` keys.
pub spec fn ink_from(sheet: Sheet, strip: Int, keys: Int) -> Int {
  require 0 <= strip < sheet.coverage.size, 0 <= keys <= sheet.openings.size

  if keys == 0 { return 0 }
  ink_from(sheet, strip, keys - 1)
    + sheet.effects[keys - 1][strip].value() * sheet.openings[keys - 1].value()
}

// What the keys in `first..end` deliver to a strip, with each at an opening of 1.
pub spec fn effect_on(sheet: Sheet, strip: Int, first: Int, end: Int) -> Int {
  require 0 <= strip < sheet.coverage.size, 0 <= first <= end <= sheet.openings.size
  decreases end - first

  if first == end { return 0 }
  sheet.effects[first][strip].value() + effect_on(sheet, strip, first + 1, end)
}

pub spec fn errors_of(sheet: Sheet) -> [Int] {
  range_list(0, sheet.coverage.size).map(strip => error_at(sheet, strip))
}

pub spec fn values(numbers: [Integer]) -> [Int] { numbers.map(number => number.value()) }

// The dot product of the first `count` items.
pub spec fn dot(a: [Int], b: [Int], count: Int) -> Int {
  require 0 <= count <= a.size, count <= b.size

  if count == 0 { 0 } else { dot(a, b, count - 1) + a[count - 1] * b[count - 1] }
}

// The squared error of the first `count` strips after a key moves by `move / parts`, times parts².
pub spec fn error_after(errors: [Int], effect: [Int], move: Int, parts: Int, count: Int) -> Int {
  require 0 <= count <= errors.size, count <= effect.size

  if count == 0 { return 0 }
  error = parts * errors[count - 1] + move * effect[count - 1]
  error_after(errors, effect, move, parts, count - 1) + error * error
}

// The key's slope is within the tolerance of 0, or else the key is shut and its slope points up.
pub spec fn meets_dual_condition(sheet: Sheet, key: Int) -> Bool {
  require 0 <= key < sheet.openings.size

  (effect, needs, strips) =
    (values(sheet.effects[key]), values(sheet.coverage), sheet.coverage.size)
  slope = dot(effect, errors_of(sheet), strips)
  (sheet.openings[key].value() == 0 and slope >= 0)
    or 1_000_000_000_000_000_000 * (slope * slope)
      <= dot(effect, effect, strips) * dot(needs, needs, strips)
}

// Whether moving the key by `move / parts` leaves it at 0 or more, and saves more than 10^-18 of
// the squared error that a blank sheet has.
pub spec fn move_helps(sheet: Sheet, key: Int, move: Int, parts: Int) -> Bool {
  require 0 <= key < sheet.openings.size

  (effect, needs, strips) =
    (values(sheet.effects[key]), values(sheet.coverage), sheet.coverage.size)
  errors = errors_of(sheet)
  saving =
    error_after(errors, effect, 0, parts, strips) - error_after(errors, effect, move, parts, strips)
  parts > 0
    and parts * sheet.openings[key].value() + move >= 0
    and 1_000_000_000_000_000_000 * saving > parts * parts * dot(needs, needs, strips)
}

// No move of any one key, by any fraction and in either direction, helps. The fraction is made of
// Integers because an `every` over Int would only cover 64 bits.
pub spec fn is_optimal(sheet: Sheet) -> Bool {
  every key in 0..sheet.openings.size {
    every move: Integer {
      every parts: Integer { not move_helps(sheet, key, move.value(), parts.value()) }
    }
  }
}

pub proof fn dual_conditions_suffice(sheet: Sheet) {
  require every key in 0..sheet.openings.size { meets_dual_condition(sheet, key) }
  claim is_optimal(sheet)

  prove every key in 0..sheet.openings.size {
    every move: Integer {
      every parts: Integer { not move_helps(sheet, key, move.value(), parts.value()) }
    }
  } by {
    no_move_helps(sheet, key, move.value(), parts.value())
  }
}

proof fn no_move_helps(sheet: Sheet, key: Int, move: Int, parts: Int) {
  require 0 <= key < sheet.openings.size, meets_dual_condition(sheet, key)
  claim not move_helps(sheet, key, move, parts)

  (effect, needs, strips) =
    (values(sheet.effects[key]), values(sheet.coverage), sheet.coverage.size)
  errors = errors_of(sheet)
  error_is_a_parabola(errors, effect, move, parts, strips)
  squares_are_nonnegative(effect, errors, strips)

  // A shut key whose slope points up can only move uphill.
  slope = dot(effect, errors, strips)
  if sheet.openings[key].value() == 0 and slope >= 0 { return }

  (curvature, blank) = (dot(effect, effect, strips), dot(needs, needs, strips))
  saving_is_small(1_000_000_000_000_000_000, -slope, curvature, blank, move, parts)
}

pub proof fn error_is_a_parabola(errors: [Int], effect: [Int], move: Int, parts: Int, count: Int) {
  require 0 <= count <= errors.size, count <= effect.size
  claim error_after(errors, effect, move, parts, count)
      - error_after(errors, effect, 0, parts, count)
    == 2 * move * parts * dot(effect, errors, count) + move * move * dot(effect, effect, count)

  if count > 0 { error_is_a_parabola(errors, effect, move, parts, count - 1) }
}

pub proof fn squares_are_nonnegative(a: [Int], b: [Int], count: Int) {
  require 0 <= count <= a.size, count <= b.size
  claim dot(a, a, count) >= 0
  claim if dot(a, a, count) == 0 { dot(a, b, count) == 0 }

  if count > 0 { squares_are_nonnegative(a, b, count - 1) }
}

// If the best move saves no more than one part in `tolerance_parts` of `blank`, then nor does a
// move of `move / parts`. The pull is how steeply the error falls in the direction of a positive
// move.
pub proof fn saving_is_small(
  tolerance_parts: Int,
  pull: Int,
  curvature: Int,
  blank: Int,
  move: Int,
  parts: Int,
) {
  require tolerance_parts > 0, curvature >= 0, blank >= 0
  require tolerance_parts * (pull * pull) <= curvature * blank
  claim tolerance_parts * (2 * move * parts * pull - move * move * curvature)
    <= parts * parts * blank

  saving = 2 * move * parts * pull - move * move * curvature
  rest = move * curvature - parts * pull
  spare = curvature * blank - tolerance_parts * (pull * pull)

  // Completing the square shows that no move saves more than pull² / curvature.
  prove curvature * (parts * parts * blank - tolerance_parts * saving)
    == parts * parts * spare + tolerance_parts * (rest * rest)
  prove parts * parts * spare >= 0 and tolerance_parts * (rest * rest) >= 0
}
