// The check of the dual conditions. It works from the job and the openings alone, in exact
// arithmetic, and shares no code with the solver.
import big { Integer }
import ./exact { Sheet }
import ./optimality { errors_of, ink_from, is_optimal, meets_dual_condition, values }

// The openings are floats, so they can't be exactly optimal. A key passes if moving it would save
// no more than one part in this many of the squared error that a blank sheet has.
const tolerance_parts = 1_000_000_000_000_000_000

// Returns each strip's error, which is the ink that it gets minus the ink that it needs.
pub fn strip_errors(sheet: Sheet) -> List<Integer> {
  claim values(result) == errors_of(sheet)

  var errors = List<Integer>()
  for strip, needed in sheet.coverage {
    var error = needed.neg()
    for key, opening in sheet.openings {
      invariant error.value() == ink_from(sheet, strip, key) - needed.value()

      error = error.add(sheet.effects[key][strip].mul(opening))
    }

    errors.push(error)
  }

  errors
}

// Returns the keys that could be moved to reduce the error. The openings are optimal if there are
// none.
pub fn improvable_keys(sheet: Sheet) -> List<Size> {
  claim every key in result { key < sheet.openings.size }
  claim every key in 0..sheet.openings.size {
    result.has(key) == not meets_dual_condition(sheet, key)
  }

  claim if result.is_empty() { is_optimal(sheet) }

  errors = strip_errors(sheet)
  blank_error = dot(sheet.coverage, sheet.coverage)
  var improvable = List<Size>()
  for key, opening in sheet.openings {
    invariant every done in improvable { done < key }
    invariant every done in 0..key {
      improvable.has(done) == not meets_dual_condition(sheet, done)
    }

    if not is_settled(opening, sheet.effects[key], errors, blank_error) { improvable.push(key) }
  }

  proof if improvable.is_empty() { optimality.dual_conditions_suffice(sheet) }
  improvable
}

fn is_settled(
  opening: Integer,
  effect: [Integer],
  errors: [Integer],
  blank_error: Integer,
) -> Bool {
  // This is half the rate at which the squared error grows as the key opens.
  slope = dot(effect, errors)
  if opening.is_zero() and slope.sign() >= 0 { return true }

  // The best move of this key saves slope² / (effect · effect).
  slope.mul(slope).mul_int(tolerance_parts).compare(dot(effect, effect).mul(blank_error)) <= 0
}

// Returns what the keys in `first..end` deliver to a strip, with each at an opening of 1.
pub fn effect_on(sheet: Sheet, strip: Size, first: Size, end: Size) -> Integer {
  proved require strip < sheet.coverage.size, first <= end <= sheet.openings.size
  claim result.value() == optimality.effect_on(sheet, strip, first, end)

  var total = Integer.from_int(0)
  for key in reverse first..end { total = total.add(sheet.effects[key][strip]) }

  total
}

pub fn dot(a: [Integer], b: [Integer]) -> Integer {
  require a.size == b.size
  claim result.value() == optimality.dot(values(a), values(b), a.size)

  var total = Integer.from_int(0)
  for i in 0..a.size { total = total.add(a[i].mul(b[i])) }

  total
}
