// Checks that the openings are within the limits, and finds the strips that are out of their reach.
// Like the checks for an optimum, it's exact, and shares no code with the solver.
import ./check { effect_on }
import ./exact { Sheet }
import ./reach { is_out_of_reach }

pub fn is_within_limits(sheet: Sheet) -> Bool {
  claim result == reach.is_within_limits(sheet)

  for key in 0..sheet.openings.size {
    if not is_key_within_limits(sheet, key) { return false }
  }

  true
}

fn is_key_within_limits(sheet: Sheet, key: Size) -> Bool {
  proved require key < sheet.openings.size
  claim result == reach.is_key_within_limits(sheet, key)

  opening = sheet.openings[key]
  if opening.sign() < 0 { return false }
  if sheet.max is some(most) and opening.compare(most) > 0 { return false }
  step = sheet.step else return true
  key == 0 or opening.sub(sheet.openings[key - 1]).abs().compare(step) <= 0
}

// Returns the strips that need more than they'd get with every key at the maximum.
pub fn strips_out_of_reach(sheet: Sheet) -> List<Size> {
  claim every strip in result { strip < sheet.coverage.size }
  claim every strip in 0..sheet.coverage.size { result.has(strip) == is_out_of_reach(sheet, strip) }

  var strips = List<Size>()
  most = sheet.max else return strips
  for strip, needed in sheet.coverage {
    invariant every done in strips { done < strip }

    full_ink = effect_on(sheet, strip, 0, sheet.openings.size).mul(most)
    if needed.compare(full_ink) > 0 { strips.push(strip) }
  }

  strips
}
