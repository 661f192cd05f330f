// What it means for openings to be within the limits, and for a strip to be out of their reach.
// None of this is built.
import ./exact { Sheet }
import ./optimality { effect_on }

// No opening is negative or above the maximum, and no two neighbors differ by more than the step.
pub spec fn is_within_limits(sheet: Sheet) -> Bool {
  every key in 0..sheet.openings.size { is_key_within_limits(sheet, key) }
}

pub spec fn is_key_within_limits(sheet: Sheet, key: Int) -> Bool {
  require 0 <= key < sheet.openings.size

  opening = sheet.openings[key].value()
  opening >= 0
    and (if sheet.max is some(most) { opening <= most.value() })
    and if key > 0 and sheet.step is some(step) {
      -step.value() <= opening - sheet.openings[key - 1].value() <= step.value()
    }
}

// Whether the strip needs more than it would get with every key at the maximum.
pub spec fn is_out_of_reach(sheet: Sheet, strip: Int) -> Bool {
  require 0 <= strip < sheet.coverage.size

  sheet.max is some(most)
    and sheet.coverage[strip].value()
      > effect_on(sheet, strip, 0, sheet.openings.size) * most.value()
}
