// What it means to round to clicks within the limits, and the algebra behind it. None of this is
// built. Openings and the click are in the sheet's units.
import big { Integer }
import ./exact { Sheet }
import ./job { Clicks }
import ./reach { is_key_within_limits, is_within_limits }

// Whether `sheet` is `given`, but for each key being opened by its clicks, which are the nearest to
// its opening there. There are clicks just if `given` has a click.
pub spec fn is_dialed(sheet: Sheet, clicks: List<Clicks>?, given: Sheet) -> Bool {
  click = given.click else return clicks is none and identical(sheet, given)
  clicks is some(counts)
    and counts.size == given.openings.size
    and counts.size == sheet.openings.size
    and identical(sheet, Sheet { ..given, openings: sheet.openings })
    and are_rounded(counts, click.value(), given.openings)
    and every key, count in counts { sheet.openings[key].value() == count * click.value() }
}

// Whether `sheet` is `given`, but for each limit being the most whole clicks that fit in it.
pub spec fn is_in_whole_clicks(sheet: Sheet, given: Sheet) -> Bool {
  click = given.click else return identical(sheet, given)
  identical(sheet, Sheet { ..given, max: sheet.max, step: sheet.step })
    and has_whole_limits(sheet)
    and is_last_to_fit(sheet.max, given.max, click.value())
    and is_last_to_fit(sheet.step, given.step, click.value())
}

// Whether each limit is a whole number of clicks, if the sheet has a click.
pub spec fn has_whole_limits(sheet: Sheet) -> Bool {
  click = sheet.click else return true
  click.value() > 0
    and (if sheet.max is some(most) { most.value().floor_mod(click.value()) == 0 })
    and if sheet.step is some(step) { step.value().floor_mod(click.value()) == 0 }
}

// Whether `part` fits in the limit, and wouldn't with one more click.
spec fn is_last_to_fit(part: Integer?, limit: Integer?, click: Int) -> Bool {
  room = limit else return part is none
  part is some(used) and used.value() <= room.value() < used.value() + click
}

// Whether `count` is the click that's nearest to the opening, going up from halfway.
spec fn is_rounded(count: Int, click: Int, opening: Int) -> Bool {
  -click < 2 * (count * click - opening) <= click
}

// Whether these are the clicks for the first of the openings.
pub spec fn are_rounded(clicks: [Int], click: Int, openings: [Integer]) -> Bool {
  clicks.size <= openings.size
    and every key, count in clicks { is_rounded(count, click, openings[key].value()) }
}

// Each key has a number of clicks, and the openings that they give are within the limits.
pub spec fn is_allowed(sheet: Sheet, click: Int, clicks: [Int]) -> Bool {
  clicks.size == sheet.openings.size
    and (every count in clicks { count >= 0 })
    and (if sheet.max is some(most) {
      every count in clicks { count * click <= most.value() }
    })
    and if sheet.step is some(step) {
      every key in 1..clicks.size {
        -step.value() <= clicks[key] * click - clicks[key - 1] * click <= step.value()
      }
    }
}

// Whole clicks can't be over a limit of whole clicks by less than a click.
proof fn whole_clicks_fit(count: Int, other: Int, click: Int, limit: Int) {
  require click > 0, limit.floor_mod(click) == 0
  claim if count * click - other * click < limit + click { count * click - other * click <= limit }
}

// Rounding changes an opening, or the gap between two, by less than a click.
pub proof fn rounding_keeps_whole_limits(sheet: Sheet, click: Int, clicks: [Int]) {
  require sheet.click is some(size) and size.value() == click
  require clicks.size == sheet.openings.size, are_rounded(clicks, click, sheet.openings)
  require every count in clicks { count >= 0 }
  claim if has_whole_limits(sheet) and is_within_limits(sheet) { is_allowed(sheet, click, clicks) }

  if not (has_whole_limits(sheet) and is_within_limits(sheet)) { return }

  if sheet.step is some(step) {
    prove every key in 1..clicks.size {
      -step.value() <= clicks[key] * click - clicks[key - 1] * click <= step.value()
    } by {
      prove is_key_within_limits(sheet, key)
      whole_clicks_fit(clicks[key], clicks[key - 1], click, step.value())
    }
  }
}
