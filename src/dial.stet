// Rounds limits and openings to whole clicks of the keys' dials, in exact arithmetic. A sheet with
// no click is left as it is.
//
// The nearest clicks can only break a limit that isn't a whole number of clicks. So the openings
// are checked against the whole clicks that fit in each limit, and then rounded.
import big { Integer }
import ./exact { Sheet }
import ./job { Clicks, max_clicks }
import ./reach { is_within_limits }
import ./rounding

pub data TooManyClicks { key: Size }

// Returns the sheet with each limit cut down to the whole clicks that fit in it.
pub fn in_whole_clicks(take sheet: Sheet) -> Sheet {
  require if sheet.click is some(click) { click.sign() > 0 }
  claim rounding.is_in_whole_clicks(result, old sheet)

  if sheet.click is some(click) {
    sheet.max = sheet.max.map(most => floor_div(most, click).mul(click))
    sheet.step = sheet.step.map(step => floor_div(step, click).mul(click))
  }

  sheet
}

// A sheet with the openings that the operator will set and, if it has a click, what to dial for
// each.
pub data Setting { sheet: Sheet, clicks: List<Clicks>? }

// Moves each opening to its nearest click.
pub fn nearest_setting(take sheet: Sheet) -> Setting {
  require if sheet.click is some(click) { click.sign() > 0 }
  claim if succeeds { rounding.is_dialed(result.sheet, result.clicks, old sheet) }
  claim if succeeds and rounding.has_whole_limits(old sheet) and is_within_limits(old sheet) {
    is_within_limits(result.sheet)
  }

  // Only an opening of more than 1,000,000 clicks is ever refused.
  claim if fails {
    old sheet.click is some(size) and any opening in old sheet.openings {
      not (0 <= opening.value() <= 1_000_000 * size.value())
    }
  }

  click = sheet.click else return Setting { sheet, clicks: none }
  clicks = nearest_clicks(sheet.openings, click)
  sheet.openings = clicks.map(count => click.mul_int(count))
  proof rounding.rounding_keeps_whole_limits(old sheet, click.value(), clicks)
  Setting { sheet, clicks }
}

fn nearest_clicks(openings: [Integer], click: Integer) -> List<Clicks> {
  require click.sign() > 0
  claim if succeeds {
    result.size == openings.size and rounding.are_rounded(result, click.value(), openings)
  }

  claim if (every opening in openings { 0 <= opening.value() <= max_clicks * click.value() }) {
    succeeds
  }

  var clicks = List<Clicks>()
  for key, opening in openings {
    invariant clicks.size == key and rounding.are_rounded(clicks, click.value(), openings)

    // Every opening that's halfway goes the same way, or two could end up over a step apart.
    nearest = floor_div(opening.mul_int(2).add(click), click.mul_int(2))
    count = nearest.to_int() else fail TooManyClicks { key }
    if count > max_clicks { fail TooManyClicks { key } }
    clicks.push(count)
  }

  clicks
}

fn floor_div(amount: Integer, divisor: Integer) -> Integer {
  proved require divisor.value() > 0
  claim result.value() == amount.value().floor_div(divisor.value())

  division = amount.div_rem_floor(divisor) else panic("a click is above 0")
  division.quotient
}
