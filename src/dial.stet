// Rounds limits and openings to whole clicks of the keys' dials, in exact arithmetic.
//
// The nearest clicks can only break a limit that isn't a whole number of clicks. So the openings
// are checked against the whole clicks that fit in each limit, and then rounded.
import big { Integer }
import ./exact { Sheet }
import ./job { Clicks, max_clicks }
import ./reach
import ./rounding

pub data TooManyClicks { key: Size }

// Returns the sheet with each limit cut down to the whole clicks that fit in it.
pub fn in_whole_clicks(take sheet: Sheet) -> Sheet {
  require if sheet.click is some(click) { click.sign() > 0 }
  claim rounding.is_in_whole_clicks(result, old sheet)

  if sheet.click is some(click) {
    sheet.max = sheet.max.map(most => floor_div(most, click).mul(click))
    sheet.step = sheet.step.map(step => floor_div(step, click).mul(click))
  }

  sheet
}

// Returns the whole number to dial for each of the sheet's openings.
pub fn clicks_for(sheet: Sheet, click: Integer) -> List<Clicks> {
  require click.sign() > 0
  claim if succeeds { rounding.is_nearest(sheet, click.value(), result) }
  claim if succeeds
      and rounding.has_whole_limits(sheet, click.value())
      and reach.is_within_limits(sheet) {
    rounding.is_allowed(sheet, click.value(), result)
  }

  // Only an opening of more than 1,000,000 clicks is ever refused.
  claim if (every opening in sheet.openings { 0 <= opening.value() <= 1_000_000 * click.value() }) {
    succeeds
  }

  var clicks = List<Clicks>()
  for key, opening in sheet.openings {
    invariant clicks.size == key and rounding.are_rounded(clicks, click.value(), sheet)

    // Every opening that's halfway goes the same way, or two could end up over a step apart.
    nearest = floor_div(opening.mul_int(2).add(click), click.mul_int(2))
    count = nearest.to_int() else fail TooManyClicks { key }
    if count > max_clicks { fail TooManyClicks { key } }
    clicks.push(count)
  }

  proof rounding.rounding_keeps_whole_limits(sheet, click.value(), clicks)
  clicks
}

fn floor_div(amount: Integer, divisor: Integer) -> Integer {
  proved require divisor.value() > 0
  claim result.value() == amount.value().floor_div(divisor.value())

  division = amount.div_rem_floor(divisor) else panic("a click is above 0")
  division.quotient
}
