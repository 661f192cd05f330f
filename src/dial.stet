// Rounds openings to whole clicks of the keys' dials, in exact arithmetic.
import big { Integer }
import ./exact { Sheet }

// A key that needs more than this means that the click is in the wrong units.
pub const max_clicks = 1_000_000

pub type Clicks = Int where 0 <= it <= max_clicks

pub data TooManyClicks { key: Size }

// Returns the whole number to dial for each of the sheet's openings.
pub fn clicks_for(sheet: Sheet, click: Integer) -> List<Clicks> {
  require click.sign() > 0

  var clicks = List<Clicks>()
  for key, opening in sheet.openings {
    nearest = floor_div(opening.mul_int(2).add(click), click.mul_int(2))
    count = nearest.to_int() else fail TooManyClicks { key }
    if count > max_clicks { fail TooManyClicks { key } }
    clicks.push(count)
  }

  clicks
}

fn floor_div(amount: Integer, divisor: Integer) -> Integer {
  division = amount.div_rem_floor(divisor) else panic("a click is above 0")
  division.quotient
}
