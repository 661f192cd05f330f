// Rounds openings to whole clicks of the keys' dials, in exact arithmetic.
//
// The nearest clicks can break a limit that isn't a whole number of clicks. So the openings are
// first brought within the whole clicks that fit in each limit, and rounding can't break those.
// Where the nearest clicks do meet the limits, that still ends at them.
import big { Integer }
import ./exact { Sheet }
import ./job { Clicks, max_clicks }

pub data TooManyClicks { key: Size }

// Returns the whole number to dial for each of the sheet's openings.
pub fn clicks_for(sheet: Sheet, click: Integer) -> List<Clicks> {
  require click.sign() > 0

  (lows, highs) = bounds(sheet, click)
  var clicks = List<Clicks>()
  for key, low in lows {
    // Lowering alone would leave one end of a steep ramp with all of the change.
    twice_the_middle = low.add(highs[key])
    nearest = floor_div(twice_the_middle.add(click), click.mul_int(2))
    count = nearest.to_int() else fail TooManyClicks { key }
    if count > max_clicks { fail TooManyClicks { key } }
    clicks.push(count)
  }

  clicks
}

// Returns two sets of openings that are within the limits' whole clicks. One meets the step by
// lowering keys, and the other by raising them.
fn bounds(sheet: Sheet, click: Integer) -> (List<Integer>, List<Integer>) {
  top = sheet.max.map(most => whole_part(most, click))
  capped =
    sheet.openings.map(opening => if top is some(most) { lesser(opening, most) } else { opening })
  step = sheet.step else return (capped, capped)
  gap = whole_part(step, click)
  (lowered(capped, gap), negated(lowered(negated(capped), gap)))
}

// Lowers each height as little as it can, to leave no two neighbors more than `gap` apart.
fn lowered(heights: [Integer], gap: Integer) -> List<Integer> {
  var lows = copy heights
  for key in 1..lows.size { lows[key] = lesser(lows[key], lows[key - 1].add(gap)) }
  for key in reverse 1..lows.size { lows[key - 1] = lesser(lows[key - 1], lows[key].add(gap)) }
  lows
}

fn negated(heights: [Integer]) -> List<Integer> { heights.map(height => height.neg()) }

fn lesser(a: Integer, b: Integer) -> Integer {
  if a.compare(b) <= 0 { a } else { b }
}

// Returns the opening of the most whole clicks that fit in a limit.
fn whole_part(limit: Integer, click: Integer) -> Integer { floor_div(limit, click).mul(click) }

fn floor_div(amount: Integer, divisor: Integer) -> Integer {
  division = amount.div_rem_floor(divisor) else panic("a click is above 0")
  division.quotient
}
