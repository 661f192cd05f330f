// Rounds openings to whole clicks of the keys' dials, in exact arithmetic.
//
// The nearest clicks can break a limit that isn't a whole number of clicks. So the openings are
// first brought within the whole clicks that fit in each limit, and rounding can't break those.
// Where the nearest clicks do meet the limits, that still ends at them.
import big { Integer }
import ./exact { Sheet }
import ./job { Clicks, max_clicks }
import ./optimality { values }
import ./rounding {
  are_bounds, are_middles, from_both_sides, from_left, is_allowed, is_below, is_lowered,
}

pub data TooManyClicks { key: Size }

// Returns the whole number to dial for each of the sheet's openings.
pub fn clicks_for(sheet: Sheet, click: Integer) -> List<Clicks> {
  require click.sign() > 0
  require (if sheet.max is some(most) { most.sign() > 0 }),
    if sheet.step is some(step) { step.sign() > 0 }
  claim if succeeds { is_allowed(sheet, click.value(), result) }
  claim if succeeds {
    rounding.is_nearest_if_possible(sheet, click.value(), result)
  }

  // Only an opening of more than 1,000,000 clicks is ever refused.
  claim if (every opening in sheet.openings { 0 <= opening.value() <= 1_000_000 * click.value() }) {
    succeeds
  }

  (lows, highs) = bounds(sheet, click)
  var clicks = List<Clicks>()
  for key, low in lows {
    invariant clicks.size == key and are_middles(clicks, click.value(), values(lows), values(highs))

    // Lowering alone would leave one end of a steep ramp with all of the change.
    twice_the_middle = low.add(highs[key])
    nearest = floor_div(twice_the_middle.add(click), click.mul_int(2))
    proof rounding.middle_is_in_range(
      sheet,
      click.value(),
      values(lows),
      values(highs),
      key,
      nearest.value(),
      max_clicks,
    )
    count = nearest.to_int() else fail TooManyClicks { key }
    if count > max_clicks { fail TooManyClicks { key } }
    clicks.push(count)
  }

  proof rounding.middles_are_allowed(sheet, click.value(), values(lows), values(highs), clicks)
  proof rounding.middles_are_nearest_if_possible(
    sheet,
    click.value(),
    values(lows),
    values(highs),
    clicks,
  )
  clicks
}

// Returns two sets of openings that are within the limits' whole clicks. One meets the step by
// lowering keys, and the other by raising them.
fn bounds(sheet: Sheet, click: Integer) -> (List<Integer>, List<Integer>) {
  proved require click.value() > 0, if sheet.step is some(step) { step.value() > 0 }
  claim are_bounds(sheet, click.value(), values(result.0), values(result.1))

  top = sheet.max.map(most => whole_part(most, click))
  capped =
    sheet.openings.map(opening => if top is some(most) { lesser(opening, most) } else { opening })
  prove values(capped) == rounding.capped(sheet, click.value())
  step = sheet.step else return (capped, capped)
  gap = whole_part(step, click)
  (lowered(capped, gap), raised(capped, gap))
}

// Lowers each height as little as it can, to leave no two neighbors more than `gap` apart.
fn lowered(heights: [Integer], gap: Integer) -> List<Integer> {
  proved require gap.value() >= 0
  claim is_lowered(values(result), values(heights), gap.value())

  var lows = copy heights
  for key in 1..lows.size {
    invariant every at, low in lows {
      low.value()
        == if at < key { from_left(values(heights), gap.value(), at) } else { heights[at].value() }
    }

    lows[key] = lesser(lows[key], lows[key - 1].add(gap))
  }

  for key in reverse 1..lows.size {
    invariant every at in 1..lows.size { lows[at].value() <= lows[at - 1].value() + gap.value() }
    invariant every at, low in lows {
      low.value()
        == if at < key - 1 {
          from_left(values(heights), gap.value(), at)
        } else {
          from_both_sides(values(heights), gap.value(), at)
        }
    }

    lows[key - 1] = lesser(lows[key - 1], lows[key].add(gap))
  }

  lows
}

fn raised(heights: [Integer], gap: Integer) -> List<Integer> {
  proved require gap.value() >= 0
  claim rounding.is_raised(values(result), values(heights), gap.value())

  negated(lowered(negated(heights), gap))
}

fn negated(heights: [Integer]) -> List<Integer> {
  claim values(result) == rounding.flipped(values(heights))

  heights.map(height => height.neg())
}

fn lesser(a: Integer, b: Integer) -> Integer {
  if a.compare(b) <= 0 { a } else { b }
}

// Returns the opening of the most whole clicks that fit in a limit.
fn whole_part(limit: Integer, click: Integer) -> Integer {
  proved require click.value() > 0
  claim result.value() == rounding.whole_part(limit.value(), click.value())

  floor_div(limit, click).mul(click)
}

fn floor_div(amount: Integer, divisor: Integer) -> Integer {
  proved require divisor.value() > 0
  claim result.value() == amount.value().floor_div(divisor.value())

  division = amount.div_rem_floor(divisor) else panic("a click is above 0")
  division.quotient
}
