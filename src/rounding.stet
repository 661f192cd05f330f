// What it means to round to clicks within the limits, and the algebra behind it. None of this is
// built. Openings and the click are in the sheet's units.
import ./exact { Sheet }

// Each key has a number of clicks, and the openings that they give are within the limits.
pub spec fn is_allowed(sheet: Sheet, click: Int, clicks: [Int]) -> Bool {
  clicks.size == sheet.openings.size
    and (every count in clicks { count >= 0 })
    and (if sheet.max is some(most) {
      every count in clicks { count * click <= most.value() }
    })
    and if sheet.step is some(step) {
      every key in 1..clicks.size {
        -step.value() <= clicks[key] * click - clicks[key - 1] * click <= step.value()
      }
    }
}

// Each key's clicks are within half a click of its opening.
pub spec fn is_nearest(sheet: Sheet, click: Int, clicks: [Int]) -> Bool {
  clicks.size == sheet.openings.size and every key, count in clicks {
    -click <= 2 * (count * click - sheet.openings[key].value()) <= click
  }
}

// Every key has its nearest click, unless there are limits and no way to do that within them.
pub spec fn is_nearest_if_possible(sheet: Sheet, click: Int, clicks: [Int]) -> Bool {
  (if sheet.max is none and sheet.step is none { is_nearest(sheet, click, clicks) })
    and every other: [Int] {
      if is_allowed(sheet, click, other) and is_nearest(sheet, click, other) {
        is_nearest(sheet, click, clicks)
      }
    }
}

// No two neighbors are more than `gap` apart.
pub spec fn is_smooth(heights: [Int], gap: Int) -> Bool {
  every key in 1..heights.size { -gap <= heights[key] - heights[key - 1] <= gap }
}

pub spec fn is_below(lows: [Int], highs: [Int]) -> Bool {
  lows.size == highs.size and every key, low in lows { low <= highs[key] }
}

// A key's height once it's no more than a gap above the key on its left.
pub spec fn from_left(heights: [Int], gap: Int, key: Int) -> Int {
  require 0 <= key < heights.size

  if key == 0 { heights[0] } else { min(heights[key], from_left(heights, gap, key - 1) + gap) }
}

// Its height once it's no more than a gap above the key on its right, too.
pub spec fn from_both_sides(heights: [Int], gap: Int, key: Int) -> Int {
  require 0 <= key < heights.size
  decreases heights.size - key

  if key == heights.size - 1 { return from_left(heights, gap, key) }
  min(from_left(heights, gap, key), from_both_sides(heights, gap, key + 1) + gap)
}

pub spec fn is_lowered(lows: [Int], heights: [Int], gap: Int) -> Bool {
  is_smooth(lows, gap)
    and is_below(lows, heights)
    and every key, low in lows { low == from_both_sides(heights, gap, key) }
}

pub spec fn flipped(heights: [Int]) -> [Int] { heights.map(height => -height) }

pub spec fn is_raised(highs: [Int], heights: [Int], gap: Int) -> Bool {
  is_smooth(highs, gap)
    and is_below(heights, highs)
    and is_lowered(flipped(highs), flipped(heights), gap)
}

proof fn stays_under_from_left(row: [Int], heights: [Int], gap: Int, key: Int) {
  require is_smooth(row, gap), is_below(row, heights), 0 <= key < heights.size
  claim row[key] <= from_left(heights, gap, key)

  if key > 0 { stays_under_from_left(row, heights, gap, key - 1) }
}

proof fn stays_under(row: [Int], heights: [Int], gap: Int, key: Int) {
  require is_smooth(row, gap), is_below(row, heights), 0 <= key < heights.size
  decreases heights.size - key
  claim row[key] <= from_both_sides(heights, gap, key)

  stays_under_from_left(row, heights, gap, key)
  if key < heights.size - 1 { stays_under(row, heights, gap, key + 1) }
}

// No smooth row under the heights is higher than `lows`.
proof fn lowered_is_highest(row: [Int], lows: [Int], heights: [Int], gap: Int) {
  require is_lowered(lows, heights, gap), is_smooth(row, gap), is_below(row, heights)
  claim is_below(row, lows)

  prove every key in 0..row.size { row[key] <= lows[key] } by {
    stays_under(row, heights, gap, key)
  }
}

proof fn raised_is_lowest(row: [Int], highs: [Int], heights: [Int], gap: Int) {
  require is_raised(highs, heights, gap), is_smooth(row, gap), is_below(heights, row)
  claim is_below(highs, row)

  lowered_is_highest(flipped(row), flipped(highs), flipped(heights), gap)
}

// The opening of the most whole clicks that fit in a limit.
pub spec fn whole_part(limit: Int, click: Int) -> Int {
  require click > 0

  limit.floor_div(click) * click
}

pub spec fn capped(sheet: Sheet, click: Int) -> [Int] {
  require click > 0

  sheet.openings.map(opening => if sheet.max is some(most) {
    min(opening.value(), whole_part(most.value(), click))
  } else {
    opening.value()
  })
}

pub spec fn are_bounds(sheet: Sheet, click: Int, lows: [Int], highs: [Int]) -> Bool {
  require click > 0

  heights = capped(sheet, click)
  step = sheet.step else return lows == heights and highs == heights
  gap = whole_part(step.value(), click)
  gap >= 0 and is_lowered(lows, heights, gap) and is_raised(highs, heights, gap)
}

// Whether `count` is the click that's nearest to the middle of the two, going up from halfway.
pub spec fn is_middle(count: Int, click: Int, low: Int, high: Int) -> Bool {
  -click < 2 * (count * click) - (low + high) <= click
}

pub spec fn are_middles(clicks: [Int], click: Int, lows: [Int], highs: [Int]) -> Bool {
  clicks.size <= lows.size
    and lows.size == highs.size
    and every key, count in clicks { is_middle(count, click, lows[key], highs[key]) }
}

// A level row is smooth, so the bounds stay between any two levels that the openings are between.
proof fn bounds_keep_to_a_level(sheet: Sheet, click: Int, lows: [Int], highs: [Int], level: Int) {
  require click > 0, are_bounds(sheet, click, lows, highs)
  claim if (every height in capped(sheet, click) { height <= level }) {
    every high in highs { high <= level }
  }

  claim if (every height in capped(sheet, click) { height >= level }) {
    every low in lows { low >= level }
  }

  if sheet.step is some(step) {
    (row, heights, gap) =
      (lows.map(_ => level), capped(sheet, click), whole_part(step.value(), click))
    if (every height in heights { height <= level }) { raised_is_lowest(row, highs, heights, gap) }
    if (every height in heights { height >= level }) { lowered_is_highest(row, lows, heights, gap) }
  }
}

proof fn whole_clicks_fit(count: Int, click: Int, limit: Int) {
  require click > 0
  claim (count * click <= limit) == (count * click <= whole_part(limit, click))
  claim (count * click <= limit) == (count * click < whole_part(limit, click) + click)
}

proof fn whole_clicks_fit_between(count: Int, other: Int, click: Int, limit: Int) {
  require click > 0
  claim (count * click - other * click <= limit)
    == (count * click - other * click <= whole_part(limit, click))
  claim (count * click - other * click <= limit)
    == (count * click - other * click < whole_part(limit, click) + click)
}

pub proof fn middles_are_allowed(
  sheet: Sheet,
  click: Int,
  lows: [Int],
  highs: [Int],
  clicks: [Int],
) {
  require click > 0, are_bounds(sheet, click, lows, highs)
  require clicks.size == lows.size, are_middles(clicks, click, lows, highs)
  require every count in clicks { count >= 0 }
  claim is_allowed(sheet, click, clicks)

  if sheet.max is some(most) {
    bounds_keep_to_a_level(sheet, click, lows, highs, whole_part(most.value(), click))
    prove every key in 0..clicks.size { clicks[key] * click <= most.value() } by {
      whole_clicks_fit(clicks[key], click, most.value())
    }
  }

  if sheet.step is some(step) {
    prove every key in 1..clicks.size {
      -step.value() <= clicks[key] * click - clicks[key - 1] * click <= step.value()
    } by {
      whole_clicks_fit_between(clicks[key], clicks[key - 1], click, step.value())
    }
  }
}

pub proof fn middles_are_nearest_if_possible(
  sheet: Sheet,
  click: Int,
  lows: [Int],
  highs: [Int],
  clicks: [Int],
) {
  require click > 0, are_bounds(sheet, click, lows, highs)
  require clicks.size == lows.size, are_middles(clicks, click, lows, highs)
  claim is_nearest_if_possible(sheet, click, clicks)

  prove every other: [Int] {
    if is_allowed(sheet, click, other) and is_nearest(sheet, click, other) {
      is_nearest(sheet, click, clicks)
    }
  } by {
    middles_are_nearest(sheet, click, lows, highs, clicks, other)
  }
}

// If `other` is allowed and nearest, then half a click below it is a smooth row under the openings,
// and half a click above it is one over them. The bounds are between those, so their middle is too.
proof fn middles_are_nearest(
  sheet: Sheet,
  click: Int,
  lows: [Int],
  highs: [Int],
  clicks: [Int],
  other: [Int],
) {
  require click > 0, are_bounds(sheet, click, lows, highs)
  require clicks.size == lows.size, are_middles(clicks, click, lows, highs)
  require is_allowed(sheet, click, other), is_nearest(sheet, click, other)
  claim is_nearest(sheet, click, clicks)

  (heights, half) = (capped(sheet, click), click / 2)
  (under, over) =
    (other.map(count => count * click - half), other.map(count => count * click + half))

  prove is_below(under, heights) and is_below(heights, over)
  if sheet.step is some(step) {
    gap = whole_part(step.value(), click)
    prove every key in 1..other.size { -gap <= other[key] * click - other[key - 1] * click <= gap }

    lowered_is_highest(under, lows, heights, gap)
    raised_is_lowest(over, highs, heights, gap)
  }

  prove is_below(under, lows) and is_below(highs, over)
}

// Openings from 0 to `most` clicks round to from 0 to `most` clicks.
pub proof fn middle_is_in_range(
  sheet: Sheet,
  click: Int,
  lows: [Int],
  highs: [Int],
  key: Int,
  count: Int,
  most: Int,
) {
  require click > 0,
    are_bounds(sheet, click, lows, highs),
    if sheet.max is some(top) { top.value() > 0 }
  require 0 <= key < lows.size, key < highs.size, is_middle(count, click, lows[key], highs[key])
  claim if (every opening in sheet.openings { 0 <= opening.value() <= most * click }) {
    0 <= count <= most
  }

  bounds_keep_to_a_level(sheet, click, lows, highs, 0)
  bounds_keep_to_a_level(sheet, click, lows, highs, most * click)
}
