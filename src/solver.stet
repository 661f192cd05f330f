// Lawson and Hanson's active-set method for nonnegative least squares.
//
// The coverage and each key's effect are scaled to a length of 1, so the thresholds here don't
// depend on the units. An opening on that scale is called a level.
import math
import ./job { Amount, Job }
import ./linear

// A shut key is only opened if its gain is above rounding noise. A key that the open ones can
// already imitate has no such gain, so this also keeps the triangular system solvable.
pub const least_gain = 1e-13

// A level below this is rounding noise, and the key is reported as shut.
pub const least_level = 1e-12

// The method ends by itself in exact arithmetic, usually within two rounds a key. This only stops
// a cycle that rounding might cause.
pub const max_rounds_per_key = 100

// An opening, or the ink that it delivers, is too large for a float.
pub data Overflow {}

// Proposes an opening for each key. Nothing here says that they're optimal.
pub fn solve(job: Job) -> List<Amount> {
  claim if succeeds { result.size == job.effects.size }

  var openings: List<Amount> = List.filled(job.effects.size, 0.0)
  need = linear.normalize(job.coverage) else return openings

  // A key that delivers nothing stays shut, and is left out of the search.
  working = linear.working_keys(job)
  var search = Search.new(working.map(each => each.effect.direction), need.direction)
  search.run()

  // If a key's opening doesn't fit in a float, an equally good answer may do without that key.
  var levels = copy search.levels
  loop {
    position =
      search.open.find_where(at => not has_opening(levels[at], need, working[at].effect)) else break
    if not search.do_without(position) { break }
    levels = search.levels
  }

  for at, level in levels {
    if level < least_level { continue }
    opening = opening_for(level, need, working[at].effect)
    openings[working[at].key] = Amount.of(opening) else fail Overflow {}
  }

  openings
}

// Whether a float can hold the opening for this level, with all its digits.
fn has_opening(level: F64, need: linear.Normalized, effect: linear.Normalized) -> Bool {
  level < least_level
    or F64.smallest_normal() <= opening_for(level, need, effect) <= F64.max_value()
}

fn opening_for(level: F64, need: linear.Normalized, effect: linear.Normalized) -> F64 {
  share = level * (need.relative_length / effect.relative_length)
  scale = need.peak / effect.peak

  // A scale that's too large for a float can still give a small share an opening that fits.
  if scale.is_finite() { share * scale } else { share * need.peak / effect.peak }
}

// `columns` and `target` are reflected together, which changes no length or angle, so that the open
// keys' columns form an upper triangle, in the order of `open`. This is a QR factorization that's
// updated as keys open and shut. The normal equations would lose twice as many digits on alike
// keys.
type Search {
  columns: List<List<F64>>,
  target: List<F64>,
  open: List<Size> = [],
  levels: List<F64>,          // This is 0 for each shut key.
  barred: Set<Size> = Set(),  // These keys may not open again.
}

fn Search.new(take columns: List<List<F64>>, take target: List<F64>) -> Search {
  Search { levels: List.filled(columns.size, 0.0), columns, target }
}

fn Search.run(edit self) {
  for _ in 0..max_rounds_per_key * @columns.size {
    key = @most_helpful_key() else return
    @open_key(key)
    @settle()
  }
}

// Shuts a key in `open` for good, and searches again. Returns whether the fit is as good as before.
fn Search.do_without(edit self, position: Size) -> Bool {
  @barred.add(@open[position])
  @shut_key(position)
  @settle()
  @run()
  @barred.all(key => @gain(key) <= least_gain)
}

// Returns the shut key whose opening would reduce the error fastest, if any would.
fn Search.most_helpful_key(self) -> Size? {
  gains = List.filled_by(@columns.size, key => if @barred.has(key) { 0.0 } else { @gain(key) })
  key = try gains.find_max_by(gain => gain)
  if gains[key] > least_gain { key } else { none }
}

// Returns how fast opening the key would reduce the error.
fn Search.gain(self, key: Size) -> F64 {
  // The open keys fit the triangle's rows exactly, so all of the error is in the rows below it.
  // Their own columns are 0 there, so they have no gain.
  below = @open.size
  math.dot(@columns[key][below..], @target[below..])
}

// Moves the levels toward the best fit for the open keys. If one reaches 0 on the way, that key is
// shut, and the rest are solved for again.
fn Search.settle(edit self) {
  loop {
    goals = @best_fit()
    (blocked, fraction) = @first_to_shut(goals) else {
      for at, key in @open { @levels[key] = goals[at] }
      return
    }

    for at, key in @open { @levels[key] += fraction * (goals[at] - @levels[key]) }
    @shut_key(blocked)
  }
}

// Returns the least-squares level of each key in `open`, which may be negative.
fn Search.best_fit(self) -> List<F64> {
  var fit = copy @target[..@open.size]
  for at, key in reverse @open {
    level = fit[at] / @columns[key][at]
    fit[at] = level
    linear.subtract_multiple(edit fit[..at], level, @columns[key][..at])
  }

  fit
}

// Returns the position in `open` of the first key that would reach 0 on the way to `goals`, and the
// fraction of the way at which it would.
fn Search.first_to_shut(self, goals: [F64]) -> (Size, F64)? {
  var stops = List<(Size, F64)>()
  for at, key in @open {
    if goals[at] > 0.0 { continue }
    level = @levels[key]
    stops.push((at, if level > 0.0 { level / (level - goals[at]) } else { 0.0 }))
  }

  stops.min_by(stop => stop.1)
}

fn Search.open_key(edit self, key: Size) {
  @clear_below(key, row: @open.size, end: @target.size)
  @open.push(key)
}

fn Search.shut_key(edit self, position: Size) {
  key = @open.remove(position)
  @levels[key] = 0.0

  // Each later column has moved left, so it has one entry below the diagonal.
  for at in position..@open.size { @clear_below(@open[at], row: at, end: at + 2) }
}

// Applies the reflection of rows `row..end` that clears the key's column below `row`.
fn Search.clear_below(edit self, key: Size, row: Size, end: Size) {
  reflection = linear.Reflection.clearing(@columns[key], row, end)
  for edit column in @columns { reflection.apply(edit column) }
  reflection.apply(edit @target)
  reflection.make_exact(edit @columns[key])
}
