// Lawson and Hanson's active-set method for nonnegative least squares.
//
// The coverage and each key's effect are scaled to a length of 1, so the thresholds here don't
// depend on the units. An opening on that scale is called a level.
import ./job { Amount, Job }
import ./linear
import ./triangle { Triangle }

// A shut key is only opened if its gain is above rounding noise. A key that the open ones can
// already imitate has no such gain, so this also keeps the triangular system solvable.
pub const least_gain = 1e-13

// A level below this is rounding noise, and the key is reported as shut.
pub const least_level = 1e-12

// The method ends by itself in exact arithmetic, usually within two rounds a key. This only stops
// a cycle that rounding might cause.
pub const max_rounds_per_key = 100

// An opening, or the ink that it delivers, is too large for a float.
pub data Overflow {}

// Proposes an opening for each key. Nothing here says that they're optimal.
pub fn solve(job: Job) -> List<Amount> {
  claim if succeeds { result.size == job.effects.size }

  var openings: List<Amount> = List.filled(job.effects.size, 0.0)
  need = linear.normalize(job.coverage) else return openings

  // A key that delivers nothing stays shut, and is left out of the search.
  working = linear.working_keys(job)
  var search = Search.new(working.map(each => each.effect.direction), need.direction)
  search.run()

  // If a key's opening doesn't fit in a float, an equally good answer may do without that key.
  var levels = copy search.levels
  loop {
    position = search.triangle.members.find_where(
      at => not has_opening(levels[at], need, working[at].effect)
    ) else break
    if not search.do_without(position) { break }
    levels = search.levels
  }

  for at, level in levels {
    if level < least_level { continue }
    opening = opening_for(level, need, working[at].effect)
    openings[working[at].key] = Amount.of(opening) else fail Overflow {}
  }

  openings
}

// Whether a float can hold the opening for this level, with all its digits.
fn has_opening(level: F64, need: linear.Normalized, effect: linear.Normalized) -> Bool {
  level < least_level
    or F64.smallest_normal() <= opening_for(level, need, effect) <= F64.max_value()
}

fn opening_for(level: F64, need: linear.Normalized, effect: linear.Normalized) -> F64 {
  share = level * (need.relative_length / effect.relative_length)
  scale = need.peak / effect.peak

  // A scale that's too large for a float can still give a small share an opening that fits.
  if scale.is_finite() { share * scale } else { share * need.peak / effect.peak }
}

type Search {
  triangle: Triangle,         // It has a column for each key, and the open keys are its members.
  levels: List<F64>,          // This is 0 for each shut key.
  barred: Set<Size> = Set(),  // These keys may not open again.
}

fn Search.new(take columns: List<List<F64>>, take target: List<F64>) -> Search {
  Search { levels: List.filled(columns.size, 0.0), triangle: Triangle(columns, target) }
}

fn Search.run(edit self) {
  for _ in 0..max_rounds_per_key * @levels.size {
    key = @most_helpful_key() else return
    @triangle.admit(key)
    @settle()
  }
}

// Shuts the open key at this position for good, and searches again. Returns whether the fit is as
// good as before.
fn Search.do_without(edit self, position: Size) -> Bool {
  @barred.add(@triangle.members[position])
  @shut_key(position)
  @settle()
  @run()
  @barred.all(key => @gain(key) <= least_gain)
}

// Returns the shut key whose opening would reduce the error fastest, if any would.
fn Search.most_helpful_key(self) -> Size? {
  gains = List.filled_by(@levels.size, key => if @barred.has(key) { 0.0 } else { @gain(key) })
  key = try gains.find_max_by(gain => gain)
  if gains[key] > least_gain { key } else { none }
}

// Returns how fast opening the key would reduce the error, which is 0 if it's open already.
fn Search.gain(self, key: Size) -> F64 {
  @triangle.gain(key, @triangle.target[@triangle.members.size..])
}

// Moves the levels toward the best fit for the open keys. If one reaches 0 on the way, that key is
// shut, and the rest are solved for again.
fn Search.settle(edit self) {
  loop {
    // These are the least-squares levels, which may be negative.
    goals = @triangle.solve(@triangle.target[..@triangle.members.size])
    (blocked, fraction) = @first_to_shut(goals) else {
      for at, key in @triangle.members { @levels[key] = goals[at] }
      return
    }

    for at, key in @triangle.members { @levels[key] += fraction * (goals[at] - @levels[key]) }
    @shut_key(blocked)
  }
}

// Returns the position of the first open key that would reach 0 on the way to `goals`, and the
// fraction of the way at which it would.
fn Search.first_to_shut(self, goals: [F64]) -> (Size, F64)? {
  var stops = List<(Size, F64)>()
  for at, key in @triangle.members {
    if goals[at] > 0.0 { continue }
    level = @levels[key]
    stops.push((at, if level > 0.0 { level / (level - goals[at]) } else { 0.0 }))
  }

  stops.min_by(stop => stop.1)
}

fn Search.shut_key(edit self, position: Size) {
  @levels[@triangle.members[position]] = 0.0
  @triangle.dismiss(position)
}
