// The active-set method again, for a job with limits.
//
// Two neighbors that are a whole step apart can be tied, and a stretch of tied keys is a block,
// which moves as one. A block can be held, with one of its keys shut or at the maximum. The free
// blocks are solved for, and one that meets a limit on the way is tied or held there. Then the tie
// or hold that costs most is released, until none costs anything.
import math
import ./blade
import ./job { Amount, Job, Limits, Run }
import ./linear
import ./solver { Overflow, least_gain, least_level, max_rounds_per_key }
import ./wide { Wide }

// Proposes an opening for each key. Nothing here says that they're optimal.
pub fn solve(job: Job) -> List<Amount> {
  if unlimited_answer(job) is some(openings) and blade.allows(job.limits, openings) {
    return openings
  }

  var search = Search.new(job)
  search.run()
  blade.set(search.proposal(), job.limits)
}

// An answer that's too large without the limits may still fit within them.
fn unlimited_answer(job: Job) -> List<Amount>? {
  solver.solve(job) catch _ { return none }
}

// A float counts this many steps exactly, with room to spare.
const most_steps = 1e12

// Two limits are too close to tell apart if their distances differ by less than this share. Each
// new look gains that many digits, and this many looks cover the range of a float.
const close_call = 1e-12
const most_looks = 54

// A block that's held in place is at no limit, and only waits until it has a reason to move.
type Hold = shut | at_max | in_place

// Whether releasing the hold lets its block move up, for a `way` of 1, or down, for -1.
fn Hold.opens_toward(self, way: F64) -> Bool {
  match self {
    :shut => way > 0.0
    :at_max => way < 0.0
    :in_place => true
  }
}

// How a key stands to its left neighbor, and how many steps above it that is.
table Tie | steps: F64 {
  loose   | 0.0
  above   | 1.0
  below   | -1.0
}

// An amount of ink on each strip, as `entries * 2^exponent`. Keys of any strengths can then be
// added up, with no overflow.
data Ink { entries: List<F64>, exponent: Int }

fn Ink.of(amounts: [Amount]) -> Ink {
  exponent = Wide(amounts.max() else 0.0).exponent
  Ink { entries: amounts.map(amount => amount.ldexp(-exponent)), exponent }
}

// A key's opening is its block's `base`, plus a whole number of steps. The two are kept apart so
// that rounding doesn't lose a base that's far smaller than a step.
data Key {
  effect: Ink,
  length: F64,  // The length of the effect's entries.
  base: F64 = 0.0,
  steps: F64 = 0.0,
  tie: Tie = :loose,
  hold: Hold? = :shut,
}

data FreeBlock { run: Run, effect: Ink }

// A change to a key's hold, or to its tie with its left neighbor.
type Change = hold(key: Size, hold: Hold?) | tie(key: Size, tie: Tie)

// As in the solver without limits, all of the ink is reflected together, so that the effects in
// `free` form an upper triangle.
type Search {
  limits: Limits,
  keys: List<Key>,
  need: Ink,
  need_length: F64,
  free: List<FreeBlock> = [],
}

fn Search.new(job: Job) -> Search {
  keys = job.effects.map(amounts => {
    effect = Ink.of(amounts)
    Key { length: linear.length(effect.entries), effect }
  })

  need = Ink.of(job.coverage)
  Search { limits: job.limits, keys, need_length: linear.length(need.entries), need }
}

fn Search.run(edit self) {
  for _ in 0..max_rounds_per_key * @keys.size {
    if @most_helpful_release() is some(release) {
      @apply(release)
    } else {
      @cut_out(@trapped_run() else return)
    }

    @settle()
  }
}

// Returns the openings, with none for each key that has next to no ink and no use for more.
fn Search.proposal(self) -> List<Amount?> {
  var openings = List<Amount?>()
  gains = @gains()
  for at, key in @keys {
    wants_more = gains[at] > least_gain * key.length * @need_length
    opening = Amount.of(max(@opening(key), 0.0)) else fail Overflow {}
    if wants_more and opening == F64.max_value() and @limits.max is none { fail Overflow {} }

    has_ink = @level(key) * key.length >= least_level * @need_length
    openings.push(if has_ink or wants_more { opening } else { none })
  }

  openings
}

fn Search.opening(self, key: Key) -> F64 { key.steps.mul_add(@limits.step else 0.0, key.base) }

// Returns what the entries of the key's effect are multiplied by, on the scale of the need's.
fn Search.level(self, key: Key) -> F64 { @opening(key).ldexp(key.effect.exponent - @need.exponent) }

// Returns the ink that's still needed, in rows `from..end`.
fn Search.shortfall(self, from: Size, end: Size) -> List<F64> {
  var shortfall = copy @need.entries[from..end]
  for key in @keys {
    if @opening(key) == 0.0 { continue }
    linear.subtract_multiple(edit shortfall, @level(key), key.effect.entries[from..end])
  }

  shortfall
}

// Returns how fast opening each key would reduce the error. The free blocks fit the triangle's rows
// exactly, so all of the error is in the rows below it.
fn Search.gains(self) -> List<F64> {
  shortfall = @shortfall(@free.size, @need.entries.size)
  @keys.map(key => math.dot(key.effect.entries[@free.size..], shortfall))
}

// Returns the tie or hold whose release would reduce the error fastest, if any would.
fn Search.most_helpful_release(self) -> Change? {
  gains = @gains()
  var options = List<(Change, Bool, F64)>(), first: Size = 0
  while first < @keys.size {
    block = @block_at(first)
    for (release, run, way) in @releases(block) {
      exponent = @keys[@strongest(run)].effect.exponent
      var gain = 0.0, length = 0.0
      for at in run.first..run.end {
        weight = 1.0.ldexp(@keys[at].effect.exponent - exponent)
        gain += way * weight * gains[at]
        length += weight * @keys[at].length
      }

      // A run whose opening would be too small for a float waits, in case the others can do as
      // well.
      fits = 1.0.ldexp(@need.exponent - exponent) >= F64.smallest_normal()
      if gain > least_gain * length * @need_length { options.push((release, fits, gain / length)) }
    }

    first = block.end
  }

  options.max_by(option => (option.1, option.2))?.0
}

// Returns each release in the block, with the run that could then move, and 1 if that's up or -1 if
// it's down. The anchor's side of a tie stays where it is.
fn Search.releases(self, block: Run) -> List<(Change, Run, F64)> {
  var releases = List<(Change, Run, F64)>()
  anchor = @anchor(block)
  if @keys[anchor].hold is some(hold) {
    for way in [1.0, -1.0] {
      if hold.opens_toward(way) { releases.push((:hold(anchor, none), block, way)) }
    }
  }

  for at in block.first + 1..block.end {
    steps = @keys[at].tie.steps
    releases.push(
      if at <= anchor {
        (:tie(at, :loose), Run { first: block.first, end: at }, steps)
      } else {
        (:tie(at, :loose), Run { first: at, end: block.end }, -steps)
      }
    )
  }

  releases
}

// Returns a run inside a block that could reduce the error if it were cut out. In exact arithmetic,
// some single release would help too. But that may also move a far stronger key, whose rounding
// hides the gain.
fn Search.trapped_run(self) -> Run? {
  gains = @gains()
  for first in 0..@keys.size {
    var gain = Wide(0.0), length = Wide(0.0), hold: Hold? = none
    for at in first..@block_at(first).end {
      key = @keys[at]
      gain = gain.plus(Wide(gains[at], key.effect.exponent))
      length = length.plus(Wide(key.length, key.effect.exponent))
      hold = hold else key.hold
      if length.fraction == 0.0 { continue }

      rate = gain.over(length).to_float()
      way = rate.sign()
      is_blocked = way * @keys[first].tie.steps > 0.0
        or (@keys.get(at + 1) is some(next) and way * next.tie.steps < 0.0)
        or (hold is some(held) and not held.opens_toward(way))
      if rate.abs() > least_gain * @need_length and not is_blocked {
        return Run { first, end: at + 1 }
      }
    }
  }

  none
}

// Makes the run a free block. The rest of its block is held, since the pieces on its two sides may
// be too alike to be solved for apart.
fn Search.cut_out(edit self, run: Run) {
  block = @block_at(run.first)
  @remove_block(run.first)
  for edit key in @keys[run.first..run.end] { key.hold = none }
  @keys[run.first].tie = :loose
  if run.end < block.end { @keys[run.end].tie = :loose }

  for rest in [Run { ..block, end: run.first }, Run { ..block, first: run.end }] {
    if rest.first == rest.end { continue }
    anchor = @anchor(rest)
    if @keys[anchor].hold is none { @keys[anchor].hold = :in_place }
  }

  @add_block(run.first)
}

// Moves the free blocks toward their best fit. Each limit that's met on the way becomes a tie or a
// hold, and the blocks that are left are solved for again.
fn Search.settle(edit self) {
  loop {
    moves = @best_moves()
    stop = @first_stop(moves)
    @move(moves, stop?.share else Wide(1.0))
    @apply(stop?.change else return)
  }
}

// Returns the limit that the moves meet first. If two are too close to tell apart, this goes almost
// all the way and looks again, since the gap between them may be a strong key's whole opening.
fn Search.first_stop(edit self, moves: [Wide]) -> Stop? {
  var looks = 0
  loop {
    stops = @stops(moves)
    first = try stops.min_by(stop => (stop.share.exponent, stop.share.fraction))
    looks += 1
    if first.share.fraction == 0.0 or looks == most_looks { return first }

    rivals = stops.count(stop => stop.share.over(first.share).to_float() < 1.0 + close_call)
    if rivals == 1 { return first }
    @move(moves, first.share.times(Wide(1.0 - close_call)))
    for run in @free.map(block => block.run) { @align(run) }
  }
}

fn Search.move(edit self, moves: [Wide], share: Wide) {
  for at, edit key in @keys { key.base += moves[at].times(share).to_float() }
}

// Returns how far each key is from the free blocks' least-squares fit.
fn Search.best_moves(self) -> List<Wide> {
  var moves = List.filled(@keys.size, Wide(0.0)), rest = @shortfall(0, @free.size)
  for at, block in reverse @free {
    level = rest[at] / block.effect.entries[at]
    linear.subtract_multiple(edit rest[..at], level, block.effect.entries[..at])
    move = Wide(level, @need.exponent - block.effect.exponent)
    for key in block.run.first..block.run.end { moves[key] = move }
  }

  moves
}

// A limit that's met after a share of the moves.
data Stop { change: Change, share: Wide }

fn Search.stops(self, moves: [Wide]) -> List<Stop> {
  var stops = List<Stop>()
  step = @limits.step else 0.0
  for at, key in @keys {
    headroom = key.steps.mul_add(-step, @ceiling()) - key.base
    add_stop(edit stops, :hold(at, :shut), @opening(key), moves[at].negated())
    add_stop(edit stops, :hold(at, :at_max), headroom, moves[at])
    if at == 0 or key.tie != :loose or @limits.step is none { continue }

    left = @keys[at - 1]
    (steps, rise) = (key.steps - left.steps, key.base - left.base)
    climb = moves[at].plus(moves[at - 1].negated())
    add_stop(edit stops, :tie(at, :above), (1.0 - steps) * step - rise, climb)
    add_stop(edit stops, :tie(at, :below), (1.0 + steps) * step + rise, climb.negated())
  }

  stops
}

// Adds a limit that's `room` away, if the approach would pass it.
fn add_stop(edit stops: List<Stop>, change: Change, room: F64, approach: Wide) {
  if approach.fraction <= 0.0 or room == F64.infinity() { return }

  // Rounding can leave a key just past a limit.
  share = Wide(max(room, 0.0)).over(approach)
  if share.exponent <= 0 { stops.push(Stop { change, share }) }
}

fn Search.ceiling(self) -> F64 { @limits.max else F64.max_value() }

fn Search.apply(edit self, change: Change) {
  match change {
    :hold(at, hold) => {
      @remove_block(at)
      @keys[at].hold = hold
      @add_block(at)
    }
    :tie(at, tie) => {
      @remove_block(at - 1)
      @remove_block(at)
      @keys[at].tie = tie
      if tie == :loose { @add_block(at - 1) }
      @add_block(at)
    }
  }
}

// Lines up the key's block and, if it's free, adds it to the triangle.
fn Search.add_block(edit self, key: Size) {
  run = @block_at(key)
  @align(run)
  anchor = @anchor(run)
  if @keys[anchor].hold is not none { return }

  exponent = @keys[anchor].effect.exponent
  var entries = List.filled(@need.entries.size, 0.0)
  for each in @keys[run.first..run.end] {
    weight = 1.0.ldexp(each.effect.exponent - exponent)
    linear.subtract_multiple(edit entries, -weight, each.effect.entries)
  }

  @free.push(FreeBlock { run, effect: Ink { entries, exponent } })
  @clear_below(@free.size - 1, end: @need.entries.size)
}

// Takes the key's block out of the triangle, if it's there.
fn Search.remove_block(edit self, key: Size) {
  position = @free.find_where(block => block.run.first <= key < block.run.end) else return
  _ = @free.remove(position)

  // Each later block has moved left, so it has one entry below the diagonal.
  for at in position..@free.size { @clear_below(at, end: at + 2) }
}

fn Search.clear_below(edit self, position: Size, end: Size) {
  reflection = linear.Reflection.clearing(@free[position].effect.entries, position, end)
  for edit key in @keys { reflection.apply(edit key.effect.entries) }
  for edit block in @free[position + 1..] { reflection.apply(edit block.effect.entries) }
  reflection.apply(edit @need.entries)
  reflection.make_exact(edit @free[position].effect.entries)
}

// Gives a block's keys one base, and counts their steps, so that its anchor stays where it is.
fn Search.align(edit self, block: Run) {
  anchor = @anchor(block)
  var base = @keys[anchor].base, steps = @keys[anchor].steps
  if @keys[anchor].hold is some(hold) and hold != :in_place {
    base = if hold == :shut { 0.0 } else { @ceiling() }
    steps = 0.0
  }

  // The smaller the base, the less of it is lost to rounding.
  if @limits.step is some(step) and (base / step).abs() < most_steps {
    whole = (base / step).round()
    base = whole.mul_add(-step, base)
    steps += whole
  }

  steps -= @keys[block.first..=anchor].sum(key => key.tie.steps)
  for edit key in @keys[block.first..block.end] {
    steps += key.tie.steps
    key.base = base
    key.steps = steps
  }
}

// Returns the key that a block's openings are measured from. If none is held, that's the strongest,
// so that rounding moves the least ink.
fn Search.anchor(self, block: Run) -> Size {
  held = @keys[block.first..block.end].find_where(key => key.hold is not none)
  if held is some(at) { block.first + at } else { @strongest(block) }
}

fn Search.strongest(self, run: Run) -> Size {
  at = @keys[run.first..run.end].find_max_by(key => key.effect.exponent)
  run.first + (at else panic("a run has a key"))
}

fn Search.block_at(self, key: Size) -> Run {
  var first = key, end = key + 1
  while @keys[first].tie != :loose { first -= 1 }
  while end < @keys.size and @keys[end].tie != :loose { end += 1 }
  Run { first, end }
}
