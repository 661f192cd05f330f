// The active-set method again, for a job with limits.
//
// Keys move in blocks, as blocks.stet describes. The free blocks are solved for, and one that meets
// a limit on the way is tied or held there. Then the tie or hold that costs most is released, until
// none costs anything.
import ./blade
import ./block_fit { BlockFit }
import ./blocks { Blocks, Change, Hold }
import ./job { Amount, Job, Run }
import ./solver { Overflow, least_gain, least_level, max_rounds_per_key }
import ./wide { Wide }

// Proposes an opening for each key. Nothing here says that they're optimal.
pub fn solve(job: Job) -> List<Amount> {
  if unlimited_answer(job) is some(openings) and blade.allows(job.limits, openings) {
    return openings
  }

  var search = Search.new(job)
  search.run()
  blade.set(search.proposal(), job.limits)
}

// An answer that's too large without the limits may still fit within them.
fn unlimited_answer(job: Job) -> List<Amount>? {
  solver.solve(job) catch _ { return none }
}

// Two limits are too close to tell apart if their distances differ by less than this share. Each
// new look gains that many digits, and this many looks cover the range of a float.
const close_call = 1e-12
const most_looks = 54

type Search { blocks: Blocks, fit: BlockFit }

fn Search.new(job: Job) -> Search {
  fit = BlockFit(job)
  Search { blocks: Blocks(job.limits, fit.keys.map(key => key.exponent)), fit }
}

fn Search.run(edit self) {
  for _ in 0..max_rounds_per_key * @blocks.keys.size {
    if @most_helpful_release() is some(release) {
      @apply(release)
    } else {
      @cut_out(@trapped_run() else return)
    }

    @settle()
  }
}

// Returns the openings, with none for each key that has next to no ink and no use for more.
fn Search.proposal(self) -> List<Amount?> {
  var openings = List<Amount?>()
  gains = @fit.gains(@blocks.openings())
  for at, key in @blocks.keys {
    wants_more = gains[at] > least_gain * @fit.keys[at].length * @fit.need.length
    opening = Amount.of(max(@blocks.opening(key), 0.0)) else fail Overflow {}
    if wants_more and opening == F64.max_value() and @blocks.limits.max is none { fail Overflow {} }

    has_ink =
      @fit.level(at, @blocks.opening(key)) * @fit.keys[at].length >= least_level * @fit.need.length
    openings.push(if has_ink or wants_more { opening } else { none })
  }

  openings
}

// Returns the tie or hold whose release would reduce the error fastest, if any would.
fn Search.most_helpful_release(self) -> Change? {
  gains = @fit.gains(@blocks.openings())
  var options = List<(Change, Bool, F64)>(), first: Size = 0
  while first < @blocks.keys.size {
    block = @blocks.block_at(first)
    for (release, run, way) in @releases(block) {
      exponent = @blocks.keys[@blocks.strongest(run)].strength
      var gain = 0.0, length = 0.0
      for at in run.first..run.end {
        weight = 1.0.ldexp(@blocks.keys[at].strength - exponent)
        gain += way * weight * gains[at]
        length += weight * @fit.keys[at].length
      }

      // A run whose opening would be too small for a float waits, in case the others can do as
      // well.
      fits = 1.0.ldexp(@fit.need.exponent - exponent) >= F64.smallest_normal()
      if gain > least_gain * length * @fit.need.length {
        options.push((release, fits, gain / length))
      }
    }

    first = block.end
  }

  options.max_by(option => (option.1, option.2))?.0
}

// Returns each release in the block, with the run that could then move, and 1 if that's up or -1 if
// it's down. The anchor's side of a tie stays where it is.
fn Search.releases(self, block: Run) -> List<(Change, Run, F64)> {
  var releases = List<(Change, Run, F64)>()
  anchor = @blocks.anchor(block)
  if @blocks.keys[anchor].hold is some(hold) {
    for way in [1.0, -1.0] {
      if hold.opens_toward(way) { releases.push((:hold(anchor, none), block, way)) }
    }
  }

  for at in block.first + 1..block.end {
    steps = @blocks.keys[at].tie.steps
    releases.push(
      if at <= anchor {
        (:tie(at, :loose), Run { first: block.first, end: at }, steps)
      } else {
        (:tie(at, :loose), Run { first: at, end: block.end }, -steps)
      }
    )
  }

  releases
}

// Returns a run inside a block that could reduce the error if it were cut out. In exact arithmetic,
// some single release would help too. But that may also move a far stronger key, whose rounding
// hides the gain.
fn Search.trapped_run(self) -> Run? {
  gains = @fit.gains(@blocks.openings())
  for first in 0..@blocks.keys.size {
    var gain = Wide(0.0), length = Wide(0.0), hold: Hold? = none
    for at in first..@blocks.block_at(first).end {
      key = @blocks.keys[at]
      gain = gain.plus(Wide(gains[at], key.strength))
      length = length.plus(Wide(@fit.keys[at].length, key.strength))
      hold = hold else key.hold
      if length.fraction == 0.0 { continue }

      rate = gain.over(length).to_float()
      way = rate.sign()
      is_blocked = way * @blocks.keys[first].tie.steps > 0.0
        or (@blocks.keys.get(at + 1) is some(next) and way * next.tie.steps < 0.0)
        or (hold is some(held) and not held.opens_toward(way))
      if rate.abs() > least_gain * @fit.need.length and not is_blocked {
        return Run { first, end: at + 1 }
      }
    }
  }

  none
}

// Makes the run a free block, and holds the rest of its block.
fn Search.cut_out(edit self, run: Run) {
  @fit.remove(run.first)
  @blocks.cut_out(run)
  @add_block(run.first)
}

// Moves the free blocks toward their best fit. Each limit that's met on the way becomes a tie or a
// hold, and the blocks that are left are solved for again.
fn Search.settle(edit self) {
  loop {
    moves = @fit.best_moves(@blocks.openings())
    stop = @first_stop(moves)
    @blocks.move(moves, stop?.share else Wide(1.0))
    @apply(stop?.change else return)
  }
}

// Returns the limit that the moves meet first. If two are too close to tell apart, this goes almost
// all the way and looks again, since the gap between them may be a strong key's whole opening.
fn Search.first_stop(edit self, moves: [Wide]) -> Stop? {
  var looks = 0
  loop {
    stops = @stops(moves)
    first = try stops.min_by(stop => (stop.share.exponent, stop.share.fraction))
    looks += 1
    if first.share.fraction == 0.0 or looks == most_looks { return first }

    rivals = stops.count(stop => stop.share.over(first.share).to_float() < 1.0 + close_call)
    if rivals == 1 { return first }
    @blocks.move(moves, first.share.times(Wide(1.0 - close_call)))
    for run in @fit.free_blocks() { @blocks.align(run) }
  }
}

// A limit that's met after a share of the moves.
data Stop { change: Change, share: Wide }

fn Search.stops(self, moves: [Wide]) -> List<Stop> {
  var stops = List<Stop>()
  step = @blocks.limits.step else 0.0
  for at, key in @blocks.keys {
    headroom = key.steps.mul_add(-step, @blocks.ceiling()) - key.base
    add_stop(edit stops, :hold(at, :shut), @blocks.opening(key), moves[at].negated())
    add_stop(edit stops, :hold(at, :at_max), headroom, moves[at])
    if at == 0 or key.tie != :loose or @blocks.limits.step is none { continue }

    left = @blocks.keys[at - 1]
    (steps, rise) = (key.steps - left.steps, key.base - left.base)
    climb = moves[at].plus(moves[at - 1].negated())
    add_stop(edit stops, :tie(at, :above), (1.0 - steps) * step - rise, climb)
    add_stop(edit stops, :tie(at, :below), (1.0 + steps) * step + rise, climb.negated())
  }

  stops
}

// Adds a limit that's `room` away, if the approach would pass it.
fn add_stop(edit stops: List<Stop>, change: Change, room: F64, approach: Wide) {
  if approach.fraction <= 0.0 or room == F64.infinity() { return }

  // Rounding can leave a key just past a limit.
  share = Wide(max(room, 0.0)).over(approach)
  if share.exponent <= 0 { stops.push(Stop { change, share }) }
}

fn Search.apply(edit self, change: Change) {
  match change {
    :hold(at, hold) => {
      @fit.remove(at)
      @blocks.apply(change)
      @add_block(at)
    }
    :tie(at, tie) => {
      @fit.remove(at - 1)
      @fit.remove(at)
      @blocks.apply(change)
      if tie == :loose { @add_block(at - 1) }
      @add_block(at)
    }
  }
}

// Lines up the key's block and, if it's free, adds it to the fit.
fn Search.add_block(edit self, key: Size) {
  block = @blocks.block_at(key)
  @blocks.align(block)
  anchor = @blocks.anchor(block)
  if @blocks.keys[anchor].hold is none { @fit.add(block, strongest: anchor) }
}
