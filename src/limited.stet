// The active-set method again, for a job with limits.
//
// Keys move in blocks, as blocks.stet describes. The free blocks are solved for, and one that meets
// a limit on the way is tied or held there. Then the tie or hold that costs most is released, until
// none costs anything.
import ./blade
import ./block_fit { BlockFit }
import ./blocks { Blocks, Change }
import ./job { Amount, Job, Run }
import ./releases
import ./solver { Overflow, least_gain, least_level, max_rounds_per_key }
import ./stops { first_stop }
import ./wide { Wide }

// Proposes an opening for each key. Nothing here says that they're optimal.
pub fn solve(job: Job) -> List<Amount> {
  if unlimited_answer(job) is some(openings) and blade.allows(job.limits, openings) {
    return openings
  }

  var search = Search.new(job)
  search.run()
  blade.set(search.proposal(), job.limits)
}

// An answer that's too large without the limits may still fit within them.
fn unlimited_answer(job: Job) -> List<Amount>? {
  solver.solve(job) catch _ { return none }
}

type Search { blocks: Blocks, fit: BlockFit }

fn Search.new(job: Job) -> Search {
  fit = BlockFit(job)
  Search { blocks: Blocks(job.limits, fit.keys.map(key => key.exponent)), fit }
}

fn Search.run(edit self) {
  for _ in 0..max_rounds_per_key * @blocks.keys.size {
    if releases.most_helpful(@blocks, @fit) is some(release) {
      @apply(release)
    } else {
      @cut_out(releases.trapped_run(@blocks, @fit) else return)
    }

    @settle()
  }
}

// Returns the openings, with none for each key that has next to no ink and no use for more.
fn Search.proposal(self) -> List<Amount?> {
  var openings = List<Amount?>()
  gains = @fit.gains(@blocks.openings())
  for at, key in @blocks.keys {
    wants_more = gains[at] > least_gain * @fit.keys[at].length * @fit.need.length
    opening = Amount.of(max(@blocks.opening(key), 0.0)) else fail Overflow {}
    if wants_more and opening == F64.max_value() and @blocks.limits.max is none { fail Overflow {} }

    has_ink =
      @fit.level(at, @blocks.opening(key)) * @fit.keys[at].length >= least_level * @fit.need.length
    openings.push(if has_ink or wants_more { opening } else { none })
  }

  openings
}

// Makes the run a free block, and holds the rest of its block.
fn Search.cut_out(edit self, run: Run) {
  @fit.remove(run.first)
  @blocks.cut_out(run)
  @add_block(run.first)
}

// Moves the free blocks toward their best fit. Each limit that's met on the way becomes a tie or a
// hold, and the blocks that are left are solved for again.
fn Search.settle(edit self) {
  loop {
    moves = @fit.best_moves(@blocks.openings())
    stop = first_stop(edit @blocks, @fit.free_blocks(), moves)
    @blocks.move(moves, stop?.share else Wide(1.0))
    @apply(stop?.change else return)
  }
}

fn Search.apply(edit self, change: Change) {
  match change {
    :hold(at, _) => {
      @fit.remove(at)
      @blocks.apply(change)
      @add_block(at)
    }
    :tie(at, tie) => {
      @fit.remove(at - 1)
      @fit.remove(at)
      @blocks.apply(change)
      if tie == :loose { @add_block(at - 1) }
      @add_block(at)
    }
  }
}

// Lines up the key's block and, if it's free, adds it to the fit.
fn Search.add_block(edit self, key: Size) {
  block = @blocks.block_at(key)
  @blocks.align(block)
  anchor = @blocks.anchor(block)
  if @blocks.keys[anchor].hold is none { @fit.add(block, strongest: anchor) }
}
