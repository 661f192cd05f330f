// Chooses what the solver for limits should let go of next, once the free blocks are at their fit.
import ./block_fit { BlockFit }
import ./blocks { Blocks, Change, Direction, Hold }
import ./job { Run }
import ./solver { least_gain }
import ./wide { Wide }

// Letting go of a tie or a hold, with the run that could then move, and which way.
data Release { change: Change, run: Run, direction: Direction }

// A release that would reduce the error, at this rate for the ink that it moves.
data Candidate { change: Change, fits_in_a_float: Bool, rate: F64 }

// Returns the tie or hold whose release would reduce the error fastest, if any would.
pub fn most_helpful(blocks: Blocks, fit: BlockFit) -> Change? {
  gains = fit.gains(blocks.openings())
  var candidates = List<Candidate>(), first: Size = 0
  while first < blocks.keys.size {
    block = blocks.block_at(first)
    for release in releases_in(blocks, block) {
      if release.as_candidate(blocks, fit, gains) is some(candidate) { candidates.push(candidate) }
    }

    first = block.end
  }

  // A run whose opening would be too small for a float waits, in case the others can do as well.
  candidates.max_by(candidate => (candidate.fits_in_a_float, candidate.rate))?.change
}

// Returns none if the release wouldn't help.
fn Release.as_candidate(self, blocks: Blocks, fit: BlockFit, gains: [F64]) -> Candidate? {
  exponent = fit.keys[blocks.strongest(@run)].exponent
  var gain = 0.0, length = 0.0
  for at in @run.first..@run.end {
    weight = 1.0.ldexp(fit.keys[at].exponent - exponent)
    gain += weight * gains[at]
    length += weight * fit.keys[at].length
  }

  if @direction is :down { gain = -gain }
  if not (gain > least_gain * length * fit.need.length) { return none }

  fits_in_a_float = 1.0.ldexp(fit.need.exponent - exponent) >= F64.smallest_normal()
  Candidate { change: @change, fits_in_a_float, rate: gain / length }
}

fn releases_in(blocks: Blocks, block: Run) -> List<Release> {
  var releases = List<Release>()
  anchor = blocks.anchor(block)
  if blocks.keys[anchor].hold is some(hold) {
    for direction in Direction.all {
      if hold.opens_toward(direction) {
        releases.push(Release { change: :hold(anchor, none), run: block, direction })
      }
    }
  }

  // The anchor's side of a tie stays where it is, and the other side moves toward it.
  for at in block.first + 1..block.end {
    rise = blocks.keys[at].tie.direction else panic("a block's keys are tied")
    (run, direction) = if at <= anchor {
      (Run { ..block, end: at }, rise)
    } else {
      (Run { ..block, first: at }, rise.opposite())
    }

    releases.push(Release { change: :tie(at, :loose), run, direction })
  }

  releases
}

// Returns a run inside a block that could reduce the error if it were cut out. In exact arithmetic,
// some single release would help too. But that may also move a far stronger key, whose rounding
// hides the gain.
pub fn trapped_run(blocks: Blocks, fit: BlockFit) -> Run? {
  gains = fit.gains(blocks.openings())
  for first in 0..blocks.keys.size {
    var gain = Wide(0.0), length = Wide(0.0), hold: Hold? = none
    for at in first..blocks.block_at(first).end {
      key = blocks.keys[at]
      gain = gain.plus(Wide(gains[at], key.strength))
      length = length.plus(Wide(fit.keys[at].length, key.strength))
      hold = hold else key.hold
      if length.fraction == 0.0 { continue }

      rate = gain.over(length).to_float()
      direction: Direction = if rate > 0.0 { :up } else { :down }
      is_blocked = blocks.keys[first].tie.direction == direction
        or (blocks.keys.get(at + 1) is some(next) and next.tie.direction == direction.opposite())
        or (hold is some(held) and not held.opens_toward(direction))
      if rate.abs() > least_gain * fit.need.length and not is_blocked {
        return Run { first, end: at + 1 }
      }
    }
  }

  none
}
