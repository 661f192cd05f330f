// Finds the first limit that the free blocks meet on the way to their best fit.
import ./blocks { Blocks, Change }
import ./job { Run }
import ./wide { Wide }

// Two limits are too close to tell apart if their distances differ by less than this share. Each
// new look gains that many digits, and this many looks cover the range of a float.
const close_call = 1e-12
const most_looks = 54

// A limit that's met after a share of the moves.
pub data Stop { change: Change, share: Wide }

// Returns the limit that the moves meet first. If two are too close to tell apart, this goes almost
// all the way and looks again, since the gap between them may be a strong key's whole opening.
pub fn first_stop(edit blocks: Blocks, free: [Run], moves: [Wide]) -> Stop? {
  var looks = 0
  loop {
    stops = all_stops(blocks, moves)
    first = try stops.min_by(stop => (stop.share.exponent, stop.share.fraction))
    looks += 1
    if first.share.fraction == 0.0 or looks == most_looks { return first }

    rivals = stops.count(stop => stop.share.over(first.share).to_float() < 1.0 + close_call)
    if rivals == 1 { return first }
    blocks.move(moves, first.share.times(Wide(1.0 - close_call)))
    for run in free { blocks.align(run) }
  }
}

fn all_stops(blocks: Blocks, moves: [Wide]) -> List<Stop> {
  var stops = List<Stop>()
  step = blocks.limits.step else 0.0
  for at, key in blocks.keys {
    headroom = key.steps.mul_add(-step, blocks.ceiling()) - key.base
    add_stop(edit stops, :hold(at, :shut), blocks.opening(key), moves[at].negated())
    add_stop(edit stops, :hold(at, :at_max), headroom, moves[at])
    if at == 0 or key.tie != :loose or blocks.limits.step is none { continue }

    left = blocks.keys[at - 1]
    (steps, rise) = (key.steps - left.steps, key.base - left.base)
    climb = moves[at].plus(moves[at - 1].negated())
    add_stop(edit stops, :tie(at, :above), (1.0 - steps) * step - rise, climb)
    add_stop(edit stops, :tie(at, :below), (1.0 + steps) * step + rise, climb.negated())
  }

  stops
}

// Adds a limit that's `room` away, if the approach would pass it.
fn add_stop(edit stops: List<Stop>, change: Change, room: F64, approach: Wide) {
  if approach.fraction <= 0.0 or room == F64.infinity() { return }

  // Rounding can leave a key just past a limit.
  share = Wide(max(room, 0.0)).over(approach)
  if share.exponent <= 0 { stops.push(Stop { change, share }) }
}
