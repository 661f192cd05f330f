// Finds the keys that a blend of other keys can stand in for. No two of them need be alike: if a
// key acts like the average of its two neighbors, the split among the three is still arbitrary.
//
// A trade opens one key by 1, and moves the others to cancel as much of its ink as they can. Its
// cost is the root of (what's left on the sheet)² + (damping × the length of all the moves)².
import math
import ./linear

// A key is only flagged for a trade in which its own move is at least this share of all the moves.
// Otherwise the tiny difference between two alike keys, magnified, could stand in for any key.
const least_share = 0.001

// Returns pairs of a key and one of the keys that stand in for it. Each pattern has a length of 1.
pub fn links(patterns: [List<F64>], tolerance: F64) -> List<(Size, Size)> {
  free = best_trades(patterns, damping: tolerance * least_share)
  damped = best_trades(patterns, damping: tolerance)

  var found = List<(Size, Size)>()
  for key in 0..patterns.size {
    is_cost_within_tolerance = free[key][key] >= least_share * least_share
    if not is_cost_within_tolerance { continue }

    // A free trade uses only the closest stand-ins, so an exact twin would hide a near blend. The
    // damped one shares the moves among them all, and counts too if it's close enough.
    var trades: List<List<F64>> = [moves_of(key, free)]
    damped_moves = moves_of(key, damped)
    if ink_left_by(damped_moves, patterns) <= tolerance { trades.push(damped_moves) }

    for moves in trades {
      ranked = rank_others(key, moves, damped_moves)
      for partner in partners(patterns, key, moves, ranked, max(tolerance, least_share)) {
        found.push((key, partner))
      }
    }
  }

  found
}

// Returns each key's move in the trade that opens `key` by 1.
fn moves_of(key: Size, trades: [List<F64>]) -> List<F64> {
  trades[key].map(move => move / trades[key][key])
}

fn ink_left_by(moves: [F64], patterns: [List<F64>]) -> F64 {
  var ink = List.filled(patterns[0].size, 0.0)
  for key, move in moves { linear.subtract_multiple(edit ink, -move, patterns[key]) }
  linear.length(ink)
}

// Puts first the keys that move far both in `moves` and in the damped trade. Either alone can have
// keys that are no part of the blend: a free trade uses distant twins to cancel the noise in the
// measurements, and a damped one uses neighbors in place of large moves that it can't afford.
fn rank_others(key: Size, moves: [F64], damped: [F64]) -> List<Size> {
  keys: List<Size> = List.filled_by(moves.size, each => each)
  others = keys.filter(other => other != key)
  others.sorted_by(other => {
    // A damped move can be near 0 by chance, which mustn't bury a key that the blend needs.
    move = moves[other].abs()
    -damped[other].abs().clamp(least_share * move, move)
  })
}

// Takes keys from `ranked` until their moves cancel the key's ink, leaving at most `share_left` of
// the length of the moves.
fn partners(
  patterns: [List<F64>],
  key: Size,
  moves: [F64],
  ranked: [Size],
  share_left: F64,
) -> List<Size> {
  var taken = List<Size>(), ink_left = copy patterns[key], squared_moves = 1.0
  for other in ranked {
    taken.push(other)
    linear.subtract_multiple(edit ink_left, -moves[other], patterns[other])
    squared_moves += moves[other] * moves[other]
    if linear.length(ink_left) <= share_left * squared_moves.sqrt() { break }
  }

  taken
}

// Row k has each key's move in key k's cheapest trade, times (damping / its cost)².
//
// That's the matrix d²(PᵀP + d²I)⁻¹, for patterns P and damping d. Forming PᵀP would round a small
// d² away. So this orthonormalizes the columns of P stacked on dI, by modified Gram-Schmidt, and
// returns BBᵀ, where B is the lower block of the result.
fn best_trades(patterns: [List<F64>], damping: F64) -> List<List<F64>> {
  var basis = List<List<F64>>()
  var trades = List.filled(patterns.size, List.filled(patterns.size, 0.0))
  for key, pattern in patterns {
    // Each column is cut off after its own row of dI, since the rest of it is 0.
    var column = pattern + List.filled(key, 0.0) + [damping]
    for earlier in basis {
      overlap = math.dot(column[..earlier.size], earlier)
      linear.subtract_multiple(edit column[..earlier.size], overlap, earlier)
    }

    length = linear.length(column)
    for edit x in column { x /= length }

    moves = column[pattern.size..]
    for row, move in moves {
      linear.subtract_multiple(edit trades[row][..moves.size], -move, moves)
    }

    basis.push(column)
  }

  trades
}
