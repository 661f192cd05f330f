// Finds the keys that a blend of other keys can stand in for. No two of them need be alike: if a
// key acts like the average of its two neighbors, the split among the three is still arbitrary.
//
// A trade opens one key by 1, and moves the others to cancel its ink. As in README.md, its miss is
// the length of the ink that's left, and the key's part is 1 / the length of all the moves. The
// best trade for a damping d is the one with the least miss² + (d / part)².
import math
import ./linear

// The 0.1% in the rule for a blend, which is `is_imitated`. If only the miss counted, the tiny
// difference between two alike keys, magnified, could stand in for any key.
const least_part = 0.001

// Returns pairs of a key and one of the keys that stand in for it. Each pattern has a length of 1,
// and `alike` is --alike as a fraction.
pub fn links(patterns: [List<F64>], alike: F64) -> List<(Size, Size)> {
  // A close trade is damped just as the rule is. A gentle one is damped far more, so it accepts a
  // larger miss for smaller moves.
  close = best_trades(patterns, damping: alike * least_part)
  gentle = best_trades(patterns, damping: alike)

  var found = List<(Size, Size)>()
  for key in 0..patterns.size {
    if not is_imitated(key, close) { continue }

    // A close trade uses only the closest stand-ins, so an exact twin would hide a near blend. The
    // gentle one spreads the moves among them all, and counts too if its miss is small enough.
    var trades: List<List<F64>> = [moves_of(key, close)]
    gentle_moves = moves_of(key, gentle)
    if miss_of(gentle_moves, patterns) <= alike { trades.push(gentle_moves) }

    for moves in trades {
      ranked = rank_others(key, moves, gentle_moves)
      for partner in partners(patterns, key, moves, ranked, max(alike, least_part)) {
        found.push((key, partner))
      }
    }
  }

  found
}

// The rule for a blend, from README.md: a key is flagged if some blend has
//
//     (miss / alike)² + (least_part / part)² ≤ 1
//
// The close trades have a damping of alike × least_part, so each makes the left side as small as it
// can be. The key's own entry in its trade then comes to least_part² / that left side.
fn is_imitated(key: Size, close: [List<F64>]) -> Bool { close[key][key] >= least_part * least_part }

// Returns each key's move in the trade that opens `key` by 1.
fn moves_of(key: Size, trades: [List<F64>]) -> List<F64> {
  trades[key].map(move => move / trades[key][key])
}

fn miss_of(moves: [F64], patterns: [List<F64>]) -> F64 {
  var ink = List.filled(patterns[0].size, 0.0)
  for key, move in moves { linear.subtract_multiple(edit ink, -move, patterns[key]) }
  linear.length(ink)
}

// Puts first the keys that move far both in `moves` and in the gentle trade. Either alone can have
// keys that are no part of the blend: a close trade uses distant twins to cancel the noise in the
// measurements, and a gentle one uses neighbors in place of large moves that it can't afford.
fn rank_others(key: Size, moves: [F64], gentle: [F64]) -> List<Size> {
  keys: List<Size> = List.filled_by(moves.size, each => each)
  others = keys.filter(other => other != key)
  others.sorted_by(other => {
    // A gentle move can be near 0 by chance, which mustn't bury a key that the blend needs.
    move = moves[other].abs()
    -gentle[other].abs().clamp(least_part * move, move)
  })
}

// Takes keys from `ranked` until their moves cancel the key's ink, leaving at most `share_left` of
// the length of the moves.
fn partners(
  patterns: [List<F64>],
  key: Size,
  moves: [F64],
  ranked: [Size],
  share_left: F64,
) -> List<Size> {
  var taken = List<Size>(), ink_left = copy patterns[key], squared_moves = 1.0
  for other in ranked {
    taken.push(other)
    linear.subtract_multiple(edit ink_left, -moves[other], patterns[other])
    squared_moves += moves[other] * moves[other]
    if linear.length(ink_left) <= share_left * squared_moves.sqrt() { break }
  }

  taken
}

// Row k has each key's move in key k's best trade, times d² / (miss² + (d / part)²).
//
// That's the matrix d²(PᵀP + d²I)⁻¹, for patterns P and damping d. Forming PᵀP would round a small
// d² away. So this orthonormalizes the columns of P stacked on dI, by modified Gram-Schmidt, and
// returns BBᵀ, where B is the lower block of the result.
fn best_trades(patterns: [List<F64>], damping: F64) -> List<List<F64>> {
  var basis = List<List<F64>>()
  var trades = List.filled(patterns.size, List.filled(patterns.size, 0.0))
  for key, pattern in patterns {
    // Each column is cut off after its own row of dI, since the rest of it is 0.
    var column = pattern + List.filled(key, 0.0) + [damping]
    for earlier in basis {
      overlap = math.dot(column[..earlier.size], earlier)
      linear.subtract_multiple(edit column[..earlier.size], overlap, earlier)
    }

    length = linear.length(column)
    for edit x in column { x /= length }

    moves = column[pattern.size..]
    for row, move in moves {
      linear.subtract_multiple(edit trades[row][..moves.size], -move, moves)
    }

    basis.push(column)
  }

  trades
}
