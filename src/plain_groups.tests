// A slow, obvious version of the rules for flags in README.md and NOTES.md. It shares no code and
// no constant with the real one.
import ./job { Amount, Job }
import ./plain
import ./samples { squared_error }

pub fn expected_groups(job: Job, tolerance: F64) -> List<List<Size>> {
  every_key: List<Size> = List.filled_by(job.effects.size, key => key)
  keys = every_key.filter(key => job.effects[key].any(amount => amount > 0.0))
  patterns = job.effects.map(effect => pattern_of(effect))
  flagged_with = every_key.map(key => companions(patterns, keys, key, tolerance))

  var groups = List<List<Size>>()
  for first in keys {
    var group: List<Size> = [first]
    for _ in keys {
      group = keys.filter(key => group.any(member => {
        key == member or flagged_with[key].has(member) or flagged_with[member].has(key)
      }))
    }

    if group.size > 1 and group[0] == first { groups.push(group) }
  }

  groups
}

pub fn pattern_of(effect: [Amount]) -> List<Amount> {
  length = effect.sum(x => x * x).sqrt()
  effect.map(x => if length == 0.0 { 0.0 } else { x / length })
}

// Returns those of `keys` that `key` is like, or that count in a blend which imitates it.
fn companions(patterns: [List<Amount>], keys: [Size], key: Size, tolerance: F64) -> List<Size> {
  others = keys.filter(other => other != key)
  blend = blend_for(patterns, key, others, tolerance)
  others.filter(other => {
    gaps = List.filled_by(patterns[key].size, at => patterns[key][at] - patterns[other][at])
    gaps.sum(gap => gap * gap).sqrt() <= tolerance or blend.has(other)
  })
}

// Returns the keys of the blend that imitates `key`, which is empty if none does.
fn blend_for(patterns: [List<Amount>], key: Size, others: [Size], tolerance: F64) -> List<Size> {
  close = cheapest_trade(patterns, key, others, damping: 0.001 * tolerance)
  if close.cost > tolerance { return [] }

  gentle = cheapest_trade(patterns, key, others, damping: tolerance)
  imitation = Job { coverage: patterns[key], effects: patterns }
  blend = keys_needed(imitation, others, close, gentle, tolerance)
  if squared_error(imitation, gentle.moves).sqrt() > tolerance { return blend }
  blend + keys_needed(imitation, others, gentle, gentle, tolerance)
}

fn keys_needed(
  imitation: Job,
  others: [Size],
  trade: Trade,
  gentle: Trade,
  tolerance: F64,
) -> List<Size> {
  by_move = others
    .sorted_by(at => {
      max(min(trade.moves[at].abs(), gentle.moves[at].abs()), 0.001 * trade.moves[at].abs())
    })
    .reversed()
  for count in 1..=by_move.size {
    blend = by_move[..count]
    moves =
      List.filled_by(trade.moves.size, at => if blend.has(at) { trade.moves[at] } else { 0.0 })
    share_left = (squared_error(imitation, moves) / (1.0 + moves.sum(move => move * move))).sqrt()
    if share_left <= tolerance or share_left <= 0.001 { return copy blend }
  }

  panic("the whole trade is close enough")
}

pub data Trade { moves: List<F64>, cost: F64 }

// Fits the others to a key's pattern. Each key gets an extra strip, which charges for its move.
pub fn cheapest_trade(patterns: [List<Amount>], key: Size, others: [Size], damping: F64) -> Trade {
  var effects = copy patterns
  for own, edit effect in effects {
    for extra in 0..patterns.size {
      effect.push(if extra == own { damping } else { 0.0 })
    }
  }

  imitation = Job { coverage: effects[key], effects }
  moves = plain.plain_fit(imitation, others) else panic("the damping leaves a single answer")
  Trade { cost: squared_error(imitation, moves).sqrt(), moves }
}
