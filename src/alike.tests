import random
import ./job { Amount }
import ./plain
import ./plain_groups
import ./samples { Few, press_job, small_job, squared_error }
import ./solver

// Takes each key's effect, where the files have each strip's.
fn groups_of(effects: [List<Amount>], percent: Percent = default_percent) -> List<List<Size>> {
  find_groups(Job { coverage: List.filled(effects[0].size, 1.0), effects }, percent)
}

test "an ordinary press has no flags" {
  expect find_groups(press_job(1, each(24, 96), 24, each(0.2, 0.5, 0.8)), default_percent) == []
}

test "neighbors with the same pattern are flagged, whatever their strength" {
  strength = each(1.0, 0.5, 1e-200, 1e200)
  expect groups_of([[0.0, 1.0], [4.0, 1.0], [4.0 * strength, strength]]) == [[1, 2]]
}

test "the tolerance decides how alike is too alike" {
  expect groups_of([[1.0, 0.0], [1.0, 0.019]]) == [[0, 1]]
  expect groups_of([[1.0, 0.0], [1.0, 0.021]]) == []
  expect groups_of([[1.0, 0.0], [1.0, 0.021]], 3.0) == [[0, 1]]
  expect groups_of([[1.0, 0.0], [1.0, 0.9e-4]], 0.01) == [[0, 1]]
  expect groups_of([[1.0, 0.0], [1.0, 1.1e-4]], 0.01) == []
}

test "a run of alike keys is one group, and separate pairs are separate groups" {
  expect groups_of([[1.0, 0.0], [1.0, 0.015], [1.0, 0.03]]) == [[0, 1, 2]]
  expect groups_of([[3.0, 1.0], [3.0, 1.0], [1.0, 3.0], [1.0, 3.0]]) == [[0, 1], [2, 3]]
}

test "keys that deliver nothing are in no group, and don't hide one" {
  expect groups_of([[0.0], [1.0], [0.0], [2.0]]) == [[1, 3]]
  expect groups_of([[0.0], [0.0]]) == []
}

test "a key that acts like a blend of its neighbors is flagged with them" {
  share = each(0.5, 0.1, 0.01)
  blend: List<Amount> = [share, 1.0, 1.0 - share, each(0.0, 0.0001)]
  expect groups_of([[1.0, 1.0, 0.0, 0.0], blend, [0.0, 1.0, 1.0, 0.0], [0.0, 0.0, 1.0, 5.0]])
    == [[0, 1, 2]]
}

test "a blend's lesser key is grouped with it if the trade leaves over the tolerance without it" {
  // Key 1 is key 0 plus some of key 2, which has a twin. The moves of keys 0 and 1 have a length of
  // about √2.
  edge = 0.02 * 2.0.sqrt()
  expect groups_of([[1.0, 0.0], [1.0, 1.01 * edge], [0.0, 1.0], [0.0, 1.0]]) == [[0, 1, 2, 3]]
  expect groups_of([[1.0, 0.0], [1.0, 0.99 * edge], [0.0, 1.0], [0.0, 1.0]]) == [[0, 1], [2, 3]]
}

// Key 2 is exactly keys 0 and 1 with a trace of key 3. The moves of that trade have a length of
// about 2, so key 3's part in it is `share`.
fn blend_with_trace(share: F64) -> List<List<Amount>> {
  [[1.0, 0.0, 0.0], [0.0, 1.0, 0.0], [1.0, 1.0, 2.0 * share], [0.0, 0.0, 1.0]]
}

test "an exact blend flags a key whose part in it is 0.1% or more, at any tolerance" {
  percent = each(0.01, 2.0, 20.0)

  // A wide tolerance lets the blend stop a little short, which makes key 3's part that much larger.
  edge = 0.001 * (1.0 - (percent / 100.0).powi(2)).sqrt()
  expect groups_of(blend_with_trace(1.001 * edge), percent) == [[0, 1, 2, 3]]
  expect groups_of(blend_with_trace(0.999 * edge), percent) == [[0, 1, 2]]
}

// The best blend of keys 0 and 2 leaves `miss` of key 1's pattern unmatched.
fn near_blend(miss: F64) -> List<List<Amount>> {
  side = ((1.0 - miss * miss) / 2.0).sqrt()
  [[1.0, 0.0, 0.0], [side, side, miss], [0.0, 1.0, 0.0]]
}

test "the tolerance decides how close a blend has to come" {
  percent = each(0.01, 2.0, 20.0)
  expect groups_of(near_blend(0.99 * percent / 100.0), percent) == [[0, 1, 2]]
  expect groups_of(near_blend(1.01 * percent / 100.0), percent) == []
}

test "pairs that also blend into each other are one group" {
  expect groups_of([[1.0, 0.0], [1.0, 0.0], [1.0, 1.0], [1.0, 1.0], [0.0, 1.0], [0.0, 1.0]])
    == [[0, 1, 2, 3, 4, 5]]
}

test "a trade that runs across the whole press is one group" {
  // Each strip lies between two keys, so the odd keys can take over from the even ones.
  effects: List<List<Amount>> = List.filled_by(100, key => {
    List.filled_by(99, strip => if strip == key or strip + 1 == key { 1.0 } else { 0.0 })
  })

  expect groups_of(effects).map(group => group.size) == [100]
}

test "noise in the measurements doesn't merge distant pairs, or flag other keys" {
  var rng = random.new(each(0..20))
  var effects = copy press_job(1, 24, 24, 0.6).effects
  effects[3] = effects[2]
  effects[20] = effects[19]
  noisy: List<List<Amount>> = effects.map(effect => effect.map(x => x + 0.002 * rng.float()))
  expect groups_of(noisy) == [[2, 3], [19, 20]]
}

test "a key on which two best answers disagree is flagged" (seed: u32, strips: Few, keys: Few) {
  job = small_job(seed, strips, keys)
  groups = find_groups(job, default_percent)
  answers = plain.best_answers(job)
  for answer in answers {
    for key in 0..keys {
      if (answer[key] - answers[0][key]).abs() > 1e-4 { expect groups.any(group => group.has(key)) }
    }
  }
}

// Returns how much of a key's effect the other keys can't imitate, as a share of that effect.
fn unmatched_share(job: Job, key: Size) -> F64 {
  imitation = Job { ..job, coverage: job.effects[key] }
  var others = List<Size>(), moves = List.filled(job.effects.size, 0.0)
  whole = squared_error(imitation, moves)
  for other in 0..job.effects.size {
    if other != key and plain.plain_fit(imitation, others + [other]) is some(fit) {
      others.push(other)
      moves = fit
    }
  }

  (squared_error(imitation, moves) / whole).sqrt()
}

test "each key that the others can imitate is flagged, and each group has such a key" (
  seed: u32,
  strips: Few,
  keys: Few,
) {
  job = small_job(seed, strips, keys)
  groups = find_groups(job, 10.0)
  for key in 0..keys {
    if unmatched_share(job, key) < 0.099 { expect groups.any(group => group.has(key)) }
  }

  for group in groups { expect group.any(key => unmatched_share(job, key) <= 0.1) }
}

// Ten keys that mostly reach a strip or two each, so there are often several groups, and keys that
// deliver nothing between them.
fn patchy_job(seed: u32) -> Job {
  var rng = random.new(seed)
  effects: List<List<Amount>> = List.filled_by(10, _ => {
    List.filled_by(10, _ => if rng.below(6) == 0 { rng.float() } else { 0.0 })
  })

  Job { coverage: List.filled_by(10, _ => F64(rng.below(2))), effects }
}

test "the groups are those that a plain version of the rules finds" (seed: u32) {
  (job, percent) = (patchy_job(seed), each(5.0, 30.0))
  expect find_groups(job, percent) == plain_groups.expected_groups(job, percent / 100.0)
}

// A blend finds most alike pairs too, so the groups alone would hide a slip here.
test "two patterns are alike if the distance between them is within the tolerance" {
  expect are_alike([0.375, 0.0, 0.25], [0.0, 0.5, 0.25], 0.625)
  expect not are_alike([0.375, 0.0, 0.25], [0.0, 0.5, 0.25], 0.624)
}

test "a key that a near blend needs is flagged, though it moves under a quarter as far" {
  // Key 1 is within 1% of key 0 plus 24% of key 2, so a job can have key 2 at 24 or shut.
  expect groups_of([[1.0, 0.0, 0.0], [1.0, 0.24, 0.01], [0.0, 1.0, 0.0]]) == [[0, 1, 2]]
}

test "a blend's lesser key is grouped with it, though it has a twin" {
  // Key 1 at 80 does just what key 0 at 60 and key 2 at 20 do.
  expect groups_of([[1.0, 0.0], [0.75, 0.25], [0.0, 1.0], [0.0, 1.0]]) == [[0, 1, 2, 3]]
}

test "a near blend is one group, though its keys have exact twins" {
  main: List<Amount> = [1.0, 0.0, 0.0]
  blend: List<Amount> = [1.0, 0.24, 0.01]
  expect groups_of([main, main, blend, blend, [0.0, 1.0, 0.0]]) == [[0, 1, 2, 3, 4]]
}

test "a key that's a trace in a blend is grouped with that blend, and not with its neighbor" {
  // Only key 3 reaches the last strip, so its opening is never in doubt.
  effects: List<List<Amount>> = [
    [1.0, 0.0, 0.0],
    [1.0, 0.0015, 0.0],
    [0.0, 1.0, 0.0],
    [0.0, 0.6, 1.0],
  ]
  expect groups_of(effects, each(2.0, 10.0)) == [[0, 1, 2]]
}

// Six keys in a row, each with a strip of its own and some overlap with the next key. Key 6 is
// `main` plus `weight` of `lesser`, and delivers `miss` to a strip that no other key reaches.
fn effects_with_blend(
  seed: u32,
  main: Size,
  lesser: Size,
  weight: F64,
  miss: Amount,
) -> List<List<Amount>> {
  var rng = random.new(seed)
  var effects: List<List<Amount>> = List.filled(6, List.filled(8, 0.0))
  for key, edit effect in effects {
    effect[key] = 1.0
    effect[key + 1] = 0.6 * rng.float()
  }

  var blend: List<Amount> =
    List.filled_by(8, at => effects[main][at] + weight * effects[lesser][at])
  blend[7] = miss
  effects + [blend]
}

type RowKey = Int where 0 <= it < 6

test "a group has each key that its blend needs, with their twins, and no others" (
  seed: u32,
  main: RowKey,
  lesser: RowKey,
) {
  if main == lesser { return }

  var effects = effects_with_blend(seed, main, lesser, each(0.05, 0.2, 1.0), each(0.0, 0.01))
  for _ in 0..each(0, 1, 4) { effects.push(effects[lesser]) }

  keys: List<Size> = List.filled_by(effects.size, key => key)
  expect groups_of(effects) == [keys.filter(key => key == main or key == lesser or key >= 6)]
}

test "twins of any of a blend's keys join its group, and don't part it" (
  seed: u32,
  main: RowKey,
  lesser: RowKey,
) {
  if main == lesser { return }

  var effects = effects_with_blend(seed, main, lesser, each(0.1, 0.3, 1.0), each(0.0, 0.01))
  for key in [Int(main), Int(lesser), 6] {
    for _ in 0..each(0, 1, 2) { effects.push(effects[key]) }
  }

  keys: List<Size> = List.filled_by(effects.size, key => key)
  expect groups_of(effects) == [keys.filter(key => key == main or key == lesser or key >= 6)]
}

test "a key that's only a trace in an exact blend is grouped with just that blend" (
  seed: u32,
  main: RowKey,
  lesser: RowKey,
) {
  if main == lesser { return }

  effects = effects_with_blend(seed, main, lesser, each(0.002, 0.01), 0.0)
  expect groups_of(effects, each(0.5, 2.0, 10.0)) == [[min(main, lesser), max(main, lesser), 6]]
}

// The first strip takes most of the ink, so the split is decided by the gap alone. No key reaches
// the last strip.
test "at any tolerance that's accepted, a key is flagged or has the opening that its job needs" (
  seed: u32,
) {
  var rng = random.new(seed)
  percent = Percent.of(10.0.powi(-each(0..12))) else return
  gap = percent / 100.0 * (0.5 + 10.0 * rng.float())
  wanted = [10.0.pow(-4.0 * rng.float()), 1.0]
  job = Job {
    coverage: [wanted[0] + wanted[1], gap * wanted[1], each(0.0, 1.0)],
    effects: [[1.0, 0.0, 0.0], [1.0, gap, 0.0]],
  }

  groups = find_groups(job, percent)
  for key, opening in solver.solve(job) {
    expect groups.any(group => group.has(key)) or (opening - wanted[key]).abs() <= 1e-4
  }
}

// How much of the limits in README.md a blend takes up, where 1 is all of them. The moves are of
// the other keys' patterns, to imitate all of this key's.
fn share_of_limits(patterns: [List<Amount>], key: Size, moves: [F64], percent: Percent) -> F64 {
  miss = squared_error(Job { coverage: patterns[key], effects: patterns }, moves).sqrt()
  part = 1.0 / (1.0 + moves.sum(move => move * move)).sqrt()
  (miss / (percent / 100.0)).powi(2) + (0.001 / part).powi(2)
}

test "a key with a part of 0.28% in a blend is flagged just if it's within the stated limits" {
  effects: List<List<Amount>> = [[1.0, 0.0, 0.0], [1.0, 0.004, 0.0], [0.0, 1.0, each(0.018, 0.019)]]
  patterns = effects.map(effect => plain_groups.pattern_of(effect))
  is_within = share_of_limits(patterns, 2, [-250.0, 250.002, 0.0], 2.0) <= 1.0
  expect groups_of(effects)[0].has(2) == is_within
}

// Returns the least share that any of several blends takes up, from the closest imitation to ones
// that give up some closeness for smaller moves.
fn least_share_of_limits(effects: [List<Amount>], key: Size, percent: Percent) -> F64 {
  patterns = effects.map(effect => plain_groups.pattern_of(effect))
  keys: List<Size> = List.filled_by(effects.size, each => each)
  others = keys.filter(other => other != key)
  var least = F64.infinity()
  for damping in [0.0, 0.0003, 0.001, 0.003, 0.1] {
    trade = plain_groups.cheapest_trade(patterns, key, others, damping * percent / 100.0)
    least = min(least, share_of_limits(patterns, key, trade.moves, percent))
  }

  least
}

// Rounding could put a blend that's this near to the limits on either side of them.
const edge_width = 1e-5

// Key 6 is all but a twin of `main`, and their difference imitates `lesser`. That's the only reason
// to flag it, so this also shows that no wider limits would hold.
test "a key with a small part in a near blend is flagged just if it's within the stated limits" (
  seed: u32,
  main: RowKey,
  lesser: RowKey,
) {
  if main == lesser { return }

  var rng = random.new(~seed)
  percent = each(0.5, 2.0, 20.0)
  for _ in 0..10 {
    weight = 0.001 + 0.003 * rng.float()
    miss = 1.3 * rng.float() * weight * percent / 100.0
    effects = effects_with_blend(seed, main, lesser, weight, miss)
    share = least_share_of_limits(effects, lesser, percent)
    if (share - 1.0).abs() > edge_width {
      expect groups_of(effects, percent).any(group => group.has(lesser)) == (share <= 1.0)
    }
  }
}

test "on a smeared press, each key within the stated limits is flagged, and each group has one" (
  seed: u32,
) {
  var rng = random.new(seed)
  press = press_job(seed, 10, 3 + rng.below(6), 0.5 + 2.5 * rng.float())
  effects: List<List<Amount>> = press.effects.map(effect => {
    strength = 10.0.pow(-3.0 * rng.float())
    effect.map(amount => strength * (amount + 0.002 * rng.float()))
  })

  percent = each(0.01, 0.1, 0.5, 2.0, 20.0, 100.0)
  groups = groups_of(effects, percent)
  shares = List.filled_by(effects.size, key => least_share_of_limits(effects, key, percent))
  for key, share in shares {
    if share <= 1.0 - edge_width { expect groups.any(group => group.has(key)) }
  }

  for group in groups { expect group.any(key => shares[key] <= 1.0 + edge_width) }
}

test "a feeble key in a blend can go unflagged" {
  // Key 2 is exactly keys 0 and 1, at the same opening.
  expect groups_of([[1.0, 0.0], [0.0, 0.0005], [1.0, 0.0005]]) == [[0, 2]]
}

test "a wider tolerance can drop a key that a blend no longer needs" {
  effects: List<List<Amount>> = [[0.6, 0.36, 0.08], [0.36, 0.6, 0.36], [0.35, 0.6, 0.38]]
  expect groups_of(effects, 2.0) == [[0, 1, 2]]
  expect groups_of(effects, 5.0) == [[1, 2]]
}
