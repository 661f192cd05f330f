// Finds the keys that the spreading matrix can't tell apart.
//
// A key's pattern is its effect scaled to a length of 1. Strength is left out because an opening
// can make up for it: a key that does just what its neighbor does, at half the rate, is still
// alike.
import math
import ./blends
import ./groups { Groups, are_together }
import ./job { Job }
import ./linear

// How far apart two patterns can be and still count as alike. Much below the least value, rounding
// would decide the flags.
pub type Percent = F64 where 0.000001 <= it <= 100.0, "has to be from 0.000001 to 100"

pub const default_percent = 2.0

// Returns each group of keys whose split can't be trusted.
pub fn find_groups(job: Job, percent: Percent) -> List<List<Size>> {
  working = linear.working_keys(job)
  patterns = working.map(each => each.effect.direction)
  group_patterns(patterns, percent / 100.0).map(group => group.map(at => working[at].key))
}

fn group_patterns(patterns: [List<F64>], tolerance: F64) -> List<List<Size>> {
  require every pattern in patterns { pattern.size == patterns[0].size }
  claim every b in 0..patterns.size {
    every a in 0..b {
      if are_alike(patterns[a], patterns[b], tolerance) { are_together(result, a, b) }
    }
  }

  var groups = Groups.new(patterns.size)
  for (key, partner) in blends.links(patterns, tolerance) { groups.join(key, partner) }
  for b in 0..patterns.size {
    invariant groups.labels.size == patterns.size
    invariant every y in 0..b { is_with_its_likes(groups, patterns, tolerance, y, y) }

    for a in 0..b {
      invariant groups.labels.size == patterns.size
      invariant every y in 0..b { is_with_its_likes(groups, patterns, tolerance, y, y) }
      invariant is_with_its_likes(groups, patterns, tolerance, b, a)

      if are_alike(patterns[a], patterns[b], tolerance) { groups.join(a, b) }
    }
  }

  groups.with_several_keys()
}

// Whether `key` is in the same group as each key before `end` that it's like.
spec fn is_with_its_likes(
  groups: Groups,
  patterns: [List<F64>],
  tolerance: F64,
  key: Int,
  end: Int,
) -> Bool {
  require 0 <= end <= key < patterns.size, groups.labels.size == patterns.size
  require every pattern in patterns { pattern.size == patterns[0].size }

  every other in 0..end {
    if are_alike(patterns[other], patterns[key], tolerance) {
      groups.labels[other] == groups.labels[key]
    }
  }
}

fn are_alike(a: [F64], b: [F64], tolerance: F64) -> Bool {
  math.sum_of_pairs(a, b, (x, y) => (x - y) * (x - y)).sqrt() <= tolerance
}
