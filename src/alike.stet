// Finds the keys that the spreading matrix can't tell apart.
//
// A key's pattern is its effect scaled to a length of 1. Strength is left out because an opening
// can make up for it: a key that does just what its neighbor does, at half the rate, is still
// alike.
import math
import ./blends
import ./groups { Link, are_together }
import ./job { Job }
import ./linear { WorkingKey }

// How far apart two patterns can be and still count as alike. The solver's split between two keys
// can be off by its least gain over the square of that distance, so below the least value, an
// arbitrary split would go unflagged.
pub type Percent = F64 where 0.01 <= it <= 100.0, "has to be from 0.01 to 100"

pub const default_percent = 2.0

// Returns each group of keys whose split can't be trusted.
pub fn find_groups(job: Job, percent: Percent) -> List<List<Size>> {
  claim groups.are_tidy(result)

  // Alike keys are flagged together, and so are the keys that a blend links.
  claim every b in 0..job.effects.size {
    every a in 0..b {
      if are_alike_keys(job, a, b, percent / 100.0) { are_together(result, a, b) }
    }
  }

  claim every link in blend_links(linear.working_keys(job), percent / 100.0) {
    link.0 == link.1 or are_together(result, link.0, link.1)
  }

  // No group is larger than that makes it. However it's cut in two, such a pair is parted.
  claim every side: List<Size> {
    if groups.cuts_a_group(side, result) {
      parts_alike_keys(side, job, percent / 100.0)
        or groups.cuts_a_link(side, blend_links(linear.working_keys(job), percent / 100.0))
    }
  }

  // Each flagged key is one of the job's, and delivers ink.
  claim every group in result {
    every key in group { delivers_ink(job, key) }
  }

  tolerance = percent / 100.0
  working = linear.working_keys(job)
  groups.gather(job.effects.size, blend_links(working, tolerance) + pair_links(working, tolerance))
}

spec fn are_alike_keys(job: Job, a: Int, b: Int, tolerance: F64) -> Bool {
  require 0 <= a < b < job.effects.size

  linear.normalize(job.effects[a]) is some(first)
    and linear.normalize(job.effects[b]) is some(second)
    and are_alike(first.direction, second.direction, tolerance)
}

// Whether two alike keys have one inside `side` and the other outside it.
spec fn parts_alike_keys(side: [Size], job: Job, tolerance: F64) -> Bool {
  any b in 0..job.effects.size {
    any a in 0..b {
      are_alike_keys(job, a, b, tolerance) and side.has(a) != side.has(b)
    }
  }
}

spec fn delivers_ink(job: Job, key: Size) -> Bool {
  key < job.effects.size and any amount in job.effects[key] { amount > 0.0 }
}

// Links each key that a blend imitates to the keys of that blend.
fn blend_links(working: [WorkingKey], tolerance: F64) -> List<Link> {
  claim every link in result {
    (any each in working { each.key == link.0 }) and (any each in working { each.key == link.1 })
  }

  patterns = working.map(each => each.effect.direction)
  blends.links(patterns, tolerance).map(((a, b)) => (working[a].key, working[b].key))
}

// Links each two keys whose patterns are alike.
fn pair_links(working: [WorkingKey], tolerance: F64) -> List<Link> {
  require every each in working {
    each.effect.direction.size == working[0].effect.direction.size
  }

  claim every b in 0..working.size { links_its_likes(result, working, tolerance, b, b) }
  claim every link in result { is_alike_pair(link, working, tolerance) }

  var links = List<Link>()
  for b, second in working {
    for a in 0..b {
      invariant every done in 0..b { links_its_likes(links, working, tolerance, done, done) }
      invariant links_its_likes(links, working, tolerance, b, a)

      first = working[a]
      if are_alike(first.effect.direction, second.effect.direction, tolerance) {
        links.push((first.key, second.key))
      }
    }
  }

  links
}

// Whether the working key at `b` is linked to each one before `end` that it's like.
spec fn links_its_likes(
  links: [Link],
  working: [WorkingKey],
  tolerance: F64,
  b: Int,
  end: Int,
) -> Bool {
  require 0 <= end <= b < working.size
  require every each in working {
    each.effect.direction.size == working[0].effect.direction.size
  }

  every a in 0..end {
    if are_alike(working[a].effect.direction, working[b].effect.direction, tolerance) {
      any link in links { link.0 == working[a].key and link.1 == working[b].key }
    }
  }
}

spec fn is_alike_pair(link: Link, working: [WorkingKey], tolerance: F64) -> Bool {
  require every each in working {
    each.effect.direction.size == working[0].effect.direction.size
  }

  any b in 0..working.size {
    any a in 0..b {
      link.0 == working[a].key
        and link.1 == working[b].key
        and are_alike(working[a].effect.direction, working[b].effect.direction, tolerance)
    }
  }
}

fn are_alike(a: [F64], b: [F64], tolerance: F64) -> Bool {
  math.sum_of_pairs(a, b, (x, y) => (x - y) * (x - y)).sqrt() <= tolerance
}
