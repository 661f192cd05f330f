// Keys that are gathered into groups. Joining two keys joins their whole groups.

// Two keys that belong in one group.
pub type Link = (Size, Size)

// Returns the smallest groups that keep each link's keys together.
pub fn gather(key_count: Size, links: [Link]) -> List<List<Size>> {
  claim are_tidy(result)
  claim every link in links { link.0 == link.1 or are_together(result, link.0, link.1) }

  // However a group is cut in two, a link crosses the cut.
  claim every side: List<Size> {
    if cuts_a_group(side, result) { cuts_a_link(side, links) }
  }

  // A key that has no link is in no group.
  claim every group in result {
    every key in group {
      any link in links { link.0 == key or link.1 == key }
    }
  }

  var groups = Groups.new(key_count)
  for at, link in links {
    invariant groups.labels.size == key_count
    invariant every done in links[..at] {
      done.0 < key_count and done.1 < key_count and groups.labels[done.0] == groups.labels[done.1]
    }

    invariant every side: List<Size> { groups.is_uncut_by(side) or cuts_a_link(side, links) }

    invariant every x in 0..key_count {
      every y in 0..key_count {
        if x != y and groups.labels[x] == groups.labels[y] {
          any other in links { other.0 == x or other.1 == x }
        }
      }
    }

    groups.join(link.0, link.1)
  }

  groups.with_several_keys()
}

// Two keys are in the same group if they have the same label.
type Groups { labels: List<Int> }

// Each key starts in a group of its own.
fn Groups.new(key_count: Size) -> Groups {
  claim result.labels.size == key_count
  claim every key, label in result.labels { label == key }

  Groups { labels: List.filled_by(key_count, key => key) }
}

fn Groups.join(edit self, a: Size, b: Size) {
  require a < @labels.size, b < @labels.size
  claim @labels.size == (old @labels).size and @labels[a] == @labels[b]

  // Keys that were together stay together.
  claim every x in 0..@labels.size {
    every y in 0..@labels.size {
      if (old @labels)[x] == (old @labels)[y] { @labels[x] == @labels[y] }
    }
  }

  // Nothing else is joined.
  claim every side: List<Size> {
    if (old self).is_uncut_by(side) and side.has(a) == side.has(b) { @is_uncut_by(side) }
  }

  (kept, dropped) = (@labels[a], @labels[b])
  if kept == dropped { return }
  @labels = @labels.map(label => if label == dropped { kept } else { label })
}

// Whether each group is wholly inside `side` or wholly outside it.
spec fn Groups.is_uncut_by(self, side: [Size]) -> Bool {
  every x in 0..@labels.size {
    every y in 0..@labels.size {
      if @labels[x] == @labels[y] { side.has(x) == side.has(y) }
    }
  }
}

pub spec fn are_together(groups: [List<Size>], a: Int, b: Int) -> Bool {
  any group in groups {
    (any key in group { key == a }) and (any key in group { key == b })
  }
}

// Whether each group has several keys, in order, and no key is in two groups.
pub spec fn are_tidy(groups: [List<Size>]) -> Bool {
  (every group in groups { group.size > 1 and is_rising(group) })
    and every later in 0..groups.size {
      every earlier in 0..later {
        every key in groups[earlier] { not groups[later].has(key) }
      }
    }
}

spec fn is_rising(keys: [Size]) -> Bool {
  every later in 0..keys.size {
    every earlier in 0..later { keys[earlier] < keys[later] }
  }
}

// Whether some group has keys both inside `side` and outside it.
pub spec fn cuts_a_group(side: [Size], groups: [List<Size>]) -> Bool {
  any group in groups {
    (any key in group { side.has(key) }) and (any key in group { not side.has(key) })
  }
}

pub spec fn cuts_a_link(side: [Size], links: [Link]) -> Bool {
  any link in links { side.has(link.0) != side.has(link.1) }
}

// Returns the groups that have more than one key, in the order of their first keys.
fn Groups.with_several_keys(self) -> List<List<Size>> {
  claim every group in result {
    every key in group { key < @labels.size }
  }

  claim every b in 0..@labels.size {
    every a in 0..b {
      if @labels[a] == @labels[b] { are_together(result, a, b) }
    }
  }

  claim every group in result {
    every key in group { @labels[key] == @labels[group[0]] }
  }

  claim are_tidy(result)

  var found = List<List<Size>>()
  for label in @labels {
    invariant every group in found {
      group[0] < @labels.size and group == @keys_labeled(@labels[group[0]])
    }

    members = @keys_labeled(label)
    if members.size > 1 { found.push_unique(members) }
  }

  found
}

fn Groups.keys_labeled(self, label: Int) -> List<Size> {
  claim is_rising(result)
  claim every key in result { key < @labels.size and @labels[key] == label }
  claim every key in 0..@labels.size {
    if @labels[key] == label { result.has(key) }
  }

  var keys = List<Size>()
  for key, each in @labels {
    if each == label { keys.push(key) }
  }

  keys
}

test "joining two keys joins their groups" {
  var groups = Groups.new(7)
  for (a, b) in [(5, 6), (2, 1), (4, 0), (6, 0), (0, 5)] { groups.join(a, b) }
  expect groups.with_several_keys() == [[0, 4, 5, 6], [1, 2]]
}
