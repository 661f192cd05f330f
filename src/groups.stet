// Keys that are gathered into groups. Joining two keys joins their whole groups.

// Two keys are in the same group if they have the same label.
pub type Groups { pub readonly labels: List<Int> }

// Each key starts in a group of its own.
pub fn Groups.new(key_count: Size) -> Groups {
  Groups { labels: List.filled_by(key_count, key => key) }
}

pub fn Groups.join(edit self, a: Size, b: Size) {
  require a < @labels.size, b < @labels.size
  claim @labels.size == (old @labels).size and @labels[a] == @labels[b]

  // Keys that were together stay together.
  claim every x in 0..@labels.size {
    every y in 0..@labels.size {
      if (old @labels)[x] == (old @labels)[y] { @labels[x] == @labels[y] }
    }
  }

  (kept, dropped) = (@labels[a], @labels[b])
  if kept == dropped { return }
  @labels = @labels.map(label => if label == dropped { kept } else { label })
}

pub spec fn are_together(groups: [List<Size>], a: Int, b: Int) -> Bool {
  any group in groups {
    (any key in group { key == a }) and (any key in group { key == b })
  }
}

// Returns the groups that have more than one key, in the order of their first keys.
pub fn Groups.with_several_keys(self) -> List<List<Size>> {
  claim every group in result {
    every key in group { key < @labels.size }
  }

  claim every b in 0..@labels.size {
    every a in 0..b {
      if @labels[a] == @labels[b] { are_together(result, a, b) }
    }
  }

  var found = List<List<Size>>()
  for label in @labels {
    members = @keys_labeled(label)
    if members.size > 1 { found.push_unique(members) }
  }

  found
}

fn Groups.keys_labeled(self, label: Int) -> List<Size> {
  claim every key in result { key < @labels.size and @labels[key] == label }
  claim every key in 0..@labels.size {
    if @labels[key] == label { result.has(key) }
  }

  var keys = List<Size>()
  for key, each in @labels {
    if each == label { keys.push(key) }
  }

  keys
}

test "joining two keys joins their groups" {
  var groups = Groups.new(7)
  for (a, b) in [(5, 6), (2, 1), (4, 0), (6, 0), (0, 5)] { groups.join(a, b) }
  expect groups.with_several_keys() == [[0, 4, 5, 6], [1, 2]]
}
