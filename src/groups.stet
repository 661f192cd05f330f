// Keys that are gathered into groups. Joining two keys joins their whole groups.

// Two keys are in the same group if they have the same label.
pub type Groups { pub readonly labels: List<Int> }

// Each key starts in a group of its own.
pub fn Groups.new(key_count: Size) -> Groups {
  Groups { labels: List.filled_by(key_count, key => key) }
}

pub fn Groups.join(edit self, a: Size, b: Size) {
  require a < @labels.size, b < @labels.size

  (kept, dropped) = (@labels[a], @labels[b])
  if kept == dropped { return }
  @labels = @labels.map(label => if label == dropped { kept } else { label })
}

// Returns the groups that have more than one key, in the order of their first keys.
pub fn Groups.with_several_keys(self) -> List<List<Size>> {
  var found = List<List<Size>>()
  for key, label in @labels {
    members = @keys_labeled(label)
    if members.size > 1 and members[0] == key { found.push(members) }
  }

  found
}

fn Groups.keys_labeled(self, label: Int) -> List<Size> {
  var keys = List<Size>()
  for key, each in @labels {
    if each == label { keys.push(key) }
  }

  keys
}

test "joining two keys joins their groups" {
  var groups = Groups.new(7)
  for (a, b) in [(5, 6), (2, 1), (4, 0), (6, 0), (0, 5)] { groups.join(a, b) }
  expect groups.with_several_keys() == [[0, 4, 5, 6], [1, 2]]
}
