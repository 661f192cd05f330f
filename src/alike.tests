import ./job { Amount }
import ./samples { press_job }

// Takes each key's effect, where the files have each strip's.
fn groups_of(effects: [List<Amount>], percent: Percent = default_percent) -> List<List<Size>> {
  find_groups(Job { coverage: List.filled(effects[0].size, 1.0), effects }, percent)
}

test "an ordinary press has no flags" {
  expect find_groups(press_job(1, each(24, 96), 24, each(0.2, 0.5, 0.8)), default_percent) == []
}

test "neighbors with the same pattern are flagged, whatever their strength" {
  strength = each(1.0, 0.5, 1e-200, 1e200)
  expect groups_of([[0.0, 1.0], [4.0, 1.0], [4.0 * strength, strength]]) == [[1, 2]]
}

test "the tolerance decides how alike is too alike" {
  expect groups_of([[1.0, 0.0], [1.0, 0.019]]) == [[0, 1]]
  expect groups_of([[1.0, 0.0], [1.0, 0.021]]) == []
  expect groups_of([[1.0, 0.0], [1.0, 0.021]], 3.0) == [[0, 1]]
  expect groups_of([[1.0, 0.0], [1.0, 0.9e-8]], 0.000001) == [[0, 1]]
  expect groups_of([[1.0, 0.0], [1.0, 1.1e-8]], 0.000001) == []
}

test "a run of alike keys is one group, and separate pairs are separate groups" {
  expect groups_of([[1.0, 0.0], [1.0, 0.015], [1.0, 0.03]]) == [[0, 1, 2]]
  expect groups_of([[3.0, 1.0], [3.0, 1.0], [1.0, 3.0], [1.0, 3.0]]) == [[0, 1], [2, 3]]
}

test "keys that deliver nothing are in no group, and don't hide one" {
  expect groups_of([[0.0], [1.0], [0.0], [2.0]]) == [[1, 3]]
  expect groups_of([[0.0], [0.0]]) == []
}
