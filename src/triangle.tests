fn best_fit(triangle: Triangle) -> List<F64> {
  triangle.solve(triangle.target[..triangle.members.size]).map(level => level.round_to(9))
}

// The target is 2 of the first column and 3 of the second.
fn two_columns() -> Triangle {
  Triangle([[1.0, 1.0, 0.0], [0.0, 1.0, 1.0]], [2.0, 5.0, 3.0])
}

test "the members are fitted to the target as they come and go" {
  var triangle = two_columns()
  triangle.admit(0)
  triangle.admit(1)
  expect best_fit(triangle) == [2.0, 3.0]

  triangle.dismiss(0)
  expect best_fit(triangle) == [4.0]
  expect triangle.gain(0, triangle.target[1..]).round_to(9) == 3.0

  triangle.admit(0)
  expect best_fit(triangle) == [3.0, 2.0]
}

test "a new column keeps its fit when an earlier one is discarded" {
  var triangle = two_columns()
  triangle.admit_new(triangle.column(0).map(entry => 2.0 * entry))
  triangle.admit_new(triangle.column(1).map(entry => 2.0 * entry))
  expect best_fit(triangle) == [1.0, 1.5]

  triangle.discard(0)
  expect triangle.members == [2] and best_fit(triangle) == [2.0]
}
