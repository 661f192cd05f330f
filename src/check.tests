import ./exact
import ./job { Amount }
import ./samples { job_of }

// The best openings for this job are 1.2 and 0.
fn sheet_at(openings: [Amount]) -> Sheet {
  exact.sheet_of(job_of([[2.0, 1.0], [1.0, 2.0]], [3.0, 0.0]), openings)
}

test "the optimum passes, though its shut key would do better below 0" {
  expect improvable_keys(sheet_at([1.2, 0.0])).is_empty()
}

test "an open key fails if it's too far either way" {
  expect improvable_keys(sheet_at([each(1.19999999, 1.20000001, 2.0), 0.0])) == [0]
}

test "the last digits of an opening don't matter" {
  expect improvable_keys(sheet_at([each(1.199999999999, 1.200000000001), 0.0])).is_empty()
}

test "a shut key fails if opening it would help" {
  expect improvable_keys(sheet_at([0.0, 0.0])) == [0, 1]
  expect improvable_keys(sheet_at([0.0, 0.6])) == [0]
}

test "an open key fails if closing it would help" {
  expect improvable_keys(sheet_at([1.12, 0.1])) == [1]
}

test "a wrong answer fails at any scale" {
  scale = each(1e-300, 1.0, 1e300)
  expect improvable_keys(exact.sheet_of(job_of([[scale]], [scale]), [0.5])) == [0]
}

test "too much ink is a positive error" {
  sheet = sheet_at([1.2, 0.0])
  expect strip_errors(sheet).filter_map(error => sheet.ink_as_float(error)) == [-0.6, 1.2]
}
