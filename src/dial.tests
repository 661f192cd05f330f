import ./job { Amount, Job, Limit, Limits }

fn clicks_at(openings: [Amount], click: Limit, limits: Limits = Limits {}) -> List<Clicks> {
  job = Job { coverage: [], effects: openings.map(_ => List<Amount>()), limits, click }
  sheet = exact.sheet_of(job, openings)
  clicks_for(sheet, sheet.click else panic("the job has a click"))
}

test "an opening goes to its nearest click, by its printed digits" {
  expect clicks_at([13.0, 2.4, 47.4, 0.0, 15.0], 5.0) == [3, 0, 9, 0, 3]

  // In floats, 0.35 / 0.1 is under 3.5.
  expect clicks_at([0.3499999999999999, 0.35], 0.1) == [3, 4]
}

test "a click can be as large or as small as any float" {
  expect clicks_at([5e-324, 50.0, 1.7e308], 1e308) == [0, 0, 2]
  expect clicks_at([0.0, 5e-324, 1e-320], 5e-324) == [0, 1, 2000]
}

test "a key can have 1,000,000 clicks after rounding, and no more" {
  expect clicks_at([100.0, 100.000049], 0.0001) == [1_000_000, 1_000_000]
  expect clicks_at([100.0, 100.000051], 0.0001) fails TooManyClicks { key: 1 }
  expect clicks_at([0.0, 1e308, 1.0], 5e-324) fails TooManyClicks { key: 1 }
}
