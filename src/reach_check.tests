import ./job { Amount, Job, Limits }
import ./run_check { sheet_for }
import ./samples { job_of }

test "the limits are held exactly, and the first and last keys aren't neighbors" {
  needs: List<Amount> = [1.0, 1.0, 1.0]
  limits = Limits { max: 0.4, step: 0.1 }
  expect is_within_limits(sheet_for(needs, limits, [0.2, 0.3, 0.4]))
  expect not is_within_limits(sheet_for(needs, limits, [0.2, 0.30000000000000004, 0.3]))
  expect not is_within_limits(sheet_for(needs, limits, [0.3, 0.30000000000000004, 0.2]))
  expect not is_within_limits(sheet_for(needs, limits, [0.4, 0.4, 0.4000000000000001]))
}

test "a strip is out of reach only if it needs more than the exact ink at the maximum" {
  // In floats, 0.1 + 0.7 is less than 0.8, and 0.1 + 0.2 is 0.30000000000000004.
  job = job_of(
    [[0.1, 0.7], [0.1, 0.2], [0.0, 0.0], [0.0, 0.0]],
    [0.8, 0.30000000000000004, 0.0, 1e-300],
  )
  with_max = exact.sheet_of(Job { ..job, limits: Limits { max: 1.0 } }, [0.0, 0.0])
  expect strips_out_of_reach(with_max) == [1, 3]

  with_step = exact.sheet_of(Job { ..job, limits: Limits { step: 1.0 } }, [0.0, 0.0])
  expect strips_out_of_reach(with_step).is_empty()
}
