// Cuts a job's limits down to whole clicks, as floats for the solver. dial.stet does the same for
// the check. The two are kept apart so that the check shares no arithmetic with the solver.
import ./big_decimal { BigDecimal }
import ./job { Job, Limit, Limits }

// Returns the limits to fit the openings to. With a click, each is the whole clicks that fit in it.
pub fn of(job: Job) -> Limits {
  click = job.click else return job.limits
  Limits {
    max: job.limits.max.map(most => whole_part(most, click)),
    step: job.limits.step.map(step => whole_part(step, click)),
  }
}

// If the whole clicks come to more digits than a float holds, this is the float just below them.
fn whole_part(limit: Limit, click: Limit) -> Limit {
  (room, size) = (BigDecimal.of(limit), BigDecimal.of(click))
  exponent = min(room.exponent, size.exponent)
  count = room.digits_at(exponent).div_rem_floor(size.digits_at(exponent))
    else panic("a click is above 0")
  whole = BigDecimal { ..size, digits: size.digits.mul(count.quotient) }
  nearest = whole.to_float()
  if whole.plus(-nearest).digits.sign() < 0 { nearest.nextafter(0.0) } else { nearest }
}
