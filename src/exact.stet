// Turns a job and its openings into whole numbers, so that the check has no rounding or overflow.
// A float stands for the shortest decimal that prints it, so 0.1 is exactly a tenth.
import big { Integer }
import ./job { Amount, Job, Limit, Limits }

// Effects, openings, limits and the click are counted in units of 10^-places. Coverage, like any
// other amount of ink, is counted in units of an effect times an opening, 10^-2*places.
pub data Sheet {
  places: Size,
  coverage: List<Integer>,
  effects: List<List<Integer>>,
  openings: List<Integer>,
  max: Integer?,
  step: Integer?,
  click: Integer?,
} where openings.size == effects.size, every effect in effects { effect.size == coverage.size }

// Whether the sheet has exactly the job's numbers and these openings, each in its place.
pub spec fn Sheet.holds(self, job: Job, openings: [Amount]) -> Bool {
  are_in_units(@coverage, job.coverage, 2 * @places)
    and are_in_units(@openings, openings, @places)
    and @effects.size == job.effects.size
    and every key, effect in job.effects { are_in_units(@effects[key], effect, @places) }
    and is_limit_in_units(@max, job.limits.max, @places)
    and is_limit_in_units(@step, job.limits.step, @places)
    and is_limit_in_units(@click, job.click, @places)
}

spec fn is_limit_in_units(count: Integer?, limit: Limit?, places: Int) -> Bool {
  amount = limit else return count is none
  count is some(units) and is_in_units(units.value(), amount, places)
}

spec fn are_in_units(counts: [Integer], amounts: [Amount], places: Int) -> Bool {
  counts.size == amounts.size
    and every at, amount in amounts { is_in_units(counts[at].value(), amount, places) }
}

// Whether `count` units of 10^-places are exactly the amount.
spec fn is_in_units(count: Int, amount: Amount, places: Int) -> Bool {
  amount.decimal_digits() is some((digits, exponent))
    and places + exponent >= 0
    and count == digits * big.power(10, places + exponent)
}

pub fn sheet_of(job: Job, openings: [Amount]) -> Sheet {
  require openings.size == job.effects.size
  claim result.holds(job, openings)

  var places = max(places_needed(job.coverage), places_needed(openings))
  for key, effect in job.effects {
    invariant every done in 0..key {
      every amount in job.effects[done] { fits_in_places(amount, places) }
    }

    places = max(places, places_needed(effect))
  }

  if job.limits.max is some(most) { places = max(places, places_needed([most])) }
  if job.limits.step is some(step) { places = max(places, places_needed([step])) }
  if job.click is some(click) { places = max(places, places_needed([click])) }

  Sheet {
    places,
    coverage: all_in_units(job.coverage, 2 * places),
    effects: job.effects.map(effect => all_in_units(effect, places)),
    openings: all_in_units(openings, places),
    max: job.limits.max.map(most => in_units(most, places)),
    step: job.limits.step.map(step => in_units(step, places)),
    click: job.click.map(click => in_units(click, places)),
  }
}

// Returns the float that's nearest to an amount of ink, or none if it's too large for one.
pub fn Sheet.ink_as_float(self, ink: Integer) -> F64? {
  claim if result is some(number) { @ink_rounds_to(ink.value(), number) }

  "{ink}e-{2 * @places}".to_float()
}

// Whether `number` is what an amount of ink reads as, when it's written out with every digit.
pub spec fn Sheet.ink_rounds_to(self, ink: Int, number: F64) -> Bool {
  any text: Text {
    text.bytes == signed_decimal(ink) + "e-".bytes + signed_decimal(2 * @places)
      and identical(text.to_float(), some(number))
  }
}

spec fn fits_in_places(amount: Amount, places: Int) -> Bool {
  amount.decimal_digits() is some((_, exponent)) and places + exponent >= 0
}

fn places_needed(amounts: [Amount]) -> Size {
  claim every amount in amounts { fits_in_places(amount, result) }

  var places: Size = 0
  for amount in amounts { places = max(places, -decimal(amount).1) }
  places
}

fn all_in_units(amounts: [Amount], places: Size) -> List<Integer> {
  proved require every amount in amounts { fits_in_places(amount, places) }
  claim are_in_units(result, amounts, places)

  amounts.map(amount => in_units(amount, places))
}

fn in_units(amount: Amount, places: Size) -> Integer {
  claim if fits_in_places(amount, places) { is_in_units(result.value(), amount, places) }

  (digits, exponent) = decimal(amount)
  if digits == 0 { return Integer.from_int(0) }
  Integer.from_int(10).pow(places + exponent).mul_int(digits)
}

// Returns the digits, and the power of ten to multiply them by.
fn decimal(amount: Amount) -> (Int, Int) {
  amount.decimal_digits() else panic("amounts are finite")
}

test "all of a sheet's numbers are on one scale" {
  sheet = sheet_of(Job { coverage: [300.0, 0.0], effects: [[0.1, 2.0]] }, [1.25])
  expect "{sheet.coverage} {sheet.effects} {sheet.openings}" == "[3000000, 0] [[10, 200]] [125]"
}

test "a limit with more places than the job sets the scale" {
  job = Job { coverage: [3.0], effects: [[1.0]], limits: Limits { max: 2.5, step: 0.125 } }
  sheet = sheet_of(job, [2.0])
  expect sheet.max is some(most)
    and sheet.step is some(step)
    and "{sheet.openings} {most} {step}" == "[2000] 2500 125"
}

test "an amount of ink reads back unchanged" (bits: u64, other_bits: u64) {
  amount = Amount.of(F64.from_bits(bits).abs()) else return
  other = Amount.of(F64.from_bits(other_bits).abs()) else return
  sheet = sheet_of(Job { coverage: [amount], effects: [[other]] }, [1.0])
  expect sheet.ink_as_float(sheet.coverage[0]) == amount
  expect sheet.ink_as_float(sheet.effects[0][0].mul(sheet.openings[0])) == other
}
