// Turns a job and its openings into whole numbers, so that the check has no rounding or overflow.
// A float stands for the shortest decimal that prints it, so 0.1 is exactly a tenth.
import big { Integer }
import ./job { Amount, Job }

// Effects and openings are counted in units of 10^-places. Coverage, like any other amount of ink,
// is counted in units of their product, 10^-2*places.
pub data Sheet {
  places: Size,
  coverage: List<Integer>,
  effects: List<List<Integer>>,
  openings: List<Integer>,
} where openings.size == effects.size, every effect in effects { effect.size == coverage.size }

pub fn sheet_of(job: Job, openings: [Amount]) -> Sheet {
  require openings.size == job.effects.size

  var places = max(places_needed(job.coverage), places_needed(openings))
  for effect in job.effects { places = max(places, places_needed(effect)) }

  Sheet {
    places,
    coverage: job.coverage.map(amount => in_units(amount, 2 * places)),
    effects: job.effects.map(effect => effect.map(amount => in_units(amount, places))),
    openings: openings.map(amount => in_units(amount, places)),
  }
}

// Returns the float that's nearest to an amount of ink, or none if it's too large for one.
pub fn Sheet.ink_as_float(self, ink: Integer) -> F64? { "{ink}e-{2 * @places}".to_float() }

fn places_needed(amounts: [Amount]) -> Size {
  var places: Size = 0
  for amount in amounts { places = max(places, -decimal(amount).1) }
  places
}

fn in_units(amount: Amount, places: Size) -> Integer {
  (digits, exponent) = decimal(amount)
  if digits == 0 { return Integer.from_int(0) }
  Integer.from_int(10).pow(places + exponent).mul_int(digits)
}

// Returns the digits, and the power of ten to multiply them by.
fn decimal(amount: Amount) -> (Int, Int) {
  amount.decimal_digits() else panic("amounts are finite")
}

test "all of a sheet's numbers are on one scale" {
  sheet = sheet_of(Job { coverage: [300.0, 0.0], effects: [[0.1, 2.0]] }, [1.25])
  expect "{sheet.coverage} {sheet.effects} {sheet.openings}" == "[3000000, 0] [[10, 200]] [125]"
}

test "an amount of ink reads back unchanged" (bits: u64, other_bits: u64) {
  amount = Amount.of(F64.from_bits(bits).abs()) else return
  other = Amount.of(F64.from_bits(other_bits).abs()) else return
  sheet = sheet_of(Job { coverage: [amount], effects: [[other]] }, [1.0])
  expect sheet.ink_as_float(sheet.coverage[0]) == amount
  expect sheet.ink_as_float(sheet.effects[0][0].mul(sheet.openings[0])) == other
}
