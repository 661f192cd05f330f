// What the operator gives the program. Strips and keys are numbered from 0 in the code, and from 1
// in what's printed.

// A coverage, an entry of the spreading matrix or an opening.
pub type Amount = F64 where 0.0 <= it <= F64.max_value()

pub type Limit = F64 where 0.0 < it <= F64.max_value(), "has to be a finite number above 0"

// A key that needs more than this means that the click is in the wrong units.
pub const max_clicks = 1_000_000

pub type Clicks = Int where 0 <= it <= max_clicks

// The neighboring keys in `first..end`, so `end` is just after the last of them.
pub data Run { first: Size, end: Size }

// What the press can reach, in the units of the openings.
pub data Limits {
  max: Limit? = none,   // No key opens further than this.
  step: Limit? = none,  // Neighboring keys differ by no more than this.
}

pub fn Limits.has_any(self) -> Bool { @max is not none or @step is not none }

pub data Job {
  coverage: List<Amount>,       // What each strip needs.
  effects: List<List<Amount>>,  // For each key, what an opening of 1 delivers to each strip.
  limits: Limits = Limits {},
  click: Limit? = none,  // The opening that one click of a key's dial gives.
}
  where every effect in effects { effect.size == coverage.size },
    has_room_for(limits.max, click),
    has_room_for(limits.step, click)

// A limit with no room for one click would shut every key, or give them all one opening.
pub fn has_room_for(limit: Limit?, click: Limit?) -> Bool {
  if limit is some(room) and click is some(size) { size <= room } else { true }
}

test "an amount can't be negative, however slightly, or anything but finite" {
  expect Amount.of(each(-5e-324, -1.0, F64.infinity(), F64.nan())) is none
}
