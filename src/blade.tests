import random

test "openings that the limits allow are left alone, going by their printed digits" {
  // In floats, 0.4 - 0.3 is more than 0.1.
  limits = Limits { max: 0.4, step: 0.1 }
  expect allows(limits, [0.4, 0.3, 0.2, 0.1, 0.0])
  expect set([0.4, 0.3, 0.2, 0.1, 0.0], limits) == [0.4, 0.3, 0.2, 0.1, 0.0]
}

test "an opening that's a last digit too high comes down" {
  (over, limits) = (0.30000000000000004, Limits { step: 0.1 })
  expect not allows(limits, [0.2, over]) and not allows(limits, [over, 0.2])
  expect set([over, 0.2, over, 0.4], limits) == [0.3, 0.2, 0.3, 0.4]

  expect not allows(Limits { max: 0.3 }, [0.0, over])
  expect set([0.0, over], Limits { max: 0.3 }) == [0.0, 0.3]
}

test "keys are equal if the step is finer than their last digit" {
  expect set([50.00000000000001, 50.0, none], Limits { step: 1e-20 }) == [50.0, 50.0, 50.0]
}

test "an idle key gets the least opening that the step allows" {
  expect set([80.0, none, 40.0, none, none], Limits { step: 25.0 }) == [80.0, 55.0, 40.0, 15.0, 0.0]
  expect set([none, none, none, 0.3], Limits { step: 0.1 }) == [0.0, 0.1, 0.2, 0.3]
  expect set([80.0, none], Limits { max: 100.0 }) == [80.0, 0.0]
}

test "an idle key that only rounding holds open is shut" {
  limits = Limits { step: 25.0 }
  expect set([50.00000000000001, none, none], limits) == [50.0, 25.0, 0.0]
  expect set([50.00000000001, none, none], limits) == [50.00000000001, 25.00000000001, 1e-11]
}

test "a ramp of whole steps is made exact, and hardly moves" (seed: u32) {
  var rng = random.new(seed)
  scale = each(1e-300, 1.0, 1e300)
  step: Limit = scale * (0.001 + rng.float()) * each(1.0, 1e-15)
  var proposed = List<Amount?>(), height = scale * rng.float()
  for _ in 0..12 {
    height = max(height + step * F64(rng.below(3) - 1), 0.0)
    proposed.push(if rng.below(4) == 0 { none } else { height })
  }

  openings = set(proposed, Limits { step })
  expect allows(Limits { step }, openings)
  for key, opening in openings {
    if proposed[key] is some(wanted) {
      expect wanted - 1e-14 * scale <= opening <= wanted
    } else if opening > 0.0 {
      var lower = copy openings
      lower[key] = opening.nextafter(0.0)
      expect not allows(Limits { step }, lower)
    }
  }
}
