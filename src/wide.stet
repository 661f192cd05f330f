// Numbers with a float's digits and no limit on their exponent. A feeble key can want to move
// further than a float can say, and a fine step can stop it after a smaller share of the way.

// The number `fraction * 2^exponent`, where the fraction is 0, or from 0.5 up to 1 either way.
pub type Wide { pub readonly fraction: F64, pub readonly exponent: Int }

// This is below any other number's, so that comparing exponents compares sizes.
const zero_exponent = -100_000

// Returns `number * 2^exponent`.
pub fn Wide.new(number: F64, exponent: Int = 0) -> Wide {
  (fraction, more) = number.frexp()
  Wide { fraction, exponent: if number == 0.0 { zero_exponent } else { exponent + more } }
}

pub fn Wide.negated(self) -> Wide { Wide { ..self, fraction: -@fraction } }

pub fn Wide.plus(self, other: Wide) -> Wide {
  exponent = max(@exponent, other.exponent)
  Wide(
    @fraction.ldexp(@exponent - exponent) + other.fraction.ldexp(other.exponent - exponent),
    exponent,
  )
}

pub fn Wide.times(self, other: Wide) -> Wide {
  Wide(@fraction * other.fraction, @exponent + other.exponent)
}

pub fn Wide.over(self, other: Wide) -> Wide {
  Wide(@fraction / other.fraction, @exponent - other.exponent)
}

pub fn Wide.to_float(self) -> F64 { @fraction.ldexp(@exponent) }

expect Wide(3.0, 2000).plus(Wide(-1.0, 2001)) == Wide(1.0, 2000)
expect Wide(0.0).plus(Wide(-1.0, -2000)) == Wide(1.0, -2000).negated()
expect Wide(6.0).over(Wide(2.0, 2000)).times(Wide(1.0, 2000)).to_float() == 3.0
