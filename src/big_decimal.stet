// Decimals with any number of digits. They keep the solver's floats exactly within the limits, and
// carry an answer's openings to the report. The check has its own arithmetic, in exact.stet.
import big { Integer }

// The number `digits * 10^exponent`.
pub data BigDecimal { digits: Integer, exponent: Int }

// A float stands for the shortest decimal that prints it, so 0.4 and 0.3 are just 0.1 apart.
pub fn BigDecimal.of(number: F64) -> BigDecimal {
  (digits, exponent) = number.decimal_digits() else panic("openings and limits are finite")
  BigDecimal { digits: Integer.from_int(digits), exponent }
}

// Returns the digits that it has with an exponent that's no higher than its own.
pub fn BigDecimal.digits_at(self, exponent: Int) -> Integer {
  Integer.from_int(10).pow(@exponent - exponent).mul(@digits)
}

pub fn BigDecimal.plus(self, number: F64) -> BigDecimal {
  other = BigDecimal.of(number)
  exponent = min(@exponent, other.exponent)
  BigDecimal { digits: @digits_at(exponent).add(other.digits_at(exponent)), exponent }
}

pub fn BigDecimal.fits_in_a_float(self) -> Bool { @nearest_float() is not none }

pub fn BigDecimal.to_float(self) -> F64 {
  @nearest_float() else panic("it's no more than an opening or a limit")
}

fn BigDecimal.nearest_float(self) -> F64? {
  // Most keys of a wide press are shut, so this saves writing each of their openings out.
  if @digits.is_zero() { return 0.0 }
  "{@digits}e{@exponent}".to_float()
}

// Writes it in the form that a float prints in, but with all of its digits.
pub fn BigDecimal.full_text(self) -> Text {
  require @digits.sign() >= 0

  if @digits.is_zero() { return "0" }

  written = "{@digits}"
  (digits, point) = (written.trim_end_chars("0"), written.size + @exponent)
  if point <= -6 or point > 21 {
    "{with_point(digits, 1)}e{if point > 0 { "+" } else { "" }}{point - 1}"
  } else if point <= 0 {
    "0.{"0".repeat(-point)}{digits}"
  } else {
    with_point(digits, point)
  }
}

fn with_point(digits: Str, point: Size) -> Text {
  if point < digits.size {
    "{digits[..point]}.{digits[point..]}"
  } else {
    digits.pad_end(point, '0')
  }
}
