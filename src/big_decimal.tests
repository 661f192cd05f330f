import ./job { Clicks, Limit }
import ./report { number_in }

fn clicks_text(clicks: Clicks, click: Limit) -> Text {
  size = BigDecimal.of(click)
  BigDecimal { ..size, digits: size.digits.mul_int(clicks) }.full_text()
}

test "a number of clicks is written as a float is, with any more digits that it has" {
  expect clicks_text(3, 0.1) == "0.3"
  expect clicks_text(0, 0.1) == "0"
  expect clicks_text(400_000, 0.0001) == "40"
  expect clicks_text(7, 0.3333333333333333) == "2.3333333333333331"
  expect clicks_text(999_999, 1.2345678901234567e-30) == "1.2345666555555665765433e-24"

  (clicks, digits, exponent) = (each(1, 4, 1_000_000), each(1, 25, 123), each(-20..25))
  expect clicks_text(clicks, number_in("{digits}e{exponent}"))
    == "{number_in("{clicks * digits}e{exponent}")}"
}

test "one click is written just as its size is" (bits: u64) {
  click = Limit.of(F64.from_bits(bits).abs()) else return
  expect clicks_text(1, click) == "{click}"
}
