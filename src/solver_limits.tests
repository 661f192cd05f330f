test "the whole clicks in a limit go by the printed digits" {
  expect whole_part(100.0, 6.0) == 96.0 and whole_part(5.0, 5.0) == 5.0
  expect whole_part(0.3, 0.1) == 0.3 and whole_part(0.29999999999999993, 0.1) == 0.2
  expect whole_part(1e308, 5e-324) == 1e308
}

test "whole clicks that a float can't hold give the float below them" {
  // These come to 2.3333333333333331 and 1.3333333333333332, whose nearest float is above it.
  expect whole_part(2.4, 0.3333333333333333) == 2.333333333333333
  expect whole_part(1.4, 0.3333333333333333) == 1.333333333333333
  expect whole_part(1e308, 3e-300) == 1e308.nextafter(0.0)
}
