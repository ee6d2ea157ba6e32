test "amounts are read as people write them" {
  expect read(each("1234.5", "£1,234.50", "1.234,50 €", "$ 1234,5")) == 1234.5
  expect read("12") == 12 and read("0") == 0
  expect read("0,125") == 0.125 and read("1.125") == 1.125
}

test "an amount that's malformed, ambiguous or out of range is refused" {
  expect read(each("", "POA", "-1", "+1", "1e3", "1,500", "1,23.50", "1.2.3", "4.", "£")) is none
  expect read(each("0.0000001", "1000000000.01", "99999999999999999999")) is none
  expect read("1.500", may_have_decimal_commas: true) is none
}

test "an amount that's shown reads back the same" (amount: Money) {
  expect read(show(amount)) == amount
}

expect show(4.5) == "4.50" and show(4.125) == "4.125" and show(100) == "100.00"

test "a discount is exact or refused" {
  expect discounted(4.99, 12.25) == 4.378725
  expect discounted(0.000001, 50) is none
  expect read_percent("12,5") == 12.5
  expect read_percent(each("100", "-1", "ten")) is none
}
