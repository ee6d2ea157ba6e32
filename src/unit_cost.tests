import ./contents { Amount, Bottle, Count }

fn bottles(pack: Count, amount: Amount, cost: Money) -> UnitCost {
  UnitCost { cost, contents: Contents { bottle: Bottle { amount, measure: :milliliters }, pack } }
}

test "a smaller bottle at the same cost is a rise" {
  (before, after) = (bottles(1, 1000, 9), bottles(1, 900, 9))
  expect after.is_above(before) and not before.is_above(after)
  expect before.show() == "0.9000" and after.show() == "1.0000"
  expect show_change(before, after) == "+11.1%" and show_change(after, before) == "-10.0%"
}

test "equal fractions are equal, though neither has a decimal form" {
  (before, after) = (bottles(3, 100, 10), bottles(12, 75, 30))
  expect not after.is_above(before) and not before.is_above(after)
  expect show_change(before, after) == "0%"
}

test "a rise that rounding hides is still a rise" {
  (before, after) = (bottles(12, 1000, 100), bottles(12, 1000, 100.001))
  expect before.show() == after.show()
  expect after.is_above(before) and show_change(before, after) == "+0.0%"
}

test "a cost is far from another once it doubles or halves" {
  expect bottles(1, 100, 2).is_far_from(bottles(1, 100, each(Money(0), Money(1), Money(4))))
  expect not bottles(1, 100, 2).is_far_from(bottles(1, 100, each(Money(1.01), Money(3.99))))
  expect not bottles(1, 100, 0).is_far_from(bottles(1, 50, 0))
}

test "the extremes don't overflow" {
  (least, most) = (bottles(1_000_000, 1_000_000, 0.000001), bottles(1, 0.001, 1_000_000_000))
  expect show_change(least, most) == "+99999999999999999999999999999900.0%"
  expect show_change(most, least) == "-100.0%"
  expect show_change(bottles(1, 1, 0), most) == "was free"
  expect most.show() == "100000000000000.0000"
}
