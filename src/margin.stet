// Margins, as a share of the selling price.
import ./contents { Count }
import ./money { Exact, Hundredths, Money, Percent }

pub data Margin { cost: Money, price: Money }

pub fn Margin.is_below(self, minimum: Percent) -> Bool {
  claim result == (@cost.units * 10_000 > @price.units * (10_000 - minimum.units))

  i128(@price.units - @cost.units) * 10_000 < i128(@price.units) * minimum.units
}

// Rounds down, so that a margin just under 20% isn't shown as 20.0%.
pub fn Margin.show(self) -> Text {
  if @price == 0 { return "none" }
  tenths = (i128(@price.units - @cost.units) * 1000).floor_div(@price.units)
  "{if tenths < 0 { "-" } else { "" }}{tenths.abs() / 10}.{tenths.abs() % 10}%"
}

// Returns the lowest price, in whole cents, that gives the minimum margin.
pub fn restoring_price(cost: Money, minimum: Percent) -> Hundredths {
  claim result.units * (10_000 - minimum.units) >= cost.units
  claim (result.units - 1) * (10_000 - minimum.units) < cost.units

  Hundredths.units(cost.units.ceil_div(10_000 - minimum.units))
}

const units_per_cent = 10_000

// Returns none if it's more than any amount can be.
pub fn as_price(cents: Hundredths) -> Money? {
  claim (result is not none) == (0 <= cents <= 1_000_000_000)
  claim if result is some(price) { price.units == cents.units * 10_000 }

  Money.of(Exact.units(try cents.units.checked_mul(units_per_cent)))
}

// Whether each bottle sells for what it did. A new pack count may add less than a cent to the
// pack's price, and leaves no price only if that would be over a billion. A unit is a millionth.
pub spec fn keeps_bottle_price(price: Money, was: Count, new_price: Money?, now: Count) -> Bool {
  if was == now { return new_price == price }
  scaled = new_price else return price.units * now > 1_000_000_000_000_000 * was
  price.units * now <= scaled.units * was < price.units * now + 10_000 * was
}

// Keeps the price of each bottle when the pack count changes, rounding up to a whole cent. Returns
// none if that's more than any amount can be.
pub fn price_for_pack(price: Money, was: Count, now: Count) -> Money? {
  claim keeps_bottle_price(price, was, result, now)

  if was == now { return price }
  cents = try price.units.mul_div(now, was * units_per_cent, :ceiling)
  Money.of(Exact.units(try cents.checked_mul(units_per_cent)))
}

test "a margin is thin only once it's below the minimum" {
  expect not Margin { cost: 8, price: 10 }.is_below(20)
  expect Margin { cost: 8.000001, price: 10 }.is_below(20)
  expect Margin { cost: 8.000001, price: 10 }.show() == "19.9%"
  expect Margin { cost: 10.05, price: 10 }.show() == "-0.5%"
  expect Margin { cost: 1, price: 0 }.is_below(0)
}

expect restoring_price(8, 20) == 10 and restoring_price(8.01, 20) == 10.02
expect restoring_price(1_000_000_000, 99.99) == 10_000_000_000_000
expect price_for_pack(100, 12, 6) == 50 and price_for_pack(100, 12, 10) == 83.34
expect price_for_pack(1_000_000_000, 1, each(2, 1_000_000)) is none
