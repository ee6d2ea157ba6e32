// What a pack holds: how many bottles, and how large each is.

// Nothing converts between these. A label's ounces are rounded, so converting them would show a
// change where there's none. Sizes are compared per `shown_per` of their measure, for display only.
pub table Measure | symbol: Str | shown_per: u8 | unit: Str {
  milliliters     | "ml"        | 100           | "100 ml"
  grams           | "g"         | 100           | "100 g"
  ounces          | "oz"        | 1             | "oz"
  pieces          | ""          | 1             | "piece"
}

pub type Thousandths = Decimal(3)
pub type Amount = Thousandths where 0 < it <= 1_000_000
pub type Count = Int where 1 <= it <= 1_000_000

// An item with no size, such as a comb, is one piece.
pub data Bottle { amount: Amount = 1, measure: Measure = :pieces }
pub data Contents { bottle: Bottle = Bottle {}, pack: Count = 1 }

// A bottle that shrinks by more than a third is more likely to be another size in the same range.
pub fn are_near_in_size(before: Contents, after: Contents) -> Bool {
  (first, second) = (before.bottle.amount, after.bottle.amount)
  min(first, second).units * 3 >= max(first, second).units * 2
}

pub fn Contents.show(self) -> Text {
  if @bottle.measure is :pieces { return @pack.with_noun("piece", "pieces") }
  size = "{@bottle.amount.text().without_trailing_zeros()} {@bottle.measure.symbol}"
  if @pack == 1 { size } else { "{@pack} x {size}" }
}

expect Contents { bottle: Bottle { amount: 8.5, measure: :ounces }, pack: 6 }.show() == "6 x 8.5 oz"
expect Contents { pack: 100 }.show() == "100 pieces"
