// The cost of one milliliter, gram, ounce or piece, as an exact fraction.
import ./contents { Contents }
import ./money { Money }

// The fraction is `cost / volume()`. It's only divided out to be shown.
pub data UnitCost { cost: Money, contents: Contents }

// All that the pack holds, in thousandths of its measure.
fn UnitCost.volume(self) -> Int { @contents.bottle.amount.units * @contents.pack }

// The numerators of both fractions, once they have the same denominator.
fn numerators(first: UnitCost, second: UnitCost) -> (i128, i128) {
  (i128(first.cost.units) * second.volume(), i128(second.cost.units) * first.volume())
}

pub fn UnitCost.is_above(self, other: UnitCost) -> Bool {
  claim result
    == (@cost.units * other.contents.bottle.amount.units * other.contents.pack
      > other.cost.units * @contents.bottle.amount.units * @contents.pack)

  (own, others) = numerators(self, other)
  own > others
}

// Whether one of the two is at least twice the other.
pub fn UnitCost.is_far_from(self, other: UnitCost) -> Bool {
  (own, others) = numerators(self, other)
  own != others and (own >= 2 * others or others >= 2 * own)
}

// Shows the cost of the measure's usual unit, such as 100 ml, to four places.
pub fn UnitCost.show(self) -> Text {
  show_rounded(i128(@cost.units) * @contents.bottle.measure.shown_per, i128(@volume()) * 1000, 4)
}

// Shows the change as a percentage. One that's too small to show keeps its sign, as in +0.0%.
pub fn show_change(before: UnitCost, after: UnitCost) -> Text {
  (was, now) = numerators(before, after)
  if was == now { return "0%" }
  if was == 0 { return "was free" }
  "{if now > was { "+" } else { "-" }}{show_rounded((now - was).abs() * 100, was, 1)}%"
}

fn show_rounded(numerator: i128, denominator: i128, places: Int) -> Text {
  require numerator >= 0, denominator > 0, 1 <= places <= 4

  scale = 10.pow(places)
  rounded = numerator.mul_div(scale, denominator, :half_up) else panic("the ranges keep it small")
  "{rounded / scale}.{Int(rounded % scale).zero_pad(places)}"
}
