// Says whether a product's other sizes bear out a code that moves from one bottle to another.
import ./contents { Bottle }

// One item's bottle, which is none if it's unclear, and all that its list has the product in.
pub data Lineup { own: Bottle?, all: Set<Bottle> }

// If as many sizes go as come, the two have the same place among them. Otherwise neither has a
// nearer one.
pub fn are_in_step(was: Lineup, now: Lineup) -> Bool {
  (some(before), some(after)) = (was.own, now.own) else return true
  if before == after or before.measure != after.measure { return true }
  (gone, come) = (was.amounts_not_in(now), now.amounts_not_in(was))
  (from, to) = (before.amount.units, after.amount.units)
  if gone.size == come.size {
    return gone.count(amount => amount < from) == come.count(amount => amount < to)
  }

  gap = (from - to).abs()
  gone.all(amount => (amount - to).abs() >= gap)
    and come.all(amount => (amount - from).abs() >= gap)
}

// Returns the amounts, in the item's own measure, that only this list has.
fn Lineup.amounts_not_in(self, other: Lineup) -> List<Int> {
  @all.difference(other.all)
    .keys()
    .filter(bottle => bottle.measure == @own?.measure)
    .map(bottle => Int(bottle.amount.units))
}
