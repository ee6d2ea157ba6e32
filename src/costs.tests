import ./unit_cost { show_change }

fn offer(pack: Count, base: Money, discounts: [(Count, Money)]) -> Offer {
  costs = Costs { base, discounts: discounts.map(((packs, cost)) => Discount { packs, cost }) }
  Offer { contents: Contents { pack }, costs }
}

fn changes(before: Offer, after: Offer) -> Text {
  compare(before, after)
    .map(step => "{step.bottles} {show_change(step.before, step.after)}")
    .join(", ")
}

test "a discount that now needs a larger order is a rise in between" {
  expect changes(offer(1, 10, [(6, 8)]), offer(1, 10, [(12, 8)])) == "1 0%, 6 +25.0%, 12 0%"
}

test "a discount that's gone is a rise" {
  expect changes(offer(1, 10, [(6, 8)]), offer(1, 10, [])) == "1 0%, 6 +25.0%"
}

test "discounts line up by bottles when the pack changes" {
  expect changes(offer(12, 120, [(2, 96)]), offer(6, 60, [(4, 48)])) == "1 0%, 24 0%"
}

type Small = Int where 1 <= it <= 4
data SmallOffer { pack: Small, base: Small, at_two: Small?, at_three: Small? }

fn SmallOffer.offer(self) -> Offer {
  var discounts = List<(Count, Money)>()
  if @at_two is some(cost) { discounts.push((2, Money(cost))) }
  if @at_three is some(cost) { discounts.push((3, Money(cost))) }
  offer(@pack, Money(@base), discounts)
}

// The cost of 12 bottles, at the rate for this order. Every small pack count divides 12.
fn SmallOffer.dozen(self, bottles: Int) -> Int {
  packs = bottles / @pack
  three = if packs >= 3 { @at_three } else { none }
  two = if packs >= 2 { @at_two } else { none }
  (three else two else @base) * 12 / @pack
}

test "the steps say whether an order of any size costs more" (was: SmallOffer, now: SmallOffer) {
  steps = compare(was.offer(), now.offer())
  for bottles in 1..=13 {
    step = steps.last_where(candidate => candidate.bottles <= bottles) else panic("one starts at 1")
    expect step.is_rise() == (now.dozen(bottles) > was.dozen(bottles))
  }
}
