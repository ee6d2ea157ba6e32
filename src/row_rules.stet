// The rules that every row is proved to follow. None of this runs, and it's kept apart from the
// code that it judges, so that one slip can't change both.
import ./costs
import ./decisions { Corrections, Decision, Outcome, corrections }
import ./item { Correction, Item }
import ./margin
import ./money { Money, Percent }
import ./pairing
import ./product { differ_in_grade }
import ./row { Row, ThinMargin }

// A correction changes how the item is read, and nothing else about it.
spec fn holds(held: Item?, items: [Item], position: Size?, correction: Correction?) -> Bool {
  at = position else return held is none
  item = items.get(at) else return false
  held == if correction is some(read_as) { Item { ..item, product: read_as.product } } else { item }
}

pub spec fn holds_own_items(row: Row, catalog: [Item], price_list: [Item]) -> Bool {
  read_as = if row.decision is some(:same(_, _, given)) { given } else { Corrections {} }
  holds(row.was, catalog, row.entry.current(), read_as.was)
    and holds(row.now, price_list, row.entry.offered(), read_as.now)
}

pub spec fn keeps_grades_apart(row: Row) -> Bool {
  (some(was), some(now)) = (row.was, row.now) else return true
  not differ_in_grade(was.product, now.product)
}

pub spec fn changes_prices_only_if_sure(row: Row) -> Bool {
  match row.status() {
    :uncertain | :discontinued => row.listing == row.was
    :new => row.listing == row.now
    :paired => row.listing is some(item)
      and row.now is some(now)
      and item == Item { ..now, price: item.price }
  }
}

spec fn price_before_raise(row: Row) -> Money? { row.raised_from() else row.listing?.price }

// Until it's raised, a sure pair sells at the catalog's price for each bottle, and has no price if
// the catalog had none.
pub spec fn keeps_selling_price(row: Row) -> Bool {
  if row.status() is not :paired { return true }
  (some(was), some(item)) = (row.was, row.listing) else return false
  (some(before), some(after)) = (was.product.contents, item.product.contents) else return false
  price = was.price else return item.price is none
  margin.keeps_bottle_price(price, before.pack, price_before_raise(row), after.pack)
}

// What the catalog pays for doesn't become free, at any quantity.
pub spec fn is_still_paid_for(row: Row) -> Bool {
  was = row.was else return true
  item = row.listing else return false
  was.costs.base == 0
    or (item.costs.base > 0 and every discount in item.costs.discounts { discount.cost > 0 })
}

// Two items with clear contents in one measure are compared at every order size, and nothing else
// is.
pub spec fn shows_every_rise(row: Row) -> Bool {
  is_left_out = row.steps.is_empty() and not row.is_rise()
  (some(before), some(after)) = (row.was?.offer(), row.now?.offer()) else return is_left_out
  if before.contents.bottle.measure != after.contents.bottle.measure { return is_left_out }
  costs.covers_every_order(row.steps, before, after)
    and row.is_rise() == costs.some_order_costs_more(before, after)
}

// At some quantity, the cost is more than the price left room for, before any raise.
pub spec fn flags_thin_margin(row: Row, minimum: Percent) -> Bool {
  item = row.listing else return row.thin is none
  price = price_before_raise(row) else return row.thin is none
  room = price.units * (10_000 - minimum.units)
  (row.thin is not none)
    == (item.costs.base.units * 10_000 > room
      or any discount in item.costs.discounts { discount.cost.units * 10_000 > room })
}

// At no quantity is the cost more than the suggested price leaves room for.
pub spec fn suggests_enough(row: Row, minimum: Percent) -> Bool {
  (some(item), some(thin)) = (row.listing, row.thin) else return true
  room = thin.restoring_price.units * (10_000 - minimum.units)
  item.costs.base.units <= room
    and every discount in item.costs.discounts { discount.cost.units <= room }
}

// If it's asked for, a thin sure pair gets its suggested price, unless it's given away or that's
// over a billion. Nothing else is raised.
pub spec fn raises_as_asked(row: Row, raises_prices: Bool) -> Bool {
  thin = row.thin else return true
  is_due = raises_prices
    and row.status() is :paired
    and price_before_raise(row) != 0
    and thin.restoring_price <= 1_000_000_000
  if not is_due { return thin.raised_from is none }
  thin.raised_from is not none
    and row.listing?.price is some(price)
    and price.units == thin.restoring_price.units * 10_000
}

// A raised price is higher than it was, and gives the minimum margin at every quantity.
pub spec fn raises_enough(row: Row, minimum: Percent) -> Bool {
  before = row.raised_from() else return true
  item = row.listing else return false
  price = item.price else return false
  room = price.units * (10_000 - minimum.units)
  price > before
    and item.costs.base.units * 10_000 <= room
    and every discount in item.costs.discounts { discount.cost.units * 10_000 <= room }
}

// The two rows are the same, except that one may have a higher price, and then says what it was.
pub spec fn differs_only_by_raise(raised: Row, plain: Row) -> Bool {
  if raised.raised_from() is none { return raised == plain }
  (some(item), some(thin)) = (plain.listing, plain.thin) else return false
  (some(before), some(after)) = (item.price, raised.listing?.price) else return false
  after > before
    and raised == Row {
      ..plain,
      listing: Item { ..item, price: after },
      thin: ThinMargin { ..thin, raised_from: before },
    }
}

// Whether the outcome's items, after any `read as`, may share a row and be as sure as it says.
pub spec fn is_sound(outcome: Outcome, catalog: [Item], price_list: [Item]) -> Bool {
  :pair(from, to, doubt) = outcome.entry else return true
  read_as = corrections(outcome.decision)
  if doubt is none {
    return Decision.same(from, to, read_as).is_allowed(catalog, price_list)
  }

  outcome.decision is none and pairing.is_fair(outcome.entry, catalog, price_list)
}
