// Fills in one row: what the catalog should list and at what price, its unit costs and its margin.
import ./codes { Codes }
import ./costs { Step }
import ./decisions { Outcome, corrections }
import ./item { Correction, Item }
import ./margin
import ./money { Percent }
import ./row { Row, ThinMargin }
import ./row_rules {
  changes_prices_only_if_sure, flags_thin_margin, holds_own_items, is_sound, is_still_paid_for,
  keeps_grades_apart, keeps_selling_price, raises_as_asked, raises_enough, shows_every_rise,
  suggests_enough,
}

pub fn row_for(
  outcome: Outcome,
  catalog: [Item],
  price_list: [Item],
  codes: Codes,
  minimum: Percent,
  raises_prices: Bool,
) -> Row {
  claim result.entry == outcome.entry and result.decision == outcome.decision
  claim holds_own_items(result, catalog, price_list)
  claim changes_prices_only_if_sure(result) and keeps_selling_price(result)
  claim shows_every_rise(result)
  claim flags_thin_margin(result, minimum) and suggests_enough(result, minimum)
  claim raises_as_asked(result, raises_prices) and raises_enough(result, minimum)
  claim if is_sound(outcome, catalog, price_list) {
    keeps_grades_apart(result)
      and is_still_paid_for(result)
      and (result.status() is not :paired or not result.steps.is_empty())
  }

  (entry, read_as) = (outcome.entry, corrections(outcome.decision))
  was = item_at(catalog, entry.current(), read_as.was)
  now = item_at(price_list, entry.offered(), read_as.now)
  listing = match (entry, was, now) {
    (:pair(_, _, none), some(current), some(offered)) => some(succeeded(current, offered))
    (:only_offered(_, none), _, _) => now
    else => was
  }

  row = Row {
    entry,
    decision: outcome.decision,
    was,
    now,
    listing,
    steps: compare(was, now) else [],
    has_reused_code: codes.is_reused(was, now),
    thin: thin_margin(was, listing, minimum),
  }

  if raises_prices { with_restoring_price(row) } else { row }
}

fn item_at(items: [Item], at: Size?, correction: Correction?) -> Item? {
  items[try at].corrected(correction)
}

// The offered item takes the current one's place, at the same selling price for each bottle.
fn succeeded(current: Item, offered: Item) -> Item {
  (some(before), some(after)) = (current.product.contents, offered.product.contents)
    else panic("a pair with unclear contents is uncertain")
  price = if current.price is some(asked) {
    margin.price_for_pack(asked, before.pack, after.pack)
  } else {
    none
  }

  Item { ..offered, price }
}

fn compare(was: Item?, now: Item?) -> List<Step>? {
  (before, after) = (try was?.offer(), try now?.offer())
  if before.contents.bottle.measure != after.contents.bottle.measure { return none }
  costs.compare(before, after)
}

fn thin_margin(was: Item?, listing: Item?, minimum: Percent) -> ThinMargin? {
  after = try listing?.margin()
  if not after.is_below(minimum) { return none }
  ThinMargin {
    was_thin: was?.margin() is some(before) and before.is_below(minimum),
    restoring_price: margin.restoring_price(after.cost, minimum),
  }
}

// A discontinued item is being sold off, an uncertain one changes no price, and one at 0 is a gift.
fn with_restoring_price(take row: Row) -> Row {
  (:paired, some(item), some(thin)) = (row.status(), row.listing, row.thin) else return row
  if item.price == 0 { return row }
  price = margin.as_price(thin.restoring_price) else return row
  Row {
    ..row,
    listing: Item { ..item, price },
    thin: ThinMargin { ..thin, raised_from: item.price },
  }
}
