// Works out what becomes of each item.
import ./costs { Step }
import ./decisions { Decisions, Outcome, corrections }
import ./item { Correction, Item }
import ./margin
import ./matching { are_only_match, doubt_if_unchanged, entries_for }
import ./money { Percent }
import ./product { are_same_product }
import ./row { Row, ThinMargin }
import ./row_rules {
  changes_prices_only_if_sure, differs_only_by_raise, flags_thin_margin, holds_own_items, is_sound,
  is_still_paid_for, keeps_grades_apart, keeps_selling_price, raises_as_asked, raises_enough,
  shows_every_rise, suggests_enough,
}

// Returns the catalog's items in order, and then the price list's that have no partner.
pub fn build(
  catalog: [Item],
  price_list: [Item],
  minimum: Percent,
  decisions: Decisions = Decisions(),
  raises_prices: Bool = false,
) -> List<Row> {
  proved require decisions.are_allowed(catalog, price_list)

  // Every item is in exactly one row, which holds that very item.
  claim every at in 0..catalog.size { result.count(row => row.entry.current() == at) == 1 }
  claim every at in 0..price_list.size { result.count(row => row.entry.offered() == at) == 1 }
  claim every row in result { holds_own_items(row, catalog, price_list) }

  // Every decision is followed, and what none concerns stays as it was paired.
  spec entries = entries_for(catalog, price_list)
  claim every decision in decisions.given {
    any row in result { row.decision == decision }
  }

  claim every row in result {
    decisions.account_for(Outcome { entry: row.entry, decision: row.decision }, entries)
  }

  claim every entry in entries {
    decisions.concern(entry) or any row in result { row.entry == entry and row.decision is none }
  }

  claim every row in result {
    row == row_for(
      Outcome { entry: row.entry, decision: row.decision },
      catalog,
      price_list,
      all_codes(catalog, price_list),
      minimum,
      raises_prices,
    )
  }

  spec in_order = outcomes_for(catalog, price_list, decisions)
  claim result.size == in_order.size and every at, row in result {
    row.entry == in_order[at].entry and row.decision == in_order[at].decision
  }

  claim every row in result { keeps_grades_apart(row) }
  claim every row in result { changes_prices_only_if_sure(row) }
  claim every row in result { keeps_selling_price(row) }
  claim every row in result { is_still_paid_for(row) }
  claim every row in result { shows_every_rise(row) }
  claim every row in result {
    flags_thin_margin(row, minimum) and suggests_enough(row, minimum)
  }

  claim every row in result {
    raises_as_asked(row, raises_prices) and raises_enough(row, minimum)
  }

  // A sure pair is always compared.
  claim every row in result { row.status() is not :paired or not row.steps.is_empty() }

  // If both lists have a product, at least one of its two items gets a partner. If nothing about it
  // has changed, and neither list has it twice or their words single them out, they're a pair,
  // which is sure unless its cost falls to 0. A decision outranks both rules.
  claim every from, was in catalog {
    every to, now in price_list {
      if are_same_product(was.product, now.product) {
        (any row in result {
          row.was is not none
            and row.now is not none
            and (row.entry.current() == from or row.entry.offered() == to)
        })
          or any entry in entries {
            decisions.concern(entry) and (entry.current() == from or entry.offered() == to)
          }
      }
    }
  }

  claim every from in 0..catalog.size {
    every to in 0..price_list.size {
      if are_only_match(catalog, from, price_list, to)
          and not decisions.concern(:pair(from, to, none)) {
        any row in result {
          row.entry == :pair(from, to, doubt_if_unchanged(catalog[from], price_list[to]))
        }
      }
    }
  }

  outcomes = outcomes_for(catalog, price_list, decisions)
  codes = all_codes(catalog, price_list)
  rows =
    outcomes.map(outcome => row_for(outcome, catalog, price_list, codes, minimum, raises_prices))

  prove every entry in entries {
    decisions.concern(entry) or any row in rows { row.entry == entry and row.decision is none }
  }

  prove every entry in entries {
    if entry is :pair(from, to, _) and not decisions.concern(entry) {
      any row in rows {
        row.was is not none
          and row.now is not none
          and row.entry.current() == from
          and row.entry.offered() == to
      }
    }
  }

  prove every from in 0..catalog.size {
    every to in 0..price_list.size {
      if are_only_match(catalog, from, price_list, to)
          and not decisions.concern(:pair(from, to, none)) {
        any row in rows {
          row.entry == :pair(from, to, doubt_if_unchanged(catalog[from], price_list[to]))
        }
      }
    }
  }

  rows
}

// A decision changes only the rows of the items that it names, and of their former partners.
pub proof fn other_rows_are_unchanged(
  catalog: [Item],
  price_list: [Item],
  minimum: Percent,
  decisions: Decisions,
  raises_prices: Bool,
) {
  require decisions.are_allowed(catalog, price_list)

  claim if build(catalog, price_list, minimum, Decisions(), raises_prices) returns plain
      and build(catalog, price_list, minimum, decisions, raises_prices) returns decided {
    every row in plain { decisions.concern(row.entry) or decided.has(row) }
  }

  if build(catalog, price_list, minimum, Decisions(), raises_prices) returns plain
      and build(catalog, price_list, minimum, decisions, raises_prices) returns decided {
    entries = entries_for(catalog, price_list)
    prove every row in plain { row.decision is none }
    prove every row in plain { entries.has(row.entry) }
    prove every row in plain {
      decisions.concern(row.entry)
        or any other in decided { other.entry == row.entry and other.decision is none }
    }

    prove every row in plain {
      every other in decided {
        if other.entry == row.entry and other.decision is none { other == row }
      }
    }
  }
}

// Raising prices lowers none, changes no cost or pairing, and marks each price that it changes.
pub proof fn raising_changes_only_prices(
  catalog: [Item],
  price_list: [Item],
  minimum: Percent,
  decisions: Decisions,
) {
  require decisions.are_allowed(catalog, price_list)

  claim if build(catalog, price_list, minimum, decisions, false) returns plain
      and build(catalog, price_list, minimum, decisions, true) returns raised {
    raised.size == plain.size and every at, row in raised { differs_only_by_raise(row, plain[at]) }
  }
}

fn outcomes_for(catalog: [Item], price_list: [Item], decisions: Decisions) -> List<Outcome> {
  proved require decisions.are_allowed(catalog, price_list)

  spec entries = entries_for(catalog, price_list)
  claim every at in 0..catalog.size { result.count(outcome => outcome.entry.current() == at) == 1 }
  claim every at in 0..price_list.size {
    result.count(outcome => outcome.entry.offered() == at) == 1
  }

  claim every outcome in result { decisions.account_for(outcome, entries) }
  claim every outcome in result { is_sound(outcome, catalog, price_list) }
  claim every decision in decisions.given {
    any outcome in result { outcome.decision == decision }
  }

  claim every entry in entries { decisions.concern(entry) or result.has(Outcome { entry }) }

  outcomes = decisions.apply(entries_for(catalog, price_list))
  outcomes.sorted_by(
    outcome => (outcome.entry.current() else catalog.size, outcome.entry.offered() else 0)
  )
}

fn item_at(items: [Item], at: Size?, correction: Correction?) -> Item? {
  items[try at].corrected(correction)
}

fn row_for(
  outcome: Outcome,
  catalog: [Item],
  price_list: [Item],
  codes: Codes,
  minimum: Percent,
  raises_prices: Bool,
) -> Row {
  claim result.entry == outcome.entry and result.decision == outcome.decision
  claim holds_own_items(result, catalog, price_list)
  claim changes_prices_only_if_sure(result) and keeps_selling_price(result)
  claim shows_every_rise(result)
  claim flags_thin_margin(result, minimum) and suggests_enough(result, minimum)
  claim raises_as_asked(result, raises_prices) and raises_enough(result, minimum)
  claim if is_sound(outcome, catalog, price_list) {
    keeps_grades_apart(result)
      and is_still_paid_for(result)
      and (result.status() is not :paired or not result.steps.is_empty())
  }

  (entry, read_as) = (outcome.entry, corrections(outcome.decision))
  was = item_at(catalog, entry.current(), read_as.was)
  now = item_at(price_list, entry.offered(), read_as.now)
  listing = match (entry, was, now) {
    (:pair(_, _, none), some(current), some(offered)) => some(succeeded(current, offered))
    (:only_offered(_, none), _, _) => now
    else => was
  }

  row = Row {
    entry,
    decision: outcome.decision,
    was,
    now,
    listing,
    steps: compare(was, now) else [],
    has_reused_code: codes.is_reused(was, now),
    thin: thin_margin(was, listing, minimum),
  }

  if raises_prices { with_restoring_price(row) } else { row }
}

// A discontinued item is being sold off, an uncertain one changes no price, and one at 0 is a gift.
fn with_restoring_price(take row: Row) -> Row {
  (:paired, some(item), some(thin)) = (row.status(), row.listing, row.thin) else return row
  if item.price == 0 { return row }
  price = margin.as_price(thin.restoring_price) else return row
  Row {
    ..row,
    listing: Item { ..item, price },
    thin: ThinMargin { ..thin, raised_from: item.price },
  }
}

// The offered item takes the current one's place, at the same selling price for each bottle.
fn succeeded(current: Item, offered: Item) -> Item {
  (some(before), some(after)) = (current.product.contents, offered.product.contents)
    else panic("a pair with unclear contents is uncertain")
  price = if current.price is some(asked) {
    margin.price_for_pack(asked, before.pack, after.pack)
  } else {
    none
  }

  Item { ..offered, price }
}

fn compare(was: Item?, now: Item?) -> List<Step>? {
  (before, after) = (try was?.offer(), try now?.offer())
  if before.contents.bottle.measure != after.contents.bottle.measure { return none }
  costs.compare(before, after)
}

fn thin_margin(was: Item?, listing: Item?, minimum: Percent) -> ThinMargin? {
  after = try listing?.margin()
  if not after.is_below(minimum) { return none }
  ThinMargin {
    was_thin: was?.margin() is some(before) and before.is_below(minimum),
    restoring_price: margin.restoring_price(after.cost, minimum),
  }
}

data Codes { current: Set<Text>, offered: Set<Text> }

fn all_codes(catalog: [Item], price_list: [Item]) -> Codes {
  Codes { current: codes_of(catalog), offered: codes_of(price_list) }
}

fn codes_of(items: [Item]) -> Set<Text> { Set.of(items.filter_map(item => item.code_key())) }

// Whether either item's code stands for something else in the other list.
fn Codes.is_reused(self, was: Item?, now: Item?) -> Bool {
  (old_code, new_code) = (was?.code_key(), now?.code_key())
  old_code != new_code
    and ((old_code is some(code) and @offered.has(code))
      or (new_code is some(other) and @current.has(other)))
}
