// Works out what becomes of each item.
import ./costs { Step }
import ./decisions { Corrections, Decision, Decisions, Outcome, corrections }
import ./item { Correction, Item }
import ./margin
import ./matching { are_only_match, doubt_if_unchanged, entries_for }
import ./money { Hundredths, Money, Percent }
import ./pairing { Doubt, Entry }
import ./product { are_same_product, differ_in_grade }
import ./rises { Cover }

pub type Status = paired | uncertain | new | discontinued

pub data Row {
  entry: Entry,
  decision: Decision?,  // The one that gave the row its status.
  was: Item?,
  now: Item?,
  listing: Item?,     // What the catalog should say from now on.
  steps: List<Step>,  // Empty if there's nothing to compare.
  has_reused_code: Bool,
  thin: ThinMargin?,
}

pub data ThinMargin {
  was_thin: Bool,
  restoring_price: Hundredths,
  raised_from: Money? = none,  // The thin price, if the restoring price has taken its place.
}

pub fn Row.doubt(self) -> Doubt? {
  match @entry {
    :pair(_, _, doubt) | :only_current(_, doubt) | :only_offered(_, doubt) => doubt
  }
}

pub fn Row.status(self) -> Status {
  claim (result is :paired) == (@entry is :pair(_, _, none))
  claim (result is :new) == (@entry is :only_offered(_, none))
  claim (result is :discontinued) == (@entry is :only_current(_, none))

  if @doubt() is not none { return :uncertain }
  match @entry {
    :pair(_, _, _) => :paired
    :only_current(_, _) => :discontinued
    :only_offered(_, _) => :new
  }
}

pub fn Row.is_rise(self) -> Bool { @steps.any(step => step.is_rise()) }

pub fn Row.raised_from(self) -> Money? { @thin?.raised_from }

pub fn Row.covers(self) -> List<Cover> { rises.covers(@steps, @has_reused_code) }

// A correction changes how the item is read, and nothing else about it.
spec fn holds(held: Item?, items: [Item], position: Size?, correction: Correction?) -> Bool {
  at = position else return held is none
  item = items.get(at) else return false
  held == if correction is some(read_as) { Item { ..item, product: read_as.product } } else { item }
}

spec fn holds_own_items(row: Row, catalog: [Item], price_list: [Item]) -> Bool {
  read_as = if row.decision is some(:same(_, _, given)) { given } else { Corrections {} }
  holds(row.was, catalog, row.entry.current(), read_as.was)
    and holds(row.now, price_list, row.entry.offered(), read_as.now)
}

spec fn keeps_grades_apart(row: Row) -> Bool {
  (some(was), some(now)) = (row.was, row.now) else return true
  not differ_in_grade(was.product, now.product)
}

spec fn changes_prices_only_if_sure(row: Row) -> Bool {
  match row.status() {
    :uncertain | :discontinued => row.listing == row.was
    :new => row.listing == row.now
    :paired => row.listing is some(item)
      and row.now is some(now)
      and item == Item { ..now, price: item.price }
  }
}

spec fn price_before_raise(row: Row) -> Money? { row.raised_from() else row.listing?.price }

// Until it's raised, a sure pair sells at the catalog's price for each bottle, and has no price if
// the catalog had none.
spec fn keeps_selling_price(row: Row) -> Bool {
  if row.status() is not :paired { return true }
  (some(was), some(item)) = (row.was, row.listing) else return false
  (some(before), some(after)) = (was.product.contents, item.product.contents) else return false
  price = was.price else return item.price is none
  margin.keeps_bottle_price(price, before.pack, price_before_raise(row), after.pack)
}

// What the catalog pays for doesn't become free, at any quantity.
spec fn is_still_paid_for(row: Row) -> Bool {
  was = row.was else return true
  item = row.listing else return false
  was.costs.base == 0
    or (item.costs.base > 0 and every discount in item.costs.discounts { discount.cost > 0 })
}

// Two items with clear contents in one measure are compared at every order size, and nothing else
// is.
spec fn shows_every_rise(row: Row) -> Bool {
  is_left_out = row.steps.is_empty() and not row.is_rise()
  (some(before), some(after)) = (row.was?.offer(), row.now?.offer()) else return is_left_out
  if before.contents.bottle.measure != after.contents.bottle.measure { return is_left_out }
  costs.covers_every_order(row.steps, before, after)
    and row.is_rise() == costs.some_order_costs_more(before, after)
}

// At some quantity, the cost is more than the price left room for, before any raise.
spec fn flags_thin_margin(row: Row, minimum: Percent) -> Bool {
  item = row.listing else return row.thin is none
  price = price_before_raise(row) else return row.thin is none
  room = price.units * (10_000 - minimum.units)
  (row.thin is not none)
    == (item.costs.base.units * 10_000 > room
      or any discount in item.costs.discounts { discount.cost.units * 10_000 > room })
}

// At no quantity is the cost more than the suggested price leaves room for.
spec fn suggests_enough(row: Row, minimum: Percent) -> Bool {
  (some(item), some(thin)) = (row.listing, row.thin) else return true
  room = thin.restoring_price.units * (10_000 - minimum.units)
  item.costs.base.units <= room
    and every discount in item.costs.discounts { discount.cost.units <= room }
}

// If it's asked for, a thin sure pair gets its suggested price, unless it's given away or that's
// over a billion. Nothing else is raised.
spec fn raises_as_asked(row: Row, raises_prices: Bool) -> Bool {
  thin = row.thin else return true
  is_due = raises_prices
    and row.status() is :paired
    and price_before_raise(row) != 0
    and thin.restoring_price <= 1_000_000_000
  if not is_due { return thin.raised_from is none }
  thin.raised_from is not none
    and row.listing?.price is some(price)
    and price.units == thin.restoring_price.units * 10_000
}

// A raised price is higher than it was, and gives the minimum margin at every quantity.
spec fn raises_enough(row: Row, minimum: Percent) -> Bool {
  before = row.raised_from() else return true
  item = row.listing else return false
  price = item.price else return false
  room = price.units * (10_000 - minimum.units)
  price > before
    and item.costs.base.units * 10_000 <= room
    and every discount in item.costs.discounts { discount.cost.units * 10_000 <= room }
}

// Returns the catalog's items in order, and then the price list's that have no partner.
pub fn build(
  catalog: [Item],
  price_list: [Item],
  minimum: Percent,
  decisions: Decisions = Decisions(),
  raises_prices: Bool = false,
) -> List<Row> {
  proved require decisions.are_allowed(catalog, price_list)

  // Every item is in exactly one row, which holds that very item.
  claim every at in 0..catalog.size { result.count(row => row.entry.current() == at) == 1 }
  claim every at in 0..price_list.size { result.count(row => row.entry.offered() == at) == 1 }
  claim every row in result { holds_own_items(row, catalog, price_list) }

  // Every decision is followed, and what none concerns stays as it was paired.
  spec entries = entries_for(catalog, price_list)
  claim every decision in decisions.given {
    any row in result { row.decision == decision }
  }

  claim every row in result {
    decisions.account_for(Outcome { entry: row.entry, decision: row.decision }, entries)
  }

  claim every entry in entries {
    decisions.concern(entry) or any row in result { row.entry == entry and row.decision is none }
  }

  claim every row in result {
    row == row_for(
      Outcome { entry: row.entry, decision: row.decision },
      catalog,
      price_list,
      all_codes(catalog, price_list),
      minimum,
      raises_prices,
    )
  }

  spec in_order = outcomes_for(catalog, price_list, decisions)
  claim result.size == in_order.size and every at, row in result {
    row.entry == in_order[at].entry and row.decision == in_order[at].decision
  }

  claim every row in result { keeps_grades_apart(row) }
  claim every row in result { changes_prices_only_if_sure(row) }
  claim every row in result { keeps_selling_price(row) }
  claim every row in result { is_still_paid_for(row) }
  claim every row in result { shows_every_rise(row) }
  claim every row in result {
    flags_thin_margin(row, minimum) and suggests_enough(row, minimum)
  }

  claim every row in result {
    raises_as_asked(row, raises_prices) and raises_enough(row, minimum)
  }

  // A sure pair is always compared.
  claim every row in result { row.status() is not :paired or not row.steps.is_empty() }

  // If both lists have a product, at least one of its two items gets a partner. If nothing about it
  // has changed, and neither list has it twice or their words single them out, they're a pair,
  // which is sure unless its cost falls to 0. A decision outranks both rules.
  claim every from, was in catalog {
    every to, now in price_list {
      if are_same_product(was.product, now.product) {
        (any row in result {
          row.was is not none
            and row.now is not none
            and (row.entry.current() == from or row.entry.offered() == to)
        })
          or any entry in entries {
            decisions.concern(entry) and (entry.current() == from or entry.offered() == to)
          }
      }
    }
  }

  claim every from in 0..catalog.size {
    every to in 0..price_list.size {
      if are_only_match(catalog, from, price_list, to)
          and not decisions.concern(:pair(from, to, none)) {
        any row in result {
          row.entry == :pair(from, to, doubt_if_unchanged(catalog[from], price_list[to]))
        }
      }
    }
  }

  outcomes = outcomes_for(catalog, price_list, decisions)
  codes = all_codes(catalog, price_list)
  rows =
    outcomes.map(outcome => row_for(outcome, catalog, price_list, codes, minimum, raises_prices))

  prove every entry in entries {
    decisions.concern(entry) or any row in rows { row.entry == entry and row.decision is none }
  }

  prove every entry in entries {
    if entry is :pair(from, to, _) and not decisions.concern(entry) {
      any row in rows {
        row.was is not none
          and row.now is not none
          and row.entry.current() == from
          and row.entry.offered() == to
      }
    }
  }

  prove every from in 0..catalog.size {
    every to in 0..price_list.size {
      if are_only_match(catalog, from, price_list, to)
          and not decisions.concern(:pair(from, to, none)) {
        any row in rows {
          row.entry == :pair(from, to, doubt_if_unchanged(catalog[from], price_list[to]))
        }
      }
    }
  }

  rows
}

// A decision changes only the rows of the items that it names, and of their former partners.
pub proof fn other_rows_are_unchanged(
  catalog: [Item],
  price_list: [Item],
  minimum: Percent,
  decisions: Decisions,
  raises_prices: Bool,
) {
  require decisions.are_allowed(catalog, price_list)

  claim if build(catalog, price_list, minimum, Decisions(), raises_prices) returns plain
      and build(catalog, price_list, minimum, decisions, raises_prices) returns decided {
    every row in plain { decisions.concern(row.entry) or decided.has(row) }
  }

  if build(catalog, price_list, minimum, Decisions(), raises_prices) returns plain
      and build(catalog, price_list, minimum, decisions, raises_prices) returns decided {
    entries = entries_for(catalog, price_list)
    prove every row in plain { row.decision is none }
    prove every row in plain { entries.has(row.entry) }
    prove every row in plain {
      decisions.concern(row.entry)
        or any other in decided { other.entry == row.entry and other.decision is none }
    }

    prove every row in plain {
      every other in decided {
        if other.entry == row.entry and other.decision is none { other == row }
      }
    }
  }
}

// The two rows are the same, except that one may have a higher price, and then says what it was.
spec fn differs_only_by_raise(raised: Row, plain: Row) -> Bool {
  if raised.raised_from() is none { return raised == plain }
  (some(item), some(thin)) = (plain.listing, plain.thin) else return false
  (some(before), some(after)) = (item.price, raised.listing?.price) else return false
  after > before
    and raised == Row {
      ..plain,
      listing: Item { ..item, price: after },
      thin: ThinMargin { ..thin, raised_from: before },
    }
}

// Raising prices lowers none, changes no cost or pairing, and marks each price that it changes.
pub proof fn raising_changes_only_prices(
  catalog: [Item],
  price_list: [Item],
  minimum: Percent,
  decisions: Decisions,
) {
  require decisions.are_allowed(catalog, price_list)

  claim if build(catalog, price_list, minimum, decisions, false) returns plain
      and build(catalog, price_list, minimum, decisions, true) returns raised {
    raised.size == plain.size and every at, row in raised { differs_only_by_raise(row, plain[at]) }
  }
}

// Whether the outcome's items, after any `read as`, may share a row and be as sure as it says.
spec fn is_sound(outcome: Outcome, catalog: [Item], price_list: [Item]) -> Bool {
  :pair(from, to, doubt) = outcome.entry else return true
  read_as = corrections(outcome.decision)
  if doubt is none {
    return Decision.same(from, to, read_as).is_allowed(catalog, price_list)
  }

  outcome.decision is none and pairing.is_fair(outcome.entry, catalog, price_list)
}

fn outcomes_for(catalog: [Item], price_list: [Item], decisions: Decisions) -> List<Outcome> {
  proved require decisions.are_allowed(catalog, price_list)

  spec entries = entries_for(catalog, price_list)
  claim every at in 0..catalog.size { result.count(outcome => outcome.entry.current() == at) == 1 }
  claim every at in 0..price_list.size {
    result.count(outcome => outcome.entry.offered() == at) == 1
  }

  claim every outcome in result { decisions.account_for(outcome, entries) }
  claim every outcome in result { is_sound(outcome, catalog, price_list) }
  claim every decision in decisions.given {
    any outcome in result { outcome.decision == decision }
  }

  claim every entry in entries { decisions.concern(entry) or result.has(Outcome { entry }) }

  outcomes = decisions.apply(entries_for(catalog, price_list))
  outcomes.sorted_by(
    outcome => (outcome.entry.current() else catalog.size, outcome.entry.offered() else 0)
  )
}

fn item_at(items: [Item], at: Size?, correction: Correction?) -> Item? {
  items[try at].corrected(correction)
}

fn row_for(
  outcome: Outcome,
  catalog: [Item],
  price_list: [Item],
  codes: Codes,
  minimum: Percent,
  raises_prices: Bool,
) -> Row {
  claim result.entry == outcome.entry and result.decision == outcome.decision
  claim holds_own_items(result, catalog, price_list)
  claim changes_prices_only_if_sure(result) and keeps_selling_price(result)
  claim shows_every_rise(result)
  claim flags_thin_margin(result, minimum) and suggests_enough(result, minimum)
  claim raises_as_asked(result, raises_prices) and raises_enough(result, minimum)
  claim if is_sound(outcome, catalog, price_list) {
    keeps_grades_apart(result)
      and is_still_paid_for(result)
      and (result.status() is not :paired or not result.steps.is_empty())
  }

  (entry, read_as) = (outcome.entry, corrections(outcome.decision))
  was = item_at(catalog, entry.current(), read_as.was)
  now = item_at(price_list, entry.offered(), read_as.now)
  listing = match (entry, was, now) {
    (:pair(_, _, none), some(current), some(offered)) => some(succeeded(current, offered))
    (:only_offered(_, none), _, _) => now
    else => was
  }

  row = Row {
    entry,
    decision: outcome.decision,
    was,
    now,
    listing,
    steps: compare(was, now) else [],
    has_reused_code: codes.is_reused(was, now),
    thin: thin_margin(was, listing, minimum),
  }

  if raises_prices { with_restoring_price(row) } else { row }
}

// A discontinued item is being sold off, an uncertain one changes no price, and one at 0 is a gift.
fn with_restoring_price(take row: Row) -> Row {
  (:paired, some(item), some(thin)) = (row.status(), row.listing, row.thin) else return row
  if item.price == 0 { return row }
  price = margin.as_price(thin.restoring_price) else return row
  Row {
    ..row,
    listing: Item { ..item, price },
    thin: ThinMargin { ..thin, raised_from: item.price },
  }
}

// The offered item takes the current one's place, at the same selling price for each bottle.
fn succeeded(current: Item, offered: Item) -> Item {
  (some(before), some(after)) = (current.product.contents, offered.product.contents)
    else panic("a pair with unclear contents is uncertain")
  price = if current.price is some(asked) {
    margin.price_for_pack(asked, before.pack, after.pack)
  } else {
    none
  }

  Item { ..offered, price }
}

fn compare(was: Item?, now: Item?) -> List<Step>? {
  (before, after) = (try was?.offer(), try now?.offer())
  if before.contents.bottle.measure != after.contents.bottle.measure { return none }
  costs.compare(before, after)
}

fn thin_margin(was: Item?, listing: Item?, minimum: Percent) -> ThinMargin? {
  after = try listing?.margin()
  if not after.is_below(minimum) { return none }
  ThinMargin {
    was_thin: was?.margin() is some(before) and before.is_below(minimum),
    restoring_price: margin.restoring_price(after.cost, minimum),
  }
}

data Codes { current: Set<Text>, offered: Set<Text> }

fn all_codes(catalog: [Item], price_list: [Item]) -> Codes {
  Codes { current: codes_of(catalog), offered: codes_of(price_list) }
}

fn codes_of(items: [Item]) -> Set<Text> { Set.of(items.filter_map(item => item.code_key())) }

// Whether either item's code stands for something else in the other list.
fn Codes.is_reused(self, was: Item?, now: Item?) -> Bool {
  (old_code, new_code) = (was?.code_key(), now?.code_key())
  old_code != new_code
    and ((old_code is some(code) and @offered.has(code))
      or (new_code is some(other) and @current.has(other)))
}
