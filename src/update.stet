// Works out what becomes of each item. `matching` pairs them, the decisions amend that, and
// `pricing` fills in each row.
import ./codes { all_codes }
import ./decisions { Decisions, Outcome }
import ./item { Item }
import ./matching { are_only_match, doubt_if_unchanged, entries_for }
import ./money { Percent }
import ./pricing { row_for }
import ./product { are_same_product }
import ./row { Row }
import ./row_rules {
  changes_prices_only_if_sure, differs_only_by_raise, flags_thin_margin, holds_own_items, is_sound,
  is_still_paid_for, keeps_grades_apart, keeps_selling_price, raises_as_asked, raises_enough,
  shows_every_rise, suggests_enough,
}

// Returns the catalog's items in order, and then the price list's that have no partner.
pub fn build(
  catalog: [Item],
  price_list: [Item],
  minimum: Percent,
  decisions: Decisions = Decisions(),
  raises_prices: Bool = false,
) -> List<Row> {
  proved require decisions.are_allowed(catalog, price_list)

  // Every item is in exactly one row, which holds that very item.
  claim every at in 0..catalog.size { result.count(row => row.entry.current() == at) == 1 }
  claim every at in 0..price_list.size { result.count(row => row.entry.offered() == at) == 1 }
  claim every row in result { holds_own_items(row, catalog, price_list) }

  // Every decision is followed, and what none concerns stays as it was paired.
  spec entries = entries_for(catalog, price_list)
  claim every decision in decisions.given {
    any row in result { row.decision == decision }
  }

  claim every row in result {
    decisions.account_for(Outcome { entry: row.entry, decision: row.decision }, entries)
  }

  claim every entry in entries {
    decisions.concern(entry) or any row in result { row.entry == entry and row.decision is none }
  }

  claim every row in result {
    row == row_for(
      Outcome { entry: row.entry, decision: row.decision },
      catalog,
      price_list,
      all_codes(catalog, price_list),
      minimum,
      raises_prices,
    )
  }

  spec in_order = outcomes_for(catalog, price_list, decisions)
  claim result.size == in_order.size and every at, row in result {
    row.entry == in_order[at].entry and row.decision == in_order[at].decision
  }

  claim every row in result { keeps_grades_apart(row) }
  claim every row in result { changes_prices_only_if_sure(row) }
  claim every row in result { keeps_selling_price(row) }
  claim every row in result { is_still_paid_for(row) }
  claim every row in result { shows_every_rise(row) }
  claim every row in result {
    flags_thin_margin(row, minimum) and suggests_enough(row, minimum)
  }

  claim every row in result {
    raises_as_asked(row, raises_prices) and raises_enough(row, minimum)
  }

  // A sure pair is always compared.
  claim every row in result { row.status() is not :paired or not row.steps.is_empty() }

  // If both lists have a product, at least one of its two items gets a partner. If nothing about it
  // has changed, and neither list has it twice or their words single them out, they're a pair,
  // which is sure unless its cost falls to 0. A decision outranks both rules.
  claim every from, was in catalog {
    every to, now in price_list {
      if are_same_product(was.product, now.product) {
        (any row in result {
          row.was is not none
            and row.now is not none
            and (row.entry.current() == from or row.entry.offered() == to)
        })
          or any entry in entries {
            decisions.concern(entry) and (entry.current() == from or entry.offered() == to)
          }
      }
    }
  }

  claim every from in 0..catalog.size {
    every to in 0..price_list.size {
      if are_only_match(catalog, from, price_list, to)
          and not decisions.concern(:pair(from, to, none)) {
        any row in result {
          row.entry == :pair(from, to, doubt_if_unchanged(catalog[from], price_list[to]))
        }
      }
    }
  }

  outcomes = outcomes_for(catalog, price_list, decisions)
  codes = all_codes(catalog, price_list)
  rows =
    outcomes.map(outcome => row_for(outcome, catalog, price_list, codes, minimum, raises_prices))

  prove every entry in entries {
    decisions.concern(entry) or any row in rows { row.entry == entry and row.decision is none }
  }

  prove every entry in entries {
    if entry is :pair(from, to, _) and not decisions.concern(entry) {
      any row in rows {
        row.was is not none
          and row.now is not none
          and row.entry.current() == from
          and row.entry.offered() == to
      }
    }
  }

  prove every from in 0..catalog.size {
    every to in 0..price_list.size {
      if are_only_match(catalog, from, price_list, to)
          and not decisions.concern(:pair(from, to, none)) {
        any row in rows {
          row.entry == :pair(from, to, doubt_if_unchanged(catalog[from], price_list[to]))
        }
      }
    }
  }

  rows
}

fn outcomes_for(catalog: [Item], price_list: [Item], decisions: Decisions) -> List<Outcome> {
  proved require decisions.are_allowed(catalog, price_list)

  spec entries = entries_for(catalog, price_list)
  claim every at in 0..catalog.size { result.count(outcome => outcome.entry.current() == at) == 1 }
  claim every at in 0..price_list.size {
    result.count(outcome => outcome.entry.offered() == at) == 1
  }

  claim every outcome in result { decisions.account_for(outcome, entries) }
  claim every outcome in result { is_sound(outcome, catalog, price_list) }
  claim every decision in decisions.given {
    any outcome in result { outcome.decision == decision }
  }

  claim every entry in entries { decisions.concern(entry) or result.has(Outcome { entry }) }

  outcomes = decisions.apply(entries_for(catalog, price_list))
  outcomes.sorted_by(
    outcome => (outcome.entry.current() else catalog.size, outcome.entry.offered() else 0)
  )
}

// A decision changes only the rows of the items that it names, and of their former partners.
pub proof fn other_rows_are_unchanged(
  catalog: [Item],
  price_list: [Item],
  minimum: Percent,
  decisions: Decisions,
  raises_prices: Bool,
) {
  require decisions.are_allowed(catalog, price_list)

  claim if build(catalog, price_list, minimum, Decisions(), raises_prices) returns plain
      and build(catalog, price_list, minimum, decisions, raises_prices) returns decided {
    every row in plain { decisions.concern(row.entry) or decided.has(row) }
  }

  if build(catalog, price_list, minimum, Decisions(), raises_prices) returns plain
      and build(catalog, price_list, minimum, decisions, raises_prices) returns decided {
    entries = entries_for(catalog, price_list)
    prove every row in plain { row.decision is none }
    prove every row in plain { entries.has(row.entry) }
    prove every row in plain {
      decisions.concern(row.entry)
        or any other in decided { other.entry == row.entry and other.decision is none }
    }

    prove every row in plain {
      every other in decided {
        if other.entry == row.entry and other.decision is none { other == row }
      }
    }
  }
}

// Raising prices lowers none, changes no cost or pairing, and marks each price that it changes.
pub proof fn raising_changes_only_prices(
  catalog: [Item],
  price_list: [Item],
  minimum: Percent,
  decisions: Decisions,
) {
  require decisions.are_allowed(catalog, price_list)

  claim if build(catalog, price_list, minimum, decisions, false) returns plain
      and build(catalog, price_list, minimum, decisions, true) returns raised {
    raised.size == plain.size and every at, row in raised { differs_only_by_raise(row, plain[at]) }
  }
}
