import ./samples { items }
import ./sheet

const catalog: Str = embed "../examples/catalog.csv"
const price_list: Str = embed "../examples/price-list.csv"
const expected: Str = embed "../examples/report.txt"

test "the example's report" {
  rows =
    update.build(sheet.read(catalog, :catalog).items, sheet.read(price_list, :price_list).items, 20)
  expect write(rows, 20) == expected
}

fn report_on(was: [Str], now: [Str]) -> Text {
  write(update.build(items(was).map(item => Item { ..item, price: 11 }), items(now), 5), 5)
}

test "a list with no changes has only its totals" {
  expect report_on(["A Comb"], ["A Comb"])
    == "1 item in the catalog and 1 in the price list: 1 paired, 0 uncertain, 0 new, 0 discontinued\n"
}

test "an item that lost a tie says which list it's from" {
  expect report_on(["A Comb"], ["B Comb", "C Comb"]).contains("  [C] Comb (price list)\n")
  expect report_on(["B Comb", "C Comb"], ["A Comb"]).contains("  [C] Comb (catalog)\n")
}

test "a margin that was thin before says so" {
  expect report_on(["A Comb @ 10.50"], ["A Comb @ 11"])
    .contains("4.5% -> 0.0%, already thin; raise the price from 11.00 to 11.58\n")
}

test "the supplier's text can't control the terminal" {
  expect report_on([], ["A Comb\u{1b}[2J\nCape"]).ends_with("  [A] Comb\u{fffd}[2J\u{fffd}Cape\n")
}
