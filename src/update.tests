import ./costs { Costs, Discount }
import ./money { Money }
import ./rises { Cover }
import ./row { Status, ThinMargin }
import ./samples { items }

// Every item of the catalog sells for 15, and the minimum margin is 20%.
fn updated(was: [Text], now: [Text]) -> List<Row> {
  build(items(was).map(item => Item { ..item, price: 15 }), items(now), 20)
}

test "a sure pair takes the new code, description and cost, and keeps its price" {
  [row] = updated(["A Hydra Shampoo 1L"], ["B HYDRA SHP 1000ml @ 11"]) else panic("one row")
  expect row.status() == :paired and row.is_rise() and row.covers() == [] and row.thin is none
  expect row.listing == Item { ..items(["B HYDRA SHP 1000ml @ 11"])[0], price: 15 }
}

test "an uncertain pair changes nothing, but its rise is still shown" {
  [row] = updated(["A Hydra Shampoo 1L"], ["B Hydra Shampoo 500ml @ 14"]) else panic("one row")
  expect row.status() == :uncertain and row.listing == row.was and row.thin is none
  expect row.covers() == [:smaller_bottle]
}

test "a new item has no price, and one that lost a tie isn't listed" {
  rows = updated(["A Comb", "B Gel 275ml"], ["C Cape", "D Gel 250ml", "E Gel 300ml"])
  expect rows.map(row => row.status()) == [:discontinued, :uncertain, :new, :uncertain]
  expect rows.map(row => row.listing?.price) == [15, 15, none, none]
  expect rows[2].listing == rows[2].now and rows[3].listing is none
}

test "a rise is found behind a smaller bottle, a changed pack and a reused code" {
  rows = updated(
    ["A Shampoo 1L", "B Mask 12x100ml", "C Silk 7.1", "D Silk 8.1"],
    ["A Shampoo 900ml @ 9.50", "B Mask 10x100ml @ 9", "C Silk 8.1", "D Silk 7.1 @ 11"],
  )
  expect rows.map(row => row.covers()) == [[:smaller_bottle], [:changed_pack], [:reused_code], []]
  expect rows.map(row => row.has_reused_code) == [false, false, true, true]
  expect rows[1].listing?.price == 12.5
}

test "a sure pair has no price if the catalog had none, or if it would be over a billion" {
  (was, now) = (items(["A Gel 60ml"])[0], items(["A Gel 2x60ml @ 20"]))
  expect build([was], now, 20).map(row => (row.status(), row.listing?.price)) == [(:paired, none)]
  expect build([Item { ..was, price: 500_000_000 }], now, 20)[0].listing?.price == 1_000_000_000
  expect build([Item { ..was, price: 500_000_000.01 }], now, 20)[0].listing?.price is none
}

test "a smaller bottle that costs as much less is no rise" {
  [row] = updated(["A Shampoo 1L"], ["A Shampoo 900ml @ 9"]) else panic("one row")
  expect not row.is_rise() and row.covers() == []
}

fn discounted(base: Money, packs: Int, cost: Money) -> List<Item> {
  [
    Item {
      ..items(["A Comb"])[0],
      costs: Costs { base, discounts: [Discount { packs, cost }] },
      price: 15,
    },
  ]
}

test "a discount that shrinks hides a rise, but one that's only rounded doesn't" {
  was = discounted(10, 6, 9)
  expect build(was, discounted(10, 12, 9), 20)[0].covers() == [:worse_discount]
  expect build(was, discounted(10.2, 6, 10), 20)[0].covers() == [:worse_discount]
  expect build(was, discounted(10.5, 6, 9.46), 20)[0].covers() == []
}

test "a thin margin is flagged, with the price that restores it" {
  expect updated(["A Comb"], ["A Comb @ 12"])[0].thin is none
  expect updated(["A Comb"], ["A Comb @ 12.01"])[0].thin
    == ThinMargin { was_thin: false, restoring_price: 15.02 }
  expect updated(["A Comb @ 13"], ["A Comb @ 13"])[0].thin?.was_thin == true
  expect build(discounted(10, 6, 9), discounted(10, 6, 14), 20)[0].thin is not none
}

// Few values of each part, so that items often share a code, a range or a shade.
type Choice = Int where 0 <= it < 3

data Sample {
  code: Choice,
  range: Choice,
  shade: Choice,
  strength: Choice,
  size: Choice,
  cost: Choice,
}

// The two lists spell the same shades and strengths differently.
fn Sample.line(self, is_new: Bool) -> Text {
  range =
    (if is_new { ["Silk"[..], "Chroma", "Silk Pro"] } else { ["Silk"[..], "Gloss", ""] })[@range]
  shade = (if is_new { ["7/1"[..], "7-10", "6 G"] } else { ["7.1"[..], "7.10", "6G"] })[@shade]
  strength = (if is_new { ["20 vol"[..], "30 vol", ""] } else { ["6%"[..], "9%", ""] })[@strength]
  size = ["60ml"[..], "50ml", "6x60ml"][@size]
  "C{@code} {range} {shade} {strength} {size} @ {9 + 2 * @cost}"
}

test "the rules hold for any two lists" (was: List<Sample>, now: List<Sample>) {
  (old_lines, new_lines) = (was.map(one => one.line(false)), now.map(one => one.line(true)))
  rows = updated(old_lines, new_lines)
  expect rows.filter_map(row => row.was?.row) == List.filled_by(was.size, at => at + 2)
  expect rows.filter_map(row => row.now?.row).sorted() == List.filled_by(now.size, at => at + 2)
  for row in rows {
    if row.status() is :uncertain { expect row.listing == row.was }
    (some(current), some(offered)) = (row.was, row.now) else continue
    (before, after) = (was[current.row - 2], now[offered.row - 2])
    expect before.shade == after.shade and before.strength == after.strength
    volumes = [60, 50, 360]
    expect row.is_rise()
      == ((9 + 2 * after.cost) * volumes[before.size] > (9 + 2 * before.cost) * volumes[after.size])
  }
}

test "the order of the price list doesn't change a sure pair" (
  was: List<Sample>,
  now: List<Sample>,
) {
  (old_lines, new_lines) = (was.map(one => one.line(false)), now.map(one => one.line(true)))
  expect sure_pairs(old_lines, new_lines) == sure_pairs(old_lines, new_lines.reversed())
}

fn sure_pairs(was: [Text], now: [Text]) -> List<(Int?, Text?)> {
  updated(was, now)
    .filter(row => row.status() is :paired)
    .map(row => (row.was?.row, row.now?.description))
}

// What becomes of an item whose description changes, and whose cost doesn't.
fn outcome(was: Str, now: Str) -> (Status, List<Cover>) {
  row = updated(["A Hydra {was}"], ["A Hydra {now}"])[0]
  (row.status(), row.covers())
}

test "a size that's a fraction hides no rise" {
  expect outcome("Shampoo Gallon", "Shampoo Half Gallon") == (:uncertain, [:smaller_bottle])
  expect outcome("Oil (.5oz)", "Oil (.45oz)") == (:paired, [:smaller_bottle])
  expect outcome("Oil ¾L", "Oil ½L") == (:paired, [:smaller_bottle])
  expect outcome("Bleach 2kgs", "Bleach 1.8kgs") == (:paired, [:smaller_bottle])
}

test "a pack count in words hides no rise" {
  expect outcome("Gel 60ml Dozen", "Gel 60ml Ten Pack") == (:paired, [:changed_pack])
  expect outcome("Gel 60ml Triple Pack", "Gel 60ml") == (:uncertain, [:changed_pack])
  expect outcome("Gel 60ml Duo", "Gel 60ml").0 == :uncertain
}

test "amounts that add up or multiply aren't taken for one that's repeated" {
  expect outcome("Gel 250ml + 250ml free", "Gel 250ml").0 == :uncertain
  expect outcome("Gel 250ml + 20% free", "Gel 250ml").0 == :uncertain
  expect outcome("Ampoules 10 x 10 x 5ml", "Ampoules 10 x 5ml").0 == :uncertain
}

test "a cost that falls to 0 is uncertain, unless the pair is already in doubt" {
  was: List<Text> = ["A Hydra Mask 300ml"]
  expect samples.paired(was, ["B {each("Hydra", "Hydra Professional")} Mask 300ml @ 0"])
    == "A?B:zero_cost"
  expect samples.paired(was, ["B Hydra Mask 270ml @ 0"]) == "A?B:distant_cost"
  expect samples.paired(was, ["B Hydra Mask 300ml @ 0", "C Hydra Mask 300ml"]) == "?C A?B:tie"
  expect samples.paired(["A Comb @ 0"], ["B Comb @ {each("0", "1")}"]) == "A=B"
}

fn priced(line: Str, price: Money?) -> List<Item> { [Item { ..items([line])[0], price }] }

// The first row's price with --raise-prices, and what it was raised from.
fn raised(was: [Item], now: [Item], minimum: Percent = 20) -> (Money?, Money?) {
  row = build(was, now, minimum, raises_prices: true)[0]
  (row.listing?.price, row.raised_from())
}

test "a thin price is raised, even if it was thin already, and no other is" {
  expect raised(priced("A Comb @ {each(6, 7)}", 8), items(["A Comb @ 7"])) == (8.75, 8)
  expect raised(priced("A Comb @ 6", 8.75), items(["A Comb @ 7"])) == (8.75, none)
  expect raised(priced("A Comb @ 6", 8.749999), items(["A Comb @ 7"])) == (8.75, 8.749999)
  expect raised(priced("A Comb @ 6", 8), items(["A Comb @ 9"]), 0) == (9, 8)
  expect raised(priced("A Comb @ 6", none), items(["A Comb @ 7"])) == (none, none)
}

test "a price is raised from its new pack's, and for the dearest quantity" {
  expect raised(priced("A Gel 12x250ml @ 24", 36), items(["A Gel 6x250ml @ 15"])) == (18.75, 18)
  expect raised(discounted(10, 6, 9), discounted(10, 6, 14)) == (17.5, 15)
}

test "a discontinued, uncertain or free item keeps its thin price" {
  was = priced("A Gel 1L @ 7", 8)
  expect raised(was, []) == (8, none)
  expect raised(was, items(["A Gel 1kg @ 7"])) == (8, none)
  expect raised(priced("A Gel 1L @ 7", 0), items(["A Gel 1L @ 7"])) == (0, none)
}

test "an item that lost a tie keeps its thin price" {
  was = priced("A Gel 1L @ 7", 8) + priced("B Gel 1L @ 7", 8)
  row = build(was, items(["C Gel 1L"]), 20, raises_prices: true)[1]
  expect row.entry == :only_current(1, :tie) and row.thin is not none and row.listing == was[1]
}

test "a price is raised to a billion, and no higher" {
  was = priced("A Comb", 1)
  expect raised(was, items(["A Comb @ 800000000"])) == (1_000_000_000, 1)
  expect raised(was, items(["A Comb @ 800000000.000001"])) == (1, none)
  expect raised(was, items(["A Comb @ 1000000000"]), 99.99) == (1, none)
}
