import ./samples { items, same }
import ./update

const catalog: List<Text> = [
  "A Hydra Mask 150ml", "B Lumina 7.1 60ml", "C Lumina 7.3 60ml", "D Comb",
]

const price_list: List<Text> = [
  "W Cape", "X Hydra Mask 150ml", "Y Vivida 7.1 60ml", "Z Vivida 7.3 60ml",
]

// Shows each row by its codes and its doubt or status, with a * if it carries a decision.
fn settled(given: [Decision], different: [(Size, Size)] = []) -> Text {
  var all = Decisions()
  for decision in given { all.add(decision) }
  for (from, to) in different { all.add_different(from, to) }
  update.build(items(catalog), items(price_list), 20, all)
    .map(row => {
      mark = if row.decision is none { "" } else { "*" }
      "{row.was?.code else ""}{row.now?.code else ""} {row.doubt()?.name else row.status().name}{mark}"
    })
    .join(", ")
}

const undecided = "AX paired, BY maybe_renamed, CZ maybe_renamed, D discontinued, W new"

expect settled([]) == undecided

test "confirming one shade doesn't confirm its range" {
  expect settled([same(1, 2)]) == "AX paired, BY paired*, CZ maybe_renamed, D discontinued, W new"
}

test "a decision that confirms the pairing is carried too" {
  expect settled([same(0, 1), :discontinued(3), :new(0)])
    == "AX paired*, BY maybe_renamed, CZ maybe_renamed, D discontinued*, W new*"
}

test "an item that loses its partner is alone and uncertain, in its list's order" {
  expect settled([:discontinued(1), :new(1)])
    == "A lost_partner, B discontinued*, CZ maybe_renamed, D discontinued, "
      + "W new, X new*, Y lost_partner"
}

test "different parts only two items that would have shared a row" {
  expect settled([], [(0, 0), (1, 3), (3, 0)]) == undecided
  expect settled(each<List<Decision>>([], [:discontinued(0)], [:new(1)]), [(0, 1)])
    == "A discontinued*, BY maybe_renamed, CZ maybe_renamed, D discontinued, W new, X new*"
}

test "same may give another partner to an item that different has parted" {
  var all = Decisions()
  all.add_different(0, 0)
  all.add(same(0, 1))
  rows = update.build(items(["A Comb", "B Cape"]), items(["X Comb", "Y Cape"]), 20, all)
  expect rows.map(row => row.entry)
    == [:pair(0, 1, none), :only_current(1, :lost_partner), :only_offered(0, none)]
  expect rows.map(row => row.decision) == [same(0, 1), none, :new(0)]
}

fn objection(was: Str, now: Str) -> Objection? {
  same(0, 0).objection(items(["A {was}"]), items(["B {now}"]))
}

test "what stands in the way of same" {
  expect objection("Lumina 7.1 60ml", "Lumina 7.3 60ml") == :other_grade
  expect objection("Oxy 6% 1L", each("Oxy 30 vol 1L", "Oxy 1L")) == :other_grade
  expect objection("Gel 60ml + 6ml", "Gel 60ml") == :unclear_current
  expect objection("Gel 60ml", "Gel 60ml + 6ml") == :unclear_offered
  expect objection("Gel 60ml", each("Gel 60g", "Gel")) == :other_measure
  expect objection("Gel 60ml", "Gel 60ml @ 0") == :zero_cost
}

test "no other doubt does" {
  expect objection("Hydra Shampoo 1L", "Volta Kids Mask 6 x 50ml @ 900") is none
  expect objection("Lumina 5 60ml", "Lumina 5 Ash 60ml") is none
  expect objection("Poster @ 0", "Poster @ 0") is none
}
