// Writes the catalog update as CSV.
import csv
import ./contents { Count }
import ./costs { Costs }
import ./decisions { Decision }
import ./item { Item }
import ./money
import ./notes
import ./row { Row }

const source_headings: List<Str> = ["row", "code", "description", "costs", "reading"]

pub fn write(rows: [Row]) -> Text {
  quantities = discount_quantities(rows)

  // The supplier's text goes into cells, so none may run as a formula.
  var writer = csv.Writer.for_people(',', line_ending: :lf)
  writer.write_row(headings(quantities))
  for row in rows { writer.write_row(cells(row, quantities)) }

  // Without a byte-order mark, Excel garbles accents.
  text = writer.take_text()
  if text.bytes.is_ascii() { text } else { "\u{feff}{text}" }
}

fn discount_quantities(rows: [Row]) -> List<Count> {
  var quantities = Set<Count>()
  for row in rows {
    item = row.listing else continue
    for discount in item.costs.discounts { quantities.add(discount.packs) }
  }

  quantities.keys().sorted()
}

fn headings(quantities: [Count]) -> List<Text> {
  var all: List<Text> = ["status", "notes", "code", "description", "cost"]
  all += quantities.map(packs => "cost {packs}+")
  all += ["price", "margin", "old margin", "suggested price", "unit costs"]
  all += source_headings.map(heading => "old {heading}")
  all += source_headings.map(heading => "new {heading}")
  all + ["decision", "old read as", "new read as"]
}

fn cells(row: Row, quantities: [Count]) -> List<Text> {
  var all: List<Text> = [row.status().name, notes.all(row).join(" | ")]
  all += listing_cells(row.listing, quantities)
  all += [
    row.listing?.margin()?.show() else "",
    row.was?.margin()?.show() else "",
    row.thin?.restoring_price.text() else "",
    notes.unit_costs(row).join(" | "),
  ]
  all + source_cells(row.was) + source_cells(row.now) + decision_cells(row.decision)
}

// The code, the description, each cost and the price.
fn listing_cells(listing: Item?, quantities: [Count]) -> List<Text> {
  item = listing else return List.filled(quantities.size + 4, Text(""))
  var all: List<Text> = [item.code, item.description, money.show(item.costs.base)]
  for packs in quantities {
    discount = item.costs.discounts.first_where(candidate => candidate.packs == packs)
    all.push(discount.map(found => money.show(found.cost)) else "")
  }

  all.push(item.price.map(price => money.show(price)) else "")
  all
}

fn source_cells(source: Item?) -> List<Text> {
  item = source else return List.filled(source_headings.size, Text(""))
  ["{item.row}", item.code, item.description, show_costs(item.costs), item.product.show()]
}

// These are read back, if the update is given as the decisions.
fn decision_cells(decision: Decision?) -> List<Text> {
  match decision {
    none => ["", "", ""]
    some(:same(_, _, read_as)) => ["same", read_as.was?.text else "", read_as.now?.text else ""]
    some(:discontinued(_)) => ["discontinued", "", ""]
    some(:new(_)) => ["new", "", ""]
  }
}

fn show_costs(costs: Costs) -> Text {
  discounts =
    costs.discounts.map(discount => " | {money.show(discount.cost)} from {discount.packs}")
  money.show(costs.base) + discounts.join("")
}
