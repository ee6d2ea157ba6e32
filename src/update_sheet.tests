import unicode
import ./decision_sheet
import ./model { Changeover, Finding, Line, amount_text }
import ./sheet
import ./update

fn written(catalog: Str, price_list: Str) -> Text {
  write(
    update.build(
      sheet.read("code,description,cost,6+,price\n{catalog}", :catalog).items,
      sheet.read("code,description,cost,12+\n{price_list}", :price_list).items,
      20,
    )
  )
}

// Returns each cell of the first row that isn't empty, with its heading.
fn first_row(text: Str) -> List<Text> {
  var reader = csv.named_reader(text, ','), shown = List<Text>()
  expect reader.next()
  for at, cell in reader.row {
    if not cell.is_empty() { shown.push("{reader.names[at]}: {cell}") }
  }

  shown
}

test "a sure pair's row has the new costs, and all that was compared" {
  expect first_row(written("A,Hydra Shampoo 1L,10,9,13", "B,Hydra Shp 900ml,10.8,10%")) == [
    "status: paired",
    "notes: hidden rise (smaller bottle, worse discount) | thin margin",
    "code: B",
    "description: Hydra Shp 900ml",
    "cost: 10.80",
    "cost 12+: 9.72",
    "price: 13.00",
    "margin: 16.9%",
    "old margin: 23.0%",
    "suggested price: 13.50",
    "unit costs: from 1: 1.0000 -> 1.2000 per 100 ml (+20.0%)"
      + " | from 6: 0.9000 -> 1.2000 per 100 ml (+33.3%)"
      + " | from 12: 0.9000 -> 1.0800 per 100 ml (+20.0%)",
    "old row: 2",
    "old code: A",
    "old description: Hydra Shampoo 1L",
    "old costs: 10.00 | 9.00 from 6",
    "old reading: range hydra | kind shampoo | contents 1000 ml",
    "new row: 2",
    "new code: B",
    "new description: Hydra Shp 900ml",
    "new costs: 10.80 | 9.72 from 12",
    "new reading: range hydra | kind shampoo | contents 900 ml",
  ]
}

test "an uncertain pair's row has the old costs and price, to the last place" {
  expect first_row(written("A,Gel 1L,10.123456,9,13.005", "B,Gel 1kg,20,19"))[..7] == [
    "status: uncertain",
    "notes: the sizes aren't in the same measure",
    "code: A",
    "description: Gel 1L",
    "cost: 10.123456",
    "cost 6+: 9.00",
    "price: 13.005",
  ]
}

test "every kind of row has a cell for each heading" {
  text = written("A,Comb,1,,\nB,Gel 275ml,2,1,5", "A,Cape,3,2\nC,Gel 250ml,2,\nD,Gel 300ml,2,")
  rows = csv.rows(text, ',')
  expect rows.all(row => row.size == rows[0].size)
  expect rows[1..].map(row => row[..8].join(",")) == [
    "discontinued,code reused,A,Comb,1.00,,,",
    "uncertain,another item fits as well | hidden rise (smaller bottle, worse discount),B,"
      + "Gel 275ml,2.00,1.00,,5.00",
    "new,code reused | needs a price,A,Cape,3.00,,2.00,",
    "uncertain,another item fits as well,,,,,,",
  ]
}

test "a spreadsheet won't run the supplier's text, or garble it" {
  text = written("", "=1+1,Crème,1,")
  expect text.starts_with("\u{feff}status,") and first_row(text).has("code: '=1+1")
}

// Returns the cells that aren't empty, by heading.
fn modeled_cells(finding: Finding) -> Map<Text, Text> {
  var cells = Map<Text, Text>()
  cells["status"] = finding.status
  cells["decision"] = finding.decision
  cells["notes"] = finding.notes().join(" | ")
  cells["old margin"] = finding.was?.margin() else ""
  cells["suggested price"] = finding.suggested_price().map(amount_text) else ""
  cells["unit costs"] = finding.unit_costs().join(" | ")
  if finding.listing is some(line) {
    cells["code"] = line.code
    cells["description"] = line.description()
    cells["cost"] = amount_text(line.cost)
    for (packs, cost) in line.deals { cells["cost {packs}+"] = amount_text(cost) }
    price = finding.raised_price() else line.price
    cells["price"] = price.map(amount_text) else ""
    cells["margin"] = Line { ..line, price }.margin() else ""
  }

  for (side, source) in [("old", finding.was), ("new", finding.now)] {
    line = source else continue
    deals = line.deals.map(((packs, cost)) => " | {amount_text(cost)} from {packs}")
    cells["{side} row"] = "{line.row}"
    cells["{side} code"] = line.code
    cells["{side} description"] = line.description()
    cells["{side} read as"] = line.read_as()
    cells["{side} costs"] = amount_text(line.cost) + deals.join("")
    cells["{side} reading"] =
      "range {line.range} | shade {line.level}.1 | contents {contents_text(line)}"
  }

  cells.retain((_, cell) => not cell.is_empty())
  cells
}

fn contents_text(line: Line) -> Text {
  if line.unit == "" { return "unclear" }
  "{if line.pack > 1 { "{line.pack} x " } else { "" }}{line.amount} {line.unit}"
}

test "every cell of the update agrees with a plain model" (changeover: Changeover) {
  rows = changeover.rows()
  var reader = csv.named_reader(write(rows), ',')
  for finding in changeover.findings() {
    expect reader.next()
    var cells = Map<Text, Text>()
    for at, cell in reader.row {
      if not cell.is_empty() { cells[reader.names[at]] = csv.unescape_formula(cell) }
    }

    expect cells == modeled_cells(finding)
  }

  expect not reader.next()
}

// Writes the update for two lists and some decisions, each given as CSV.
fn decided(catalog: Str, price_list: Str, choices: Str) -> Text {
  (was, now) = (sheet.read(catalog, :catalog).items, sheet.read(price_list, :price_list).items)
  write(update.build(was, now, 20, decision_sheet.read(choices, was, now)))
}

test "the last three columns carry the decision that gave each row its status" {
  text = decided(
    "code,description,cost,price\nA,Strips 5 Rolls,3,5\nB,Comb,1,2\nC,Cape,1,2\nD,Gel,1,2",
    "code,description,cost\nA,STRIPS 4 PK,3\nB,COMB,1\nC,CAPE,1\nD,GEL,1",
    "decision,old description,new description,old read as\n"
      + "SAME,Strips 5 Rolls,STRIPS 4 PK,Strips 5 pack\ndifferent,Comb,COMB,\nnew,,CAPE,",
  )
  expect csv.rows(text, ',').map(row => "{row[0]}: {row.last_items(3).join(",")}") == [
    "status: decision,old read as,new read as",
    "paired: same,Strips 5 pack,",
    "discontinued: discontinued,,",
    "uncertain: ,,",
    "paired: ,,",
    "new: new,,",
    "new: new,,",
  ]
  expect first_row(text).has("old description: Strips 5 Rolls")
  expect first_row(text).has("old reading: range strips | contents 5 pieces")
}

// What a spreadsheet, a CSV reader or the writer's guard against formulas treats specially.
const awkward: List<Str> = [
  "'",
  "=",
  "+",
  "-",
  "@",
  ",",
  ";",
  "|",
  "\t",
  "\n",
  "\r",
  "\"",
  " ",
  "\u{a0}",
  "\u{feff}",
  "é",
  "7",
  "true",
]

type Awkward = Int where 0 <= it < 18
type Wording = List<Awkward> where it.size <= 5

fn spelled(wording: Wording) -> Text { wording.map(at => awkward[at]).join("") }

fn quoted(cell: Str) -> Text { "\"{cell.replace("\"", "\"\"")}\"" }

test "an update given back gives the same update, whatever its texts hold" (
  wordings: List<(Wording, Wording)>,
) {
  var catalog = "code,description,cost,price\n", price_list = "code,description,cost\n"
  var choices = "decision,old description,new description,old row,new row,old read as,new read as\n"
  for at, (name, reading) in wordings {
    text = if unicode.trim(spelled(name)).is_empty() { "Gel" } else { spelled(name) }
    (cell, read_as) = (quoted(text), quoted(spelled(reading)))
    catalog.add("A,{cell},1,2\n")
    price_list.add("A,{cell},1\n")
    choices.add("same,{cell},{cell},{at + 2},{at + 2},{read_as},{read_as}\n")
  }

  first = decided(catalog, price_list, choices)
  expect decided(catalog, price_list, first) == first
}

test "a read as with a space behind a ' survives being given back" {
  (catalog, price_list) =
    ("code,description,cost,price\nA,Gel,1,2", "code,description,cost\nA,Gel,1")
  choices = "decision,old description,new description,old read as\nsame,Gel,Gel,' Gel"
  first = decided(catalog, price_list, choices)
  expect decided(catalog, price_list, first) == first
}

test "an update is read back though a description has a semicolon and a line break" {
  catalog = "code,description,cost,price\nA,\";\n'\",1,2"
  price_list = "code,description,cost\nA,\";\n'\",1"
  choices = "decision,old description,new description\nsame,\";\n'\",\";\n'\""
  first = decided(catalog, price_list, choices)
  expect decided(catalog, price_list, first) == first
}

test "an update given back gives the same update, whatever was decided" (changeover: Changeover) {
  first = write(changeover.rows())
  expect write(changeover.rows_for(first)) == first
}
