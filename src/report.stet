// Writes the summary that's printed in the terminal, with what's most urgent first.
import printf
import ./item { Item }
import ./margin { Margin }
import ./money { Percent }
import ./notes
import ./row { Row, Status }

pub fn write(
  rows: [Row],
  minimum: Percent,
  has_decisions: Bool = false,
  raises_prices: Bool = false,
) -> Text {
  paired_rises = rows.filter(row => row.status() is :paired and row.is_rise())
  hidden = paired_rises.filter(row => not row.covers().is_empty())
  plain = paired_rises.filter(row => row.covers().is_empty())

  var lines: List<Text> = [totals(rows)]
  if has_decisions {
    lines.push("Decided by you: {rows.count(row => row.decision is not none).with_commas()}")
  }

  if raises_prices {
    lines.push("Prices raised: {rows.count(row => row.raised_from() is not none).with_commas()}")
  }

  lines += section("Hidden price rises", hidden.map(row => hidden_rise(row)))
  lines += section(
    "Margins below {minimum.text().without_trailing_zeros()}%",
    rows.filter_map(row => thin_margin(row)),
  )
  lines += section(
    "Uncertain, so no price changes",
    with_status(rows, :uncertain).map(row => uncertain(row)),
  )
  lines += section("Renamed ranges", renamed_ranges(rows))
  lines += section("Other price rises", plain.map(row => [title(row)] + notes.unit_costs(row)))
  lines += section("New", with_status(rows, :new).map(row => unpaired(row)))
  lines += section("Discontinued", with_status(rows, :discontinued).map(row => unpaired(row)))

  // The supplier's text mustn't be able to add lines or control the terminal.
  lines.map(line => "{printf.replace_control_chars(line)}\n").join("")
}

fn with_status(rows: [Row], status: Status) -> List<Row> {
  rows.filter(row => row.status() == status)
}

fn totals(rows: [Row]) -> Text {
  current = rows.count(row => row.was is not none).with_noun("item", "items")
  offered = rows.count(row => row.now is not none).with_commas()
  counts = Status.all.map(
    status => "{rows.count(row => row.status() == status).with_commas()} {status.name}"
  )
  "{current} in the catalog and {offered} in the price list: {counts.join(", ")}"
}

// Each finding is a line, and then any details. A section with no findings is left out.
fn section(heading: Str, findings: [List<Text>]) -> List<Text> {
  if findings.is_empty() { return [] }
  var lines: List<Text> = ["", "{heading} ({findings.size.with_commas()})"]
  for finding in findings {
    for at, line in finding {
      lines.push(if at == 0 { "  {line}" } else { "      {line}" })
    }
  }

  lines
}

fn label(item: Item) -> Text {
  if item.code.is_empty() { item.description } else { "[{item.code}] {item.description}" }
}

fn title(row: Row) -> Text {
  [row.was.map(item => label(item)), row.now.map(item => label(item))]
    .filter_map(text => text)
    .join(" -> ")
}

fn hidden_rise(row: Row) -> List<Text> {
  first = row.steps[0]
  listed = "{money.show(first.before.cost)} -> {money.show(first.after.cost)}"
  [title(row), "{notes.hidden_by(row)}; listed cost {listed}"] + notes.unit_costs(row)
}

fn thin_margin(row: Row) -> List<Text>? {
  thin = try row.thin
  (some(item), some(before)) =
    (row.listing, row.was?.margin()) else panic("only a priced item has a margin")
  listed = item.margin() else panic("only a priced item has a margin")
  after = Margin { ..listed, price: thin.raised_from else listed.price }
  already = if thin.was_thin { ", already thin" } else { "" }
  remedy = if thin.raised_from is none { "raise the price" } else { "price raised" }
  [
    label(item),
    "{before.show()} -> {after.show()}{already}; {remedy} from {money.show(after.price)} to {thin.restoring_price}",
  ]
}

fn uncertain(row: Row) -> List<Text> {
  side = if row.now is none { " (catalog)" } else if row.was is none { " (price list)" } else { "" }
  ["{title(row)}{side}", notes.all(row).join("; ")] + notes.unit_costs(row)
}

fn unpaired(row: Row) -> List<Text> {
  [if row.has_reused_code { "{title(row)} (code reused)" } else { title(row) }]
}

// A single product whose wording changed isn't a range.
fn renamed_ranges(rows: [Row]) -> List<List<Text>> {
  var counts = Map<(Text, Text), Int>()
  for row in with_status(rows, :paired) {
    (some(was), some(now)) = (row.was, row.now) else panic("a pair has both items")
    if Set.of(was.product.name) != Set.of(now.product.name) {
      counts.increment((was.product.shown_name, now.product.shown_name))
    }
  }

  var findings = List<List<Text>>()
  for (was, now), count in counts {
    if count > 1 {
      findings.push(["\"{was}\" -> \"{now}\" ({count.with_commas()} items)"])
    }
  }

  findings
}
