import ./model { Changeover, Finding, Line, amount_text }
import ./samples { items }
import ./sheet
import ./update

const catalog: Str = embed "../examples/catalog.csv"
const price_list: Str = embed "../examples/price-list.csv"
const expected: Str = embed "../examples/report.txt"

test "the example's report" {
  rows =
    update.build(sheet.read(catalog, :catalog).items, sheet.read(price_list, :price_list).items, 20)
  expect write(rows, 20) == expected
}

fn report_on(was: [Text], now: [Text]) -> Text {
  write(update.build(items(was).map(item => Item { ..item, price: 11 }), items(now), 5), 5)
}

test "a list with no changes has only its totals" {
  expect report_on(["A Comb"], ["A Comb"])
    == "1 item in the catalog and 1 in the price list: 1 paired, 0 uncertain, 0 new, 0 discontinued\n"
}

test "an item that lost a tie says which list it's from" {
  expect report_on(["A Comb"], ["B Comb", "C Comb"]).contains("  [C] Comb (price list)\n")
  expect report_on(["B Comb", "C Comb"], ["A Comb"]).contains("  [C] Comb (catalog)\n")
}

test "a margin that was thin before says so" {
  expect report_on(["A Comb @ 10.50"], ["A Comb @ 11"])
    .contains("4.5% -> 0.0%, already thin; raise the price from 11.00 to 11.58\n")
}

test "the supplier's text can't control the terminal" {
  expect report_on([], ["A Comb\u{1b}[2J\nCape"]).ends_with("  [A] Comb\u{fffd}[2J\u{fffd}Cape\n")
}

fn named(line: Line) -> Text {
  if line.code == "" { line.description() } else { "[{line.code}] {line.description()}" }
}

// Returns each section that the finding belongs in, with its lines there.
fn modeled_places(finding: Finding) -> List<(Text, List<Text>)> {
  heading = [finding.was, finding.now].filter_map(line => line.map(named)).join(" -> ")
  reused = if finding.is_reused { " (code reused)" } else { "" }
  var places = List<(Text, List<Text>)>()
  match (finding.status[..], finding.was, finding.now) {
    ("new", _, _) => places.push(("New", [heading + reused]))
    ("discontinued", _, _) => places.push(("Discontinued", [heading + reused]))
    ("uncertain", was, now) => {
      side = if now is none { " (catalog)" } else if was is none { " (price list)" } else { "" }
      lines = [heading + side, finding.notes().join("; ")] + finding.unit_costs()
      places.push(("Uncertain, so no price changes", lines))
    }
    (_, some(was), some(now)) if finding.hidden_by() != "" => {
      why = "{finding.hidden_by()}; listed cost {amount_text(was.cost)} -> {amount_text(now.cost)}"
      places.push(("Hidden price rises", [heading, why] + finding.unit_costs()))
    }
    else => if finding.is_rise() {
      places.push(("Other price rises", [heading] + finding.unit_costs()))
    }
  }

  if (finding.suggested_price(), finding.listing) is (some(suggested), some(line)) {
    margins = [finding.was?.margin(), line.margin()].filter_map(margin => margin).join(" -> ")
    already = if finding.was_thin() { ", already thin" } else { "" }
    price = line.price else panic("a thin margin has a price")
    advice = if finding.raised_price() is some(raised) {
      "{margins}{already}; price raised from {amount_text(price)} to {amount_text(raised)}"
    } else {
      "{margins}{already}; raise the price from {amount_text(price)} to {amount_text(suggested)}"
    }

    places.push(("Margins below {finding.minimum}%", [named(line), advice]))
  }

  places
}

fn modeled_renames(findings: [Finding]) -> List<(Text, List<Text>)> {
  changes = findings
    .filter(finding => finding.status == "paired" and finding.was?.range != finding.now?.range)
    .map(finding => "\"{finding.was?.range else ""}\" -> \"{finding.now?.range else ""}\"")
  Set.of(changes)
    .keys()
    .filter(change => changes.count(other => other == change) > 1)
    .map(
      change => (
        Text("Renamed ranges"),
        copy ["{change} ({changes.count(other => other == change)} items)"][..],
      )
    )
}

test "the whole report agrees with a plain model" (changeover: Changeover) {
  (rows, minimum) = (changeover.rows(), changeover.percent())
  findings = changeover.findings()
  counts = ["paired"[..], "uncertain", "new", "discontinued"].map(
    status => "{findings.count(finding => finding.status == status)} {status}"
  )
  var modeled = "{changeover.catalog().size.with_noun("item", "items")} in the catalog and "
    + "{changeover.price_list().size} in the price list: {counts.join(", ")}\n"
  has_decisions = not changeover.picks.is_empty()
  if has_decisions {
    modeled.add("Decided by you: {findings.count(finding => finding.decision != "")}\n")
  }

  if changeover.raises_prices {
    modeled.add("Prices raised: {findings.count(finding => finding.raised_price() is not none)}\n")
  }

  places = findings.flat_map(modeled_places) + modeled_renames(findings)
  headings: List<Text> = [
    "Hidden price rises",
    "Margins below {minimum}%",
    "Uncertain, so no price changes",
    "Renamed ranges",
    "Other price rises",
    "New",
    "Discontinued",
  ]
  for heading in headings {
    listed = places.filter(place => place.0 == heading)
    if not listed.is_empty() { modeled.add("\n{heading} ({listed.size})\n") }
    for (_, lines) in listed { modeled.add("  {lines.join("\n      ")}\n") }
  }

  expect write(rows, Percent(minimum), has_decisions, changeover.raises_prices) == modeled
}
