// A slow, plain model of all that's written about a changeover. It's told which items share a row
// and how sure that is, and works out the rest from drawn lists, with none of the program's code.
import ./money { Percent }
import ./pairing { Doubt, Entry }
import ./sheet
import ./update { Row }

type Choice = Int where 0 <= it < 4
type Cost = Int where 0 <= it < 5
type Level = Int where 5 <= it <= 10

// The last of these is unclear.
const sizes: List<(Str, Int, Str)> = [
  ("60ml", 60, "ml"),
  ("54ml", 54, "ml"),
  ("30ml", 30, "ml"),
  ("60g", 60, "g"),
  ("60ml + 6ml", 0, ""),
]

// Amounts are in millionths, for each bottle. Some differ by too little to show, and some leave a
// margin of exactly 20%.
const bottle_costs: List<Int> = [4_000_000, 4_000_100, 3_600_000, 4_400_000, 0]
const bottle_prices: List<Int> = [5_000_000, 5_555_000, 9_000_000, 0]
const percents_off: List<Int> = [0, 9, 10, 25]

type Deal = percent_off(Choice) | cost(Choice) | zero

// What one list says of a product.
data Terms {
  code: Choice,
  is_unusual: Bool,  // Whether the size may be far from the usual one, or not comparable with it.
  size: Choice,
  pack: Choice,
  cost: Cost,
  few: Deal?,
  many: Deal?,
  price: Choice?,
}

data Product { is_renamed: Bool, level: Level, was: Terms, now: Terms, fate: Fate }
type Fate = goes_on | stays_the_same | is_dropped | is_launched

type Products = List<Product> where it.size <= 12
type Minimum = Int where 0 <= it < 100

pub data Changeover { products: Products, minimum: Minimum? }

pub data Line {
  row: Int,
  code: Text,
  range: Text,
  level: Int,
  size: Text,
  amount: Int,
  unit: Text,
  pack: Int,
  cost: Int,
  deals: List<(Int, Int)>,  // Each quantity, with its cost.
  deal_cells: List<Text>,
  price: Int?,
}

fn Terms.line(self, row: Int, range: Str, level: Int, few_packs: Int) -> Line {
  (size, amount, unit) = sizes[if @is_unusual { @size + 1 } else { @size % 2 }]
  pack = [1, 1, 6, 7][@pack]
  cost = bottle_costs[@cost] * pack
  var deals = List<(Int, Int)>(), deal_cells = List<Text>()
  for (packs, deal) in [(few_packs, @few), (12, @many)] {
    match deal {
      none => deal_cells.push("")
      some(:zero) => deal_cells.push("0")
      some(:percent_off(at)) => {
        deal_cells.push("{percents_off[at]}%")
        deals.push((packs, cost * (100 - percents_off[at]) / 100))
      }
      some(:cost(at)) => {
        deal_cells.push(amount_text(bottle_costs[at] * pack))
        deals.push((packs, bottle_costs[at] * pack))
      }
    }
  }

  Line {
    row,
    code: ["", "A", "a", "B{level}"][@code],
    range,
    level,
    size,
    amount,
    unit,
    pack,
    cost,
    deals,
    deal_cells,
    price: @price.map(at => bottle_prices[at] * pack),
  }
}

pub fn Changeover.catalog(self) -> List<Line> {
  kept = @products.filter(product => product.fate is not :is_launched)
  List.filled_by(kept.size, at => {
    kept[at].was.line(at + 2, if kept[at].is_renamed { "gloss" } else { "silk" }, kept[at].level, 2)
  })
}

pub fn Changeover.price_list(self) -> List<Line> {
  kept = @products.filter(product => product.fate is not :is_dropped).reversed()
  List.filled_by(kept.size, at => {
    terms = if kept[at].fate is :stays_the_same { kept[at].was } else { kept[at].now }
    range = if kept[at].is_renamed { "chroma" } else { "silk" }
    Line { ..terms.line(at + 2, range, kept[at].level, 3), price: none }
  })
}

pub fn Changeover.percent(self) -> Int { @minimum else 20 }

// The comma and the quotes have to be escaped.
pub fn Line.description(self) -> Text { "\"{@range}\", {@level}.1 {@pack} x {@size}" }

fn as_csv(headings: Str, lines: [Line]) -> Text {
  var text = "{headings}\n"
  for line in lines {
    quoted = "\"{line.description().replace("\"", "\"\"")}\""
    cells = [line.code, quoted, amount_text(line.cost)] + line.deal_cells
    text.add("{cells.join(",")},{line.price.map(amount_text) else ""}\n")
  }

  text
}

// Returns the program's own rows.
pub fn Changeover.rows(self) -> List<Row> {
  catalog = sheet.read(as_csv("code,description,cost,2+,cost 12+,price", @catalog()), :catalog)
  price_list =
    sheet.read(as_csv("code,description,cost,cost 3+,12+,rrp", @price_list()), :price_list)
  update.build(catalog.items, price_list.items, Percent(@percent()))
}

pub fn amount_text(millionths: Int) -> Text {
  places = [2, 3, 4, 5].first_where(count => millionths % 10.pow(6 - count) == 0) else 6
  rounded(millionths, 1_000_000, places)
}

// Rounds a fraction half up.
fn rounded(numerator: Int, denominator: Int, places: Int) -> Text {
  scale = 10.pow(places)
  units = (2 * numerator * scale + denominator) / (2 * denominator)
  "{units / scale}.{(units % scale).zero_pad(places)}"
}

pub fn Line.cost_for(self, bottles: Int) -> Int {
  var cost = @cost
  for (packs, deal) in @deals {
    if bottles / @pack >= packs { cost = deal }
  }

  cost
}

fn Line.highest_cost(self) -> Int {
  @deals.map(deal => deal.1).max().map(deal => max(deal, @cost)) else @cost
}

pub fn Line.margin(self) -> Text? {
  price = try @price
  if price == 0 { return "none" }
  tenths = ((price - @highest_cost()) * 1000).floor_div(price)
  "{if tenths < 0 { "-" } else { "" }}{rounded(tenths.abs(), 10, 1)}%"
}

pub fn Line.is_thin(self, minimum: Int) -> Bool {
  @price is some(price) and (price - @highest_cost()) * 100 < price * minimum
}

// All that's said of one row.
pub data Finding {
  status: Text,
  doubt: Text?,
  was: Line?,
  now: Line?,
  listing: Line?,
  is_reused: Bool,
  minimum: Int,
}

pub fn Changeover.findings(self, entries: [Entry]) -> List<Finding> {
  (catalog, price_list) = (@catalog(), @price_list())
  entries.map(entry => {
    sides: (Line?, Line?, Doubt?) = match entry {
      :pair(from, to, doubt) => (some(catalog[from]), some(price_list[to]), doubt)
      :only_current(at, doubt) => (some(catalog[at]), none, doubt)
      :only_offered(at, doubt) => (none, some(price_list[at]), doubt)
    }

    (was, now, told) = sides

    // A pair that would be sure is uncertain if its cost falls to 0.
    falls_to_zero = was is some(line) and line.cost > 0 and now?.cost == 0
    doubt: Doubt? = if told is not none | some(:zero_cost) {
      told
    } else if falls_to_zero {
      :zero_cost
    } else {
      none
    }

    (status, listing) = match (was, now) {
      _ if doubt is not none => ("uncertain", was)
      (some(before), some(after)) =>
        ("paired", some(Line { ..after, price: carried(before, after) }))
      (_, none) => ("discontinued", was)
      (none, _) => ("new", now)
    }

    is_reused = was?.code.lower_ascii() != now?.code.lower_ascii()
      and (has_code(price_list, was) or has_code(catalog, now))
    Finding { status, doubt: doubt?.message, was, now, listing, is_reused, minimum: @percent() }
  })
}

fn has_code(lines: [Line], line: Line?) -> Bool {
  line is some(one)
    and one.code != ""
    and lines.any(other => other.code.equals_no_case_ascii(one.code))
}

fn carried(was: Line, now: Line) -> Int? {
  price = try was.price
  if was.pack == now.pack { price } else { (price * now.pack).ceil_div(was.pack * 10_000) * 10_000 }
}

fn Finding.compared(self) -> (Line, Line)? {
  (was, now) = (try @was, try @now)
  if was.unit != "" and was.unit == now.unit { (was, now) } else { none }
}

// Both unit costs, over one denominator.
fn scaled(was: Line, now: Line, bottles: Int) -> (Int, Int) {
  (was.cost_for(bottles) * now.amount * now.pack, now.cost_for(bottles) * was.amount * was.pack)
}

// Tries every order, up to one that earns every discount.
fn Finding.dearer_orders(self) -> List<Int> {
  (was, now) = @compared() else return []
  List.filled_by(12 * 7, at => at + 1).filter(bottles => {
    (before, after) = scaled(was, now, bottles)
    after > before
  })
}

pub fn Finding.is_rise(self) -> Bool { not @dearer_orders().is_empty() }

pub fn Finding.hidden_by(self) -> Text {
  dearer = @dearer_orders()
  (was, now) = @compared() else return ""
  if dearer.is_empty() { return "" }

  // The share of the listed cost that's paid has gone up by a point.
  has_lost_point = was.cost > 0 and dearer.any(bottles => {
    (now.cost_for(bottles) * was.cost - was.cost_for(bottles) * now.cost) * 100
      >= was.cost * now.cost
  })

  [
    (now.amount < was.amount, "smaller bottle"[..]),
    (now.pack != was.pack, "changed pack"),
    (has_lost_point or not dearer.has(1), "worse discount"),
    (@is_reused, "reused code"),
  ]
    .filter(cover => cover.0)
    .map(cover => cover.1)
    .join(", ")
}

pub fn Finding.unit_costs(self) -> List<Text> {
  (was, now) = @compared() else return []
  starts = [1] + [was, now].flat_map(line => line.deals.map(deal => deal.0 * line.pack))
  Set.of(starts).keys().sorted().map(bottles => {
    shown =
      [was, now].map(line => rounded(line.cost_for(bottles), line.amount * line.pack * 10_000, 4))
    (before, after) = scaled(was, now, bottles)
    "from {bottles}: {shown.join(" -> ")} per 100 {was.unit} ({change_text(before, after)})"
  })
}

fn change_text(before: Int, after: Int) -> Text {
  if after == before { return "0%" }
  if before == 0 { return "was free" }
  "{if after > before { "+" } else { "-" }}{rounded((after - before).abs() * 100, before, 1)}%"
}

pub fn Finding.was_thin(self) -> Bool { @was?.is_thin(@minimum) == true }

// The lowest price in whole cents that isn't thin, if the price now is.
pub fn Finding.suggested_price(self) -> Text? {
  line = try @listing
  if not line.is_thin(@minimum) { return none }
  cents = line.highest_cost().ceil_div(100 * (100 - @minimum))
  expect not Line { ..line, price: cents * 10_000 }.is_thin(@minimum)
  expect Line { ..line, price: (cents - 1) * 10_000 }.is_thin(@minimum)
  amount_text(cents * 10_000)
}

pub fn Finding.notes(self) -> List<Text> {
  (is_thin, hidden_by) = (@suggested_price() is not none, @hidden_by())
  [
    (@doubt is not none, @doubt else ""),
    (@is_rise(), if hidden_by == "" { "rise" } else { "hidden rise ({hidden_by})" }),
    (is_thin, if @was_thin() { "thin margin, as before" } else { "thin margin" }),
    (@is_reused, "code reused"),
    (@status != "discontinued" and @listing is some(line) and line.price is none, "needs a price"),
  ]
    .filter(note => note.0)
    .map(note => note.1)
}
