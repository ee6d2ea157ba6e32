// A slow, plain model of all that's written about a changeover. It's told which items share a row
// before any decisions, and how sure that is. It works out the rest from drawn lists and decisions,
// with none of the program's code.
import ./decision_sheet
import ./item { Item }
import ./money { Percent }
import ./pairing { Doubt }
import ./row { Row }
import ./sheet
import ./update

type Choice = Int where 0 <= it < 4
type Cost = Int where 0 <= it < 5
type Level = Int where 5 <= it <= 10

// The last of these is unclear.
const sizes: List<(Str, Int, Str)> = [
  ("60ml", 60, "ml"),
  ("54ml", 54, "ml"),
  ("30ml", 30, "ml"),
  ("60g", 60, "g"),
  ("60ml + 6ml", 0, ""),
]

// Amounts are in millionths, for each bottle. Some differ by too little to show, and some leave a
// margin of exactly 20%.
const bottle_costs: List<Int> = [4_000_000, 4_000_100, 3_600_000, 4_400_000, 0]
const bottle_prices: List<Int> = [5_000_000, 5_555_000, 9_000_000, 0]
const percents_off: List<Int> = [0, 9, 10, 25]

type Deal = percent_off(Choice) | cost(Choice) | zero

// What one list says of a product.
data Terms {
  code: Choice,
  is_unusual: Bool,  // Whether the size may be far from the usual one, or not comparable with it.
  size: Choice,
  pack: Choice,
  cost: Cost,
  few: Deal?,
  many: Deal?,
  price: Choice?,
}

data Product { is_renamed: Bool, level: Level, was: Terms, now: Terms, fate: Fate }
type Fate = goes_on | stays_the_same | is_dropped | is_launched

type Products = List<Product> where it.size <= 12
type Minimum = Int where 0 <= it < 100

type Position = Int where 0 <= it < 12
type Word = same | different | discontinued | new

// A decision about an old item, and about another new item or else its partner.
data Pick { word: Word, was: Position, other: Position?, reads_old_as: Bool, reads_new_as: Bool }
type Picks = List<Pick> where it.size <= 6

pub data Changeover { products: Products, minimum: Minimum?, picks: Picks, raises_prices: Bool }

pub data Line {
  row: Int,
  code: Text,
  range: Text,
  level: Int,
  size: Text,
  amount: Int,
  unit: Text,
  pack: Int,
  cost: Int,
  deals: List<(Int, Int)>,  // Each quantity, with its cost.
  deal_cells: List<Text>,
  price: Int?,
  misread: Text? = none,  // The real description, if the rest is from a read as.
}

fn Terms.line(self, row: Int, range: Str, level: Int, few_packs: Int) -> Line {
  (size, amount, unit) = sizes[if @is_unusual { @size + 1 } else { @size % 2 }]
  pack = [1, 1, 6, 7][@pack]
  cost = bottle_costs[@cost] * pack
  var deals = List<(Int, Int)>(), deal_cells = List<Text>()
  for (packs, deal) in [(few_packs, @few), (12, @many)] {
    match deal {
      none => deal_cells.push("")
      some(:zero) => deal_cells.push("0")
      some(:percent_off(at)) => {
        deal_cells.push("{percents_off[at]}%")
        deals.push((packs, cost * (100 - percents_off[at]) / 100))
      }
      some(:cost(at)) => {
        deal_cells.push(amount_text(bottle_costs[at] * pack))
        deals.push((packs, bottle_costs[at] * pack))
      }
    }
  }

  Line {
    row,
    code: ["", "A", "a", "B{level}"][@code],
    range,
    level,
    size,
    amount,
    unit,
    pack,
    cost,
    deals,
    deal_cells,
    price: @price.map(at => bottle_prices[at] * pack),
  }
}

pub fn Changeover.catalog(self) -> List<Line> {
  kept = @products.filter(product => product.fate is not :is_launched)
  List.filled_by(kept.size, at => {
    kept[at].was.line(at + 2, if kept[at].is_renamed { "gloss" } else { "silk" }, kept[at].level, 2)
  })
}

pub fn Changeover.price_list(self) -> List<Line> {
  kept = @products.filter(product => product.fate is not :is_dropped).reversed()
  List.filled_by(kept.size, at => {
    terms = if kept[at].fate is :stays_the_same { kept[at].was } else { kept[at].now }
    range = if kept[at].is_renamed { "chroma" } else { "silk" }
    Line { ..terms.line(at + 2, range, kept[at].level, 3), price: none }
  })
}

pub fn Changeover.percent(self) -> Int { @minimum else 20 }

// The comma and the quotes have to be escaped.
fn Line.wording(self) -> Text { "\"{@range}\", {@level}.1 {@pack} x {@size}" }

pub fn Line.description(self) -> Text { @misread else @wording() }

pub fn Line.read_as(self) -> Text {
  if @misread is none { "" } else { @wording() }
}

fn quoted(cell: Str) -> Text { "\"{cell.replace("\"", "\"\"")}\"" }

fn as_csv(headings: Str, lines: [Line]) -> Text {
  var text = "{headings}\n"
  for line in lines {
    cells = [line.code, quoted(line.description()), amount_text(line.cost)] + line.deal_cells
    text.add("{cells.join(",")},{line.price.map(amount_text) else ""}\n")
  }

  text
}

fn Changeover.items(self) -> (List<Item>, List<Item>) {
  catalog = sheet.read(as_csv("code,description,cost,2+,cost 12+,price", @catalog()), :catalog)
  price_list =
    sheet.read(as_csv("code,description,cost,cost 3+,12+,rrp", @price_list()), :price_list)
  (catalog.items, price_list.items)
}

// Returns the program's own rows, for decisions given as CSV.
pub fn Changeover.rows_for(self, decisions: Str) -> List<Row> {
  (catalog, price_list) = @items()
  decided = decision_sheet.read(decisions, catalog, price_list)
  update.build(catalog, price_list, Percent(@percent()), decided, @raises_prices)
}

// The same, for the drawn decisions that aren't refused.
pub fn Changeover.rows(self) -> List<Row> { @rows_for(decisions_csv(@accepted())) }

pub fn Changeover.undecided_rows(self) -> List<Row> {
  (catalog, price_list) = @items()
  update.build(catalog, price_list, Percent(@percent()), raises_prices: @raises_prices)
}

// One row of the decisions. It shows two items, even if its word is about only one.
pub data Ruling { word: Word, was: Line, now: Line }

pub fn Changeover.rulings(self) -> List<Ruling> {
  (catalog, price_list) = (@catalog(), @price_list())
  if catalog.is_empty() or price_list.is_empty() { return [] }
  undecided = @undecided_rows()
  @picks.map(pick => {
    from = pick.was % catalog.size
    to = pick.other else undecided[from].entry.offered() else 0
    (was, now) = (catalog[from], price_list[to % price_list.size])
    is_same = pick.word is :same
    Ruling {
      word: pick.word,
      was: if is_same and pick.reads_old_as { corrected(was, now.level, 6) } else { was },
      now: if is_same and pick.reads_new_as { corrected(now, was.level, 1) } else { now },
    }
  })
}

fn corrected(line: Line, level: Int, pack: Int) -> Line {
  Line { ..line, level, pack, size: "60ml", amount: 60, unit: "ml", misread: line.description() }
}

pub fn decisions_csv(rulings: [Ruling]) -> Text {
  var text = "decision,old row,old description,old read as,new row,new description,new read as\n"
  for ruling in rulings {
    sides = [ruling.was, ruling.now].map(
      line => "{line.row},{quoted(line.description())},{quoted(line.read_as())}"
    )
    text.add("{ruling.word.name},{sides.join(",")}\n")
  }

  text
}

fn Ruling.decides_old(self, row: Int?) -> Bool {
  @word is :same | :discontinued and @was.row == row
}

fn Ruling.decides_new(self, row: Int?) -> Bool { @word is :same | :new and @now.row == row }

fn Ruling.says(self, word: Word, was: Int?, now: Int?) -> Bool {
  @word == word and @was.row == was and @now.row == now
}

pub fn Ruling.is_refused(self, all: [Ruling]) -> Bool {
  (was, now) = (@was, @now)
  is_impossible = was.level != now.level
    or was.unit == ""
    or was.unit != now.unit
    or (was.cost > 0 and now.cost == 0)
  is_both =
    [Word.same, Word.different].all(word => all.any(other => other.says(word, was.row, now.row)))
  (@word is :same and is_impossible)
    or (@word is :same | :different and is_both)
    or (@decides_old(was.row) and all.count(other => other.decides_old(was.row)) > 1)
    or (@decides_new(now.row) and all.count(other => other.decides_new(now.row)) > 1)
}

pub fn Changeover.accepted(self) -> List<Ruling> {
  all = @rulings()
  all.filter(ruling => not ruling.is_refused(all))
}

pub fn amount_text(millionths: Int) -> Text {
  places = [2, 3, 4, 5].first_where(count => millionths % 10.pow(6 - count) == 0) else 6
  rounded(millionths, 1_000_000, places)
}

// Rounds a fraction half up.
fn rounded(numerator: Int, denominator: Int, places: Int) -> Text {
  scale = 10.pow(places)
  units = (2 * numerator * scale + denominator) / (2 * denominator)
  "{units / scale}.{(units % scale).zero_pad(places)}"
}

pub fn Line.cost_for(self, bottles: Int) -> Int {
  var cost = @cost
  for (packs, deal) in @deals {
    if bottles / @pack >= packs { cost = deal }
  }

  cost
}

fn Line.highest_cost(self) -> Int {
  @deals.map(deal => deal.1).max().map(deal => max(deal, @cost)) else @cost
}

pub fn Line.margin(self) -> Text? {
  price = try @price
  if price == 0 { return "none" }
  tenths = ((price - @highest_cost()) * 1000).floor_div(price)
  "{if tenths < 0 { "-" } else { "" }}{rounded(tenths.abs(), 10, 1)}%"
}

pub fn Line.is_thin(self, minimum: Int) -> Bool {
  @price is some(price) and (price - @highest_cost()) * 100 < price * minimum
}

// All that's said of one row.
pub data Finding {
  status: Text,
  doubt: Text?,
  decision: Text,
  was: Line?,
  now: Line?,
  listing: Line?,  // Before any raise.
  is_reused: Bool,
  minimum: Int,
  raises_prices: Bool,
}

// The items of one row.
data Sides { was: Line? = none, now: Line? = none, doubt: Doubt? = none, decision: Text = "" }

// The row of each old item, and then of each new item that's in none of those.
fn Changeover.sides(self) -> List<Sides> {
  (catalog, price_list, rulings) = (@catalog(), @price_list(), @accepted())
  paired = @undecided_rows().map(row => match row.entry {
    :pair(from, to, doubt) => Sides { was: catalog[from], now: price_list[to], doubt }
    :only_current(at, doubt) => Sides { was: catalog[at], doubt }
    :only_offered(at, doubt) => Sides { now: price_list[at], doubt }
  })

  var all = List<Sides>()
  for was in catalog {
    before = paired.first_where(sides => sides.was == was) else panic("every item has a row")
    own = rulings.first_where(ruling => ruling.decides_old(was.row))
    all.push(
      if own is some(ruling) and ruling.word is :same {
        Sides { was: ruling.was, now: ruling.now, decision: "same" }
      } else if own is not none or before.is_parted(rulings) {
        Sides { was, decision: "discontinued" }
      } else if rulings.any(ruling => ruling.decides_new(before.now?.row)) {
        Sides { was, doubt: :lost_partner }
      } else {
        before
      }
    )
  }

  for now in price_list {
    if all.any(sides => sides.now?.row == now.row) { continue }
    before = paired.first_where(sides => sides.now == now) else panic("every item has a row")
    all.push(
      if rulings.any(ruling => ruling.decides_new(now.row)) or before.is_parted(rulings) {
        Sides { now, decision: "new" }
      } else if before.was is not none {
        Sides { now, doubt: :lost_partner }
      } else {
        before
      }
    )
  }

  all
}

fn Sides.is_parted(self, rulings: [Ruling]) -> Bool {
  rulings.any(ruling => ruling.says(:different, @was?.row, @now?.row))
}

pub fn Changeover.findings(self) -> List<Finding> {
  (catalog, price_list) = (@catalog(), @price_list())
  @sides().map(sides => {
    (was, now, told) = (sides.was, sides.now, sides.doubt)

    // A pair that would be sure is uncertain if its cost falls to 0.
    falls_to_zero = was is some(line) and line.cost > 0 and now?.cost == 0
    doubt: Doubt? = if told is not none | some(:zero_cost) {
      told
    } else if falls_to_zero {
      :zero_cost
    } else {
      none
    }

    (status, listing) = match (was, now) {
      _ if doubt is not none => ("uncertain", was)
      (some(before), some(after)) =>
        ("paired", some(Line { ..after, price: carried(before, after) }))
      (_, none) => ("discontinued", was)
      (none, _) => ("new", now)
    }

    is_reused = was?.code.lower_ascii() != now?.code.lower_ascii()
      and (has_code(price_list, was) or has_code(catalog, now))
    Finding {
      status,
      doubt: doubt?.message,
      decision: sides.decision,
      was,
      now,
      listing,
      is_reused,
      minimum: @percent(),
      raises_prices: @raises_prices,
    }
  })
}

fn has_code(lines: [Line], line: Line?) -> Bool {
  line is some(one)
    and one.code != ""
    and lines.any(other => other.code.equals_no_case_ascii(one.code))
}

fn carried(was: Line, now: Line) -> Int? {
  price = try was.price
  if was.pack == now.pack { price } else { (price * now.pack).ceil_div(was.pack * 10_000) * 10_000 }
}

fn Finding.compared(self) -> (Line, Line)? {
  (was, now) = (try @was, try @now)
  if was.unit != "" and was.unit == now.unit { (was, now) } else { none }
}

// Both unit costs, over one denominator.
fn scaled(was: Line, now: Line, bottles: Int) -> (Int, Int) {
  (was.cost_for(bottles) * now.amount * now.pack, now.cost_for(bottles) * was.amount * was.pack)
}

// Tries every order, up to one that earns every discount.
fn Finding.dearer_orders(self) -> List<Int> {
  (was, now) = @compared() else return []
  List.filled_by(12 * 7, at => at + 1).filter(bottles => {
    (before, after) = scaled(was, now, bottles)
    after > before
  })
}

pub fn Finding.is_rise(self) -> Bool { not @dearer_orders().is_empty() }

pub fn Finding.hidden_by(self) -> Text {
  dearer = @dearer_orders()
  (was, now) = @compared() else return ""
  if dearer.is_empty() { return "" }

  // The share of the listed cost that's paid has gone up by a point.
  has_lost_point = was.cost > 0 and dearer.any(bottles => {
    (now.cost_for(bottles) * was.cost - was.cost_for(bottles) * now.cost) * 100
      >= was.cost * now.cost
  })

  [
    (now.amount < was.amount, "smaller bottle"[..]),
    (now.pack != was.pack, "changed pack"),
    (has_lost_point or not dearer.has(1), "worse discount"),
    (@is_reused, "reused code"),
  ]
    .filter(cover => cover.0)
    .map(cover => cover.1)
    .join(", ")
}

pub fn Finding.unit_costs(self) -> List<Text> {
  (was, now) = @compared() else return []
  starts = [1] + [was, now].flat_map(line => line.deals.map(deal => deal.0 * line.pack))
  Set.of(starts).keys().sorted().map(bottles => {
    shown =
      [was, now].map(line => rounded(line.cost_for(bottles), line.amount * line.pack * 10_000, 4))
    (before, after) = scaled(was, now, bottles)
    "from {bottles}: {shown.join(" -> ")} per 100 {was.unit} ({change_text(before, after)})"
  })
}

fn change_text(before: Int, after: Int) -> Text {
  if after == before { return "0%" }
  if before == 0 { return "was free" }
  "{if after > before { "+" } else { "-" }}{rounded((after - before).abs() * 100, before, 1)}%"
}

pub fn Finding.was_thin(self) -> Bool { @was?.is_thin(@minimum) == true }

// The lowest price in whole cents that isn't thin, if the price now is.
pub fn Finding.suggested_price(self) -> Int? {
  line = try @listing
  if not line.is_thin(@minimum) { return none }
  cents = line.highest_cost().ceil_div(100 * (100 - @minimum))
  expect not Line { ..line, price: cents * 10_000 }.is_thin(@minimum)
  expect Line { ..line, price: (cents - 1) * 10_000 }.is_thin(@minimum)
  cents * 10_000
}

// No drawn price comes near a billion.
pub fn Finding.raised_price(self) -> Int? {
  is_kept = @status == "discontinued" or @status == "uncertain" or @listing?.price == 0
  if @raises_prices and not is_kept { @suggested_price() } else { none }
}

pub fn Finding.notes(self) -> List<Text> {
  (is_thin, hidden_by) = (@suggested_price() is not none, @hidden_by())
  [
    (@doubt is not none, @doubt else ""),
    (@is_rise(), if hidden_by == "" { "rise" } else { "hidden rise ({hidden_by})" }),
    (is_thin, if @was_thin() { "thin margin, as before" } else { "thin margin" }),
    (@raised_price() is not none, "price raised from {@listing?.price.map(amount_text) else ""}"),
    (@is_reused, "code reused"),
    (@status != "discontinued" and @listing is some(line) and line.price is none, "needs a price"),
  ]
    .filter(note => note.0)
    .map(note => note.1)
}
