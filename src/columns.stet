// Works out from a sheet's headings what each column holds.
import ./contents { Count }
import ./grid

// In the price list, "price" is what the wholesaler pays. In the catalog, it's what they charge.
pub type Source = catalog | price_list

// Under a heading that says "discount", 5 could be a percentage, an amount off or a cost.
pub data DiscountColumn { packs: Count, at: Size, needs_percent: Bool }

// What a sheet may say in a column of its own, besides the description.
pub type Detail = range | shade | strength | size | pack

pub data Columns {
  code: Size,
  description: Size,
  cost: Size,
  discounts: List<DiscountColumn>,  // In order of quantity.
  price: Size?,
  details: Map<Detail, Size>,
  ignored: List<Text>,
}

type Meaning = code | description | cost | discount(packs: Count) | price | detail(Detail)

fn meaning(heading: Str, cost_word: Str, source: Source) -> Meaning? {
  if heading == cost_word { return :cost }
  if Detail.from_name(heading) is some(detail) { return :detail(detail) }
  match heading {
    "code" | "product code" | "item code" => :code
    "description" | "product description" | "item description" => :description
    "bottle size" => :detail(:size)
    "pack size" | "pack count" | "pack qty" | "case size" | "case qty" => :detail(:pack)
    "price" if source is :catalog => :price
    else => :discount(try discount_quantity(heading, cost_word))
  }
}

// Reads a heading such as "cost 6+", "cost@6", "discount 6+" or "6+". A number with neither sign
// may be a year, as in "price 2026".
fn discount_quantity(heading: Str, cost_word: Str) -> Count? {
  if not heading.contains("+") and not heading.contains("@") { return none }
  quantity = heading.strip_prefix(cost_word)
    else heading.strip_prefix("discount")
    else (try heading.strip_suffix("+"))
  packs = try Count.of(try quantity.trim_chars(around_quantity).parse_digits(10))
  if packs > 1 { packs } else { none }
}

const around_quantity = ascii_set(" @+()")

pub fn find(headings: [Text], source: Source) -> Columns {
  names = headings.map(heading => grid.tidy(heading))
  has_only_price = source is :price_list and names.has("price") and not names.has("cost")
  cost_word = if has_only_price { "price" } else { "cost" }

  var found = Map<Meaning, Size>(), discounts = List<DiscountColumn>(), ignored = List<Text>()
  var details = Map<Detail, Size>()
  for at, name in names {
    holds = meaning(name, cost_word, source) else {
      if not name.is_empty() { ignored.push(headings[at]) }
      continue
    }

    if found.get(holds) is some(earlier) {
      fail grid.repeated_column(headings[earlier], headings[at])
    }

    found[holds] = at
    if holds is :detail(detail) { details[detail] = at }
    if holds is :discount(packs) {
      discounts.push(DiscountColumn { packs, at, needs_percent: name.contains("discount") })
    }
  }

  Columns {
    code: required(found, :code, "code"),
    description: required(found, :description, "description"),
    cost: required(found, :cost, "cost"),
    discounts: discounts.sorted_by(column => column.packs),
    price: if source is :catalog { required(found, :price, "price") } else { none },
    details,
    ignored,
  }
}

fn required(found: Map<Meaning, Size>, holds: Meaning, name: Str) -> Size {
  found.get(holds) else fail grid.missing_column(name)
}
