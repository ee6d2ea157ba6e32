fn problems(text: Str, source: Source) -> Text {
  _ = read(text, source) catch bad { return bad.problems.join("\n") }
  ""
}

test "a catalog is read by its headings, in any order" {
  text = "\u{feff}Price,Cost 12+,Code,Shelf, Description ,cost@6,COST\r\n"
    + "9.99,10%,A1,top,\"Hydra Shampoo, 250ml\",4.75,£5\r\n,,,,,,\r\n,,A2,,Comb,,1\r\n"
  sheet = read(text, :catalog)
  expect sheet.ignored_columns == ["Shelf"]
  expect sheet.items.map(item => (item.row, item.code)) == [(2, "A1"), (4, "A2")]
  expect sheet.items[0].price == 9.99 and sheet.items[1].price is none
  expect sheet.items[0].product.shown_name == "hydra"
  expect sheet.items[0].costs == Costs {
    base: 5,
    discounts: [Discount { packs: 6, cost: 4.75 }, Discount { packs: 12, cost: 4.5 }],
  }

  expect sheet.items[1].costs == Costs { base: 1 }
}

test "a price list may call its costs prices, and use semicolons" {
  sheet = read("code;description;price;price 6+\nA1;Comb;1.234,50;4,5\n", :price_list)
  expect sheet.items[0].costs
    == Costs { base: 1234.5, discounts: [Discount { packs: 6, cost: 4.5 }] }
  expect sheet.items[0].price is none
}

test "details may have columns of their own" {
  text =
    "code,description,cost,Range,Shade,Strength,Size,Pack Size\nA,Powder,1,Lift,Blue,mild,10g,6"
  expect read(text, :price_list).items[0].product.show()
    == "range lift | kind powder | shade blue | strength mild | contents 6 x 10 g"
}

test "a shade reads the same whether the size is in the description or in its column" {
  shade = "{each(1..=12)}{each("n", "g", "kg", "cc", "lb", "l")}"
  size = each("60ml", "60g", "2oz")
  text = "code,description,cost,size\nA,Lumina {shade} {size},1,\nB,Lumina {shade},1,{size}"
  [described, stated] = read(text, :price_list).items else panic("two rows")
  expect stated.product.shade.number == shade
  expect stated.product == described.product
}

test "a selling price is never taken for a cost" {
  expect read("code,description,cost,price\n", :price_list).ignored_columns == ["price"]
  expect read("code,description,cost,price,price 6+\n", :catalog).ignored_columns == ["price 6+"]
}

test "bad headings are refused" {
  expect problems("", :catalog) == "the file is empty"
  expect problems("code,description,cost\n", :catalog) == `there's no "price" column`
  expect problems("code,description\n", :price_list) == `there's no "cost" column`
  expect problems("code,description,cost,6+,cost@6\n", :price_list)
    == `the columns "6+" and "cost@6" mean the same`
}

test "every bad row is reported" {
  text = "code,description,cost,6+\nA,Comb,POA,\nB,,1,\nC,Comb,1,50,\nD,Comb,1,120%\nE,Comb,1,\n"
  expect problems(text, :price_list).lines() == [
    `row 2: the cost, "POA", isn't a clear amount such as 4.50`,
    "row 3: there's no description",
    "row 4: it has 5 cells, but there are 4 headings",
    `row 5: the cost from 6, "120%", isn't a discount such as 12.5%`,
  ]
  expect problems("code,description,cost\nA,\"Comb,1\n", :price_list)
    == "line 2: a quote isn't closed"
}

test "a discount that would have to be rounded is refused" {
  expect problems("code,description,cost,6+\nA,Comb,1.00001,12.5%\n", :price_list)
    == "row 2: the cost from 6, 12.5% off, has more than six decimal places"
}

test "a damaged sheet is read or refused, without a panic" (position: u8, byte: u8?) {
  var bytes = copy "code,description,cost,6+,price\nA,\"Tint 7/1 6x60ml\",4.50,5%,9\n".bytes
  at = Int(position) % bytes.size
  if byte is some(other) { bytes[at] = other } else { bytes.truncate(at) }
  _ = problems(bytes.utf8_lossy(), :catalog)
}

type Figure = Int where 0 <= it < 100

// What a pack at 200 costs from six packs, or none if the sheet is refused.
fn costs_under(heading: Str, cell: Str, source: Source) -> List<Money>? {
  text = "code,description,cost,price,{heading}\nA,Comb,200,300,\"{cell}\""
  sheet = read(text, source) catch _ { return none }
  sheet.items[0].costs.discounts.map(discount => discount.cost)
}

// A ? stands for the figure.
const amounts: List<Str> = ["?", "?.00", "?,5", "0.?", "£?", "$?.50", "? €"]

test "under a discount heading, only a percentage changes a cost" (figure: Figure, source: Source) {
  for heading in ["discount 6+"[..], "Discount (6+)", "DISCOUNT_6+", "discount@6", " discount6+"] {
    expect costs_under(heading, "{figure}%", source) == [Money(200 - 2 * figure)]
    expect costs_under(heading, "", source) == []
    for amount in amounts {
      expect costs_under(heading, amount.replace("?", "{figure}"), source) is none
    }
  }

  // These aren't understood, so they're ignored with a warning.
  for heading in [
    "discount"[..],
    "DISCOUNT_6",
    " discount6",
    "6+ discount",
    "cost discount 6+",
    "discount cost 6+",
  ] {
    expect costs_under(heading, "{figure}", source) == []
  }

  for heading in ["cost 6+"[..], "6+"] {
    expect costs_under(heading, "{figure}", source)
      == if figure == 0 { [] } else { [Money(figure)] }
  }
}

test "under a quantity, any amount of 0 is a blank, but 0% is a discount" (source: Source) {
  for heading in ["cost 6+"[..], "6+", "cost@12"] {
    for zero in ["0"[..], "00", "0.00", "0,00", "0.000000", "£0", "$0.00", "0,00 €"] {
      expect costs_under(heading, zero, source) == []
    }

    expect costs_under(heading, "0%", source) == [Money(200)]
    expect costs_under(heading, "0.000001", source) == [Money(0.000001)]
  }

  expect costs_under("discount 6+", "0", source) is none
}

type HeadingWord = bare | cost | price | discount
type Mark = nothing | space | underscore | bracket | plus | at_sign
type Quantity = Int where 2 <= it <= 3000

fn Mark.text(self, bracket: Str) -> Text { ["", " ", "_", bracket, "+", "@"][Int(self)] }

test "a heading with no + or @ is ignored, and never gives a quantity" (
  word: HeadingWord,
  before: [Mark; 2],
  quantity: Quantity,
  after: Mark,
) {
  front = if word is :bare { "" } else { word.name }
  heading = "{front}{before[0].text("(")}{before[1].text("(")}{quantity}{after.text(")")}"
  for (source, headings, cells) in [
    (Source.catalog, "cost,price", "200,300"),
    (Source.price_list, "cost", "200"),
    (Source.price_list, "price", "200"),
  ] {
    sheet = read("code,description,{headings},{heading}\nA,Comb,{cells},10%", source)
    is_ignored = sheet.ignored_columns == [heading] and sheet.items[0].costs.discounts.is_empty()
    if not heading.contains("+") and not heading.contains("@") {
      expect (heading, is_ignored) == (heading, true)
    } else if is_ignored {
      expect word is not :discount
    } else {
      expect sheet.items[0].costs.discounts == [Discount { packs: quantity, cost: 180 }]
    }
  }
}

fn product_with(text: Str, size: Str = "", pack: Str = "") -> Text {
  sheet = read("code,description,cost,size,pack\nA,{text},1,{size},{pack}", :price_list)
  sheet.items[0].product.show()
}

test "a size or a pack that can't be read isn't one piece" {
  expect product_with("Gel", size: each("Quart", "Pint")) == "kind gel | contents unclear"
  expect product_with("Gel 1L", pack: "Case") == "kind gel | contents unclear"
}

test "a size column settles that a sachet's 10g is its size" {
  expect product_with("Mask 10g", size: "10g") == "kind mask | contents 10 g"
}
