// Reads the catalog or the price list from CSV.
import csv
import ./columns { Columns, Detail, Source }
import ./costs { Costs, Discount }
import ./description
import ./grid { BadRow }
import ./item { Item }
import ./money { Money }

pub data Sheet { items: List<Item>, ignored_columns: List<Text> }

pub fn read(text: Str, source: Source) -> Sheet {
  separator = csv.guess_separator(text)
  var rows = grid.open(text, separator), items = List<Item>()
  layout = Layout {
    columns: columns.find(rows.headings, source),
    may_have_decimal_commas: separator == ';',
  }

  rows.each_row((cells, row) => items.push(layout.read_item(cells, row)))
  rows.finish()
  Sheet { items, ignored_columns: layout.columns.ignored }
}

data Layout { columns: Columns, may_have_decimal_commas: Bool }

fn Layout.read_item(self, cells: [Text], row: Int) -> Item {
  text = cells[@columns.description]
  if text.is_empty() { fail BadRow { message: "there's no description" } }
  stated = description.Stated {
    range: @detail(cells, :range),
    shade: @detail(cells, :shade),
    strength: @detail(cells, :strength),
    size: @detail(cells, :size),
    pack: @detail(cells, :pack),
  }

  Item {
    row,
    code: cells[@columns.code],
    description: text,
    product: description.read(text, stated),
    costs: @read_costs(cells),
    price: if @columns.price is some(at) and not cells[at].is_empty() {
      @read_money(cells[at], "price")
    } else {
      none
    },
  }
}

fn Layout.detail(self, cells: [Text], detail: Detail) -> Str {
  if @columns.details.get(detail) is some(at) { cells[at] } else { "" }
}

fn Layout.read_costs(self, cells: [Text]) -> Costs {
  base = @read_money(cells[@columns.cost], "cost")
  var discounts = List<Discount>()
  for column in @columns.discounts {
    cell = cells[column.at]
    if cell.is_empty() { continue }
    label = "cost from {column.packs}"
    cost = if cell.ends_with("%") {
      less_percent(base, cell, label)
    } else if column.needs_percent {
      fail BadRow {
        message: "the discount from {column.packs}, \"{cell}\", isn't a percentage such as 12.5%",
      }
    } else {
      amount = @read_money(cell, label)

      // An exported list has 0 where it has no figure.
      if amount == 0 { continue }
      amount
    }

    discounts.push(Discount { packs: column.packs, cost })
  }

  Costs { base, discounts }
}

fn Layout.read_money(self, cell: Str, label: Str) -> Money {
  money.read(cell, @may_have_decimal_commas)
    else fail BadRow { message: "the {label}, \"{cell}\", isn't a clear amount such as 4.50" }
}

fn less_percent(base: Money, cell: Str, label: Str) -> Money {
  percent = money.read_percent(cell.trim_suffix("%"))
    else fail BadRow { message: "the {label}, \"{cell}\", isn't a discount such as 12.5%" }
  money.discounted(base, percent)
    else fail BadRow { message: "the {label}, {cell} off, has more than six decimal places" }
}
