// Builds and pairs lists for tests.
import ./costs { Costs }
import ./decisions { Corrections, Decision }
import ./description
import ./item { Item }
import ./matching
import ./money

// Each line is a code and a description, and may end in "@ cost". The cost is otherwise 10.
pub fn items(lines: [Text]) -> List<Item> {
  var built = List<Item>()
  for at, line in lines {
    (front, cost) = line.cut('@')
    (code, some(text)) = front.trim().cut(' ') else panic("a line has a code and a description")
    base = money.read(cost?.trim() else "10") else panic("a line's cost is an amount")
    built.push(Item {
      row: at + 2,
      code,
      description: text,
      product: description.read(text),
      costs: Costs { base },
    })
  }

  built
}

// Shows each entry by its codes: A=B is sure, A?B isn't, -A is discontinued and +B is new.
pub fn paired(was: [Text], now: [Text]) -> Text {
  (catalog, price_list) = (items(was), items(now))
  matching.entries_for(catalog, price_list)
    .map(entry => match entry {
      :pair(from, to, none) => "{catalog[from].code}={price_list[to].code}"
      :pair(from, to, some(doubt)) => "{catalog[from].code}?{price_list[to].code}:{doubt.name}"
      :only_current(at, doubt) => "{if doubt is not none { "?" } else { "-" }}{catalog[at].code}"
      :only_offered(at, doubt) => "{if doubt is not none { "?" } else { "+" }}{price_list[at].code}"
    })
    .sorted()
    .join(" ")
}

pub fn same(from: Size, to: Size) -> Decision { :same(from, to, Corrections {}) }
