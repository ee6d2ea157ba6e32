// Builds lists for tests.
import ./costs { Costs }
import ./description
import ./item { Item }
import ./money

// Each line is a code and a description, and may end in "@ cost". The cost is otherwise 10.
pub fn items(lines: [Str]) -> List<Item> {
  var built = List<Item>()
  for at, line in lines {
    (front, cost) = line.cut('@')
    (code, some(text)) = front.trim().cut(' ') else panic("a line has a code and a description")
    base = money.read(cost?.trim() else "10") else panic("a line's cost is an amount")
    built.push(Item {
      row: at + 2,
      code,
      description: text,
      product: description.read(text),
      costs: Costs { base },
    })
  }

  built
}
