// Reads the user's decisions from CSV, and finds the items that they name.
import csv
import unicode
import ./decisions { Corrections, Decision, Decisions }
import ./description
import ./grid { BadRow }
import ./item { Correction, Item }

table Column      | heading: Str      | is_required: Bool {
  decision        | "decision"        | true
  old_description | "old description" | true
  new_description | "new description" | true
  old_row         | "old row"         | false
  new_row         | "new row"         | false
  old_read_as     | "old read as"     | false
  new_read_as     | "new read as"     | false
}

type Choice = given(Decision) | different(current: Size, offered: Size)

pub fn read(text: Str, catalog: [Item], price_list: [Item]) -> Decisions {
  claim if succeeds { result.are_allowed(catalog, price_list) }

  var rows = grid.open(text, find_separator(text))
  var choices = List<(Int, Choice)>(), mentions = Mentions {}
  layout = Layout {
    columns: find_columns(rows.headings),
    current: index(catalog, "old", "catalog"),
    offered: index(price_list, "new", "price list"),
  }

  rows.each_row((cells, row) => {
    choice = layout.read_choice(cells) else return
    mentions.add(choice, row)
    choices.push((row, choice))
  })

  var accepted = Decisions()
  for (row, choice) in choices {
    if mentions.clash(choice, row) is some(message) {
      rows.refuse(row, message)
      continue
    }

    match choice {
      :different(from, to) => accepted.add_different(from, to)
      :given(decision) => match decision.objection(catalog, price_list) {
        some(objection) => rows.refuse(row, objection.message)
        none => accepted.add(decision)
      }
    }
  }

  rows.finish()
  accepted
}

// The headings settle it where they can. A guess goes by the rows, so descriptions with semicolons
// and line breaks could keep an update from being read back.
fn find_separator(text: Str) -> csv.Separator {
  for separator in separators {
    rows = grid.open(text, separator) catch _ { continue }
    if rows.headings.any(heading => grid.tidy(heading) == "decision") { return separator }
  }

  csv.guess_separator(text)
}

const separators: List<csv.Separator> = [',', ';', '\t', '|']

fn find_columns(headings: [Text]) -> Map<Column, Size> {
  var found = Map<Column, Size>()
  for at, heading in headings {
    name = grid.tidy(heading)
    column = Column.all.first_where(known => known.heading == name) else continue
    if found.get(column) is some(earlier) { fail grid.repeated_column(headings[earlier], heading) }
    found[column] = at
  }

  for column in Column.all {
    if column.is_required and not found.has(column) { fail grid.missing_column(column.heading) }
  }

  found
}

data Layout { columns: Map<Column, Size>, current: Index, offered: Index }

// Returns none if the row has no decision.
fn Layout.read_choice(self, cells: [Text]) -> Choice? {
  word = @cell(cells, :decision)
  read_as = Corrections {
    was: correction(@cell(cells, :old_read_as)),
    now: correction(@cell(cells, :new_read_as)),
  }

  match word.lower_ascii() {
    "same" => :given(:same(@old_item(cells), @new_item(cells), read_as))
    "" | "different" | "discontinued" | "new" if read_as != Corrections {} => fail BadRow {
      message: "there's a \"read as\", but the decision isn't same",
    }
    "" => none
    "different" => :different(@old_item(cells), @new_item(cells))
    "discontinued" => :given(:discontinued(@old_item(cells)))
    "new" => :given(:new(@new_item(cells)))
    else => fail BadRow {
      message: "the decision, \"{word}\", isn't same, different, discontinued or new",
    }
  }
}

fn correction(cell: Str) -> Correction? {
  // A ' may hide a space, which would be lost when the update is read back.
  text = Text(unicode.trim(csv.unescape_formula(cell)))
  if text.is_empty() { none } else { Correction { text, product: description.read(text) } }
}

fn Layout.cell(self, cells: [Text], column: Column) -> Str {
  if @columns.get(column) is some(at) { cells[at] } else { "" }
}

fn Layout.old_item(self, cells: [Text]) -> Size {
  @current.find(@cell(cells, :old_description), @cell(cells, :old_row))
}

fn Layout.new_item(self, cells: [Text]) -> Size {
  @offered.find(@cell(cells, :new_description), @cell(cells, :new_row))
}

// The positions of one list's items, and what a message calls that list.
data Index {
  items: [Item],
  side: Str,
  list: Str,
  by_description: Map<Text, List<Size>> = Map(),
  by_row: Map<Int, Size> = Map(),
}

fn index(items: [Item], side: Str, list: Str) -> Index {
  var built = Index { items, side, list }
  for at, item in items {
    built.by_description.get_or_insert(item.description, []).push(at)
    built.by_row[item.row] = at
  }

  built
}

fn Index.find(self, text: Str, row: Str) -> Size {
  if text.is_empty() { fail BadRow { message: "there's no {@side} description" } }

  // The update puts a ' before what a spreadsheet could run, but a list may have its own ' there.
  var spellings: List<Text> = [text]
  spellings.push_unique(csv.unescape_formula(text))
  var count = 0, first: Size = 0
  for spelling in spellings {
    positions = @by_description.get(spelling) else continue
    count += positions.size
    first = positions[0]
  }

  if count == 1 { return first }
  if row.to_int() is some(number)
      and @by_row.get(number) is some(at)
      and spellings.has(@items[at].description) {
    return at
  }

  named = "the {@side} description, \"{text}\", names"
  if count == 0 { fail BadRow { message: "{named} no item in the {@list}" } }
  fail BadRow { message: "{named} {count} items, and \"{@side} row\" doesn't say which" }
}

// What a row speaks of.
type Subject = current(Size) | offered(Size) | same(Size, Size) | different(Size, Size)

// The rows that speak of each subject, so that every row of a clash can be named.
data Mentions { rows: Map<Subject, List<Int>> = Map() }

fn Mentions.add(edit self, choice: Choice, row: Int) {
  subjects: List<Subject> = match choice {
    :given(:same(from, to, _)) => [:current(from), :offered(to), :same(from, to)]
    :given(:discontinued(at)) => [:current(at)]
    :given(:new(at)) => [:offered(at)]
    :different(from, to) => [:different(from, to)]
  }

  for subject in subjects { @rows.get_or_insert(subject, []).push(row) }
}

// Says why another row rules this one out, if any does.
fn Mentions.clash(self, choice: Choice, row: Int) -> Text? {
  rivals: List<Subject> = match choice {
    :given(:same(from, to, _)) => [:current(from), :offered(to), :different(from, to)]
    :given(:discontinued(at)) => [:current(at)]
    :given(:new(at)) => [:offered(at)]
    :different(from, to) => [:same(from, to)]
  }

  for rival in rivals {
    other = @rows.get(rival)?.first_where(number => number != row) else continue
    return match rival {
      :current(_) => "the old item is also decided in row {other}"
      :offered(_) => "the new item is also decided in row {other}"
      :same(_, _) => "row {other} says that the two are the same"
      :different(_, _) => "row {other} says that the two are different"
    }
  }

  none
}
