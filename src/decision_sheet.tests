import ./model { Changeover, decisions_csv }
import ./samples { items, same }

const catalog: List<Text> = ["A Comb", "B Cape", "C Lumina 7.1 60ml", "D Cape", "E =Gel"]
const price_list: List<Text> = ["V COMB", "W CAPE", "X LUMINA 7.3 60ML", "Y -Wax", "Z '-Wax"]

const headings = "decision,old description,new description,old row,new row"

fn given(rows: Str) -> List<Decision> {
  read("{headings}\n{rows}", items(catalog), items(price_list)).given
}

fn problems(text: Str) -> List<Text> {
  _ = read(text, items(catalog), items(price_list)) catch bad { return bad.problems }
  []
}

fn bad_rows(rows: Str) -> List<Text> { problems("{headings}\n{rows}") }

test "decisions are read by their headings, in any order and case, and other columns are ignored" {
  text = "\u{feff}New_Description;x;x; DECISION ;Old description\r\n"
    + "COMB;1;2;Same; Comb \r\n;;;;\r\nCAPE;;;DIFFERENT;Comb\r\nCAPE;;;new;\r\ngone;;;;gone\r\n"
  found = read(text, items(catalog), items(price_list))
  expect found.given == [same(0, 0), :new(1)] and found.different == Set.of([(0, 1)])
}

test "bad headings are refused" {
  expect problems("") == ["the file is empty"]
  expect problems("old description,new description") == [`there's no "decision" column`]
  expect problems("decision,new description") == [`there's no "old description" column`]
  expect problems("decision,old description") == [`there's no "new description" column`]
  expect problems("{headings},Decision") == [`the columns "decision" and "Decision" mean the same`]
}

test "a row number counts only where several items have the description" {
  expect given("discontinued,Comb,,{each("", "2", "3", "junk")},") == [:discontinued(0)]
  expect given("same,Cape,CAPE,5,2\ndiscontinued,Cape,,3,") == [same(3, 1), :discontinued(1)]
  expect bad_rows("discontinued,Cape,,{each("", "2", "99", "junk")},3")
    == [`row 2: the old description, "Cape", names 2 items, and "old row" doesn't say which`]
}

test "a description that the decision doesn't need isn't looked at" {
  expect given("discontinued,Comb,gone,,\nnew,Cape,COMB,,") == [:discontinued(0), :new(0)]
}

test "a description may be written as the list or the update has it" {
  expect given("discontinued,{each("=Gel", "'=Gel")},,,") == [:discontinued(4)]
  expect given("new,,-Wax,,\nnew,,''-Wax,,6") == [:new(3), :new(4)]
  expect given("new,,'-Wax,,5\nnew,,'-Wax,,6") == [:new(3), :new(4)]
  expect bad_rows("new,,'-Wax,,")
    == [`row 2: the new description, "'-Wax", names 2 items, and "new row" doesn't say which`]
}

test "every bad row is named, in order" {
  rows = """
    same,Lumina 7.1 60ml,LUMINA 7.3 60ML,,
    yes,Comb,COMB,,
    same,,COMB,2,2
    different,Comb,,,
    discontinued,comb,,2,
    new,,Comb,,
    new,,COMB
    new,,CAPE,,
    """
  expect bad_rows(rows) == [
    "row 2: the two are read as different shades or strengths",
    `row 3: the decision, "yes", isn't same, different, discontinued or new`,
    "row 4: there's no old description",
    "row 5: there's no new description",
    `row 6: the old description, "comb", names no item in the catalog`,
    `row 7: the new description, "Comb", names no item in the price list`,
    "row 8: it has 3 cells, but there are 5 headings",
  ]
}

test "an item may be in only one decision, not counting different" {
  expect bad_rows("same,Comb,COMB,,\nsame,Comb,CAPE,,\nnew,,CAPE,,") == [
    "row 2: the old item is also decided in row 3",
    "row 3: the old item is also decided in row 2",
    "row 4: the new item is also decided in row 3",
  ]
  expect bad_rows("new,,COMB,,\nnew,,COMB,,").size == 2
  expect bad_rows("same,Comb,COMB,,\ndifferent,Comb,CAPE,,\ndifferent,Comb,CAPE,,\nnew,,CAPE,,")
    == []
}

test "a pair can't be both same and different" {
  expect bad_rows("different,Comb,COMB,,\nsame,Comb,COMB,,") == [
    "row 2: row 3 says that the two are the same",
    "row 3: row 2 says that the two are different",
  ]
}

test "damaged decisions are read or refused, without a panic" (position: u8, byte: u8?) {
  var bytes = copy "{headings}\nsame,Cape,\"CAPE\",3,\nnew,,'-Wax,,6\ndifferent,Comb,COMB,,\n".bytes
  at = Int(position) % bytes.size
  if byte is some(other) { bytes[at] = other } else { bytes.truncate(at) }
  _ = problems(bytes.utf8_lossy())
}

const with_read_as = "decision,old description,new description,old read as,new read as"

test "a read as needs same" {
  row = "{each("", "different", "discontinued", "new")},Comb,COMB,{each("Comb,", ",Comb")}"
  expect problems("{with_read_as}\n{row}")
    == [`row 2: there's a "read as", but the decision isn't same`]
}

test "same is judged after any read as" {
  shades = "{with_read_as}\nsame,Lumina 7.1 60ml,LUMINA 7.3 60ML"
  expect problems("{shades},{each("Lumina 7.3 60ml,", ",Lumina 7.1 50ml")}") == []
  expect problems("{shades},Lumina 7.3 60g,") == ["row 2: the sizes aren't in the same measure"]
  expect problems("{shades},,Lumina 7.1 60ml + 6ml")
    == ["row 2: the new item's size or pack count is unclear"]
  expect problems("{with_read_as}\nsame,Comb,COMB,Comb No. 3,")
    == ["row 2: the two are read as different shades or strengths"]
}

test "the rows that are refused agree with a plain model" (changeover: Changeover) {
  rulings = changeover.rulings()
  var modeled = List<Text>()
  for at, ruling in rulings {
    if ruling.is_refused(rulings) { modeled.push("row {at + 2}") }
  }

  _ = changeover.rows_for(decisions_csv(rulings)) catch bad {
    expect bad.problems.map(problem => Text(problem.cut(':').0)) == modeled
    return
  }

  expect modeled == []
}
