// Reads a CSV file that a person keeps, and collects all that's wrong with its rows.
import csv
import unicode

// A file with any bad row is refused whole. In a list, a skipped row would look discontinued.
pub data BadSheet { problems: List<Text> }
pub data BadRow { message: Text }

pub type Grid {
  pub readonly headings: List<Text>,
  reader: csv.Reader,
  bad_rows: List<(Int, Text)> = [],
}

pub fn open(text: Str, separator: csv.Separator) -> Grid {
  var reader = csv.reader(text, separator)
  if not advance(edit reader) { fail BadSheet { problems: ["the file is empty"] } }
  Grid { headings: reader.row, reader }
}

fn advance(edit reader: csv.Reader) -> Bool {
  reader.next() catch bad {
    fail BadSheet { problems: ["line {bad.line}: {bad.kind.message()}"] }
  }
}

// Passes on each row that isn't blank, with trimmed cells and the number that a spreadsheet gives
// it.
pub fn Grid.each_row(edit self, handle: fn([Text], Int) fails BadRow) {
  while advance(edit @reader) {
    cells = @reader.row.map(cell => Text(unicode.trim(cell)))
    row = @reader.row_number
    if cells.all(cell => cell.is_empty()) { continue }
    if cells.size != @headings.size {
      @refuse(row, "it has {cells.size} cells, but there are {@headings.size} headings")
      continue
    }

    handle(cells, row) catch bad { @refuse(row, bad.message) }
  }
}

pub fn Grid.refuse(edit self, row: Int, message: Str) { @bad_rows.push((row, message)) }

// Fails if any row was refused.
pub fn Grid.finish(self) {
  if @bad_rows.is_empty() { return }
  fail BadSheet { problems: @bad_rows.sorted().map(((row, message)) => "row {row}: {message}") }
}

// Returns a heading as it's compared.
pub fn tidy(heading: Str) -> Text {
  heading.lower_ascii().replace("_", " ").words().list().join(" ")
}

pub fn repeated_column(first: Str, second: Str) -> BadSheet {
  BadSheet { problems: ["the columns \"{first}\" and \"{second}\" mean the same"] }
}

pub fn missing_column(name: Str) -> BadSheet {
  BadSheet { problems: ["there's no \"{name}\" column"] }
}
