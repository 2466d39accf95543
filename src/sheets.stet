// Reads CSV as a German or an English spreadsheet saves it, and collects the problems of all rows.
import csv
import time
import unicode
import ./regulations { Invalid }

pub type Row { cells: Map<Text, Text> }

pub data BadRow { reason: Text }

// Calls `handle` for each row that isn't blank. Columns beyond `required` may be there or not.
pub fn each_row(source: [u8], required: [Str], handle: fn(Row) fails BadRow) {
  text = source.utf8() else fail Invalid { problems: ["it isn't UTF-8, so save it as CSV UTF-8"] }
  var problems = List<Text>()
  read_rows(text, required, edit problems, handle) catch e { problems.push("{e}") }
  if not problems.is_empty() { fail Invalid { problems } }
}

fn read_rows(text: Str, required: [Str], edit problems: List<Text>, handle: fn(Row) fails BadRow) {
  var reader = csv.named_reader(text, csv.guess_separator(text))
  reader.rename_columns(name => name.trim().lower_ascii())
  for name in required {
    if not reader.names.has(name) { problems.push("there is no column \"{name}\"") }
  }

  if not problems.is_empty() { return }
  while reader.next() {
    if reader.row.all(cell => cell.is_blank()) { continue }
    var row = Row { cells: Map() }
    for at, name in reader.names { row.cells[name] = unicode.trim(reader.row[at]) }
    handle(row) catch e { problems.push("line {reader.line}: {e.reason}") }
  }
}

pub fn Row.optional(self, column: Str) -> Text? {
  cell = try @cells.get(column)
  if cell.is_empty() { none } else { cell }
}

pub fn Row.text(self, column: Str) -> Text {
  @optional(column) else fail BadRow { reason: "{column} is empty" }
}

pub fn Row.date(self, column: Str) -> time.Date {
  cell = @text(column)
  parse_date(cell)
    else fail BadRow { reason: "{column} \"{cell}\" isn't a date like 2026-03-31 or 31.03.2026" }
}

fn parse_date(text: Str) -> time.Date? {
  [day, month, year] = text.split('.').list() else return time.Date.read(text)
  if year.size != 4 or day.size > 2 or month.size > 2 { return none }
  time.Date.read("{year}-{month.pad_start(2, '0')}-{day.pad_start(2, '0')}")
}
