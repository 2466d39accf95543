// Reads CSV as a German or an English spreadsheet saves it, and collects the problems of all rows.
import csv
import time
import unicode
import ./language { Phrase, is_invisible, looks_blank }
import ./regulations { Invalid }

pub type Row { cells: Map<Text, Text> }

pub data BadRow { reason: Text }

// Calls `handle` for each row that isn't blank. Columns beyond `required` may be there or not.
pub fn each_row(source: [u8], required: [Str], handle: fn(Row) fails BadRow) {
  text = source.utf8() else fail Invalid { problems: ["it isn't UTF-8, so save it as CSV UTF-8"] }
  var problems = List<Text>()
  read_rows(text, required, edit problems, handle) catch e { problems.push("{e}") }
  if not problems.is_empty() { fail Invalid { problems } }
}

fn read_rows(text: Str, required: [Str], edit problems: List<Text>, handle: fn(Row) fails BadRow) {
  var reader = csv.named_reader(text, csv.guess_separator(text))
  reader.rename_columns(name => unicode.trim_where(name, is_invisible).lower_ascii())
  for name in required {
    if not reader.names.has(name) { problems.push("there is no column \"{name}\"") }
  }

  if not problems.is_empty() { return }
  while reader.next() {
    if reader.row.all(cell => looks_blank(cell)) { continue }
    var row = Row { cells: Map() }

    // Only spaces are trimmed, since an invisible joiner can change how a name's last letter looks.
    for at, name in reader.names { row.cells[name] = unicode.trim(reader.row[at]) }
    handle(row) catch e { problems.push("line {reader.line}: {e.reason}") }
  }
}

pub fn Row.optional(self, column: Str) -> Phrase? { Phrase.of(try @cells.get(column)) }

pub fn Row.text(self, column: Str) -> Phrase {
  @optional(column) else fail BadRow { reason: "{column} is empty" }
}

pub fn Row.date(self, column: Str) -> time.Date {
  cell = @text(column)
  parse_date(cell)
    else fail BadRow { reason: "{column} \"{cell}\" isn't a date like 2026-03-31 or 31.03.2026" }
}

fn parse_date(text: Str) -> time.Date? {
  [day, month, year] = text.split('.').list() else return time.Date.read(text)
  if year.size != 4 or day.size > 2 or month.size > 2 { return none }
  time.Date.read("{year}-{month.pad_start(2, '0')}-{day.pad_start(2, '0')}")
}
