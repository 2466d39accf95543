// Reads CSV as a German or an English spreadsheet saves it, and collects the problems of all rows.
import csv
import time
import unicode
import ./language { Phrase, is_invisible, looks_blank }
import ./regulations { Invalid }

pub type Row { cells: Map<Text, Text> }

pub data BadRow { reason: Text }

pub data Columns { required: List<Text>, optional: List<Text> = [] }

const for_notes = `A column whose name starts with "#" is for notes, and is ignored.`

// Calls `handle` for each row that isn't blank apart from its notes.
pub fn each_row(source: [u8], columns: Columns, handle: fn(Row) fails BadRow) {
  text = source.utf8() else fail Invalid { problems: ["it isn't UTF-8, so save it as CSV UTF-8"] }
  var problems = List<Text>()
  read_rows(text, columns, edit problems, handle) catch e { problems.push("{e}") }
  if not problems.is_empty() { fail Invalid { problems } }
}

// The heading is read as a row, since csv's own check would refuse two notes with the same name.
fn read_rows(text: Str, columns: Columns, edit problems: List<Text>, handle: fn(Row) fails BadRow) {
  var reader = csv.reader(text, csv.guess_separator(text))
  heading = if reader.next() { reader.row } else { List<Text>() }
  written = heading.map(name => Text(unicode.trim_where(name, is_invisible)))
  names = written.map(name => name.lower_ascii())
  to_read = names.filter(name => not name.is_empty() and not is_note(name))
  if Set.of(to_read).size < to_read.size {
    fail csv.ParseError { line: reader.line, kind: :duplicate_column }
  }

  for name in columns.required {
    if not names.has(name) { problems.push("there is no column \"{name}\"") }
  }

  for at, name in names {
    if name.is_empty() or is_note(name) { continue }
    if not columns.required.has(name) and not columns.optional.has(name) {
      problems.push("the column \"{written[at]}\" is unknown. {for_notes}")
    }
  }

  if not problems.is_empty() { return }
  var reported = Set<Size>()
  while reader.next() {
    if reader.row.size != names.size {
      fail csv.ParseError { line: reader.line, kind: :wrong_cell_count }
    }

    var row = Row { cells: Map() }
    for at, name in names {
      if is_note(name) or looks_blank(reader.row[at]) { continue }
      if not name.is_empty() {
        // Only spaces are trimmed, since an invisible joiner can change how a last letter looks.
        row.cells[name] = unicode.trim(reader.row[at])
      } else if not reported.has(at) {
        reported.add(at)
        reason = "column {at + 1} has no name, but isn't blank"
        problems.push("line {reader.line}: {reason}. {for_notes}")
      }
    }

    if row.cells.is_empty() { continue }
    handle(row) catch e { problems.push("line {reader.line}: {e.reason}") }
  }
}

fn is_note(name: Str) -> Bool { name.starts_with("#") }

pub fn Row.optional(self, column: Str) -> Phrase? { Phrase.of(try @cells.get(column)) }

pub fn Row.text(self, column: Str) -> Phrase {
  @optional(column) else fail BadRow { reason: "{column} is empty" }
}

pub fn Row.date(self, column: Str) -> time.Date {
  cell = @text(column)
  parse_date(cell)
    else fail BadRow { reason: "{column} \"{cell}\" isn't a date like 2026-03-31 or 31.03.2026" }
}

fn parse_date(text: Str) -> time.Date? {
  [day, month, year] = text.split('.').list() else return time.Date.read(text)
  if year.size != 4 or day.size > 2 or month.size > 2 { return none }
  time.Date.read("{year}-{month.pad_start(2, '0')}-{day.pad_start(2, '0')}")
}
