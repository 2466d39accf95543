// Returns the cells of the column "name", or else the problems.
fn names(source: [u8]) -> List<Text> {
  var found = List<Text>()
  each_row(
    source,
    Columns { required: ["id", "name"] },
    row => found.push(row.text("name")),
  ) catch e {
    return e.problems
  }

  found
}

expect names("id,name\n1,\"Öz, Ada\"\n") == ["Öz, Ada"]
expect names("\u{feff}ID; Name ;#more\r\n1; Öz, Ada ;x\r\n;;\r\n") == ["Öz, Ada"]
expect names("id,name\n1,\n2,Bo\n3,\n") == ["line 2: name is empty", "line 4: name is empty"]

expect names("id,Nom\n")
  == [`there is no column "name"`, "the column \"Nom\" is unknown. {for_notes}"]

expect names("id,name,Name\n1,Ada,Bo\n") == ["two columns have the same name, on line 1"]
expect names("#,id,name,#, , \nx,1,Ada,y,,\nz,,,,,\n") == ["Ada"]

expect names("id,,name\n1,,Ada\n2,x,Bo\n3,y,Cy\n,,\n")
  == ["line 3: column 2 has no name, but isn't blank. {for_notes}"]

expect names("") == [`there is no column "id"`, `there is no column "name"`]
expect names("id,name\n1,Ada,Öz\n")[0].contains("line 2")
expect names([0xd6, 'z']) == ["it isn't UTF-8, so save it as CSV UTF-8"]

test "dates are read in both forms, and never guessed" {
  expect parse_date(each("2026-03-01", "01.03.2026", "1.3.2026"))
    == time.Date { year: 2026, month: 3, day: 1 }
  expect parse_date(each("01.03.26", "30.02.2026", "03/01/2026", "..2026", "1.3")) is none
}

// What text brings along when it's pasted into a spreadsheet.
table Unseen       | text: Str {
  space            | " "
  tab              | "\t"
  no_break_space   | "\u{a0}"
  zero_width_space | "\u{200b}"
  word_joiner      | "\u{2060}"
  byte_order_mark  | "\u{feff}"
  soft_hyphen      | "\u{ad}"
  direction_mark   | "\u{200e}"
}

test "a heading, a cell and a row are read as they look" (drawn: List<Unseen>) {
  unseen = drawn.map(one => one.text).join("")
  expect names("id,{unseen}name{unseen}\n1,Ada\n") == ["Ada"]
  expect names("id,name\n1,{unseen}\n") == ["line 2: name is empty"]
  expect names("id,name\n{unseen},{unseen}\n1,Ada\n") == ["Ada"]
}
