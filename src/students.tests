import ./samples { scale, with_options }
import ./scales { Scale }

const regulations_json: Str = embed "../examples/msc-2019.json"
const header = "id,name,birth_date,birth_place,regulations\n"
const ada = "a1,Ada Öz,2001-02-03,Köln,msc-2019\n"

fn read_list(rows: Str) -> Students {
  read(header + rows, Map.of_pairs([("msc-2019", Frozen.of(regulations.read(regulations_json)))]))
}

fn attempts(rows: Str) -> List<Attempt> {
  var students = read_list(ada)
  add_results("student;module;grade;date;topic_de;topic_en\n" + rows, edit students)
  students.values()[0].attempts
}

fn outcome(module: Str, grade: Str) -> Outcome {
  attempts("a1;{module};{grade};2026-03-01;;")[0].outcome
}

fn problems(action: fn() fails regulations.Invalid) -> List<Text> {
  action() catch e { return e.problems }
  []
}

expect outcome("ALG", "1,3") == :graded(ExactGrade(1.3))
expect outcome("ALG", "1.15") == :graded(ExactGrade(1.15))
expect outcome("ALG", "4") == :graded(ExactGrade(4))
expect outcome("ALG", "4,001") == :failed
expect outcome("ALG", "Anerkannt") == :recognized
expect outcome("SPA", "bestanden") == :passed
expect outcome("SPA", "5,0") == :failed

test "a failure in words is a failure, whether the module has grades or not" {
  expect outcome(each("ALG", "SPA"), each("failed", "Nicht bestanden")) == :failed
}

test "every grade from 1.000 to 5.000 is read exactly, and passes up to 4.0" {
  module = Module { title: Words { de: "A", en: "A" }, credits: 6 }
  mark = each(".", ",")
  for units in 1000..=5000 {
    expected: Outcome = if units <= 4000 {
      :graded(ExactGrade(Grade.units(units)))
    } else {
      :failed
    }

    expect read_outcome("{units / 1000}{mark}{(units % 1000).zero_pad(3)}", module) == expected
  }
}

test "what isn't a grade is refused, and never rounded into one" {
  cell = each("0,7", "5.1", "13", "1.3333", "gut", "-1", "passed")
  expect outcome("ALG", cell) fails regulations.Invalid { .. }
}

test "every bad result is reported, with its line" {
  rows = """
    b2;ALG;1,0;2026-03-01;;
    a1;XYZ;1,0;2026-03-01;;
    a1;SPA;1,0;2026-03-01;;
    a1;ALG;5,0;2026-03-01;;
    a1;ALG;2,0;2026-03-02;;
    a1;ALG;1,0;2026-03-03;;
    """
  expect problems(() => { _ = attempts(rows) }) == [
    `line 2: there is no student "b2"`,
    `line 3: the regulations msc-2019 have no module "XYZ"`,
    "line 4: this module has no grades",
    `line 7: a1 has passed ALG twice, and the regulations have no "repeated_pass"`,
  ]
}

test "every bad student is reported, with their line" {
  rows = ada + ada.replace("a1", "A1") + ada.replace("a1", "../x") + "b,Bo,2001-02-03,Ulm,old\n"
  expect problems(() => { _ = read_list(rows) }) == [
    "line 3: student A1 is listed twice",
    "line 4: an id may only have ASCII letters, digits, - and _",
    `line 5: the regulations "old" weren't given`,
  ]
}

test "a topic in one language serves for both" {
  topics = attempts("a1;MA;1;1.3.2026;;Trees\na1;SEM;1;1.3.2026;Bäume;Trees\na1;ML;1;1.3.2026;;")
    .map(attempt => attempt.topic)
  expect topics == [Words { de: "Trees", en: "Trees" }, Words { de: "Bäume", en: "Trees" }, none]
}

test "a topic that's only a zero-width space is no topic" {
  expect attempts("a1;MA;1;1.3.2026;\u{200b};")[0].topic is none
}

test "a name that's only a zero-width space is no name" {
  expect problems(() => { _ = read_list(ada.replace("Ada Öz", "\u{200b}")) })
    == ["line 2: name is empty"]
}

test "a no-break space after a column's name doesn't hide the column" {
  var students = read_list(ada)
  header_row = "student;module;grade;date;topic_de\u{a0};topic_en\n"
  add_results(header_row + "a1;MA;1;1.3.2026;Bäume;Trees", edit students)
  expect students.values()[0].attempts[0].topic == Words { de: "Bäume", en: "Trees" }
}

// Reads Ada and her thesis, with a further column in one of the two files.
fn with_column(in_results: Bool, name: Str, cell: Str) -> Students {
  var rules = regulations.read(regulations_json)
  rules.scales = [Scale { ..scale(1, 7), id: "x" }]
  rules.areas[0].options = with_options(6, "x: A").options
  heading = ",\"{name.replace("\"", "\"\"")}\""
  list = if in_results { header + ada } else { "{header.trim()}{heading}\n{ada.trim()},{cell}" }
  var students = read(list, Map.of_pairs([("msc-2019", Frozen.of(rules))]))
  (more, value) = if in_results { (heading, ",{cell}") } else { ("", "") }
  add_results("student,module,grade,date{more}\na1,MA,2,1.3.2026{value}", edit students)
  students
}

table Stem | text: Str {
  nothing  | ""
  options  | "options"
  scale    | "Scale"
  topic_de | "topic_de"
  topic_en | "TOPIC_EN"
  grade    | "grade"
  note     | "#"
}

fn expect_heeded_or_refused(in_results: Bool, name: Str) {
  is_note = name.chars.filter(char => not language.is_invisible(char)).first() == '#'
  filled = with_column(in_results, name, "x") catch _ {
    expect not is_note
    return
  }

  expect (filled == with_column(in_results, name, "")) == is_note
}

test "a column that holds anything is heeded or refused, unless it's for notes" (
  in_results: Bool,
  front: Text,
  stem: Stem,
  back: Text,
) {
  for name in [stem.text, front + stem.text, stem.text + back] {
    expect_heeded_or_refused(in_results, name)
  }
}

fn declared(cell: Str) -> List<Text> {
  rules = samples.rules([with_options(6, "a: A, b: A, c: A"), with_options(6, "c: A, d: A")], [])
  list = "id,name,birth_date,birth_place,regulations,options\na1,Ada,2001-02-03,Ulm,sample,{cell}"
  read(list, Map.of_pairs([("sample", Frozen.of(rules))])).values()[0].declared.keys()
}

test "declared options have to be known, and each needs an area of its own" {
  expect declared("").is_empty() and declared(" c  a c") == ["c", "a"]
  expect problems(() => { _ = declared("a x") })
    == [`line 2: the regulations sample have no option "x"`]
  expect problems(() => { _ = declared("a b") }) == [`line 2: the options "a b" can't all be taken`]
}

// The scale "ch" goes from 6 down to 4, and "cz" from 1 up to 3.
fn on_scale(module: Str, grade: Str, id: Str) -> Attempt {
  var rules = regulations.read(regulations_json)
  rules.scales = [Scale { ..scale(6, 4), id: "ch" }, Scale { ..scale(1, 3), id: "cz" }]
  var students = read(header + ada, Map.of_pairs([("msc-2019", Frozen.of(rules))]))
  add_results("student;module;grade;date;scale\na1;{module};{grade};1.3.2026;{id}", edit students)
  students.values()[0].attempts[0]
}

test "a mark is read with a point or a comma, and is kept beside its grade" {
  attempt = on_scale("ALG", each("1.5", "1,5", "1,500"), "cz")
  expect attempt.outcome == :graded(ExactGrade(1.75))
  expect attempt.abroad == ForeignMark { scale: 1, mark: 1.5 }
}

test "a mark that failed abroad fails, even if it would pass as a German grade" {
  (mark, id) = each(("1.0", "ch"), ("3.999", "ch"), ("0", "ch"), ("3.001", "cz"), ("1000", "cz"))
  attempt = on_scale(each("ALG", "SPA"), mark, id)
  expect attempt.outcome == :failed and attempt.abroad is not none
}

test "a word means the same beside a scale, and a grade beside an empty cell" {
  (module, word) = each(("ALG", "failed"), ("ALG", "Anerkannt"), ("SPA", "bestanden"))
  expect on_scale(module, word, "ch") == attempts("a1;{module};{word};1.3.2026;;")[0]
  expect on_scale("ALG", "1,3", each("", " ")) == attempts("a1;ALG;1,3;1.3.2026;;")[0]
}

fn refusal(module: Str, grade: Str, id: Str) -> Text {
  problems(() => { _ = on_scale(module, grade, id) }).join("\n").trim_prefix("line 2: ")
}

test "a wrong scale or mark is refused by name" {
  expect refusal("ALG", each("5", "failed", "recognized"), "CH")
    == `the regulations msc-2019 have no scale "CH"`
  expect refusal("ALG", "6,001", "ch") == `"6,001" is better than the best mark of the scale "ch"`
  expect refusal("ALG", "0.999", "cz") == `"0.999" is better than the best mark of the scale "cz"`
  expect refusal("SPA", "4", "ch") == `the module SPA has no grades, so it can't have the mark "4"`
  expect refusal("ALG", "passed", "ch") == "this module needs a grade"
  for cell in ["-1", "1000.001", "2.9999", "B+"] {
    expect refusal("ALG", cell, each("ch", "cz")).starts_with("\"{cell}\" is neither a mark")
  }
}
