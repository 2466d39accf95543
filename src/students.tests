import ./samples { with_options }

const regulations_json: Str = embed "../examples/msc-2019.json"
const header = "id,name,birth_date,birth_place,regulations\n"
const ada = "a1,Ada Öz,2001-02-03,Köln,msc-2019\n"

fn read_list(rows: Str) -> Students {
  read(header + rows, Map.of_pairs([("msc-2019", Frozen.of(regulations.read(regulations_json)))]))
}

fn attempts(rows: Str) -> List<Attempt> {
  var students = read_list(ada)
  add_results("student;module;grade;date;topic_de;topic_en\n" + rows, edit students)
  students.values()[0].attempts
}

fn outcome(module: Str, grade: Str) -> Outcome {
  attempts("a1;{module};{grade};2026-03-01;;")[0].outcome
}

fn problems(action: fn() fails regulations.Invalid) -> List<Text> {
  action() catch e { return e.problems }
  []
}

expect outcome("ALG", "1,3") == :graded(ExactGrade(1.3))
expect outcome("ALG", "1.15") == :graded(ExactGrade(1.15))
expect outcome("ALG", "4") == :graded(ExactGrade(4))
expect outcome("ALG", "4,001") == :failed
expect outcome("ALG", "Anerkannt") == :recognized
expect outcome("SPA", "bestanden") == :passed
expect outcome("SPA", "5,0") == :failed

test "a failure in words is a failure, whether the module has grades or not" {
  expect outcome(each("ALG", "SPA"), each("failed", "Nicht bestanden")) == :failed
}

test "every grade from 1.000 to 5.000 is read exactly, and passes up to 4.0" {
  module = Module { title: Words { de: "A", en: "A" }, credits: 6 }
  mark = each(".", ",")
  for units in 1000..=5000 {
    expected: Outcome = if units <= 4000 {
      :graded(ExactGrade(Grade.units(units)))
    } else {
      :failed
    }

    expect read_outcome("{units / 1000}{mark}{(units % 1000).zero_pad(3)}", module) == expected
  }
}

test "what isn't a grade is refused, and never rounded into one" {
  cell = each("0,7", "5.1", "13", "1.3333", "gut", "-1", "passed")
  expect outcome("ALG", cell) fails regulations.Invalid { .. }
}

test "every bad result is reported, with its line" {
  rows = """
    b2;ALG;1,0;2026-03-01;;
    a1;XYZ;1,0;2026-03-01;;
    a1;SPA;1,0;2026-03-01;;
    a1;ALG;5,0;2026-03-01;;
    a1;ALG;2,0;2026-03-02;;
    a1;ALG;1,0;2026-03-03;;
    """
  expect problems(() => { _ = attempts(rows) }) == [
    `line 2: there is no student "b2"`,
    `line 3: the regulations msc-2019 have no module "XYZ"`,
    "line 4: this module has no grades",
    `line 7: a1 has passed ALG twice, and the regulations have no "repeated_pass"`,
  ]
}

test "every bad student is reported, with their line" {
  rows = ada + ada.replace("a1", "A1") + ada.replace("a1", "../x") + "b,Bo,2001-02-03,Ulm,old\n"
  expect problems(() => { _ = read_list(rows) }) == [
    "line 3: student A1 is listed twice",
    "line 4: an id may only have ASCII letters, digits, - and _",
    `line 5: the regulations "old" weren't given`,
  ]
}

test "a topic in one language serves for both" {
  topics = attempts("a1;MA;1;1.3.2026;;Trees\na1;SEM;1;1.3.2026;Bäume;Trees\na1;ML;1;1.3.2026;;")
    .map(attempt => attempt.topic)
  expect topics == [Words { de: "Trees", en: "Trees" }, Words { de: "Bäume", en: "Trees" }, none]
}

test "a topic that's only a zero-width space is no topic" {
  expect attempts("a1;MA;1;1.3.2026;\u{200b};")[0].topic is none
}

test "a name that's only a zero-width space is no name" {
  expect problems(() => { _ = read_list(ada.replace("Ada Öz", "\u{200b}")) })
    == ["line 2: name is empty"]
}

test "a no-break space after a column's name doesn't hide the column" {
  var students = read_list(ada)
  header_row = "student;module;grade;date;topic_de\u{a0};topic_en\n"
  add_results(header_row + "a1;MA;1;1.3.2026;Bäume;Trees", edit students)
  expect students.values()[0].attempts[0].topic == Words { de: "Bäume", en: "Trees" }
}

fn declared(cell: Str) -> List<Text> {
  rules = samples.rules([with_options(6, "a: A, b: A, c: A"), with_options(6, "c: A, d: A")], [])
  list = "id,name,birth_date,birth_place,regulations,options\na1,Ada,2001-02-03,Ulm,sample,{cell}"
  read(list, Map.of_pairs([("sample", Frozen.of(rules))])).values()[0].declared.keys()
}

test "declared options have to be known, and each needs an area of its own" {
  expect declared("").is_empty() and declared(" c  a c") == ["c", "a"]
  expect problems(() => { _ = declared("a x") })
    == [`line 2: the regulations sample have no option "x"`]
  expect problems(() => { _ = declared("a b") }) == [`line 2: the options "a b" can't all be taken`]
}
