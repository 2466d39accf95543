// Reads the list of students and their results.
must only panic explicitly

import time
import ./candidate { Attempt, ForeignMark, Outcome }
import ./csv_rows { BadRow, Columns, Row }
import ./grades { ExactGrade, Grade, PassingGrade }
import ./language { Phrase, Words }
import ./options { Menu }
import ./regulations { Module, Regulations }
import ./scales { Mark }

// An id names the student's folder.
pub type StudentId = Text where is_id(it)

fn is_id(text: Str) -> Bool {
  not text.is_empty()
    and text.bytes.all(byte => byte.is_digit() or byte.is_letter() or byte is '-' | '_')
}

pub data Person { id: StudentId, name: Phrase, birth_date: time.Date, birth_place: Phrase }

pub type Student {
  pub readonly person: Person,
  pub readonly regulations: Frozen<Regulations>,
  pub readonly declared: Set<Text>,  // the ids of options that some area has to take
  pub readonly attempts: List<Attempt> = [],
}
  // Nobody has a result from before their birth.
  claim every attempt in @attempts { @person.birth_date <= attempt.date }

  claim every attempt in @attempts { is_rightly_converted(@regulations, attempt) }

// Says that a mark which passed abroad has its scale's grade, and that any other has failed.
pub spec fn is_rightly_converted(regulations: Regulations, attempt: Attempt) -> Bool {
  abroad = attempt.abroad else return true
  scale = regulations.scales.get(abroad.scale) else return false
  if scale.is_pass(abroad.mark) {
    attempt.outcome is :graded(grade) and scale.is_conversion(abroad.mark, grade)
  } else {
    attempt.outcome is :failed
  }
}

// The keys are the students' ids.
pub type Students = Map<Text, Student>

pub fn read(source: [u8], versions: Map<Text, Frozen<Regulations>>) -> Students {
  var students = Students(), folders = Set<Text>()
  columns = Columns {
    required: ["id", "name", "birth_date", "birth_place", "regulations"],
    optional: ["options"],
  }

  csv_rows.each_row(source, columns, row => {
    id = StudentId.of(row.text("id"))
      else fail BadRow { reason: "an id may only have ASCII letters, digits, - and _" }

    // Some disks take two names that differ only in case for one.
    if folders.has(id.lower_ascii()) { fail BadRow { reason: "student {id} is listed twice" } }
    folders.add(id.lower_ascii())

    version = row.text("regulations")
    regulations = versions.get(version)
      else fail BadRow { reason: "the regulations \"{version}\" weren't given" }
    person = Person {
      id,
      name: row.text("name"),
      birth_date: row.date("birth_date"),
      birth_place: row.text("birth_place"),
    }

    students[id] = Student { person, regulations, declared: read_options(row, regulations) }
  })

  students
}

fn read_options(row: Row, regulations: Regulations) -> Set<Text> {
  cell = row.optional("options") else return Set()
  declared = Set.of(cell.words().map(id => Text(id)))
  for id in declared {
    if not regulations.areas.any(area => area.options.any(option => option.id == id)) {
      fail BadRow { reason: "the regulations {regulations.id} have no option \"{id}\"" }
    }
  }

  if not Menu.new(regulations.areas, declared).is_possible() {
    fail BadRow { reason: "the options \"{cell}\" can't all be taken" }
  }

  declared
}

pub fn add_results(source: [u8], edit students: Students) {
  columns = Columns {
    required: ["student", "module", "grade", "date"],
    optional: ["topic_de", "topic_en", "scale"],
  }

  csv_rows.each_row(source, columns, row => {
    id = row.text("student")
    edit student = students.get(id) else fail BadRow { reason: "there is no student \"{id}\"" }
    attempt = read_attempt(row, student.regulations)
    born = student.person.birth_date
    if attempt.date < born {
      fail BadRow {
        reason: "{id}: {attempt.module} is dated {attempt.date}, before the student's birth, {born}",
      }
    }

    if student.regulations.repeated_pass is :not_allowed and student.has_passed_before(attempt) {
      fail BadRow {
        reason: "{id} has passed {attempt.module} twice, and the regulations have no \"repeated_pass\"",
      }
    }

    student.attempts.push(attempt)
  })
}

fn Student.has_passed_before(self, attempt: Attempt) -> Bool {
  attempt.outcome != :failed
    and @attempts.any(other => other.module == attempt.module and other.outcome != :failed)
}

fn read_attempt(row: Row, regulations: Regulations) -> Attempt {
  // A result has the credits that the regulations give its module, and a grade only if they allow.
  claim if succeeds {
    regulations.modules.get(result.module) is some(module)
      and result.credits == module.credits
      and (if result.outcome is :graded(_) { module.graded })
      and (if result.outcome is :passed { not module.graded })
  }

  claim if succeeds { is_rightly_converted(regulations, result) }

  id = row.text("module")
  module = regulations.modules.get(id)
    else fail BadRow { reason: "the regulations {regulations.id} have no module \"{id}\"" }
  cell = row.text("grade")
  abroad = read_foreign_mark(row, regulations)
  outcome: Outcome = if abroad is not some(foreign) {
    read_outcome(cell, module)
  } else if regulations.scales[foreign.scale].convert(foreign.mark) is some(grade) {
    if not module.graded {
      fail BadRow { reason: "the module {id} has no grades, so it can't have the mark \"{cell}\"" }
    }

    :graded(grade)
  } else {
    :failed
  }

  Attempt {
    module: id,
    credits: module.credits,
    outcome,
    date: row.date("date"),
    topic: read_topic(row),
    abroad,
  }
}

fn read_word(cell: Str) -> Outcome? {
  match cell.lower_ascii() {
    "failed" | "nicht bestanden" => :failed
    "recognized" | "recognised" | "anerkannt" => :recognized
    "passed" | "bestanden" => :passed
    else => none
  }
}

fn read_outcome(cell: Str, module: Module) -> Outcome {
  if read_word(cell) is some(outcome) {
    if outcome is :passed and module.graded { fail BadRow { reason: "this module needs a grade" } }
    return outcome
  }

  grade = read_grade(cell) else fail BadRow {
    reason: "\"{cell}\" is neither a grade from 1.0 to 5.0, nor passed, failed or recognized",
  }

  passing = PassingGrade.of(grade) else return :failed
  if not module.graded { fail BadRow { reason: "this module has no grades" } }
  :graded(ExactGrade(passing))
}

fn read_grade(cell: Str) -> Grade? {
  grade = try Grade.read(cell.replace(",", "."))
  if grades.best_grade <= grade <= grades.worst_grade { grade } else { none }
}

// Returns none if the row names no scale, or has a word in place of a mark.
fn read_foreign_mark(row: Row, regulations: Regulations) -> ForeignMark? {
  id = try row.optional("scale")
  at = regulations.scales.find_where(scale => scale.id == id)
    else fail BadRow { reason: "the regulations {regulations.id} have no scale \"{id}\"" }
  cell = row.text("grade")
  if read_word(cell) is not none { return none }
  mark = read_mark(cell) else fail BadRow {
    reason: "\"{cell}\" is neither a mark from 0 to 1000 with up to three decimals, "
      + "nor passed, failed or recognized",
  }

  if regulations.scales[at].is_beyond_best(mark) {
    fail BadRow { reason: "\"{cell}\" is better than the best mark of the scale \"{id}\"" }
  }

  ForeignMark { scale: at, mark }
}

fn read_mark(cell: Str) -> Mark? { Mark.of(try scales.Number.read(cell.replace(",", "."))) }

// A topic that's given in one language is printed that way in both.
fn read_topic(row: Row) -> Words? {
  de = row.optional("topic_de")
  en = row.optional("topic_en")
  Words { de: try (de else en), en: try (en else de) }
}
