// The command: reads the office's files, says who graduates, and writes their papers.
import cli
import file_trees
import io
import printf
import system
import time
import zone
import ./candidate { Candidate }
import ./decision { Decision, decide }
import ./effort { Exhausted }
import ./language { Language }
import ./papers/calculation_sheet
import ./papers/folder { Case }
import ./regulations { Invalid, Regulations }
import ./students { Students }

// The only way that the program writes is by making a folder, which never replaces one that's
// there.
claim never uses files except [
  io.read,
  io.stat,
  system.time_zone,
  file_trees.save_tree_with,
  file_trees.TreeWriter.add_folder,
  file_trees.TreeWriter.add_file,
]

claim before file_trees.save_tree_with(_, options, _) {
  not options.replace_target and not options.allow_empty_target
}

// Places each student's modules, calculates their grades, and writes their graduation papers.
// Exits with 0 if all graduate, 1 if some don't, 2 for wrong input, 3 if saving or printing
// fails, and 4 if some are undecided.
data Options {
  students: cli.File,  // the students, as CSV
  results: cli.File,  // their results, as CSV
  regulations: Files,  // each version of the regulations, as JSON
  out: cli.File?,  // write the papers to this new folder; without it, only print the results
  date: time.Date?,  // the date of issue, as in 2026-10-15; without it, today
  sheet_language: Language = :de,  // the language of the calculation sheets
  student: List<Text>,  // only this student
}

type Files = List<cli.File> where it.size > 0

Options is cli.Cli {
  students as "STUDENTS"
  results as "RESULTS"
  regulations as "REGULATIONS"
  out as "--out FOLDER"
  date as "--date DATE"
  sheet_language as "--sheet-language"
  student as "--student ID"
}

data Failure { exit_code: u8, messages: List<Text> }

fn bad_input(message: Str) -> Failure { Failure { exit_code: 2, messages: [message] } }

// Reads a file, and puts its name before each problem.
fn load<T: Owned>(file: cli.File, parse: fn([u8]) -> T fails Invalid) -> T {
  source = io.read(file.path()) catch e { fail bad_input("{e.unquoted()}") }
  parse(source) catch e {
    fail Failure { exit_code: 2, messages: e.problems.map(problem => "{file.text()}: {problem}") }
  }
}

fn load_students(options: Options) -> Students {
  var versions = Map<Text, Frozen<Regulations>>()
  for file in options.regulations {
    version = load(file, source => regulations.read(source))
    if versions.has(version.id) {
      fail bad_input("{file.text()}: the regulations \"{version.id}\" were given twice")
    }

    versions[version.id] = Frozen.of(version)
  }

  var all = load(options.students, source => students.read(source, versions))
  load(options.results, source => students.add_results(source, edit all))

  for id in options.student {
    if not all.has(id) { fail bad_input("there is no student \"{id}\"") }
  }

  if not options.student.is_empty() { all.retain((id, _) => options.student.has(id)) }
  all
}

fn today() -> time.Date {
  local = zone.local(system.time_zone()) catch e { fail bad_input("{e}, so pass --date") }
  local.to_local(Clock.now()).date
}

// A birth or a result from the future is a typing mistake, which would end up on the papers.
fn check_dates(all: Students, issued: time.Date) {
  var messages = List<Text>()
  for id, student in all {
    born = student.person.birth_date
    if born > issued {
      messages.push("{id}: the birth is dated {born}, after the date of issue, {issued}")
    }

    for attempt in student.attempts.filter(one => one.date > issued) {
      messages.push(
        "{id}: {attempt.module} is dated {attempt.date}, after the date of issue, {issued}"
      )
    }
  }

  if not messages.is_empty() { fail Failure { exit_code: 2, messages } }
}

fn save(out: cli.File, cases: [Case], issued: time.Date, sheet_language: Language) {
  folder.save(out.path(), cases, issued, sheet_language) catch e {
    is_there = "{out.text()} is already there, and papers only go into a new folder"

    // A folder such as "." is invalid, and one in a folder that isn't ours is denied.
    message = if e.code is "exists" | "invalid" | "denied" and is_folder(out) {
      "{is_there}. Name one inside it, such as {out.text().trim_suffix("/")}/{issued}"
    } else if e.code == "exists" {
      is_there
    } else {
      "couldn't save {out.text()}: {e}"
    }

    fail Failure { exit_code: 3, messages: [message] }
  }
}

fn is_folder(file: cli.File) -> Bool {
  (io.stat(file.path()) catch _ { none })?.kind == :folder
}

fn summary(case: Case) -> List<Text> {
  person = case.person
  decision = case.decision else return ["{person.id} {person.name}: undecided"]
  match decision {
    :graduated(graduation) => {
      places = graduation.candidate.regulations.rounding.places
      outcome = if graduation.grade() is some(grade) and graduation.rating() is some(rating) {
        "with {Language.en.grade(grade, places)} ({rating.en})"
      } else {
        "without a final grade"
      }

      var lines: List<Text> = ["{person.id} {person.name}: graduates {outcome}"]
      for place, area in graduation.candidate.regulations.areas {
        option = graduation.candidate.option(place) else continue
        lines.push("  {area.title.en}: {option.title.en}")
      }

      if graduation.has_unsettled_options {
        lines.push("  {calculation_sheet.unsettled_options(:en)}")
      }

      lines
    }
    :not_yet(candidate, unmet) => {
      reasons: List<Text> = unmet.map(shortfall => "  {shortfall.describe(candidate, :en)}")
      ["{person.id} {person.name}: no certificate"] + reasons
    }
  }
}

fn print_summaries(cases: [Case]) {
  var text = ""
  for line in cases.flat_map(summary) { text.add("{printf.replace_control_chars(line)}\n") }
  io.write_stdout(text) catch e {
    // A closed pipe, as with `| head`, ends the program quietly, as it does other tools.
    if e.reason is :closed { fail Failure { exit_code: 141, messages: [] } }
    fail Failure { exit_code: 3, messages: ["couldn't print the results: {e.unquoted()}"] }
  }
}

fn run(options: Options) -> u8 {
  // A run only succeeds if what it printed was written. A plain print can't tell.
  claim if succeeds { io.write_stdout returned _ }
  claim Console.print never called

  all = load_students(options)
  issued = options.date else today()
  check_dates(all, issued)

  var cases = List<Case>()
  for _, student in all {
    candidate = Candidate.new(student.regulations, student.attempts, student.declared)
    decision: Decision? = decide(candidate) catch Exhausted {} { none }
    cases.push(Case { person: student.person, decision })
  }

  if options.out is some(out) { save(out, cases, issued, options.sheet_language) }
  print_summaries(cases)
  if cases.any(case => case.decision is none) { return 4 }
  if cases.all(case => case.decision is some(:graduated(_))) { 0 } else { 1 }
}

fn main() -> u8 {
  options = cli.read<Options>("degrees") catch e { return cli.report(e) }
  run(options) catch failure {
    for message in failure.messages { Log.line("degrees: {system.unquoted_line(message)}") }
    failure.exit_code
  }
}
