// The command: reads the office's files, and says who graduates.
import cli
import io
import printf
import system
import ./candidate { Candidate }
import ./graduation { Decision }
import ./language { Language }
import ./regulations { Invalid, Regulations }
import ./students { Person, Students }

// Places each student's modules, and calculates their grades. Exits with 0 if all graduate, with 1
// if some don't, and with 2 if the input is wrong.
data Options {
  students: cli.File,   // the students, as CSV
  results: cli.File,    // their results, as CSV
  regulations: Files,   // each version of the regulations, as JSON
  student: List<Text>,  // only this student
}

type Files = List<cli.File> where it.size > 0

Options is cli.Cli {
  students as "STUDENTS"
  results as "RESULTS"
  regulations as "REGULATIONS"
  student as "--student ID"
}

data Failure { exit_code: u8, messages: List<Text> }

fn bad_input(message: Str) -> Failure { Failure { exit_code: 2, messages: [message] } }

// Reads a file, and puts its name before each problem.
fn load<T: Owned>(file: cli.File, parse: fn([u8]) -> T fails Invalid) -> T {
  source = io.read(file.path()) catch e { fail bad_input("{e.unquoted()}") }
  parse(source) catch e {
    fail Failure { exit_code: 2, messages: e.problems.map(problem => "{file.text()}: {problem}") }
  }
}

fn load_students(options: Options) -> Students {
  var versions = Map<Text, Frozen<Regulations>>()
  for file in options.regulations {
    version = load(file, source => regulations.read(source))
    if versions.has(version.id) {
      fail bad_input("{file.text()}: the regulations \"{version.id}\" were given twice")
    }

    versions[version.id] = Frozen.of(version)
  }

  var all = load(options.students, source => students.read(source, versions))
  load(options.results, source => students.add_results(source, edit all))

  for id in options.student {
    if not all.has(id) { fail bad_input("there is no student \"{id}\"") }
  }

  if not options.student.is_empty() { all.retain((id, _) => options.student.has(id)) }
  all
}

fn summary(person: Person, decision: Decision) -> List<Text> {
  match decision {
    :graduated(graduation) => {
      rules = graduation.candidate.regulations
      grade = Language.en.grade(graduation.final.rounded, rules.rounding.places)
      rating = rules.rating(graduation.final.rounded).en
      ["{person.id} {person.name}: graduates with {grade} ({rating})"]
    }
    :not_yet(candidate, unmet) => {
      reasons: List<Text> = unmet.map(shortfall => "  {shortfall.describe(candidate, :en)}")
      ["{person.id} {person.name}: no certificate"] + reasons
    }
  }
}

fn run(options: Options) -> u8 {
  var decisions = List<(Person, Decision)>()
  for _, student in load_students(options) {
    candidate = Candidate.new(student.regulations, student.attempts)
    decisions.push((student.person, graduation.decide(candidate)))
  }

  for (person, decision) in decisions {
    for line in summary(person, decision) { Console.print(printf.replace_control_chars(line)) }
  }

  if decisions.all(((_, decision)) => decision is :graduated(_)) { 0 } else { 1 }
}

fn main() -> u8 {
  options = cli.read<Options>("degrees") catch e { return cli.report(e) }
  run(options) catch failure {
    for message in failure.messages { Log.line("degrees: {system.unquoted_line(message)}") }
    failure.exit_code
  }
}
