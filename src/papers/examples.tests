// Gives the papers' tests the students from examples/, and reads a paper as a person would.
import markup
import time
import /src/candidate { Candidate }
import /src/decision { Decision, decide }
import /src/graduation { Graduation }
import /src/language { Language }
import /src/regulations
import /src/students { Student }
import ./page { Page }

const students_csv: Str = embed "../../examples/students.csv"
const results_csv: Str = embed "../../examples/results.csv"
const older: Str = embed "../../examples/msc-2019.json"
const newer: Str = embed "../../examples/msc-2024.json"
const ds_students: Str = embed "../../examples/ds-students.csv"
const ds_results: Str = embed "../../examples/ds-results.csv"
const ds: Str = embed "../../examples/ds-2025.json"

pub table Example | id: Str {
  ayse            | "4100101"  // graduates under the older regulations
  jonas           | "4100202"  // graduates under the newer ones
  chiara          | "4100303"  // doesn't graduate
  lena            | "4200101"  // graduates with options, a minimum, maximums and a mark from abroad
  omar            | "4200202"  // can't keep them all
}

fn Example.student(self) -> Student {
  versions = Map.of([older, newer, ds].map(source => regulations.read(source)), version => {
    (Text(version.id), Frozen.of(version))
  })

  (list, results) = if self is :lena | :omar {
    (ds_students, ds_results)
  } else {
    (students_csv, results_csv)
  }

  var all = students.read(list, versions)
  students.add_results(results, edit all)
  all.get(@id) else panic("that's an example")
}

pub fn Example.page(self, language: Language) -> Page {
  Page { person: @student().person, language, issued: time.Date { year: 2026, month: 10, day: 15 } }
}

pub fn Example.decision(self) -> Decision {
  student = @student()
  decide(Candidate.new(student.regulations, student.attempts, student.declared))
}

pub fn Example.graduation(self) -> Graduation {
  :graduated(graduation) = @decision() else panic("this example graduates")
  graduation
}

// Returns the body's lines without their tags, and with " | " between the parts of a line.
pub fn visible(paper: Html) -> List<Text> {
  body = paper.text().cut_text("<body>").1 else panic("a paper has a body")
  body.lines()
    .map(line => line.split('<').filter_map(part => part.cut('>').1).map(text => text.trim()))
    .map(parts => parts.filter(part => not part.is_empty()).join(" | ").replace("&#39;", "'"))
    .filter(line => not line.is_empty())
}
