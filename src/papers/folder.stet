// Saves all of a run's papers in one new folder, which appears whole or not at all.
//
// It never uses a folder that's already there. An earlier certificate could then be lost, or be
// left beside a newer sheet that refuses it, and even an empty folder would lose its group.
import file_trees
import markup
import system
import time
import /src/decision { Decision }
import /src/language { Language }
import /src/students { Person }
import ./calculation_sheet
import ./certificate
import ./page { Page }
import ./transcript

// A student who is undecided has no decision, and gets no papers.
pub data Case { person: Person, decision: Decision? }

// Returns a student's papers, with their file names.
fn papers(
  person: Person,
  decision: Decision,
  issued: time.Date,
  sheet_language: Language,
) -> List<(Text, Html)> {
  sheet_page = Page { person, language: sheet_language, issued }
  var all: List<(Text, Html)> = [
    ("calculation.html", calculation_sheet.write(sheet_page, decision)),
  ]
  for language in Language.all {
    page = Page { person, language, issued }
    all.push(("transcript-{language.name}.html", transcript.write(page, decision)))
    if decision is :graduated(graduation) {
      all.push(("certificate-{language.name}.html", certificate.write(page, graduation)))
    }
  }

  all
}

pub fn save(folder: Path, cases: [Case], issued: time.Date, sheet_language: Language) {
  options = system.TreeOptions {
    max_total_bytes: Size.largest(),
    max_entries: Size.largest(),
    mode: 0o666,
  }

  file_trees.save_tree_with(folder, options, tree => {
    for case in cases {
      decision = case.decision else continue
      tree.add_folder(case.person.id)
      for (name, paper) in papers(case.person, decision, issued, sheet_language) {
        tree.add_file("{case.person.id}/{name}", fill: add => add(paper.text()))
      }
    }
  })
}
