// The transcript of records. A student who hasn't graduated gets an interim one, which has no areas
// and no final grade.
import markup
import /src/candidate { Attempt, Candidate }
import /src/decision { Decision }
import /src/grades { Credits }
import /src/graduation { Graduation }
import /src/regulations { Regulations }
import ./page { Page, grid, has_area_grades, heading, paragraph, row }

pub fn write(page: Page, decision: Decision) -> Html {
  rules = decision.candidate().regulations
  (title, results) = match decision {
    :graduated(graduation) => {
      (page.pick("Leistungsübersicht", "Transcript of Records"), final_results(page, graduation))
    }
    :not_yet(candidate, _) => {
      title = page.pick("Vorläufige Leistungsübersicht", "Interim Transcript of Records")
      (title, interim_results(page, candidate))
    }
  }

  footer = page.footer(rules, [page.pick("Prüfungsamt", "Examinations Office")])
  page.document(rules, title, [page.facts(rules)] + results + [legend(page, rules), footer])
}

fn final_results(page: Page, graduation: Graduation) -> List<Html> {
  candidate = graduation.candidate
  rules = candidate.regulations
  language = page.language
  var rows = List<Html>()
  for place, result in graduation.calculation.areas {
    grade = if has_area_grades(rules) { page.area_grade(graduation, place) } else { "" }
    title = page.area_name(candidate, place)
    rows.push(row(:group, [title], ["", language.credits(result.counted()), grade]))
    for line in result.lines.sorted_by(one => candidate.passed[one.module].date) {
      rows.push(module_row(page, rules, candidate.passed[line.module], line.counted))
    }
  }

  total = language.credits(graduation.calculation.counted())
  label = page.pick("Summe und Gesamtnote", "Total and final grade")
  rows.push(row(:total, [label], ["", total, page.final_grade(graduation)]))

  var parts: List<Html> = [grid(columns(page), rows)]
  additional = graduation.additional_modules()
  if not additional.is_empty() {
    parts.push(
      heading(
        page.pick(
          "Zusatzmodule, die nicht in die Gesamtnote eingehen",
          "Additional modules, which don't count toward the final grade",
        )
      )
    )
    parts.push(grid(columns(page), rows_by_date(page, rules, additional)))
  }

  parts
}

fn interim_results(page: Page, candidate: Candidate) -> List<Html> {
  notice = page.pick(
    "Das Studium ist nicht abgeschlossen. Diese Übersicht ist kein Zeugnis.",
    "The degree has not been completed. This transcript is not a certificate.",
  )
  total =
    row(:total, [page.pick("Summe", "Total")], ["", page.language.credits(candidate.credits()), ""])
  rows = rows_by_date(page, candidate.regulations, candidate.passed) + [total]
  [paragraph(notice, "notice"), grid(columns(page), rows)]
}

fn columns(page: Page) -> Html {
  numbers = [page.pick("Datum", "Date"), page.pick("LP", "Credits"), page.pick("Note", "Grade")]
  row(:heading, [page.pick("Modul", "Module")], numbers)
}

fn rows_by_date(page: Page, rules: Regulations, attempts: [Attempt]) -> List<Html> {
  attempts
    .sorted_by(attempt => attempt.date)
    .map(attempt => module_row(page, rules, attempt, attempt.credits))
}

fn module_row(page: Page, rules: Regulations, attempt: Attempt, counted: Credits) -> Html {
  language = page.language
  var name = page.module_name(rules, attempt.module), credits = language.credits(counted)
  if attempt.topic is some(topic) { name += ": {language.say(topic)}" }
  name += page.origin(rules, attempt)
  if counted != attempt.credits {
    credits += " {page.pick("von", "of")} {language.credits(attempt.credits)}"
  }

  row(:plain, [name], [language.date(attempt.date), credits, page.outcome(attempt)])
}

fn legend(page: Page, rules: Regulations) -> Html {
  ratings = rules.ratings.map(rating => {
    limit = page.language.grade(rating.up_to)
    "{page.pick("bis", "up to")} {limit} {page.language.say(rating.name)}"
  })

  paragraph(
    page.pick(
      "LP: Leistungspunkte. 1,0 ist die beste Note, und bis 4,0 ist ein Modul bestanden. Gesamtnote: ",
      "1.0 is the best grade, and a module is passed with up to 4.0. Final grade: ",
    ) + "{ratings.join("; ")}.",
    "small",
  )
}
