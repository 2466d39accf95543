// The certificate. It takes a Graduation, so there's none for a student with an unmet requirement.
import markup
import /src/graduation { Graduation }
import ./page { Page, grid, has_area_grades, row }

pub fn write(page: Page, graduation: Graduation) -> Html {
  rules = graduation.candidate.regulations
  language = page.language
  basis: Html = """
    <p class="small">{language.say(rules.title)} · {page.pick("Matrikelnummer", "Student ID")} {page.person.id}</p>

    """
  footer = page.footer(rules, rules.signatories.map(words => language.say(words)))
  page.document(
    rules,
    page.pick("Zeugnis", "Degree Certificate"),
    [award(page, graduation), areas(page, graduation)] + topics(page, graduation) + [basis, footer],
  )
}

fn award(page: Page, graduation: Graduation) -> Html {
  rules = graduation.candidate.regulations
  language = page.language
  born = language.date(page.person.birth_date)
  place = page.person.birth_place
  completed = language.date(graduation.completed_on())
  completion = page.pick(
    "am {completed} erfolgreich abgeschlossen und den akademischen Grad",
    "on {completed} and has earned the academic degree of",
  )
  before_grade = if graduation.grade() is none {
    page.pick("erworben. Das Ergebnis lautet", "with the result")
  } else {
    page.pick("erworben. Die Gesamtnote lautet", "with the final grade")
  }

  """
    <div class="award">
    <p class="large">{page.person.name}</p>
    <p>{page.pick("geboren am {born} in {place},", "born on {born} in {place},")}</p>
    <p>{page.pick("hat den Studiengang", "successfully completed the degree programme in")}</p>
    <p class="large">{language.say(rules.programme)}</p>
    <p>{completion}</p>
    <p class="large">{language.say(rules.degree)}</p>
    <p>{before_grade}</p>
    <p class="large">{page.final_grade(graduation)}</p>
    </div>

    """
}

fn areas(page: Page, graduation: Graduation) -> Html {
  rules = graduation.candidate.regulations
  language = page.language
  columns = if has_area_grades(rules) { 2 } else { 1 }
  var rows = List<Html>()
  for place, result in graduation.calculation.areas {
    numbers = [language.credits(result.counted()), page.area_grade(graduation, place)]
    rows.push(row(:plain, [page.area_name(graduation.candidate, place)], numbers[..columns]))
  }

  total = [language.credits(graduation.calculation.counted()), ""]
  rows.push(row(:total, [page.pick("Summe", "Total")], total[..columns]))
  headings = [page.pick("Leistungspunkte", "Credits"), page.pick("Note", "Grade")]
  grid(row(:heading, [page.pick("Bereich", "Area")], headings[..columns]), rows)
}

// Names the thesis, and any other module that counts and has a topic.
fn topics(page: Page, graduation: Graduation) -> List<Html> {
  var paragraphs = List<Html>()
  for attempt in graduation.counted_modules() {
    topic = page.language.say(attempt.topic else continue)
    title = page.language.say(graduation.candidate.regulations.module(attempt.module).title)
    quoted = page.pick("„{topic}“", "“{topic}”")
    paragraphs.push("<p><b>{title}:</b> {quoted} ({page.outcome(attempt)})</p>\n")
  }

  paragraphs
}
