// What all of the papers share. Each is one HTML file that prints on A4.
import markup
import time
import /src/calculation { AreaResult }
import /src/candidate { Attempt, Candidate }
import /src/fraction { Fraction }
import /src/graduation { Graduation }
import /src/language { Language }
import /src/regulations { Regulations }
import /src/scales { Mark }
import /src/students { Person }

const style: Html = embed "style.html"

// Whom a paper is for, in which language, and its date of issue.
pub data Page { person: Person, language: Language, issued: time.Date }

pub fn Page.pick(self, de: Str, en: Str) -> Text { @language.pick(de, en) }

pub fn Page.document(self, rules: Regulations, title: Str, body: [Html]) -> Html {
  """
    <!doctype html>
    <html lang="{@language.name}">
    <head>
    <meta charset="utf-8">
    <title>{title}: {@person.name}</title>
    {style}</head>
    <body>
    <header><p>{@language.say(rules.university)}</p><h1>{title}</h1></header>
    {body}</body>
    </html>

    """
}

// Says whose paper this is, and under which regulations.
pub fn Page.facts(self, rules: Regulations) -> Html {
  birth = "{@language.date(@person.birth_date)}, {@person.birth_place}"
  facts: List<(Text, Text)> = [
    ("Name", @person.name),
    (@pick("Geburtsdatum und -ort", "Date and place of birth"), birth),
    (@pick("Matrikelnummer", "Student ID"), @person.id),
    (
      @pick("Studiengang", "Programme"),
      "{@language.say(rules.programme)}, {@language.say(rules.degree)}",
    ),
    (@pick("Grundlage", "Regulations"), @language.say(rules.title)),
  ]
  rows: List<Html> = facts.map(((label, value)) => "<tr><th>{label}</th><td>{value}</td></tr>\n")
  "<table class='facts'>\n{rows}</table>\n"
}

pub fn Page.module_name(self, rules: Regulations, id: Str) -> Text {
  "{@language.say(rules.module(id).title)} ({id})"
}

// Gives what follows a module's name if its result is a mark from abroad, as in " [Italy: 27]".
pub fn Page.origin(self, rules: Regulations, attempt: Attempt) -> Text {
  abroad = attempt.abroad else return ""
  " [{@language.say(rules.scales[abroad.scale].title)}: {@mark(abroad.mark)}]"
}

pub fn Page.mark(self, mark: Mark) -> Text {
  @language.number(mark.text().without_trailing_zeros())
}

pub fn Page.footer(self, rules: Regulations, signatories: [Text]) -> Html {
  lines: List<Html> = signatories.map(signatory => "<p>{signatory}</p>")
  """
    <footer><p>{@language.say(rules.city)}, {@language.date(@issued)}</p>
    <div class="signatures">{lines}</div></footer>

    """
}

pub type RowKind = heading | plain | group | total

// A table's row has words on the left, and then numbers on the right.
pub fn row(kind: RowKind, words: [Text], numbers: [Text]) -> Html {
  var cells = List<Html>()
  for at, text in words + numbers {
    class = if at < words.size { "words" } else { "number" }
    cell: Html = if kind is :plain {
      "<td class='{class}'>{text}</td>"
    } else {
      "<th class='{class}'>{text}</th>"
    }

    cells.push(cell)
  }

  "<tr class='{kind.name}'>{cells}</tr>\n"
}

pub fn grid(head: Html, rows: [Html]) -> Html {
  "<table>\n<thead>{head}</thead>\n<tbody>\n{rows}</tbody>\n</table>\n"
}

pub fn heading(text: Str) -> Html { "<h2>{text}</h2>\n" }

pub fn paragraph(text: Str, class: Str = "plain") -> Html { "<p class='{class}'>{text}</p>\n" }

// Shows the first four decimals, and an ellipsis if there are more.
pub fn Page.exact(self, value: Fraction) -> Text {
  shown = value.scaled(10_000, :cut)
  digits = "{shown / 10_000}.{(shown % 10_000).zero_pad(4)}"
  if Fraction.of(shown, 10_000).is_below(value) { return @language.number("{digits}…") }
  short = digits.without_trailing_zeros()
  @language.number(if short.contains(".") { short } else { "{short}.0" })
}

pub fn Page.outcome(self, attempt: Attempt) -> Text {
  match attempt.outcome {
    :graded(grade) => @exact(grade.value())
    :passed => @pick("bestanden", "passed")
    :recognized => @pick("anerkannt", "recognized")
    :failed => @pick("nicht bestanden", "failed")
  }
}

// Gives the rating and the number, as in "gut (1,7)", or says that there are none.
pub fn Page.final_grade(self, graduation: Graduation) -> Text {
  (some(grade), some(rating)) = (graduation.grade(), graduation.rating())
    else return @pick("ohne Gesamtnote bestanden", "passed without a final grade")
  places = graduation.candidate.regulations.rounding.places
  "{@language.say(rating)} ({@language.grade(grade, places)})"
}

// Regulations that round no area's mean define no grades for areas, so none are printed.
pub fn has_area_grades(rules: Regulations) -> Bool {
  rules.areas.any(area => area.rounding is not none)
}

// Shows the number that an area brings to the final grade.
pub fn Page.area_grade(self, graduation: Graduation, place: Size) -> Text {
  result: AreaResult = graduation.calculation.areas[place]
  grade = result.grade else return @pick("bestanden", "passed")
  rounding = graduation.candidate.regulations.areas[place].rounding
  if grade.rounded is some(rounded) and rounding is some(rule) {
    @language.grade(rounded, rule.places)
  } else {
    @exact(grade.mean)
  }
}

// Names an area, and the option that it has taken.
pub fn Page.area_name(self, candidate: Candidate, place: Size) -> Text {
  area = @language.say(candidate.regulations.areas[place].title)
  option = candidate.option(place) else return area
  "{area}: {@language.say(option.title)}"
}
