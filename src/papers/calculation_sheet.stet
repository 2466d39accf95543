// The calculation sheet for the student's file, from which a clerk can check each grade by hand.
import markup
import /src/calculation { AreaGrade, FinalGrade, Product }
import /src/candidate { Attempt, Candidate }
import /src/conflicts
import /src/counting
import /src/decision { Decision }
import /src/fraction { Fraction }
import /src/grades { Credits, Grade, Rounding }
import /src/graduation { Graduation }
import /src/language { Language }
import /src/placement
import /src/regulations { Area, Regulations }
import /src/scales { Mark, Scale }
import /src/shortfalls { Shortfall }
import /src/swaps { Swap }
import ./page { Page, grid, heading, paragraph, row }

const swaps_shown = 5

pub fn write(page: Page, decision: Decision) -> Html {
  candidate = decision.candidate()
  rules = candidate.regulations
  var parts: List<Html> = [page.facts(rules)]
  match decision {
    :graduated(graduation) => {
      for place in 0..rules.areas.size { parts += area_steps(page, graduation, place) }
      parts += maximums(page, graduation)
      parts += if graduation.calculation.final is some(final) {
        final_steps(page, graduation, final) + closest_swaps(page, graduation)
      } else {
        no_final_grade(page, graduation)
      }

      if graduation.has_unsettled_options {
        parts.push(paragraph(unsettled_options(page.language), "notice"))
      }

      title = page.pick("Zusatzmodule", "Additional modules")
      parts += attempts(page, rules, title, graduation.additional_modules())
    }
    :not_yet(_, unmet) => parts += unmet_requirements(page, candidate, unmet)
  }

  title = page.pick("Nicht gewertete Versuche", "Attempts that don't count")
  parts += attempts(page, rules, title, candidate.set_aside)
  parts += conversions(page, candidate)
  parts.push(page.footer(rules, [page.pick("Geprüft", "Checked by")]))
  page.document(rules, page.pick("Berechnungsbogen", "Calculation Sheet"), parts)
}

pub fn unsettled_options(language: Language) -> Text {
  language.pick(
    "Die Grenze des Rechenaufwands wurde erreicht, daher können andere Optionen eine bessere Note "
      + "ergeben.",
    "The limit on effort was reached, so other options may give a better grade.",
  )
}

fn area_steps(page: Page, graduation: Graduation, place: Size) -> List<Html> {
  rules = graduation.candidate.regulations
  area = rules.areas[place]
  result = graduation.calculation.areas[place]
  language = page.language
  rows = result.lines.map(line => {
    attempt = graduation.candidate.passed[line.module]
    own = attempt.grade().map(grade => points(page, grade.value(), line.counted))
    row(
      :plain,
      [page.module_name(rules, attempt.module)],
      [
        language.credits(attempt.credits),
        language.credits(line.counted),
        page.outcome(attempt),
        own else "",
      ],
    )
  })

  columns = row(
    :heading,
    [page.pick("Modul", "Module")],
    [
      page.pick("LP", "Credits"),
      page.pick("gewertet", "Counted"),
      page.pick("Note", "Grade"),
      page.pick("Note × gewertet", "Grade × counted"),
    ],
  )
  counted = language.credits(result.counted())
  sum = result.grade.map(grade => points(page, grade.mean, grade.credits)) else ""
  total = row(:total, [page.pick("Summe", "Total")], ["", counted, "", sum])
  mean = if result.grade is some(grade) {
    area_mean(page, area, grade)
  } else {
    page.pick("Der Bereich hat keine Note.", "The area has no grade.")
  }

  steps: List<Html> = [
    heading(page.area_name(graduation.candidate, place)),
    paragraph(requirement(page, area), "small"),
    grid(columns, rows + [total]),
  ]
  steps + minimums(page, graduation, place) + [paragraph(mean)]
}

// Shows the credits that count toward each minimum, and how the cut would have gone without them.
fn minimums(page: Page, graduation: Graduation, place: Size) -> List<Html> {
  candidate = graduation.candidate
  area = candidate.regulations.areas[place]
  if area.minimums.is_empty() { return [] }

  language = page.language
  lines = graduation.calculation.areas[place].lines
  plain = counting.count(conflicts.relaxed(candidate, []), graduation.placement, place)
  var parts = List<Html>(), changes = List<Text>(), causes = List<Text>()
  for minimum in area.minimums {
    title = language.say(minimum.title)
    var total: Credits = 0
    for at, line in lines {
      if not minimum.modules.has(candidate.passed[line.module].module) { continue }
      total += line.counted
      if line.counted > plain[at].counted { _ = causes.push_unique(title) }
    }

    (reached, required) = (language.credits(total), language.credits(minimum.credits))
    text = page.pick(
      "{title}: mindestens {required} LP, erreicht sind {reached}.",
      "{title}: at least {required} credits, and {reached} are reached.",
    )
    parts.push(paragraph(text))
  }

  for at, line in lines {
    if line.counted == plain[at].counted { continue }
    id = candidate.passed[line.module].module
    (now, usual) = (language.credits(line.counted), language.credits(plain[at].counted))
    changes.push(
      page.pick(
        "{id} zählt mit {now} statt {usual} LP",
        "{id} counts with {now} credits and not {usual}",
      )
    )
  }

  if changes.is_empty() { return parts }
  opening = page.pick("Anders gekappt wegen", "The cut was changed for")
  parts + [paragraph("{opening} {causes.join(" + ")}: {changes.join("; ")}.")]
}

fn maximums(page: Page, graduation: Graduation) -> List<Html> {
  language = page.language
  rows = graduation.candidate.regulations.maximums.map(maximum => {
    (credits, count) = placement.placed_under(graduation.candidate, graduation.placement, maximum)
    numbers: List<Text> = if maximum.credits is some(most) {
      [page.pick("LP", "Credits"), language.credits(most), language.credits(credits)]
    } else {
      [page.pick("Module", "Modules"), "{maximum.limit()}", "{count}"]
    }

    row(:plain, [language.say(maximum.title), numbers[0]], numbers[1..])
  })

  if rows.is_empty() { return [] }
  columns = row(
    :heading,
    [page.pick("Höchstgrenze", "Maximum"), page.pick("Einheit", "Unit")],
    [page.pick("höchstens", "At most"), page.pick("erreicht", "Reached")],
  )
  [heading(page.pick("Höchstgrenzen", "Maximums")), grid(columns, rows)]
}

fn requirement(page: Page, area: Area) -> Text {
  credits = page.language.credits(area.credits)
  required =
    page.pick("Gefordert sind {credits} Leistungspunkte (LP).", "{credits} credits are required.")
  surplus = match area.surplus else return required {
    :cut => page.pick(
      "Ein Überhang wird bei den schlechtesten Wahlmodulen gekappt.",
      "A surplus is cut from the worst electives.",
    )
    :whole_modules => page.pick(
      "Nur benötigte Module zählen, diese aber voll.",
      "Only modules that are needed count, but in full.",
    )
    :extra_modules =>
      page.pick("Weitere Module dürfen voll zählen.", "Further modules may count in full.")
  }

  "{required} {surplus}"
}

fn area_mean(page: Page, area: Area, grade: AreaGrade) -> Text {
  label = page.pick("Mittel der benoteten LP", "Mean of the graded credits")
  sum = points(page, grade.mean, grade.credits)
  division = "{sum} ÷ {page.language.credits(grade.credits)}"
  "{label}: {division} = {before_and_after(page, grade.mean, area.rounding)}"
}

// Shows an exact grade, and what a rule makes of it if there's one.
fn before_and_after(page: Page, exact: Fraction, rounding: Rounding?) -> Text {
  ending = if rounding is some(rule) {
    rounding_step(page, rule, rule.apply(exact))
  } else {
    page.pick("weder gekürzt noch gerundet", "neither cut nor rounded")
  }

  "{in_full(page, exact)}; {ending}"
}

fn final_steps(page: Page, graduation: Graduation, final: FinalGrade) -> List<Html> {
  rules = graduation.candidate.regulations
  var rows = List<Html>(), sum = Fraction.of(0, 1), weights: Product = 0
  for place, result in graduation.calculation.areas {
    grade = result.grade else continue
    area = rules.areas[place]
    var weight = product(page, grade.weight)
    if rules.weighting is :credits {
      factor = page.language.number(area.weight.text().without_trailing_zeros())
      weight = "{factor} × {page.language.credits(grade.credits)} = {weight}"
    }

    share = grade.value().times(Fraction.of(grade.weight.units, 10_000))
    numbers = [in_full(page, grade.value()), weight, in_full(page, share)]
    rows.push(row(:plain, [page.language.say(area.title)], numbers))
    sum = sum.plus(share)
    weights += grade.weight
  }

  rows.push(
    row(:total, [page.pick("Summe", "Total")], ["", product(page, weights), in_full(page, sum)])
  )
  columns = row(
    :heading,
    [page.pick("Bereich", "Area")],
    [
      page.pick("Note", "Grade"),
      page.pick("Gewicht", "Weight"),
      page.pick("Note × Gewicht", "Grade × weight"),
    ],
  )
  title = page.pick("Gesamtnote", "Final grade")
  mean = "{page.pick("Gewichtetes Mittel", "Weighted mean")}: {in_full(page, final.mean)}"
  [
    heading(title),
    grid(columns, rows),
    paragraph("{mean}; {rounding_step(page, rules.rounding, final.rounded)}"),
    paragraph("{title}: {page.final_grade(graduation)}", "notice"),
  ]
}

fn no_final_grade(page: Page, graduation: Graduation) -> List<Html> {
  reason = page.pick(
    "Bei keiner zulässigen Zuordnung geht eine Note in die Gesamtnote ein.",
    "No permitted placement has a grade that counts toward the final grade.",
  )
  [
    heading(page.pick("Gesamtnote", "Final grade")),
    paragraph(reason),
    paragraph(page.final_grade(graduation), "notice"),
  ]
}

fn rounding_step(page: Page, rule: Rounding, rounded: Grade) -> Text {
  de = rule.places.with_noun("Nachkommastelle", "Nachkommastellen")
  en = rule.places.with_noun("decimal", "decimals")
  step = match rule.method {
    :cut => page.pick("auf {de} gekürzt", "cut to {en}")
    :half_up => page.pick("kaufmännisch auf {de} gerundet", "rounded to {en}, with a tie going up")
    :half_down => page.pick(
      "auf {de} gerundet, in der Mitte zur besseren Note",
      "rounded to {en}, with a tie going to the better grade",
    )
  }

  "{step}: {page.language.grade(rounded, rule.places)}"
}

// Answers the question that students ask most: wouldn't it be better the other way round?
fn closest_swaps(page: Page, graduation: Graduation) -> List<Html> {
  rules = graduation.candidate.regulations
  var permitted = List<(Swap, FinalGrade)>()
  for swap in swaps.all_swaps(graduation.placement, rules.areas.size) {
    other = swaps.try_swap(graduation.candidate, graduation.placement, swap) else continue
    permitted.push((swap, other.calculation.final else continue))
  }

  permitted.sort_with((one, other) => one.1.mean.is_below(other.1.mean))
  rows = permitted.first_items(swaps_shown).map(((swap, final)) => {
    grade = page.language.grade(final.rounded, rules.rounding.places)
    row(:plain, [describe(page, graduation, swap)], [page.exact(final.mean), grade])
  })

  verdict = page.pick(
    "Zulässige Tausche: {permitted.size}. Keiner ergibt eine bessere Gesamtnote.",
    "Permitted swaps: {permitted.size}. None gives a better final grade.",
  )
  columns = row(
    :heading,
    [page.pick("Die günstigsten davon", "The best of them")],
    [page.pick("Mittel", "Mean"), page.pick("Gesamtnote", "Final grade")],
  )
  var parts: List<Html> = [
    heading(page.pick("Andere Zuordnungen", "Other placements")),
    paragraph(verdict),
  ]
  if not rows.is_empty() { parts.push(grid(columns, rows)) }
  parts
}

fn describe(page: Page, graduation: Graduation, swap: Swap) -> Text {
  match swap {
    :move(module, place) => destination(page, graduation.candidate, module, place)
    :trade(one, other) => {
      first = destination(page, graduation.candidate, one, graduation.placement[other])
      "{first}; {destination(page, graduation.candidate, other, graduation.placement[one])}"
    }
  }
}

fn destination(page: Page, candidate: Candidate, module: Size, place: Size?) -> Text {
  area = place.map(at => page.language.say(candidate.regulations.areas[at].title))
  "{candidate.passed[module].module} → {area else page.pick("Zusatzmodule", "Additional modules")}"
}

fn unmet_requirements(page: Page, candidate: Candidate, unmet: [Shortfall]) -> List<Html> {
  notice = page.pick("Es wird kein Zeugnis ausgestellt.", "No certificate is issued.")
  opening: List<Html> = [
    paragraph(notice, "notice"),
    heading(page.pick("Offene Anforderungen", "Unmet requirements")),
  ]
  reasons = unmet.map(shortfall => paragraph(shortfall.describe(candidate, page.language)))
  title = page.pick("Bestandene Module", "Passed modules")
  opening + reasons + attempts(page, candidate.regulations, title, candidate.passed)
}

fn attempts(page: Page, rules: Regulations, title: Str, listed: [Attempt]) -> List<Html> {
  if listed.is_empty() { return [] }
  columns = row(
    :heading,
    [page.pick("Modul", "Module")],
    [page.pick("Datum", "Date"), page.pick("LP", "Credits"), page.pick("Note", "Grade")],
  )
  rows = listed.map(attempt => {
    row(
      :plain,
      [page.module_name(rules, attempt.module)],
      [
        page.language.date(attempt.date),
        page.language.credits(attempt.credits),
        page.outcome(attempt),
      ],
    )
  })

  [heading(title), grid(columns, rows)]
}

// Shows how each mark from abroad became a grade or a failure, whether it counts or not.
fn conversions(page: Page, candidate: Candidate) -> List<Html> {
  rules = candidate.regulations
  var parts = List<Html>()
  for attempt in (candidate.passed + candidate.set_aside).sorted_by(one => one.date) {
    abroad = attempt.abroad else continue
    name = page.module_name(rules, attempt.module) + page.origin(rules, attempt)
    steps = conversion(page, rules.scales[abroad.scale], abroad.mark)
    parts.push(paragraph("{name}, {page.language.date(attempt.date)}: {steps}"))
  }

  if parts.is_empty() { return [] }
  formula = page.pick(
    "Modifizierte bayerische Formel: 1 + 3 × (Bestnote − Note) ÷ (Bestnote − Bestehensgrenze)",
    "Modified Bavarian formula: 1 + 3 × (best mark − mark) ÷ (best mark − pass mark)",
  )
  title = page.pick("Umrechnung ausländischer Noten", "Conversion of marks from abroad")
  [heading(title), paragraph(formula, "small")] + parts
}

fn conversion(page: Page, scale: Scale, mark: Mark) -> Text {
  (best, pass, own) = (page.mark(scale.best), page.mark(scale.pass), page.mark(mark))
  exact = scale.formula(mark) else return page.pick(
    "{own} ist schlechter als die Bestehensgrenze {pass} (Bestnote {best}); nicht bestanden",
    "{own} is worse than the pass mark {pass} (best mark {best}); failed",
  )
  result = before_and_after(page, exact.value(), scale.rounding)
  "1 + 3 × ({best} − {own}) ÷ ({best} − {pass}) = {result}"
}

fn product(page: Page, value: Product) -> Text {
  page.language.number(value.text().without_trailing_zeros())
}

// Shows a grade times its credits, as a fraction if four decimals aren't all of it.
fn points(page: Page, grade: Fraction, credits: Credits) -> Text {
  value = calculation.points_for(grade, credits)
  shown = value.scaled(10_000, :cut)
  is_cut = Fraction.of(shown, 10_000).is_below(value)
  if is_cut { value.lowest_terms() } else { product(page, Product.units(shown)) }
}

// Adds the fraction if the decimals don't show all of it.
fn in_full(page: Page, value: Fraction) -> Text {
  decimals = page.exact(value)
  if decimals.ends_with("…") { "{value.lowest_terms()} = {decimals}" } else { decimals }
}
