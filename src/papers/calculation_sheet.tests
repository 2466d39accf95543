import /src/language { Language }
import /src/decision { decide }
import /src/candidate { ForeignMark }
import /src/samples
import ./examples { Example, visible }

fn lines(example: Example, language: Language) -> List<Text> {
  visible(write(example.page(language), example.decision()))
}

test "the sheet shows each step to the final grade" {
  sheet = lines(:ayse, :de)
  expect sheet.has("Rechnernetze (NET) | 6 | 6 | 1,7 | 10,2")
  expect sheet.has(
    "Mittel der benoteten LP: 28,2 ÷ 18 = 47/30 = 1,5666…; auf 1 Nachkommastelle gekürzt: 1,5"
  )
  expect sheet.has("Mittel der benoteten LP: 34,5 ÷ 30 = 1,15; weder gekürzt noch gerundet")

  at = sheet.find("Gesamtnote") else panic("it's missing")
  expect sheet[at + 1..at + 14] == [
    "Bereich | Note | Gewicht | Note × Gewicht",
    "Pflichtbereich | 1,4 | 3 | 4,2",
    "Theoretische Informatik | 1,8 | 2 | 3,6",
    "Praktische Informatik | 1,5 | 2 | 3,0",
    "Freier Wahlbereich | 2,0 | 1 | 2,0",
    "Abschlussarbeit | 1,15 | 4 | 4,6",
    "Summe | 12 | 17,4",
    "Gewichtetes Mittel: 1,45; auf 1 Nachkommastelle gekürzt: 1,4",
    "Gesamtnote: sehr gut (1,4)",
    "Andere Zuordnungen",
    "Zulässige Tausche: 10. Keiner ergibt eine bessere Gesamtnote.",
    "Die günstigsten davon | Mittel | Gesamtnote",
    "DB → Zusatzmodule; LOG → Freier Wahlbereich | 1,4583… | 1,4",
  ]
  expect sheet.has("Komplexitätstheorie (KOM) | 19. Juli 2024 | 9 | nicht bestanden")
}

test "the sheet shows cut credits, weights by credits and a pass that was improved on" {
  sheet = lines(:jonas, :en)
  expect sheet.has("Complexity Theory (KOM) | 9 | 3 | 3.3 | 9.9")
  expect sheet.has("Free Electives | 2.85 | 0.5 × 12 = 6 | 17.1")
  expect sheet.has(
    "Weighted mean: 389/220 = 1.7681…; "
      + "rounded to 2 decimals, with a tie going to the better grade: 1.77"
  )
  expect sheet.has("Efficient Algorithms (ALG) | 14 February 2025 | 9 | 2.7")
}

test "the sheet says why there's no certificate" {
  expect lines(:chiara, :de)[6..10] == [
    "Es wird kein Zeugnis ausgestellt.",
    "Offene Anforderungen",
    "Schlüsselqualifikationen: Nur 3 von 6 Leistungspunkten sind erbracht.",
    "Abschlussarbeit: Das Pflichtmodul MA (Masterarbeit) ist nicht bestanden.",
  ]
}

fn english_sheet(rules: Regulations, attempts: [Attempt]) -> List<Text> {
  decision = decide(Candidate.new(Frozen.of(rules), attempts))
  visible(write(Example.ayse.page(:en), decision))
}

test "the sheet names the rules that were applied" {
  attempts = [samples.graded("A", 6, 1.55)]
  var rules = samples.rules([samples.area(6, "A", :extra_modules)], attempts)
  rules.rounding.method = :half_up
  sheet = english_sheet(rules, attempts)
  expect sheet.has("6 credits are required. Further modules may count in full.")
  expect sheet.has("Weighted mean: 1.55; rounded to 1 decimal, with a tie going up: 1.6")
}

test "the sheet says so if no grade counts" {
  attempts = [samples.ungraded("U", 6)]
  sheet = english_sheet(samples.rules([samples.area(6, "U")], attempts), attempts)
  at = sheet.find("Final grade") else panic("it's missing")
  expect sheet[at + 1..at + 3] == [
    "No permitted placement has a grade that counts toward the final grade.",
    "passed without a final grade",
  ]
}

test "the largest credits and weights fit" {
  attempts = [samples.graded("A", 10_000, 4)]
  var rules = samples.rules([samples.area(10_000, "A", weight: 10_000)], attempts)
  rules.weighting = :credits
  expect english_sheet(rules, attempts).has("Total | 100000000 | 400000000.0")
}

test "the sheet shows how much of each minimum and maximum is reached, and how a cut was changed" {
  sheet = lines(:lena, :en)
  expect sheet.has("Minor: Physics")
  at = sheet.find("Statistics Seminar (SE1) | 3 | 3 | 3.0 | 9") else panic("it's missing")
  expect sheet[at + 2..at + 4] == [
    "Seminars: at least 3 credits, and 3 are reached.",
    "The cut was changed for Seminars: VWL counts with 6 credits and not 9; "
      + "SE1 counts with 3 credits and not 0.",
  ]
  expect sheet.has("One database module | Modules | 1 | 1") and sheet.has("Labs | Credits | 12 | 9")

  german = lines(:lena, :de)
  expect german.has("Seminare: mindestens 3 LP, erreicht sind 3.")
  expect german.has(
    "Anders gekappt wegen Seminare: VWL zählt mit 6 statt 9 LP; SE1 zählt mit 3 statt 0 LP."
  )
  expect german.has("Praktika | LP | 12 | 9")
  expect lines(:omar, :de).has("Keine Zuordnung erfüllt: Nur ein Datenbankmodul.")
}

test "a minimum that the usual cut keeps has changed nothing" {
  attempts = [samples.graded("S", 6, 1), samples.graded("A", 6, 2)]
  seminars = Area { ..samples.area(9, "A S"), minimums: [samples.minimum(3, "S")] }
  sheet = english_sheet(samples.rules([seminars], attempts), attempts)
  expect sheet.has("Minimum of S: at least 3 credits, and 6 are reached.")
  expect not sheet.any(line => line.contains("changed"))
}

test "points whose decimals don't end are shown as fractions" {
  attempts = [samples.converted("A", 6, 25, 13), samples.converted("B", 6, 4, 3)]
  expect english_sheet(samples.rules([samples.area(12, "A B")], attempts), attempts)[9..13] == [
    "B (B) | 6 | 6 | 1.3333… | 8",
    "A (A) | 6 | 6 | 1.9230… | 150/13",
    "Total | 12 | 254/13",
    "Mean of the graded credits: 254/13 ÷ 12 = 127/78 = 1.6282…; neither cut nor rounded",
  ]
}

test "the sheet shows a conversion with its numbers, and has no such part without a mark" {
  expect lines(:lena, :de).has(
    "Betriebswirtschaftslehre (BWL) [Italien: 27], 16. Februar 2026: "
      + "1 + 3 × (30 − 27) ÷ (30 − 18) = 1,75; auf 1 Nachkommastelle gekürzt: 1,7"
  )
  expect not lines(:omar, :en).has("Conversion of marks from abroad")
}

test "the sheet shows marks that failed or were improved on, with a certificate or without" {
  scale = samples.scale(1, 7.5)
  marks: List<Mark> = [7.501, 7.5, 3]
  attempts = List.filled_by(3, at => {
    mark = marks[at]
    Attempt {
      module: "A",
      credits: 6,
      outcome: if scale.convert(mark) is some(grade) { :graded(grade) } else { :failed },
      date: samples.day(1 + at),
      abroad: ForeignMark { scale: 0, mark },
    }
  })

  rules = samples.rules([samples.area(each(6, 12), "A")], attempts)
  sheet = english_sheet(Regulations { ..rules, scales: [scale], repeated_pass: :best }, attempts)
  at = sheet.find("Conversion of marks from abroad") else panic("it's missing")
  expect sheet[at + 2..at + 5] == [
    "A (A) [Abroad: 7.501], 1 March 2026: 7.501 is worse than the pass mark 7.5 (best mark 1); failed",
    "A (A) [Abroad: 7.5], 2 March 2026: 1 + 3 × (1 − 7.5) ÷ (1 − 7.5) = 4.0; neither cut nor rounded",
    "A (A) [Abroad: 3], 3 March 2026: 1 + 3 × (1 − 3) ÷ (1 − 7.5) = 25/13 = 1.9230…; "
      + "neither cut nor rounded",
  ]
}
