import /src/decision { decide }
import /src/samples
import /src/language { Language }
import ./examples { Example, visible }

fn lines(example: Example, language: Language) -> List<Text> {
  visible(write(example.page(language), example.graduation()))
}

test "a German certificate" {
  expect lines(:ayse, :de) == [
    "Universität Musterstadt | Zeugnis",
    "Ayşe Müller",
    "geboren am 14. März 1999 in Köln,",
    "hat den Studiengang",
    "Informatik",
    "am 27. März 2026 erfolgreich abgeschlossen und den akademischen Grad",
    "Master of Science (M.Sc.)",
    "erworben. Die Gesamtnote lautet",
    "sehr gut (1,4)",
    "Bereich | Leistungspunkte | Note",
    "Pflichtbereich | 36 | 1,4",
    "Theoretische Informatik | 18 | 1,8",
    "Praktische Informatik | 18 | 1,5",
    "Freier Wahlbereich | 12 | 2,0",
    "Schlüsselqualifikationen | 6 | bestanden",
    "Abschlussarbeit | 30 | 1,15",
    "Summe | 120",
    "Masterarbeit: | „Verifikation nebenläufiger Datenstrukturen“ (1,15)",
    "Prüfungsordnung vom 12. Juni 2019 · Matrikelnummer 4100101",
    "Musterstadt, 15. Oktober 2026",
    "Vorsitz des Prüfungsausschusses | Dekanat",
  ]
}

test "an English certificate, under regulations that have no grades for areas" {
  expect lines(:jonas, :en)[4..12] == [
    "Computer Science",
    "on 30 September 2026 and has earned the academic degree of",
    "Master of Science (M.Sc.)",
    "with the final grade",
    "good (1.77)",
    "Area | Credits",
    "Core | 36",
    "Theoretical Computer Science | 18",
  ]
}

test "a certificate names each option beside its area" {
  expect lines(:lena, :de)[10..14] == [
    "Vertiefung 1: Lernende Systeme | 12",
    "Vertiefung 2: Datenverwaltung | 12",
    "Nebenfach: Physik | 12",
    "Wahlbereich | 24",
  ]
  expect lines(:lena, :en)[12] == "Minor: Physics | 12"
}

test "a certificate without a final grade doesn't announce one" {
  candidate = samples.candidate_in([samples.area(6, "U")], [samples.ungraded("U", 6)])
  :graduated(passed) = decide(candidate) else panic("it has all the credits")
  expect visible(write(Example.ayse.page(:de), passed))[7..9]
    == ["erworben. Das Ergebnis lautet", "ohne Gesamtnote bestanden"]
  expect visible(write(Example.ayse.page(:en), passed))[7..9]
    == ["with the result", "passed without a final grade"]
}

test "a name can't add markup" {
  var forged = Example.ayse.page(:en)
  forged.person.name = "<script>"
  expect not write(forged, Example.ayse.graduation()).text().contains("<script>")
}
