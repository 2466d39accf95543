import /src/language { Language }
import ./examples { Example, visible }

fn lines(example: Example, language: Language) -> List<Text> {
  visible(write(example.page(language), example.decision()))
}

test "a transcript shows where each module counts, and with how many credits" {
  transcript = lines(:jonas, :en)
  expect transcript[0] == "University of Musterstadt | Transcript of Records"
  expect transcript[12..20] == [
    "Theoretical Computer Science | 18",
    "Logic in Computer Science (LOG) | 19 February 2025 | 6 | 2.0",
    "Complexity Theory (KOM) | 18 July 2025 | 3 of 9 | 3.3",
    "Machine Learning (ML) | 17 February 2026 | 9 | 1.0",
    "Applied Computer Science | 18",
    "Database Systems (DB) | 15 October 2024 | 6 | recognized",
    "Cryptography (KRY) | 21 July 2025 | 6 | 1.3",
    "Compiler Construction (UEB) | 24 July 2025 | 6 of 9 | 2.3",
  ]
  expect transcript.has("Total and final grade | 120 | good (1.77)")
}

test "a transcript names each option beside its area" {
  expect lines(:lena, :de).has("Nebenfach: Physik | 12")
  expect lines(:lena, :en).has("Minor: Physics | 12")
}

test "modules that don't count are listed apart, and failed attempts not at all" {
  transcript = lines(:ayse, :de)
  at = transcript.find("Summe und Gesamtnote | 120 | sehr gut (1,4)") else panic("it's missing")
  expect transcript[at + 1..at + 5] == [
    "Zusatzmodule, die nicht in die Gesamtnote eingehen",
    "Modul | Datum | LP | Note",
    "Logik in der Informatik (LOG) | 20. Februar 2024 | 6 | 3,0",
    "Computergrafik (GRA) | 24. Juli 2025 | 6 | 3,3",
  ]
  expect transcript.has("Theoretische Informatik | 18 | 1,8")
  expect not transcript.any(line => line.contains("nicht bestanden"))
}

test "a student who hasn't graduated gets an interim transcript" {
  transcript = lines(:chiara, :en)
  expect transcript[0] == "University of Musterstadt | Interim Transcript of Records"
  expect transcript.has("The degree has not been completed. This transcript is not a certificate.")
  expect transcript.has("Total | 72")
}

test "each passed module is listed once" {
  example = each(Example.all)
  text = lines(example, each(Language.all)).join("\n")
  for attempt in example.decision().candidate().passed {
    expect text.count("({attempt.module})") == 1
  }
}

// Returns a paper's numbers, with a decimal point in each.
fn numbers(paper: [Text]) -> List<Text> {
  paper
    .flat_map(line => line.words().map(word => Text(word.trim_chars(ascii_set("().,;")))))
    .filter(word => word.bytes.any(byte => byte.is_digit()))
    .map(word => word.replace(",", "."))
}

test "both languages have the same numbers" {
  example = each(Example.all)
  expect numbers(lines(example, :de)) == numbers(lines(example, :en))
}

test "a mark from abroad follows its module's name, beside the German grade" {
  expect lines(:lena, :de)
    .has("Betriebswirtschaftslehre (BWL) [Italien: 27] | 16. Februar 2026 | 6 | 1,7")
  expect lines(:lena, :en)
    .has("Business Administration (BWL) [Italy: 27] | 16 February 2026 | 6 | 1.7")
}
