{
  "id": "msc-2024",
  "title": { "de": "Prüfungsordnung vom 8. Mai 2024", "en": "Examination Regulations of 8 May 2024" },
  "university": { "de": "Universität Musterstadt", "en": "University of Musterstadt" },
  "city": { "de": "Musterstadt", "en": "Musterstadt" },
  "programme": { "de": "Informatik", "en": "Computer Science" },
  "degree": { "de": "Master of Science (M.Sc.)", "en": "Master of Science (M.Sc.)" },
  "signatories": [
    { "de": "Vorsitz des Prüfungsausschusses", "en": "Chair of the Examination Board" },
    { "de": "Dekanat", "en": "Dean" }
  ],
  "credits": 120,
  "weighting": "credits",
  "rounding": { "method": "half_down", "places": 2 },
  "repeated_pass": "best",
  "ratings": [
    { "up_to": 1.2, "name": { "de": "mit Auszeichnung", "en": "with distinction" } },
    { "up_to": 1.5, "name": { "de": "sehr gut", "en": "very good" } },
    { "up_to": 2.5, "name": { "de": "gut", "en": "good" } },
    { "up_to": 3.5, "name": { "de": "befriedigend", "en": "satisfactory" } },
    { "up_to": 4.0, "name": { "de": "ausreichend", "en": "sufficient" } }
  ],
  "areas": [
    {
      "title": { "de": "Pflichtbereich", "en": "Core" },
      "credits": 36,
      "compulsory": ["ALG", "SWT", "SEM", "PRO"]
    },
    {
      "title": { "de": "Theoretische Informatik", "en": "Theoretical Computer Science" },
      "credits": 18,
      "electives": ["KOM", "LOG", "KRY", "VER", "ML"],
      "surplus": "cut"
    },
    {
      "title": { "de": "Praktische Informatik", "en": "Applied Computer Science" },
      "credits": 18,
      "electives": ["DB", "UEB", "NET", "GRA", "KRY", "VER", "ML"],
      "surplus": "cut"
    },
    {
      "title": { "de": "Freier Wahlbereich", "en": "Free Electives" },
      "credits": 12,
      "weight": 0.5,
      "takes_any_module": true,
      "surplus": "cut"
    },
    {
      "title": { "de": "Schlüsselqualifikationen", "en": "Key Skills" },
      "credits": 6,
      "weight": 0,
      "electives": ["SCH", "ETH", "SPA"],
      "surplus": "cut"
    },
    {
      "title": { "de": "Abschlussarbeit", "en": "Thesis" },
      "credits": 30,
      "weight": 2,
      "compulsory": ["MA"]
    }
  ],
  "modules": {
    "ALG": { "credits": 9, "title": { "de": "Effiziente Algorithmen", "en": "Efficient Algorithms" } },
    "SWT": { "credits": 9, "title": { "de": "Softwaretechnik", "en": "Software Engineering" } },
    "SEM": { "credits": 6, "title": { "de": "Hauptseminar", "en": "Advanced Seminar" } },
    "PRO": { "credits": 12, "title": { "de": "Forschungsprojekt", "en": "Research Project" } },
    "KOM": { "credits": 9, "title": { "de": "Komplexitätstheorie", "en": "Complexity Theory" } },
    "LOG": { "credits": 6, "title": { "de": "Logik in der Informatik", "en": "Logic in Computer Science" } },
    "KRY": { "credits": 6, "title": { "de": "Kryptographie", "en": "Cryptography" } },
    "VER": { "credits": 6, "title": { "de": "Programmverifikation", "en": "Program Verification" } },
    "ML": { "credits": 9, "title": { "de": "Maschinelles Lernen", "en": "Machine Learning" } },
    "DB": { "credits": 6, "title": { "de": "Datenbanksysteme", "en": "Database Systems" } },
    "UEB": { "credits": 9, "title": { "de": "Übersetzerbau", "en": "Compiler Construction" } },
    "NET": { "credits": 6, "title": { "de": "Rechnernetze", "en": "Computer Networks" } },
    "GRA": { "credits": 6, "title": { "de": "Computergrafik", "en": "Computer Graphics" } },
    "BWL": { "credits": 6, "title": { "de": "Betriebswirtschaftslehre", "en": "Business Administration" } },
    "SCH": { "credits": 3, "graded": false, "title": { "de": "Wissenschaftliches Schreiben", "en": "Academic Writing" } },
    "ETH": { "credits": 3, "graded": false, "title": { "de": "Ethik der Informatik", "en": "Ethics of Computing" } },
    "SPA": { "credits": 3, "graded": false, "title": { "de": "Spanisch B1", "en": "Spanish B1" } },
    "MA": { "credits": 30, "title": { "de": "Masterarbeit", "en": "Master's Thesis" } }
  }
}
