{
  "id": "msc-2019",
  "title": { "de": "Prüfungsordnung vom 12. Juni 2019", "en": "Examination Regulations of 12 June 2019" },
  "university": { "de": "Universität Musterstadt", "en": "University of Musterstadt" },
  "city": { "de": "Musterstadt", "en": "Musterstadt" },
  "programme": { "de": "Informatik", "en": "Computer Science" },
  "degree": { "de": "Master of Science (M.Sc.)", "en": "Master of Science (M.Sc.)" },
  "signatories": [
    { "de": "Vorsitz des Prüfungsausschusses", "en": "Chair of the Examination Board" },
    { "de": "Dekanat", "en": "Dean" }
  ],
  "credits": 120,
  "weighting": "areas",
  "rounding": { "method": "cut", "places": 1 },
  "ratings": [
    { "up_to": 1.5, "name": { "de": "sehr gut", "en": "very good" } },
    { "up_to": 2.5, "name": { "de": "gut", "en": "good" } },
    { "up_to": 3.5, "name": { "de": "befriedigend", "en": "satisfactory" } },
    { "up_to": 4.0, "name": { "de": "ausreichend", "en": "sufficient" } }
  ],
  "areas": [
    {
      "title": { "de": "Pflichtbereich", "en": "Core" },
      "credits": 36,
      "weight": 3,
      "compulsory": ["ALG", "SWT", "SEM", "PRO"],
      "rounding": { "method": "cut", "places": 1 }
    },
    {
      "title": { "de": "Theoretische Informatik", "en": "Theoretical Computer Science" },
      "credits": 18,
      "weight": 2,
      "electives": ["KOM", "LOG", "KRY", "VER", "ML"],
      "surplus": "whole_modules",
      "rounding": { "method": "cut", "places": 1 }
    },
    {
      "title": { "de": "Praktische Informatik", "en": "Applied Computer Science" },
      "credits": 18,
      "weight": 2,
      "electives": ["DB", "UEB", "NET", "GRA", "KRY", "VER", "ML"],
      "surplus": "whole_modules",
      "rounding": { "method": "cut", "places": 1 }
    },
    {
      "title": { "de": "Freier Wahlbereich", "en": "Free Electives" },
      "credits": 12,
      "weight": 1,
      "takes_any_module": true,
      "surplus": "whole_modules",
      "rounding": { "method": "cut", "places": 1 }
    },
    {
      "title": { "de": "Schlüsselqualifikationen", "en": "Key Skills" },
      "credits": 6,
      "weight": 0,
      "electives": ["SCH", "ETH", "SPA"],
      "surplus": "whole_modules"
    },
    {
      "title": { "de": "Abschlussarbeit", "en": "Thesis" },
      "credits": 30,
      "weight": 4,
      "compulsory": ["MA"]
    }
  ],
  "modules": {
    "ALG": { "credits": 9, "title": { "de": "Effiziente Algorithmen", "en": "Efficient Algorithms" } },
    "SWT": { "credits": 9, "title": { "de": "Softwaretechnik", "en": "Software Engineering" } },
    "SEM": { "credits": 6, "title": { "de": "Hauptseminar", "en": "Advanced Seminar" } },
    "PRO": { "credits": 12, "title": { "de": "Forschungsprojekt", "en": "Research Project" } },
    "KOM": { "credits": 9, "title": { "de": "Komplexitätstheorie", "en": "Complexity Theory" } },
    "LOG": { "credits": 6, "title": { "de": "Logik in der Informatik", "en": "Logic in Computer Science" } },
    "KRY": { "credits": 6, "title": { "de": "Kryptographie", "en": "Cryptography" } },
    "VER": { "credits": 6, "title": { "de": "Programmverifikation", "en": "Program Verification" } },
    "ML": { "credits": 9, "title": { "de": "Maschinelles Lernen", "en": "Machine Learning" } },
    "DB": { "credits": 6, "title": { "de": "Datenbanksysteme", "en": "Database Systems" } },
    "UEB": { "credits": 9, "title": { "de": "Übersetzerbau", "en": "Compiler Construction" } },
    "NET": { "credits": 6, "title": { "de": "Rechnernetze", "en": "Computer Networks" } },
    "GRA": { "credits": 6, "title": { "de": "Computergrafik", "en": "Computer Graphics" } },
    "BWL": { "credits": 6, "title": { "de": "Betriebswirtschaftslehre", "en": "Business Administration" } },
    "SCH": { "credits": 3, "graded": false, "title": { "de": "Wissenschaftliches Schreiben", "en": "Academic Writing" } },
    "ETH": { "credits": 3, "graded": false, "title": { "de": "Ethik der Informatik", "en": "Ethics of Computing" } },
    "SPA": { "credits": 3, "graded": false, "title": { "de": "Spanisch B1", "en": "Spanish B1" } },
    "MA": { "credits": 30, "title": { "de": "Masterarbeit", "en": "Master's Thesis" } }
  }
}
