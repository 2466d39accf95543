{
  "id": "ds-2025",
  "title": { "de": "Prüfungsordnung vom 5. Februar 2025", "en": "Examination Regulations of 5 February 2025" },
  "university": { "de": "Universität Musterstadt", "en": "University of Musterstadt" },
  "city": { "de": "Musterstadt", "en": "Musterstadt" },
  "programme": { "de": "Data Science", "en": "Data Science" },
  "degree": { "de": "Master of Science (M.Sc.)", "en": "Master of Science (M.Sc.)" },
  "signatories": [
    { "de": "Vorsitz des Prüfungsausschusses", "en": "Chair of the Examination Board" },
    { "de": "Dekanat", "en": "Dean" }
  ],
  "credits": 90,
  "weighting": "credits",
  "rounding": { "method": "half_down", "places": 2 },
  "ratings": [
    { "up_to": 1.2, "name": { "de": "mit Auszeichnung", "en": "with distinction" } },
    { "up_to": 1.5, "name": { "de": "sehr gut", "en": "very good" } },
    { "up_to": 2.5, "name": { "de": "gut", "en": "good" } },
    { "up_to": 3.5, "name": { "de": "befriedigend", "en": "satisfactory" } },
    { "up_to": 4.0, "name": { "de": "ausreichend", "en": "sufficient" } }
  ],
  "areas": [
    {
      "title": { "de": "Vertiefung 1", "en": "Specialization 1" },
      "credits": 12,
      "options": [
        { "id": "learning", "title": { "de": "Lernende Systeme", "en": "Learning Systems" }, "electives": ["ML", "NLP", "VIS"] },
        { "id": "data", "title": { "de": "Datenverwaltung", "en": "Data Management" }, "electives": ["DB", "DBE", "IR", "NLP"] },
        { "id": "security", "title": { "de": "Sicherheit", "en": "Security" }, "electives": ["KRY", "PRI"] }
      ],
      "surplus": "cut"
    },
    {
      "title": { "de": "Vertiefung 2", "en": "Specialization 2" },
      "credits": 12,
      "options": [
        { "id": "learning", "title": { "de": "Lernende Systeme", "en": "Learning Systems" }, "electives": ["ML", "NLP", "VIS"] },
        { "id": "data", "title": { "de": "Datenverwaltung", "en": "Data Management" }, "electives": ["DB", "DBE", "IR", "NLP"] },
        { "id": "security", "title": { "de": "Sicherheit", "en": "Security" }, "electives": ["KRY", "PRI"] }
      ],
      "surplus": "cut"
    },
    {
      "title": { "de": "Nebenfach", "en": "Minor" },
      "credits": 12,
      "options": [
        { "id": "physics", "title": { "de": "Physik", "en": "Physics" }, "electives": ["MEC", "OPT"] },
        { "id": "economics", "title": { "de": "Wirtschaft", "en": "Economics" }, "electives": ["BWL", "VWL"] }
      ],
      "surplus": "cut"
    },
    {
      "title": { "de": "Wahlbereich", "en": "Electives" },
      "credits": 24,
      "takes_any_module": true,
      "minimums": [{ "title": { "de": "Seminare", "en": "Seminars" }, "modules": ["SE1", "SE2"], "credits": 3 }],
      "surplus": "cut"
    },
    {
      "title": { "de": "Abschlussarbeit", "en": "Thesis" },
      "credits": 30,
      "compulsory": ["MA"]
    }
  ],
  "maximums": [
    { "title": { "de": "Nur ein Datenbankmodul", "en": "One database module" }, "modules": ["DB", "DBE"], "count": 1 },
    { "title": { "de": "Praktika", "en": "Labs" }, "modules": ["PR1", "PR2"], "credits": 12 }
  ],
  "scales": [
    { "id": "ch", "title": { "de": "Schweiz", "en": "Switzerland" }, "best": 6, "pass": 4 },
    { "id": "it", "title": { "de": "Italien", "en": "Italy" }, "best": 30, "pass": 18, "rounding": { "method": "cut", "places": 1 } }
  ],
  "modules": {
    "ML": { "credits": 6, "title": { "de": "Maschinelles Lernen", "en": "Machine Learning" } },
    "NLP": { "credits": 6, "title": { "de": "Sprachverarbeitung", "en": "Language Processing" } },
    "VIS": { "credits": 6, "title": { "de": "Maschinelles Sehen", "en": "Computer Vision" } },
    "DB": { "credits": 6, "title": { "de": "Datenbanksysteme", "en": "Database Systems" } },
    "DBE": { "credits": 6, "title": { "de": "Datenbanken für Anwender", "en": "Databases for Users" } },
    "IR": { "credits": 6, "title": { "de": "Informationssuche", "en": "Information Retrieval" } },
    "KRY": { "credits": 6, "title": { "de": "Kryptographie", "en": "Cryptography" } },
    "PRI": { "credits": 6, "title": { "de": "Datenschutz", "en": "Privacy" } },
    "MEC": { "credits": 6, "title": { "de": "Mechanik", "en": "Mechanics" } },
    "OPT": { "credits": 6, "title": { "de": "Optik", "en": "Optics" } },
    "BWL": { "credits": 6, "title": { "de": "Betriebswirtschaftslehre", "en": "Business Administration" } },
    "VWL": { "credits": 9, "title": { "de": "Volkswirtschaftslehre", "en": "Macroeconomics" } },
    "PR1": { "credits": 9, "title": { "de": "Praktikum Datenanalyse", "en": "Data Analysis Lab" } },
    "PR2": { "credits": 9, "title": { "de": "Praktikum Robotik", "en": "Robotics Lab" } },
    "SE1": { "credits": 3, "title": { "de": "Seminar Statistik", "en": "Statistics Seminar" } },
    "SE2": { "credits": 3, "title": { "de": "Seminar Ethik", "en": "Ethics Seminar" } },
    "MA": { "credits": 30, "title": { "de": "Masterarbeit", "en": "Master's Thesis" } }
  }
}
