# Degree certificates and transcripts

`degrees` builds graduation papers from a degree's regulations and students' results. It decides
which module counts toward which requirement, calculates the grades, and writes a certificate and a
transcript in German and in English, with a calculation sheet for the file.

    stet build -o tmp/degrees
    tmp/degrees examples/students.csv examples/results.csv examples/msc-*.json --out tmp/papers

It prints each student's grade, or what they still lack:

    4100101 Ayşe Müller: graduates with 1.4 (very good)
    4100202 Jonas Weiß: graduates with 1.77 (good)
    4100303 Chiara Rossi: no certificate
      Key Skills: Only 3 of 6 credits have been earned.
      ...

Each student gets a folder of HTML files, to print on A4 from a browser: `certificate-de.html`,
`certificate-en.html`, `transcript-de.html`, `transcript-en.html` and `calculation.html`. A student
with an unmet requirement gets interim transcripts and a sheet that says why, but no certificate.

| Option | Meaning |
|-|-|
| `--out FOLDER` | Where the papers go. It has to be new or empty. Without it, nothing is written. |
| `--date 2026-10-15` | The date of issue, which is otherwise today |
| `--student ID` | Only this student. It can be repeated. |
| `--sheet-language en` | Calculation sheets in English, and not in German |

The exit code is 0 if all graduate, 1 if some don't, 2 for wrong input and 3 if saving fails.

## Students and results
Both are CSV in UTF-8, with commas or semicolons. Dates are `2026-03-31` or `31.03.2026`.

- **Students** have `id`, `name`, `birth_date`, `birth_place` and `regulations`, which is the `id`
  of the version that applies to them.
- **Results** have `student`, `module`, `grade` and `date`, and may have `topic_de` and `topic_en`,
  as for a thesis. A grade is from 1.0 to 5.0, with a point or a comma, and passes up to 4.0. It can
  also be `failed` (`nicht bestanden`), `passed` (`bestanden`) for an ungraded module, or
  `recognized` (`anerkannt`) for any module that's credited without a grade.

## Regulations
Each version is one JSON file. Start from [msc-2019.json](examples/msc-2019.json) or
[msc-2024.json](examples/msc-2024.json). Whatever is printed is written as `{ "de": …, "en": … }`.

| Field | Meaning |
|-|-|
| `id` | The name that the list of students uses |
| `title`, `university`, `city`, `programme`, `degree`, `signatories` | What the papers print |
| `credits` | The degree's credits, which the areas have to add up to |
| `modules` | By id, each module's `title` and `credits`, and `"graded": false` if it has no grades |
| `areas` | The parts of the degree, as below |
| `weighting` | `areas`: an area's grade weighs its `weight`. `credits`: it weighs that times the graded credits that count in it. |
| `rounding` | For the final grade: `places` (1 to 3), and a `method` of `cut`, `half_up` or `half_down` |
| `ratings` | From best to worst, a `name` for the final grades `up_to` a limit |
| `repeated_pass` | Which of two passes of a module counts: `first` or `best`. Without it, a second pass is an error. |

An area's grade is the mean of its grades, weighted by their credits.

| Area's field | Meaning |
|-|-|
| `title`, `credits` | Its name, and the credits that it requires |
| `compulsory` | Modules that have to be passed, and count here |
| `electives` | Modules that may count here. With `"takes_any_module": true`, any may. |
| `weight` | 1 unless it's given. With 0, the area stays out of the final grade. |
| `rounding` | As above. Without it, the area's exact mean goes into the final grade. |
| `surplus` | Required if there are electives. `cut`: only the required credits count, and the surplus comes off the worst electives. `whole_modules`: modules count in full, but the area holds none that it could do without. `extra_modules`: further modules may count in full. |

## What's proved, and what's tested
Proved, for every input:
- **No module counts twice** in a graduate's calculation, in one area or in two, or with more than
  its credits, however often it was taken. A failed attempt never counts.
- **A certificate needs a placement that meets every requirement.** The search for one isn't proved,
  so its answer is checked on every call, and that check is proved to match the requirements.
- **No single permitted swap gives a better final grade,** as the program calculates grades. A swap
  is two modules trading places, or one moving alone.
- **Arithmetic on fractions is exact,** and cutting and rounding do what their methods say. An area
  has a rounded grade only if it has a rule for that, and the final grade is rounded by its rule.
- **The program writes only by making one folder,** and never asks to replace one that has files.

Only tested:
- Which credits are cut, how grades are combined into means, and that nobody is turned away who could
  graduate. Thousands of small cases are compared with a model that tries every placement. In all of
  them the grade is also the best of all placements, which isn't promised for large cases.
- Reading the files, choosing among repeated passes, and what the papers print. A script reads back
  the papers of a generated cohort of 240, and works out each grade and each swap again.
- That the folder appears whole or not at all, through kills, power cuts and two runs at once.

A run for 3,000 students, with up to about 45 modules each, takes about a minute. The search for a
valid placement has no limit, and took up to 10 seconds for one student in contrived cases, where
twelve areas all took any module and there was hardly a credit to spare.
