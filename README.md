# Degree certificates and transcripts

`degrees` is a command for the examinations office of a German university. It builds graduation
papers from a degree's regulations and the students' results. One module may qualify for several
parts of a degree, and where it counts changes the final grade. So the program decides which module
counts toward which requirement, and calculates the grades. It then writes a certificate and a
transcript in German and in English, with a calculation sheet for the file.

## Running it
Build the program, and give it the list of students, their results and each version of the
regulations:

    stet build -o tmp/degrees
    tmp/degrees examples/students.csv examples/results.csv examples/msc-*.json --out tmp/papers

It prints each student's grade, or what they still lack:

    4100101 Ayşe Müller: graduates with 1.4 (very good)
    4100202 Jonas Weiß: graduates with 1.77 (good)
    4100303 Chiara Rossi: no certificate
      Key Skills: Only 3 of 6 credits have been earned.
      Thesis: The compulsory module MA (Master's Thesis) has not been passed.
      Theoretical Computer Science + Applied Computer Science: The modules that qualify (33 credits) can't fill these areas (36 credits), since no module is split or counted twice.

The papers are now in `tmp/papers`. To run the example again, remove that folder or name another.

In the next example, some areas let the student choose among options, such as a minor. The options
that were taken are named below the graduate's line. It has no `--out`, so it only prints:

    tmp/degrees examples/ds-students.csv examples/ds-results.csv examples/ds-2025.json

Its output is:

    4200101 Lena Hartmann: graduates with 1.61 (good)
      Specialization 1: Learning Systems
      Specialization 2: Data Management
      Minor: Physics
    4200202 Omar Haddad: no certificate
      No placement meets: One database module.

| Argument | Meaning |
|-|-|
| `--out FOLDER` | The papers go into this folder. It has to be new, so for a shared folder, name a new one inside it. Without it, nothing is written. |
| `--date 2026-10-15` | This is the date of issue, which is otherwise today. It takes only this form, and not `15.10.2026`. |
| `--student ID` | Only this student is decided. It can be repeated. |
| `--sheet-language en` | The calculation sheets are in English, and not in German. |

The exit code is 0 if all graduate, 1 if some don't, 2 for wrong input and 3 if saving or printing
fails. It's 4 in place of 0 or 1 if some are [undecided](#limits-and-running-times). The papers are
saved before anything is printed.

## Students and results
The list of students and the results are CSV files in UTF-8, with commas or semicolons. Dates are
`2026-03-31` or `31.03.2026`.

- **Students** have `id`, `name`, `birth_date`, `birth_place` and `regulations`, which is the `id`
  of the version that applies to them. They may have `options`, with ids that are separated by spaces.
  That declares them, and some area then has to take each one. An option whose id has a space can't
  be declared.
- **Results** have `student`, `module`, `grade` and `date`, and may have `topic_de` and `topic_en`,
  as for a thesis. A grade is from 1.0 to 5.0, with a point or a comma, and passes up to 4.0. It may
  have an exponent, so `1e0` is read as the grade 1.0. It can also be `failed` (`nicht bestanden`),
  `passed` (`bestanden`) for an ungraded module, or `recognized` (`anerkannt`) for any module that's
  credited without a grade. The optional column `scale` is for [marks from abroad](#marks-from-abroad).

A column's name may have capitals. A column whose name starts with `#`, such as `#examiner`, is for
the office's notes, and is ignored. So is one without a name, if all its cells are blank. Any other
column is wrong input, since it may be a misspelt one.

## Regulations
Each version is one JSON file. Start from [msc-2019.json](examples/msc-2019.json),
[msc-2024.json](examples/msc-2024.json) or [ds-2025.json](examples/ds-2025.json). Whatever is printed
is written as `{ "de": …, "en": … }`.

| Field | Meaning |
|-|-|
| `id` | The name that the list of students uses |
| `title`, `university`, `city`, `programme`, `degree`, `signatories` | What the papers print |
| `credits` | The degree's credits, which the areas have to add up to |
| `modules` | By id, each module's `title` and `credits`, and `"graded": false` if it has no grades |
| `areas` | The parts of the degree, as below |
| `maximums` | Each has a `title`, `modules`, and either `credits` or `count`. Over all areas, the listed modules that are placed may not exceed that. A module is taken at its full credits, even if it's cut. Maximums may overlap. |
| `scales` | The scales of marks from abroad, as below |
| `weighting` | `areas`: an area's grade weighs its `weight`. `credits`: it weighs that times the graded credits that count in it. |
| `rounding` | For the final grade: `places` (1 to 3), and a `method` of `cut`, `half_up` or `half_down` |
| `ratings` | From best to worst, a `name` for the final grades `up_to` a limit |
| `repeated_pass` | Which of two passes of a module counts: `first` or `best`. Without it, a second pass is an error. |

An area's grade is the mean of its grades, weighted by their credits.

| Area's field | Meaning |
|-|-|
| `title`, `credits` | Its name, and the credits that it requires |
| `compulsory` | Modules that have to be passed, and count here |
| `electives` | Modules that may count here. With `"takes_any_module": true`, any may. |
| `options` | In place of those two. Each has an `id`, a `title` and `electives`. The area takes one option, and only that one's electives. Several areas may offer an id, but only one may take it. |
| `minimums` | Each has a `title`, `modules` and `credits`. At least those credits of the listed electives have to count here. They're never cut, and `whole_modules` keeps a module that they need. An area's minimums share no module, and fit beside its compulsory ones. |
| `weight` | 1 unless it's given. With 0, the area stays out of the final grade. |
| `rounding` | As above. Without it, the area's exact mean goes into the final grade. |
| `surplus` | Required if there are electives. `cut`: only the required credits count, and the surplus comes off the worst electives. `whole_modules`: modules count in full, but the area holds none that it could do without. `extra_modules`: further modules may count in full. |

The program chooses the options that a student hasn't declared. The best printed grade wins, then the
earliest degree date, and then the options that are listed first, area by area. The certificates and
transcripts name them. The calculation sheet also shows how much of each minimum and maximum is
reached, and where a minimum changed a cut.

## Marks from abroad
The regulations list the scales of foreign marks that they accept:

    "scales": [
      { "id": "ch", "title": { "de": "Schweiz", "en": "Switzerland" }, "best": 6, "pass": 4 },
      { "id": "it", "title": { "de": "Italien", "en": "Italy" }, "best": 30, "pass": 18,
        "rounding": { "method": "cut", "places": 1 } }
    ]

`best` is the best mark, and `pass` the one that just passes. Marks go from 0 to 1,000, with up to
three decimals, and a scale can run either way, as from 6 down to 4 or from 1 up to 3.

If a result's `scale` has one of these ids, its `grade` holds the foreign mark, with a point or a
comma. The German grade comes from the modified Bavarian formula:

    1 + 3 × (best − mark) ÷ (best − pass)

So `pass` gives 4.0, and any worse mark is a failed attempt. The grade is cut or rounded by the scale's
`rounding`. Without one it counts exactly, and is printed with up to four decimals, and "…" if it has
more. It then counts like any other grade, also between two passes of a module. `failed`, `passed` and
`recognized` mean the same beside a scale.

In [ds-results.csv](examples/ds-results.csv), Lena Hartmann has an Italian 27. Her transcript lists
`Business Administration (BWL) [Italy: 27]` with the grade 1.7, and her calculation sheet has
`1 + 3 × (30 − 27) ÷ (30 − 18) = 1.75; cut to 1 decimal: 1.7`.

An unknown scale, an id that's given twice, `best` equal to `pass`, a mark better than `best`, and a
passing mark for a module without grades are wrong input.

## The papers
Each student gets a folder of HTML files, to print on A4 from a browser: `certificate-de.html`,
`certificate-en.html`, `transcript-de.html`, `transcript-en.html` and `calculation.html`. A student
with an unmet requirement gets interim transcripts and a sheet that says why, but no certificate.
If no permitted placement has a final grade, as when all modules are recognized, the student
`graduates without a final grade`, and all five papers say so.

The calculation sheet shows each step to the final grade. It also counts the permitted swaps of
modules, and lists the best of them. That count leaves out the swaps that end with no final grade.

## Later passes and retakes
Once a student's results earn a certificate, later passes of further modules only count if they
improve the printed final grade. Otherwise they're listed as additional, and the degree keeps its date.

If the regulations count the best pass, then improving a graded module never worsens the final grade,
as far as [the limit on retakes](#retakes) allows. But warn students of two things:
- **A retake that counts dates the degree,** even if the final grade stays the same.
- **A graded pass replaces `recognized`,** even if it's a 4.0, and so can worsen the final grade.

## Limits and running times
Some placements are very hard to find, so the work on each student is limited. The work is counted in
steps and not timed, so the same files always give the same answer. [effort.stet](src/effort.stet) has
the exact budgets.

| Work | Running time |
|-|-|
| 3,000 students with up to about 45 modules each | about a minute and a half |
| The same, if half of them have several retakes | about six minutes |
| One student who reaches the limit of 4 billion steps | about ten seconds |
| One student with twelve retakes, under the example regulations | about a second |
| One student who also uses up the further steps for retakes | about half a minute |

The program goes through a student's results day by day. Each day with a pass adds a search for a
placement, from the day on which the student could first have graduated. One search gets about 250
million steps, or 400 million if it looks for the reasons of a refusal.

### Students who are undecided
A student who reaches the limit with nothing settled gets the line `ID NAME: undecided`, and no
papers. That isn't a refusal, and everyone else's papers are written. A student who has all the credits
is also undecided if the limit is reached before it's known whether a grade can count. It can happen
with several hundred modules on separate days, or with hundreds of retakes. It can also happen with
hundreds of unrounded marks that each have a scale of their own, since their fractions get long.

A student who is already known to lack something is refused, with the reasons that were found so far.
Those may then name competing areas or rules that aren't part of the problem.

### Hard days
All of a student's days share the limit. A day whose search is too hard counts as earning nothing, and
the degree gets a later day's date. After 12 such days, only easy searches succeed. A student with a
hundred modules on separate days may get a worse grade than if they were all of one day.

### Open options
The program follows each choice of options through the days as if the student had declared it, unless
the choice is certain not to win. Until the student has a grade, one day's choosing gets a quarter of
the steps that are left. Once there is a grade and about a third of the steps are spent, each further
day only tries its most promising choices, and later only swaps. The student still graduates. If
declaring some options might give a better grade, the calculation sheet says so, and so does a line
below the student's options:

      The limit on effort was reached, so other options may give a better grade.

The line is left out if the remaining choices could at most tie, or if the student has no credits for
any other option. A student who has declared as many options as there are to take never gets it.

Even a student with few choices can get this line. There is room for about 300 large searches, and each
choice that might win takes one for every day. Few choices can be ruled out beforehand if areas round
their grades or take extra modules, or if a maximum or a minimum keeps good grades out. So a few dozen
choices can reach the limit if ten spare modules were passed on separate days, and fewer can with more
such days or with retakes. Where credits are tight, a single search that's too hard can reach it too.

### Retakes
A student with retakes gets further steps for them. The program goes through the days again after each
retake. Where the search can't try every placement, it also follows the results without each retake.
Each retake can double that work, so it stops after 3 to 4 billion steps. Five retakes can take that
many if areas take any module and round their grades.

Beyond that limit, a retake that comes after all other results still can't worsen the grade, but an
earlier one might. The program doesn't warn of that, though a student with open options may get the
line above.

## What's proved, and what's tested
The proofs start from the regulations and a student's attempts as they were read, and end at the
numbers and names that are handed to the papers. They cover every input, but don't say that a run
finishes, that it never stops at one of its own checks, or that a student isn't left undecided. Nor do
they say that the placement and the options are the best of all.

These rules are proved:
- **The right passes are used.** Each module that was passed is there once, with one of the student's
  own attempts, and it's the one that `repeated_pass` chooses. A failed attempt never counts, and no
  attempt is lost. ([candidate.stet](src/candidate.stet))
- **A mark that failed abroad is never among the passes,** so it earns no credits. Any other mark has
  the formula's grade, which is exact unless its scale rounds it. Grades are compared by their exact
  values. Finding a row's mark and scale is only tested. ([scales.stet](src/scales.stet),
  [students.stet](src/students.stet))
- **No module counts twice,** in one area or in two, or with more than its credits.
- **The right credits count.** No placed module is left out. Credits are only cut under `cut`, only
  from electives, from the worst grade first, and only down to what the area requires. The cut passes
  over just the credits that a minimum needs. ([counting.stet](src/counting.stet))
- **The grades are those that the regulations give** for the placement: each area's mean and weight,
  and the final mean. They're exact, and are cut or rounded only where a rule says so, by its method
  and to its places. ([formulas.stet](src/formulas.stet))
- **No single permitted swap gives a better final grade,** by those same formulas. A swap is two
  modules trading places, or one moving alone. It keeps the options, and every minimum and maximum.
  Where later passes are only listed as additional, this is checked on every call, by a check that's
  proved. ([swaps.stet](src/swaps.stet))
- **Further modules only change a degree if they improve its grade.** This is proved for each step from
  one of a student's days to the next. That the papers get the degree from those steps, that it's the
  earliest with its grade, and that it agrees with an earlier run, are only tested.
  ([walk.stet](src/walk.stet))
- **The rating** is the one with the lowest limit that the rounded final grade is within, and **the
  degree's date** is that of the last result with credits that count.
  ([graduation.stet](src/graduation.stet))
- **A graduate** has every compulsory module in full, and each area's and each minimum's credits
  count. So the total is at least the degree's credits. An area with options counts only the electives
  of the one it took. That regulations can't give it further electives is only tested.
  ([guarantees.stet](src/guarantees.stet))
- **A final grade** is from 1.0 to 4.0, and has a rating. It stays within the tenths of the grades that
  count: if those are all from 1.7 to 2.3, so is the final grade. ([guarantees.stet](src/guarantees.stet))
- **A student who is refused for a missing compulsory module, or for too few credits in a minimum or
  in an area without options,** lacks that very module or those credits, and has no placement that
  meets the requirements, with any options. ([shortfalls.stet](src/shortfalls.stet))
- **The program writes only by making one folder,** and never asks to replace one, even if it's empty.
- **A run that can't write to standard output fails.** What it prints there, and its exit code, are
  only tested. ([main.stet](src/main.stet))

These rules are checked on every call:
- **A certificate needs a placement that meets every requirement,** with every minimum and maximum.
  Each area with options has taken one, no two the same id, and some area each declared id. The search
  for all that isn't proved. Its answer is checked, and that check is proved to match the requirements.
- **On the day of a retake, a graduate's grade gets no worse.** That a placement is no worse with better
  grades is checked, and the rest of that day's step is proved.
- An area's compulsory modules and minimums fit in its credits. Regulations that break this are refused
  when they're read, which is only tested, so it's checked again before any credits are cut.

The rest is only tested:
- **Nobody is wrongly refused, or left without a final grade.** This is about refusals because areas
  compete for modules, because no option has an area's credits or because no placement meets some
  rules. Thousands of small cases are compared with a model that tries every choice and placement. In
  all of them the grade is also the best of all, which isn't promised for large cases, and no rule is
  named needlessly. Hundreds of cases with four areas and tight credits are compared with a plain
  search, and whole degrees with only one grade are drawn so that the answer is known.
- **The right options win, and leaving one open is no worse than declaring it.** Besides the small
  cases, students with 24 and with 40 modules are decided both ways, and so are drawn students whose
  choices all but tie. Some with 1,056 choices are compared with trying them all. With little effort to
  spend, a student gets the same grade or the warning. Drawn students with exactly 180 credits and
  1,056 choices are all decided.
- **No retake worsens the grade.** Drawn students with three retakes are decided again without each
  one, under every surplus rule, and with little effort also without the latest.
- **Later passes improve the grade or change nothing.** Small cases are decided again after each day,
  also with little effort to spend. A generated cohort is decided again without its last passes.
- **The limit on effort holds, and leads to no wrong refusal.** This is tried on drawn degrees with up
  to 48 areas, and on small ones with small limits.
- **The files are read correctly.** Every grade from 1.000 to 5.000 is tried, and columns with drawn
  names are heeded or refused, unless they're notes. It is proved, though, that a result gets its
  module's credits from the regulations, and is no older than its student.
- **The papers print the right things and agree with each other,** and each student gets their own. A
  script reads back the papers of a generated cohort of 240. It works out the grades, the counted
  credits, the rating and the degree's date again, compares them in both languages, and tries each
  swap. The wording, and the calculation sheet's sums and list of swaps, are tested on examples.
- **The papers show each mark and its conversion.** A script works out the grades of 300 students with
  marks on 30 scales again, and reads back their transcripts and sheets. It also checks that scales
  which no result names change no paper.
- **The folder appears whole or not at all,** through kills, power cuts and two runs at once. A run
  that's killed can leave unfinished papers beside it, in the hidden folder `.partial-tree-of-NAME`,
  until the next run with the same `--out`.
