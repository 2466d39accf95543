# Reviews

## 2027-01-09, at 607cb25

### Bugs, worst first

**1. A student with 28 modules and only 24 choices of options gets a worse grade and rating than with
a declared option, and nothing says so.**

- Regulations: 120 credits, `weighting` `credits`, and the final grade cut to 2 places, with a rating
  up to 1.5 and the next up to 2.5. The modules A1–A7, B1–B7, C1–C7 and D1–D7 have 6 credits each.
  Three areas of 24, 18 and 12 credits each offer the options `a`, `b`, `c` and `d`, whose electives are
  the seven modules of that letter. Then two areas of 48 and 18 credits take any module. All five have
  `extra_modules`, and are cut to 1 place.
- Results, one a day from 2020-01-01, in this order: B6 3.0, C7 1.0, D3 1.3, D5 1.0, D1 1.3, D7 1.7,
  A7 1.3, A4 2.3, A3 3.0, A5 1.7, A6 1.0, C5 3.0, B1 2.0, B4 2.0, D6 1.3, A1 2.7, B2 2.7, C6 1.3, C1 2.3,
  B7 1.7, D2 2.3, C4 2.3, B5 1.7, A2 1.0, D4 2.3, C3 3.3, B3 1.7, C2 1.7. No option is declared.
- Right: **1.50, with the better rating**, by the options c, a, d. The program gives just that if the
  student declares `d`, or if all results are of one day. "The best printed grade wins." Rule 9 makes
  an exception at the limit on effort, but README.md says that this "takes a student with the credits
  for hundreds of choices … and about ten seconds". Here there are 24.
- The program: **1.51, with the worse rating**, by a, b, c, in 4 seconds and with exit code 0. Neither
  the output nor the sheet mentions a limit.
- It isn't a lone case. Of 434 drawn students of this kind, with 20 to 42 modules, many spare credits
  and at most 120 choices, 20 lost 0.01 or 0.02. So did 1 of about 1,700 graduates of more mixed degrees,
  who had 38 modules and 48 choices (2.10 for 2.08).

**2. With extreme weights, the better option is passed over, far from the limit.** A real degree is
unlikely to have such numbers, but they're accepted.

- Regulations: 60 credits, `weighting` `areas`, and the final grade cut to 1 place. A minor of 30
  credits has the weight 0.001, `cut`, and the options `a` (A, 30 credits) and `b` (B, 29.9, and C, 0.1).
  A thesis area has the weight 10000 and the compulsory module T (30).
- Results: A 1.6 and T 1.6 on 2020-01-02, and B 1.6 and C 1.599 on 2020-01-03. No option is declared.
- Right: **1.5** by `b`, whose exact mean is just below 1.6. The program gives that if `b` is declared,
  and rule 9 says that leaving it open is never worse.
- The program: **1.6** by `a`.

### For the owner to decide
NOTES.md or README.md allows each of these, but each can hurt someone without a warning.

- **Should the office be told when a graduate's search was cut short?** Wherever the limit lies, such
  a certificate looks like any other, so nobody knows when declaring an option is worth a try.
- **Should a misspelt optional column be refused?** Unknown columns are ignored. With `skala` for
  `scale`, a Swiss 3,5, which failed, is a German 3.5 with 6 credits on Lena's transcript. With `option`
  for `options`, she graduates in Economics though she declared Physics.
- **Should a retake that gains nothing move the degree's date?** Under `best`, a graduate with 1.0
  improved a module from 1.3 to 1.0. The final grade stayed 1.0, and the date moved by 13 months.
- **Should a later grade replace `recognized`?** Under `best`, a graduate with 1.0 who then got a 4.0
  in a recognized module fell to 1.5.

### What I tried, and found right
- About 150,000 small drawn students, against a new model in Python that tries every choice and
  placement. They had options, declarations, minimums, maximums, all surplus rules, repeats and three
  scales. The verdict, counted credits, grade, date and options always agreed.
- About 2,200 drawn students with whole degrees. The graduates were decided again with declared options,
  without their last pass, and with all passes on one day. None was undecided, and only bug 1 showed.
- Marks at and just beyond `best` and `pass`, odd ways to write a number, wrong scales, markup in titles,
  and the conversions on the papers. I read the papers as text only.
- CSV with a byte order mark, CRLF, empty columns or stray quotes, a file cut short, the same rows twice,
  JSON keys given twice, input through a link or a pipe, odd `--out` paths, and two runs into one folder.
- One student with up to 1,000 modules, and regulations with 300 maximums. None took ten seconds.

## 2027-01-09, second review, at 4423bbd
The code is the same as in the review above, so its two bugs are still open. These are further ones.

### Bugs, worst first

**1. A graduate who improves a module gets a worse final grade, a worse rating and a later date.** It
takes no options, and is far from the limit on effort.

- Regulations: 66 credits, `weighting` `credits`, `repeated_pass` `best`, and the final grade cut to 1
  place, with a rating up to 1.5 and the next up to 2.5. Four areas of 18, 18, 12 and 18 credits take
  any module, have `extra_modules`, and are cut to 1 place.
- Results, all of 2020-01-01, with each module's credits: A (6) 1.7, B (9) 2.7, C (3) 1.3, D (9) 1.0,
  E (9) 2.0, F (6) 2.0, G (3) 2.0, H (9) 1.3, I (6) 1.3, J (6) 1.3, K (9) 3.0, L (6) 2.0, M (6) 2.0.
  These give 1.5, with the areas C D L, A J M, F H and E G I. Now add the row A 1.3 on 2021-02-04.
- Right: **1.5 or better.** That same placement is still permitted, and gives
  (18 × 1.3 + 18 × 1.5 + 15 × 1.5 + 18 × 1.7) ÷ 69 = 1.5. The best placement isn't promised, but NOTES.md
  calls an improved module "a later pass like any other", and by rule 8 those never worsen a grade.
- The program: **1.6, with the worse rating,** dated 4 February 2021, with exit code 0. Correcting A's
  first row from 1.7 to 1.3 gives 1.6 too.
- It isn't a lone case. Of 3,471 drawn graduates with 15 to 29 modules, 75 got a worse final grade from
  one of up to eight retakes that I tried, each a step better. It happens under all three surplus rules,
  with and without rounded areas. It never did in 34,000 retakes under the three example regulations.

**2. A student who meets every requirement, with 31 modules of ordinary sizes, is left undecided and
gets no papers.**

- Regulations: 180 credits, `weighting` `credits`, and the final grade cut to 1 place. M1 to M31 have the
  credits 9 6 5 6 5 3 9 5 9 5 3 6 6 6 9 6 6 3 9 9 5 3 6 6 5 3 6 6 3 6 6, which add up to 180. In the lists
  below, M1 follows M31. The seven areas all have `cut`, and are in this order:
  - Two of 30 credits offer `s1` to `s12`. Option number k has the 15 modules from M(2k − 1) on.
  - One of 24 offers `m1` to `m8`. Option number k has the 12 modules from M(4k − 3) on.
  - One of 36 has the 13 electives from M27 on, one of 30 the 11 from M14 on, and one of 18 the 15 from
    M18 on. One of 12 takes any module.
- Results: M1 to M31 in this order, all 2.0, one a day from 2020-01-01. No option is declared.
- Right: **graduates with 2.0,** as the program says in 0.1 seconds if `s1 s11 m1` is declared. README.md
  allows "undecided" at the limit, but the ticket that brought options (37ae161) says: "An ordinary
  student with 40 modules on separate days, two specializations of twelve and one minor of eight must be
  decided."
- The program: **undecided,** after 13 seconds, with exit code 4. Nothing tells the office which options
  to declare, and a wrong guess gives a refusal or "undecided" again.
- It's rare, and I only saw it with few credits to spare. Of 2,085 drawn students who had a placement,
  and whose options overlapped widely, 5 were undecided. With shorter lists, none of 5,557 was.

**3. An empty `--out` folder that belongs to the office's group is handed to another group.**

- Input: `mkdir papers; chgrp staff papers; chmod 2770 papers`. Then run any example with `--out papers`,
  under the umask 022, as a user whose own group isn't `staff`.
- Right: the folder still belongs to `staff`, or else the run refuses it. README.md only asks that it's
  empty, and the papers have birth dates, grades and failed attempts.
- The program: the folder has the mode **750 and the user's own group**, and the papers in it have 644.
  So colleagues are locked out, and that other group, which was shut out before, may read everything.
  Nothing says so. I read this from the modes, and didn't try it as another user. A private folder
  (700) stays private, and a new folder inside a shared one gets the right group.

**4. The calculation sheet can count too few permitted swaps.** No grade is affected.

- Input: one area of 6 credits with `cut` takes any module. A (6 credits) has 2.0, and B (6) is
  `recognized`, on the same day.
- Right: at least 1, since A and B may trade places, though that leaves no final grade.
- The program: "Permitted swaps: 0."

### For the owner to decide
- **Should an option's id be allowed to have a space?** The regulations accept `data science`, but no
  student can declare it. The run stops with `have no option "data"`.

### What I tried, and found right
- About 33,000 small refused students, against a new model in Python. Every reason, its numbers and its
  order agreed, in the printed list and on the sheet. That includes 13,000 lines "No placement meets".
- The sheets of about 29,000 small graduates: counted credits, minimums, maximums, changed cuts, the exact
  mean and the number of swaps. Only bug 4 showed.
- About 15,000 students with whole degrees and few credits to spare, half of them built from a known
  placement. None of those was refused, and there was no panic.
- Tabs, blank lines, commas in a file with semicolons, Latin-1, control characters in a name, JSON with a
  byte order mark, swapped or empty lists, odd values of `TZ`, and `--out` inside an earlier run's folder.
- Still not tried: how the papers look in print. There was no browser here.
