# Reviews

## 2027-01-09, at 607cb25

### Bugs, worst first

**1. A student with 28 modules and only 24 choices of options gets a worse grade and rating than with
a declared option, and nothing says so.**

- Regulations: 120 credits, `weighting` `credits`, and the final grade cut to 2 places, with a rating
  up to 1.5 and the next up to 2.5. The modules A1–A7, B1–B7, C1–C7 and D1–D7 have 6 credits each.
  Three areas of 24, 18 and 12 credits each offer the options `a`, `b`, `c` and `d`, whose electives are
  the seven modules of that letter. Then two areas of 48 and 18 credits take any module. All five have
  `extra_modules`, and are cut to 1 place.
- Results, one a day from 2020-01-01, in this order: B6 3.0, C7 1.0, D3 1.3, D5 1.0, D1 1.3, D7 1.7,
  A7 1.3, A4 2.3, A3 3.0, A5 1.7, A6 1.0, C5 3.0, B1 2.0, B4 2.0, D6 1.3, A1 2.7, B2 2.7, C6 1.3, C1 2.3,
  B7 1.7, D2 2.3, C4 2.3, B5 1.7, A2 1.0, D4 2.3, C3 3.3, B3 1.7, C2 1.7. No option is declared.
- Right: **1.50, with the better rating**, by the options c, a, d. The program gives just that if the
  student declares `d`, or if all results are of one day. "The best printed grade wins." Rule 9 makes
  an exception at the limit on effort, but README.md says that this "takes a student with the credits
  for hundreds of choices … and about ten seconds". Here there are 24.
- The program: **1.51, with the worse rating**, by a, b, c, in 4 seconds and with exit code 0. Neither
  the output nor the sheet mentions a limit.
- It isn't a lone case. Of 434 drawn students of this kind, with 20 to 42 modules, many spare credits
  and at most 120 choices, 20 lost 0.01 or 0.02. So did 1 of about 1,700 graduates of more mixed degrees,
  who had 38 modules and 48 choices (2.10 for 2.08).

**2. With extreme weights, the better option is passed over, far from the limit.** A real degree is
unlikely to have such numbers, but they're accepted.

- Regulations: 60 credits, `weighting` `areas`, and the final grade cut to 1 place. A minor of 30
  credits has the weight 0.001, `cut`, and the options `a` (A, 30 credits) and `b` (B, 29.9, and C, 0.1).
  A thesis area has the weight 10000 and the compulsory module T (30).
- Results: A 1.6 and T 1.6 on 2020-01-02, and B 1.6 and C 1.599 on 2020-01-03. No option is declared.
- Right: **1.5** by `b`, whose exact mean is just below 1.6. The program gives that if `b` is declared,
  and rule 9 says that leaving it open is never worse.
- The program: **1.6** by `a`.

### For the owner to decide
NOTES.md or README.md allows each of these, but each can hurt someone without a warning.

- **Should the office be told when a graduate's search was cut short?** Wherever the limit lies, such
  a certificate looks like any other, so nobody knows when declaring an option is worth a try.
- **Should a misspelt optional column be refused?** Unknown columns are ignored. With `skala` for
  `scale`, a Swiss 3,5, which failed, is a German 3.5 with 6 credits on Lena's transcript. With `option`
  for `options`, she graduates in Economics though she declared Physics.
- **Should a retake that gains nothing move the degree's date?** Under `best`, a graduate with 1.0
  improved a module from 1.3 to 1.0. The final grade stayed 1.0, and the date moved by 13 months.
- **Should a later grade replace `recognized`?** Under `best`, a graduate with 1.0 who then got a 4.0
  in a recognized module fell to 1.5.

### What I tried, and found right
- About 150,000 small drawn students, against a new model in Python that tries every choice and
  placement. They had options, declarations, minimums, maximums, all surplus rules, repeats and three
  scales. The verdict, counted credits, grade, date and options always agreed.
- About 2,200 drawn students with whole degrees. The graduates were decided again with declared options,
  without their last pass, and with all passes on one day. None was undecided, and only bug 1 showed.
- Marks at and just beyond `best` and `pass`, odd ways to write a number, wrong scales, markup in titles,
  and the conversions on the papers. I read the papers as text only.
- CSV with a byte order mark, CRLF, empty columns or stray quotes, a file cut short, the same rows twice,
  JSON keys given twice, input through a link or a pipe, odd `--out` paths, and two runs into one folder.
- One student with up to 1,000 modules, and regulations with 300 maximums. None took ten seconds.
