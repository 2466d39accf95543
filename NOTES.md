# Notes

## Open questions
- **What is a "permitted swap"?** Taken to be: two modules trade places, or one module moves alone,
  and the requirements and surplus rules still hold afterwards. Being left over as an additional
  module is a place too. The program also looks for larger rearrangements, but doesn't promise them.
- **Is "no better single swap" enough?** Taken to be yes, as the spec says. But a student with many
  electives that fit several areas often has a better placement than the one that's chosen. In the
  test cohort, a search that took 20 times as long found one for 58 of 173 graduates, by up to 0.23,
  which can change the rating. The alternative is a full search, whose time has no bound.
- **May a student choose a placement?** Taken to be no: the program always chooses.
- **May the degree's date depend on the placement?** Taken to be yes: it's the date of the last result
  that counts, and the placement is chosen for the grade alone. So a late module that improves the
  grade also moves the date, and among equally good placements the earliest date isn't sought. A
  student who was done in March 2025, and passes a spare module with the same grade in September 2026,
  can get the later date for no gain. The alternative is to break such ties by date.
- **Are three rules for surplus credits enough?** Areas within areas, a most for an area's credits,
  modules that exclude each other, and dropping the worst grades of the whole degree can't be
  described yet.

## Rules that must always hold
1. No module counts twice.
2. No certificate is written while a requirement is unmet.
3. A student whose modules can meet the requirements is never turned away. "Undecided" is never
   reported as a refusal.
4. Grades are exact, and are cut or rounded only where the regulations say.
5. No single permitted swap of modules would give the student a better final grade.
6. A student's papers agree with each other, in both languages.
7. Papers that were written earlier are never overwritten, or mixed with new ones.

## Other rules
- A module is never split between areas, and credits that are cut don't count anywhere else.
- An area may hold only ungraded modules. It then has no grade, and the final grade is the mean of
  the other areas. So an ungraded module takes the place of a bad grade wherever the regulations let
  it, but any final grade counts as better than none.
- Under `cut`, compulsory modules count first, then ungraded electives, then grades from the best on.
  Of two electives with the same grade, the one whose id sorts later is cut first.
- Among placements with the same final grade, the lower exact mean wins, and then fewer modules.
- Of two passes on one day, the better counts, and of two with the same grade, the earlier. A pass
  with a grade is better than one without.
- The degree's date is that of the last result that counts. A rating goes by the rounded final grade.
- Certificates and transcripts show grades for areas only if the regulations round some area's mean.
  A mean that isn't rounded is shown with up to four decimals, and "…" if it has more.
- Failed attempts appear only on the calculation sheet. A topic in one language is printed in both.
- A student who has all the credits is undecided if the limit is reached before it's known whether a
  grade can count. A refusal at the limit may name competing areas that aren't part of the problem.
- Any wrong row stops the whole run, even if `--student` names someone else. A result from before its
  student's birth is a wrong row, even if it's a failed attempt. A chosen student's birth or result
  from after the date of issue stops the run too. Equal dates are accepted.
- Unknown CSV columns are ignored, though no two columns may have the same name. Unknown fields in
  the regulations are errors.
- Text that has only invisible characters counts as blank, and those around a column's name are
  ignored.
- `--out` can't be `.` or a link, even to an empty folder, and the folder above it has to exist.
- A compulsory module belongs to one area, and can't be an elective anywhere.
- A student's id has only ASCII letters, digits, `-` and `_`. Ids that differ only in case clash.
- Credits have up to one decimal, and grades and weights up to three. Credits and weights go up to
  10,000.
