# Notes

## Open questions
- **Should the office be warned when a student has too many retakes to leave each one out?** Rule 13
  always holds for a retake that comes after all other results. For the others, the results are also
  followed without them, and each retake can double that work. So it has a limit, which five retakes
  can reach if areas take any module and round their grades. Beyond it, leaving out an earlier retake
  might give a better grade. Only a student with open options then gets a warning, the one for those.

## Rules that must always hold
1. No module counts twice.
2. No certificate is written while a requirement is unmet. Every minimum, maximum and option is a
   requirement, and so is each option that the student has declared.
3. A student whose modules can meet the requirements is never turned away. "Undecided" is never
   reported as a refusal.
4. Grades are exact, and are cut or rounded only where the regulations say. That includes a grade
   that's converted from a mark.
5. No single permitted swap of modules would give the student a better final grade.
6. A student's papers agree with each other, in both languages.
7. Papers that were written earlier are never overwritten, or mixed with new ones. A folder that's
   already there is left exactly as it was.
8. Passing a further module later never worsens a graduate's final grade, and moves the degree's date
   only if it improves that grade.
9. Leaving an option open never gives a worse grade than declaring it, unless the output warns of that.
10. A mark that failed abroad never earns credits here, even if its grade would be rounded to 4.0.
11. Results without a scale give the same papers, whatever scales the regulations list.
12. No column that holds anything is ignored, unless its name starts with `#`.
13. Improving a graded module later never worsens a graduate's final grade. That goes for each of
    several retakes.

## Other rules
- For rule 9, the limit is reached when searches stop being thorough, with about a third of the steps
  spent, since the days that follow need steps too. There's no warning if the choices that are left
  could at most tie, or if the student has no credits for any option but those that were taken.
- An option is open to a student if an area can take it while every other area still gets one, and
  every declared option is taken.
- To see whether areas compete for modules, an area with options accepts the electives of them all,
  whatever was declared. So two specializations that both need a student's one module compete. If
  they'd only have to take the same option, no placement meets them.
- A minimum or an option that nobody can meet is accepted. But regulations are refused if none of an
  area's options can fill it, or if the areas can't each take a different option.
- In a swap, two modules trade places or one moves alone, and the requirements and surplus rules still
  hold afterwards, with the same options. Being an additional module is a place too. The program also
  looks for larger rearrangements, but doesn't promise the best placement. A student can't choose one.
- A module is never split between areas, and credits that are cut don't count anywhere else.
- An area may hold only ungraded modules. It then has no grade, and the final grade is the mean of
  the other areas. So an ungraded module takes the place of a bad grade wherever the regulations let
  it, but any final grade counts as better than none.
- Under `cut`, compulsory modules count first, then ungraded electives, then grades from the best on.
  Of two electives with the same grade, the one whose id sorts later is cut first. The credits that a
  minimum needs are the first of its modules in that order, and are never cut.
- Among placements with the same printed final grade, the one that was earned first is kept, and later
  passes are additional. After that, the options that are listed first win, area by area, then the
  lower exact mean, and then fewer modules.
- Under `best`, an improved module has the date of its second pass, and is a later pass like any other.
  If a spare module from before that gives the same grade, it counts instead, with its earlier date.
  A placement that its first pass led to is only taken for a better grade.
- A retake is a pass with a better grade than its module had on an earlier day. Of two passes on one
  day, neither is a retake of the other.
- All days share the limit on effort. A day whose search is too hard counts as earning nothing, and the
  degree gets a later day's date. After 12 such days, only easy searches succeed. A student with a
  hundred modules on separate days may get a worse grade than if all were of one day, and one with
  several hundred may be undecided.
- Until a student has a grade, one day's choosing of options gets a quarter of the steps that are left.
- Of two passes on one day, the better counts, and of two with the same grade, the earlier. A pass
  with a grade is better than one without. A mark goes by its German grade, after the scale's rounding.
  If both the day and the grade are the same, the first row counts.
- A scale has to be one of the student's own regulations, with its id in the same case, even beside
  `failed`, `passed` or `recognized`. Such a result has no mark, so the papers don't name its scale.
- A failing mark is a failed attempt in a module without grades too. The calculation sheet lists every
  mark, also one that failed or doesn't count. A certificate shows no marks.
- The degree's date is that of the last result that counts. A rating goes by the rounded final grade.
- Certificates and transcripts show grades for areas only if the regulations round some area's mean.
  A mean that isn't rounded is shown with up to four decimals, and "…" if it has more.
- Failed attempts appear only on the calculation sheet. A topic in one language is printed in both.
- A student who has all the credits is undecided if the limit is reached before it's known whether a
  grade can count. A refusal at the limit may name competing areas that aren't part of the problem.
- A refusal lists an area's minimums after its other reasons, and competing areas last. A minimum has
  earned all of its modules that were passed, whichever option they belong to.
- "No placement meets" names one group from which nothing can be left out, and of several such groups
  it prefers the later rules. An area comes before its minimums, which go by their own titles. At the
  limit, it may name rules that aren't part of the problem.
- Any wrong row stops the whole run, even if `--student` names someone else. A result from before its
  student's birth is a wrong row, even if it's a failed attempt. A chosen student's birth or result
  from after the date of issue stops the run too. Equal dates are accepted.
- An unknown CSV column is wrong input even if it's blank. No two columns may have the same name,
  except for notes. A row that holds only notes is blank. Unknown fields in the regulations are errors.
- Text that has only invisible characters counts as blank, and those around a column's name are
  ignored.
- `--out` can't be a link, and the folder above it has to exist. If it's a folder that's already there,
  the message suggests one inside it that's named after the date of issue.
- The regulations can't describe areas within areas, a most for an area's credits, or dropping the
  worst grades of the whole degree.
- On the calculation sheet, a minimum has reached the credits that count after the cut. A refused
  student has no placement, so their sheet has only the reasons.
- A maximum may be 0. An option that's declared twice is declared once. Empty `electives` and
  `"takes_any_module": false` may stand beside `options`.
- A compulsory module belongs to one area, and can't be an elective anywhere.
- A student's id has only ASCII letters, digits, `-` and `_`. Ids that differ only in case clash.
- Credits have up to one decimal, and grades and weights up to three. Credits and weights go up to
  10,000.
