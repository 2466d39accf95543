# Notes

## Rules that must always hold
1. No module counts twice.
2. No certificate is written while a requirement is unmet. Every minimum, maximum and option is a
   requirement, and so is each option that the student has declared.
3. A student whose modules can meet the requirements is never turned away. "Undecided" is never
   reported as a refusal.
4. Grades are exact, and are cut or rounded only where the regulations say. That includes a grade
   that's converted from a mark.
5. No single permitted swap of modules would give the student a better final grade.
6. A student's papers agree with each other, in both languages.
7. A folder that's already there is left exactly as it was, so earlier papers are never overwritten
   or mixed with new ones.
8. Passing a further module later never worsens a graduate's final grade, and moves the degree's date
   only if it improves that grade.
9. Leaving an option open never gives a worse grade than declaring it, unless the output warns of that.
10. A mark that failed abroad never earns credits here, even if its grade would be rounded to 4.0.
11. A scale that no result names has no effect on any paper.
12. No column that holds anything is ignored, unless its name starts with `#`.
13. Improving a graded module later never worsens a graduate's final grade. For a retake that comes
    after all other results, that has no exception. For each earlier one, it holds until 3 to 4 billion
    steps are spent on following the results without retakes. Five retakes can take that many if areas
    take any module and round their grades. Beyond that limit, leaving out an earlier retake might give
    a better grade. There is no warning of that, though a student with open options may get the one of
    rule 9.

## Other rules

### Placing modules
- A module is never split between areas, and credits that are cut don't count anywhere else.
- A swap is permitted if the requirements and the surplus rules still hold afterwards. Being an
  additional module is a place too. The program also looks for larger rearrangements. A student can't
  choose a placement.
- An area may hold only ungraded modules. It then has no grade, and the final grade is the mean of
  the other areas. So an ungraded module takes the place of a bad grade wherever the regulations let
  it, but any final grade counts as better than none.
- Under `cut`, compulsory modules count first, then ungraded electives, then grades from the best on.
  Of two electives with the same grade, the one whose id sorts later is cut first. The credits that a
  minimum needs are the first of its modules in that order.
- Among placements with the same printed final grade, the one that was earned first is kept. After the
  order of the options, the lower exact mean decides, and then the smaller number of modules.

### Repeated passes
- Of two passes on one day, the better counts, and of two with the same grade, the earlier. Any grade
  is better than none, and a mark goes by its German grade, after the scale's rounding. If both the day
  and the grade are the same, the first row counts.
- A retake is a pass with a better grade than its module had on an earlier day. Under `best`, it's a
  later pass like any other, with its own date. So if a spare module from before that gives the same
  grade, it counts instead, with its earlier date. A placement that the first pass led to is only
  taken for a better grade. Of two passes on one day, neither is a retake of the other.

### Refusals
- A refusal lists an area's minimums after its other reasons, and competing areas last.
- An option is open to a student if an area can take it while every other area still gets one, and
  every declared option is taken. A minimum has earned all of its modules that were passed, whichever
  option they belong to.
- To see whether areas compete for modules, an area with options accepts the electives of them all,
  whatever was declared. So two specializations that both need a student's one module compete. If
  they'd only have to take the same option, no placement meets them.
- "No placement meets" names one group from which nothing can be left out, and of several such groups
  it prefers the later rules. An area comes before its minimums, which go by their own titles.

### Papers
- Certificates and transcripts show grades for areas only if the regulations round some area's mean.
  A mean that isn't rounded is shown with up to four decimals, and "…" if it has more.
- Failed attempts appear only on the calculation sheet. It lists every mark, also one that failed or
  doesn't count, while a certificate shows none. A result that is `failed`, `passed` or `recognized`
  has no mark, so the papers don't name its scale.
- On the calculation sheet, a minimum has reached the credits that count after the cut. A refused
  student has no placement, so their sheet has only the reasons.
- A topic that's given in one language is printed in both.
- `--out` can't be a link, and the folder above it has to exist. If it's a folder that's already there,
  the message suggests one inside it that's named after the date of issue.

### Students and results
- Any wrong row stops the whole run, even if `--student` names someone else. A result from before its
  student's birth is a wrong row, even if it's a failed attempt. A chosen student's birth or result
  from after the date of issue stops the run too. Equal dates are accepted.
- No two columns may have the same name, except for notes. An unknown column is wrong input even if
  it's blank. A row that holds only notes is blank, and so is text that has only invisible characters.
  Such characters around a column's name are ignored.
- A student's id has only ASCII letters, digits, `-` and `_`. Ids that differ only in case clash.
- An option that's declared twice is declared once.
- A scale has to be one of the student's own regulations, with its id in the same case, even beside
  `failed`, `passed` or `recognized`. A failing mark is a failed attempt in a module without grades too.

### Regulations
- The regulations can't describe areas within areas, a most for an area's credits, or dropping the
  worst grades of the whole degree. Unknown fields are errors.
- A compulsory module belongs to one area, and can't be an elective anywhere.
- A minimum or an option that nobody can meet is accepted, and so is a maximum of 0. But regulations
  are refused if none of an area's options can fill it, or if the areas can't each take a different
  option. Empty `electives` and `"takes_any_module": false` may stand beside `options`.
- Credits have up to one decimal, and grades and weights up to three. Credits and weights go up to
  10,000.
