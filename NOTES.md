# Notes

## Open questions
- **What is a "permitted swap"?** Taken to be: two modules trade places, or one module moves alone,
  and every requirement is still met afterwards. Being left over as an additional module is a place
  too. A better grade that takes three or more modules to move at once may be missed.
- **Is an area that holds only ungraded modules allowed?** Taken to be yes. It has no grade, and the
  final grade is the mean of the other areas.

## Rules that must always hold
1. No module counts twice.
2. No certificate is written while a requirement is unmet.
3. A student whose modules can meet the requirements is never turned away.
4. Grades are exact, and are cut or rounded only where the regulations say.
5. No single permitted swap of modules would give the student a better final grade.
6. A student's papers agree with each other, in both languages.
7. Papers that were written earlier are never overwritten, or mixed with new ones.
