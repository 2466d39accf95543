import ./samples { area, candidate_in, graded, minimum }

fn counted(areas: [Area], attempts: [Attempt]) -> List<Credits> {
  count(candidate_in(areas, attempts), List.filled<Size?>(attempts.size, 0), 0)
    .map(line => line.counted)
}

test "a surplus that's larger than the worst module comes off the next worst too" {
  attempts = [graded("C", 3, 3), graded("A", 6, 1), graded("B", 6, 2)]
  expect counted([area(7.5, "A B C")], attempts) == [6, 1.5, 0]
}

test "of two modules with one grade, only one is cut" {
  expect counted([area(9, "A B")], [graded("A", 6, 2), graded("B", 6, 2)]) == [6, 3]
}

test "compulsory modules that fill an area leave no room for an elective" {
  full = Area { ..area(6, "A"), compulsory: ["B"] }
  expect counted([full], [graded("A", 6, 1), graded("B", 6, 4)]) == [0, 6]
}

test "a cut passes over the credits that a minimum needs, and takes its others" {
  seminars = Area { ..area(18, "A B S T"), minimums: [minimum(4, "S T")] }
  lectures = [graded("A", 9, 1), graded("B", 9, 2)]
  expect counted([seminars], lectures + [graded("S", 6, 4)]) == [9, 5, 4]
  expect counted([seminars], lectures + [graded("S", 3, 3), graded("T", 3, 4)]) == [9, 5, 3, 1]
  expect counted([seminars], lectures + [graded("S", 6, 1.3), graded("T", 3, 4)]) == [9, 6, 3, 0]
}
