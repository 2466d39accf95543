import ./samples { area, candidate_in, graded }

fn counted(areas: [Area], attempts: [Attempt]) -> List<Credits> {
  count(candidate_in(areas, attempts), List.filled<Size?>(attempts.size, 0), 0)
    .map(line => line.counted)
}

test "a surplus that's larger than the worst module comes off the next worst too" {
  attempts = [graded("C", 3, 3), graded("A", 6, 1), graded("B", 6, 2)]
  expect counted([area(7.5, "A B C")], attempts) == [6, 1.5, 0]
}

test "of two modules with one grade, only one is cut" {
  expect counted([area(9, "A B")], [graded("A", 6, 2), graded("B", 6, 2)]) == [6, 3]
}

test "compulsory modules that fill an area leave no room for an elective" {
  full = Area { ..area(6, "A"), compulsory: ["B"] }
  expect counted([full], [graded("A", 6, 1), graded("B", 6, 4)]) == [0, 6]
}
