import ./regulations { Area, Surplus }
import ./samples { area, candidate_in, candidate_under, graded, maximum, minimum }

// A is compulsory in the first area, B qualifies for both, and C and D only for the second.
fn sample(surplus: Surplus) -> Candidate {
  candidate_in(
    [Area { ..area(6, "B", surplus), compulsory: ["A"] }, area(6, "B C D", surplus)],
    [graded("A", 3, 1), graded("B", 6, 2), graded("C", 6, 3), graded("D", 3, 4)],
  )
}

test "a placement that meets every requirement is permitted, even with a surplus" {
  expect is_permitted(sample(each(Surplus.all)), [0, 0, 1, none])
}

test "a placement that misses a requirement isn't" {
  candidate = sample(each(Surplus.all))
  expect not is_permitted(candidate, [none, 0, 1, none])  // The compulsory module is left out.
  expect not is_permitted(candidate, [0, 0, none, 1])     // The second area has 3 of 6 credits.
  expect not is_permitted(candidate, [0, 1, 0, none])     // C doesn't qualify for the first area.
  expect not is_permitted(candidate, [0, 0, 1, 2])        // There is no third area.
  expect not is_permitted(candidate, [0, 0, 1])
}

test "only the rule whole_modules forbids an elective that isn't needed" {
  expect Surplus.all.filter(surplus => not is_permitted(sample(surplus), [0, 0, 1, 1]))
    == [:whole_modules]
}

test "an area needs its minimum, and can't do without a module that the minimum needs" {
  seminars = Area { ..area(6, "A S T", :whole_modules), minimums: [minimum(3, "S T")] }
  candidate = candidate_in([seminars], [graded("A", 6, 1), graded("S", 3, 2), graded("T", 3, 3)])
  expect not is_permitted(candidate, [0, none, none])
  expect is_permitted(candidate, [0, 0, none]) and is_permitted(candidate, [none, 0, 0])
  expect not is_permitted(candidate, [0, 0, 0])
}

test "a maximum takes the placed modules of all areas, at their full credits" {
  areas = [area(6, "A C"), area(6, "B")]
  attempts = [graded("A", 9, 1), graded("B", 6, 2), graded("C", 6, 3)]
  (limit, is_kept) = each(
    (maximum("A B C", credits: 15), true),
    (maximum("A B", credits: 14.9), false),
    (maximum("A B C", count: 2), true),
    (maximum("A B", count: 1), false),
  )
  expect is_permitted(candidate_under([limit], areas, attempts), [0, 1, none]) == is_kept
}
