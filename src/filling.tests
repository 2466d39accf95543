import random
import ./candidate { Attempt }
import ./grades { Credits, Grade }
import ./regulations { Area, Maximum, Surplus }
import ./samples { area, candidate_in, candidate_under, graded, maximum, minimum, ungraded }

fn filled(candidate: Candidate) -> Placement? {
  var effort = Effort()
  fill_all(candidate, edit effort)
}

test "a module is kept for the area that has nothing else" {
  candidate = candidate_in([area(6, "A B"), area(6, "A")], [graded("A", 6, 1), graded("B", 6, 2)])
  expect filled(candidate) == [1, 0]
}

test "enough credits in all aren't enough, if a module would have to be split" {
  areas = [area(6, "A B"), area(6, "A B")]
  expect filled(candidate_in(areas, [graded("A", 9, 1), graded("B", 3, 2)])) is none
}

test "the one way to divide the credits is found" {
  attempts = [graded("A", 5, 1), graded("B", 6, 2), graded("C", 4, 3), graded("D", 7, 4)]
  expect filled(candidate_in([area(12, "A B C D"), area(10, "A B C D")], attempts)) == [0, 1, 1, 0]
}

test "a module that a later one makes spare is taken out again" {
  attempts = [graded("A", 3, 1), graded("B", 6, 2)]
  expect filled(candidate_in([area(6, "A B", :whole_modules)], attempts)) == [none, 0]
}

test "modules that are all alike are found to be too few, without trying every order" {
  attempts = List.filled_by(59, at => graded("M{at}", 5, 2))
  areas = List.filled(20, Area { ..area(12, ""), takes_any_module: true })
  expect filled(candidate_in(areas, attempts)) is none
}

test "the search by size takes over when the search by grade gives up" {
  candidate = candidate_in(
    [area(6, "A B C", :whole_modules)],
    [graded("A", 3, 1), graded("B", 3, 2), graded("C", 6, 3)],
  )
  var effort = Effort()
  expect fill(candidate, [0], edit effort) == [0, 0, none]
  expect fill(candidate, [0], edit effort, patience: 0) == [none, none, 0]
}

test "a grade counts if a tenth of a credit is left for it" {
  attempts = [ungraded("U", 6), ungraded("V", 5.9), graded("G", 3, 2)]
  var effort = Effort()
  expect fill_all_with_a_grade(candidate_in([area(6, "U V G")], attempts), edit effort)
    == [none, 0, 0]
}

// After 4 or after 2, the first area needs another 6. But only 2 leaves room for 7.
test "a dead end is tried again with more room" {
  electives = [
    Elective { module: 0, credits: 4, places: [0] },
    Elective { module: 1, credits: 2, places: [0] },
    Elective { module: 2, credits: 6, places: [0, 1] },
    Elective { module: 3, credits: 7, places: [0] },
  ]
  cap = Cap { need: 0, room: 10 }
  problem = Problem { start: [none, none, none, none], electives, needs: [8, 6], rooms: [], cap }
  var effort = Effort()
  expect problem.search(electives, edit effort) == [none, 0, 1, 0]
}

// Each area requires just what some modules of its own add up to, so nothing can be spared.
test "a placement that's known to exist is found at a real degree's size" (seed: u64) {
  set_time_limit(120s)
  var rng = random.new(seed), areas = List<Area>(), attempts = List<Attempt>()
  for place in 0..6 {
    var drawn = area(1, "", Surplus.all[place % 3]), total: Credits = 0
    for _ in 0..=rng.below(5) {
      attempt = graded("M{attempts.size}", Credits(3 + rng.below(7)), Grade(1 + rng.below(4)))
      drawn.electives.add(attempt.module)
      total += attempt.credits
      attempts.push(attempt)
    }

    drawn.credits = total
    areas.push(drawn)
  }

  for edit drawn in areas {
    for attempt in attempts {
      if rng.below(2) == 0 { drawn.electives.add(attempt.module) }
    }
  }

  candidate = candidate_in(areas, attempts)
  expect filled(candidate) is some(found) and placement.is_permitted(candidate, found)
}

test "a seminar is kept for the area whose minimum needs it" {
  areas = [area(6, "S B"), Area { ..area(9, "A B S"), minimums: [minimum(3, "S")] }]
  attempts = [graded("S", 6, 1), graded("A", 9, 2), graded("B", 6, 3)]
  expect filled(candidate_in(areas, attempts)) == [1, 1, 0]
}

test "a grade counts in an area that's full without it, if its minimum isn't" {
  seminars = Area { ..area(6, "U V G"), minimums: [minimum(3, "V G")] }
  attempts = [ungraded("U", 6), ungraded("V", 3), graded("G", 1, 2)]
  var effort = Effort()
  expect fill_all_with_a_grade(candidate_in([seminars], attempts), edit effort) is none
  larger = attempts[..2] + [graded("G", 3, 2)]
  small = Area { ..seminars, electives: samples.ids("U G") }
  expect fill_all_with_a_grade(candidate_in([small], larger), edit effort) == [0, none, 0]
}

test "the best module is left out if it excludes one that's needed" {
  areas = [area(6, "A C"), area(6, "B")]
  attempts = [graded("A", 6, 1), graded("B", 6, 2), graded("C", 6, 3)]
  expect filled(candidate_under([maximum("A B", count: 1)], areas, attempts)) == [none, 1, 0]
}

test "maximums are found to leave too few credits, without trying every choice" {
  attempts = List.filled_by(60, at => graded("M{at}", Credits(3 + at / 2 % 7), Grade(1 + at % 4)))
  pairs = List.filled_by(30, at => maximum("M{2 * at} M{2 * at + 1}", count: 1))
  all = maximum(attempts.map(attempt => attempt.module).join(" "), credits: 149)
  (maximums, credits) = each<(List<Maximum>, Credits)>((pairs, 36), (pairs + [all], 30))
  areas = List.filled(5, Area { ..area(credits, ""), takes_any_module: true })
  expect filled(candidate_under(maximums, areas, attempts)) is none
}
