// Decides students who have few grades or none.
import random
import ./candidate { Attempt }
import ./decision { Decision, decide }
import ./grades { Credits }
import ./regulations { Area, Surplus }
import ./samples { area, candidate_in, draw, graded, ungraded }

test "ungraded modules alone give a degree without a final grade, and no more count than it takes" {
  expect decide(candidate_in([area(6, "U V")], [ungraded("U", 3), ungraded("V", 6)]))
      is :graduated(found)
    and found.grade() is none
    and found.placement == [none, 0]
}

test "a final grade is found even if it takes several modules in place of an ungraded one" {
  attempts = [ungraded("U", 6), graded("A", 3, 1), graded("B", 3, 2)]
  expect decide(candidate_in([area(6, "U A B", :whole_modules)], attempts)) is :graduated(found)
    and found.grade() == 1.5
}

// Each module but G is ungraded, as for a student who has come from another university.
fn with_one_grade(areas: [Area], credits: Credits) -> Decision {
  attempts = List.filled_by(30, at => ungraded("U{at}", 6)) + [graded("G", credits, 2)]
  decide(candidate_in([Area { ..area(90, ""), takes_any_module: true }] + areas, attempts))
}

test "one grade among thirty ungraded modules is placed, or found to have no place" {
  expect with_one_grade([area(6, "U0"), area(6, "U1")], 6) is :graduated(found)
    and found.grade() == 2
  expect with_one_grade([area(6, "G", weight: 0)], 6) is :graduated(passed)
    and passed.grade() is none
  expect with_one_grade([], 3) is :graduated(small) and small.grade() is none
}

// Draws a whole degree in which only G has a grade. Each area requires just what some modules of
// its own add up to, and G is one of those, so there's a placement in which it counts.
fn draw_degree_with_one_grade(seed: u64) -> (List<Area>, List<Attempt>) {
  var rng = random.new(seed), areas = List<Area>(), attempts = List<Attempt>()
  sizes: List<Credits> = [3, 5, 6, 6, 6, 9]
  home = rng.below(4)
  for place, count in [15, 5, 3, 2] {
    var drawn = area(1, "", draw(edit rng, Surplus.all)), total: Credits = 0
    for number in 0..count {
      credits = draw(edit rng, sizes)
      is_graded = place == home and number == 0
      attempt = if is_graded {
        graded("G", credits, 2)
      } else {
        ungraded("U{attempts.size}", credits)
      }

      drawn.electives.add(attempt.module)
      total += credits
      attempts.push(attempt)
    }

    drawn.credits = total
    areas.push(drawn)
  }

  for _ in 0..rng.below(12) {
    attempts.push(ungraded("U{attempts.size}", draw(edit rng, sizes)))
  }

  for edit drawn in areas {
    for attempt in attempts {
      if rng.below(4) > 0 { drawn.electives.add(attempt.module) }
    }
  }

  (areas, attempts)
}

test "at a real degree's size, a lone grade counts unless it's needed elsewhere" (seed: u64) {
  set_time_limit(120s)
  (areas, attempts) = draw_degree_with_one_grade(seed)
  expect decide(candidate_in(areas, attempts)) is :graduated(found) and found.grade() == 2

  weightless = area(3, "G", weight: 0)
  stand_in = ungraded("S", 9)
  roomy =
    areas.map(one => Area { ..one, electives: one.electives.union(Set.of([stand_in.module])) })
  expect decide(candidate_in(roomy + [weightless], attempts + [stand_in])) is :graduated(passed)
    and passed.grade() is none
}
