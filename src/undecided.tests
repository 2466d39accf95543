// Decides students with too little effort. They may be left undecided, but never wrongly decided.
import ./candidate { Attempt, Candidate }
import ./decision { decide }
import ./drawn_cases { draw_case, draw_case_with_rules }
import ./samples { area, candidate_in, day, graded, ungraded }
import ./slow_model { Model }

test "a degree without a grade isn't kept for lack of effort, once a grade could count" {
  later = [graded("A", 3, 1), graded("B", 3, 2)].map(pass => Attempt { ..pass, date: day(2) })
  candidate = candidate_in([area(6, "U A B", :whole_modules)], [ungraded("U", 6)] + later)
  for limit in 0..40_000 by 100 {
    decision = decide(candidate, limit) catch _ { continue }
    expect decision is :graduated(found) and found.grade() == 1.5 and found.completed_on() == day(2)
  }
}

test "a student who is known to lack something is refused, with no effort to spend" {
  areas = [area(6, "A"), area(6, "B")]
  expect decide(candidate_in(areas, [graded("A", 6, 1)]), limit: 0)
    is :not_yet(_, [:too_few_credits(1)])
  expect decide(candidate_in(areas[..1], [graded("A", 6, 1)]), limit: 0) fails _
}

test "at any limit, a student is undecided or else rightly decided" {
  set_time_limit(120s)
  var undecided = 0, graduates = 0
  for seed in 0..200 {
    (rules, drawn) = draw_case(u64(seed))
    var attempts = copy drawn
    if seed % 2 == 0 {
      for edit attempt in attempts[1..] { attempt.outcome = :recognized }
    }

    candidate = Candidate.new(Frozen.of(rules), attempts)
    model = Model { rules, passed: candidate.passed }
    permitted = model.permitted_placements()
    for doubling in 0..8 {
      decision = decide(candidate, limit: 2000 << doubling) catch _ {
        undecided += 1
        continue
      }

      expect (decision is :not_yet(_, _)) == permitted.is_empty()
      if decision is :graduated(found) {
        graduates += 1
        expect (found.grade() is none) == permitted.all(places => model.grade(places) is none)
      }
    }
  }

  expect undecided >= 100 and graduates >= 100
}

test "with options, minimums and maximums, any limit leaves a student undecided or rightly decided" {
  set_time_limit(120s)
  var undecided = 0, graduates = 0
  for seed in 0..400 {
    (rules, attempts, declared) = draw_case_with_rules(u64(seed))
    candidate = Candidate.new(Frozen.of(rules), attempts, declared)
    right = decide(candidate)
    for doubling in 0..10 {
      decision = decide(candidate, limit: 2000 << doubling) catch _ {
        undecided += 1
        continue
      }

      expect (decision is :not_yet(_, _)) == (right is :not_yet(_, _))
      if decision is :graduated(found) and right is :graduated(best) {
        graduates += 1
        expect (found.grade() is none) == (best.grade() is none)
      }
    }
  }

  expect undecided >= 100 and graduates >= 100
}
