// Decides students with and without their retakes.
import random
import ./candidate { Attempt, Candidate }
import ./decision { decide }
import ./effort { usual_limit }
import ./grades { Credits, Grade, Rounding }
import ./graduation { Graduation }
import ./regulations { Area, Regulations, RepeatedPass, Surplus }
import ./samples { area, day, draw, graded, ids, with_options }

test "a second pass that counts brings its own date, and one that doesn't changes nothing" {
  attempts = [graded("A", 6, 2.09), Attempt { ..graded("A", 6, 2), date: day(9) }]
  (repeated_pass, date) = each<(RepeatedPass, Int)>((:first, 1), (:best, 9))
  rules = Regulations { ..samples.rules([area(6, "A")], attempts), repeated_pass }
  expect decide(Candidate.new(Frozen.of(rules), attempts)) is :graduated(found)
    and found.completed_on() == day(date)
}

test "a second pass that counts is a later pass like any other" {
  spare = Attempt { ..graded("B", 6, 2.05), date: day(5) }
  attempts = [graded("A", 6, 2.09), spare, Attempt { ..graded("A", 6, 2), date: day(9) }]
  rules = Regulations { ..samples.rules([area(6, "A B")], attempts), repeated_pass: :best }
  expect decide(Candidate.new(Frozen.of(rules), attempts)) is :graduated(found)
    and found.counted_modules() == [spare]
}

// Each area takes any module and further ones, and cuts its mean. A module reads like "A 6 1.3".
fn draft_degree(needs: [Credits], modules: Str, days_apart: Int) -> (Regulations, List<Attempt>) {
  areas = needs.map(need => Area {
    ..area(need, "", :extra_modules),
    takes_any_module: true,
    rounding: Rounding { method: :cut, places: 1 },
  })

  var attempts = List<Attempt>()
  for module in modules.split(',') {
    [id, size, mark] = module.words().list() else panic("a module has three words")
    (some(credits), some(grade)) = (Credits.read(size), Grade.read(mark)) else panic("no numbers")
    attempts.push(Attempt {
      ..graded(id, credits, grade),
      date: day(1 + days_apart * attempts.size),
    })
  }

  rules = samples.rules(areas, attempts)
  (Regulations { ..rules, weighting: :credits, repeated_pass: :best }, attempts)
}

fn final_grade(rules: Regulations, attempts: [Attempt]) -> Grade? {
  :graduated(degree) = decide(Candidate.new(Frozen.of(rules), attempts)) else return none
  degree.grade()
}

test "improving a module keeps the grade that the student had" {
  modules = "A 3 1.0, B 6 1.7, C 3 2.3, D 3 2.0, E 6 1.0, F 6 1.3, G 9 1.3, H 9 1.7, I 6 1.7, "
    + "J 6 2.7, K 6 2.3, L 6 1.3, M 3 3.3"
  (rules, attempts) = draft_degree([18, 12, 18, 18], modules, days_apart: 1)
  expect final_grade(rules, attempts) == 1.5
  expect final_grade(rules, attempts + [Attempt { ..graded("L", 6, 1), date: day(20) }]) == 1.5
}

test "improving two modules keeps the grade that the student had" {
  modules = "A 6 1.3, B 6 1.0, C 3 1.3, D 3 1.0, E 9 2.3, F 6 1.3, G 3 2.3, H 9 2.0, I 6 1.7, "
    + "J 9 3.3, K 3 1.3, L 9 1.0"
  (rules, attempts) = draft_degree([12, 12, 18, 18], modules, days_apart: 0)
  retakes = [
    Attempt { ..graded("A", 6, 1), date: day(20) },
    Attempt { ..graded("C", 3, 1), date: day(21) },
  ]
  expect final_grade(rules, attempts + retakes[..each(0, 1, 2)]) == 1.4
}

// A drawn student's degree is too large for the search to be sure of the best placement, so a grade
// can depend on how it was reached.
data Student { rules: Regulations, firsts: List<Attempt>, retakes: List<Attempt> }

// The first passes are of days 1 to 12. Each retake is better than its module's first pass, and may
// come before other passes, or be of a module that was improved before. Every fourth has options.
fn draw_student(seed: Int) -> Student {
  var rng = random.new(u64(seed))
  firsts = List.filled_by(13, at => {
    grade = draw<Grade>(edit rng, [1.3, 1.3, 1.7, 2, 2.3, 2.7, 3.3])
    pass = graded("M{at}", draw<Credits>(edit rng, [3, 6, 6, 9]), grade)
    Attempt { ..pass, date: day(draw(edit rng, [1, 1, 1, 4, 8, 12])) }
  })

  surplus = Surplus.all[seed % 3]
  var areas = [12, 12, 18, 18].map(need => {
    Area { ..area(Credits(need), "", surplus), takes_any_module: true }
  })

  if seed % 4 == 0 {
    areas[0] = with_options(12, "a: M0 M1 M2 M3 M4 M5 M6, b: M6 M7 M8 M9 M10 M11 M12", surplus)
  }

  for edit one in areas { one.rounding = Rounding { method: :cut, places: 1 } }
  retakes = List.filled_by(3, _ => {
    first = firsts[rng.below(6)]
    grade = Grade.units((first.grade()?.top else 0) - 100 * (1 + rng.below(3)))
    Attempt {
      ..graded(first.module, first.credits, grade),
      date: day(first.date.day + 1 + rng.below(16)),
    }
  })

  var rules = Regulations {
    ..samples.rules(areas, firsts),
    weighting: :credits,
    repeated_pass: :best,
  }

  rules.rounding.places = 2
  Student { rules, firsts, retakes }
}

fn Student.degree(
  self,
  further: [Attempt],
  limit: Size = usual_limit,
  declared: Str = "",
) -> Graduation? {
  candidate = Candidate.new(Frozen.of(@rules), @firsts + further, ids(declared))
  decision = decide(candidate, limit) catch _ { return none }
  if decision is :graduated(degree) { degree } else { none }
}

test "leaving out any one retake never gives a better grade" {
  set_time_limit(120s)
  start = each(0, 20, 40)
  for seed in start..start + 20 {
    student = draw_student(seed)
    with_all = student.degree(student.retakes)?.grade()
    for left_out in student.retakes {
      without = student.degree(student.retakes.filter(retake => retake != left_out))?.grade()
      expect not grades.is_better(without, with_all)
    }
  }
}

test "the latest retake doesn't worsen the grade, however little effort is left" {
  set_time_limit(120s)
  limit = each(2_000_000, 6_000_000, 20_000_000)
  var compared = 0
  for seed in 0..40 {
    student = draw_student(seed)
    earlier = student.retakes[1..]
    before = student.degree(earlier, limit) else continue
    latest = Attempt { ..student.retakes[0], date: day(30) }
    after = student.degree(earlier + [latest], limit) else {
      expect limit < 20_000_000  // Like any further day, it can use up the last few steps.
      continue
    }

    expect not grades.is_better(before.grade(), after.grade())
    compared += 1
  }

  expect compared >= 20
}

test "with retakes too, an open option costs nothing, and a later pass does no harm" {
  set_time_limit(120s)
  for seed in 0..24 by 4 {
    student = draw_student(seed)
    retakes = student.retakes[..2]
    open = student.degree(retakes) else continue
    declared = ["a", "b"].filter_map(id => student.degree(retakes, declared: id)?.grade())
    expect open.grade() == declared.min() and not open.has_unsettled_options

    further = Attempt { ..graded("X", 6, 2.3), date: day(30) }
    expect student.degree(retakes + [further]) is some(later)
      and (grades.is_better(later.grade(), open.grade())
        or later.counted_modules() == open.counted_modules())
  }
}
