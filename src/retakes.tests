// Decides drawn students with and without their retakes. The degrees are too large for the search
// to be sure of the best placement, so a grade can depend on how it was reached.
import random
import ./candidate { Attempt, Candidate }
import ./decision { decide }
import ./effort { usual_limit }
import ./grades { Credits, Grade, Rounding }
import ./graduation { Graduation }
import ./regulations { Area, Regulations, Surplus }
import ./samples { area, day, draw, graded, ids, with_options }

data Student { rules: Regulations, firsts: List<Attempt>, retakes: List<Attempt> }

// The first passes are of days 1 to 12. Each retake is better than its module's first pass, and may
// come before other passes, or be of a module that was improved before. Every fourth has options.
fn draw_student(seed: Int) -> Student {
  var rng = random.new(u64(seed))
  firsts = List.filled_by(13, at => {
    grade = draw<Grade>(edit rng, [1.3, 1.3, 1.7, 2, 2.3, 2.7, 3.3])
    pass = graded("M{at}", draw<Credits>(edit rng, [3, 6, 6, 9]), grade)
    Attempt { ..pass, date: day(draw(edit rng, [1, 1, 1, 4, 8, 12])) }
  })

  surplus = Surplus.all[seed % 3]
  var areas = [12, 12, 18, 18].map(need => {
    Area { ..area(Credits(need), "", surplus), takes_any_module: true }
  })

  if seed % 4 == 0 {
    areas[0] = with_options(12, "a: M0 M1 M2 M3 M4 M5 M6, b: M6 M7 M8 M9 M10 M11 M12", surplus)
  }

  for edit one in areas { one.rounding = Rounding { method: :cut, places: 1 } }
  retakes = List.filled_by(3, _ => {
    first = firsts[rng.below(6)]
    grade = Grade.units((first.grade()?.top else 0) - 100 * (1 + rng.below(3)))
    Attempt {
      ..graded(first.module, first.credits, grade),
      date: day(first.date.day + 1 + rng.below(16)),
    }
  })

  var rules = Regulations {
    ..samples.rules(areas, firsts),
    weighting: :credits,
    repeated_pass: :best,
  }

  rules.rounding.places = 2
  Student { rules, firsts, retakes }
}

fn Student.degree(
  self,
  further: [Attempt],
  limit: Size = usual_limit,
  declared: Str = "",
) -> Graduation? {
  candidate = Candidate.new(Frozen.of(@rules), @firsts + further, ids(declared))
  decision = decide(candidate, limit) catch _ { return none }
  if decision is :graduated(degree) { degree } else { none }
}

test "leaving out any one retake never gives a better grade" {
  set_time_limit(120s)
  start = each(0, 20, 40)
  for seed in start..start + 20 {
    student = draw_student(seed)
    with_all = student.degree(student.retakes)?.grade()
    for left_out in student.retakes {
      without = student.degree(student.retakes.filter(retake => retake != left_out))?.grade()
      expect not grades.is_better(without, with_all)
    }
  }
}

test "the latest retake doesn't worsen the grade, however little effort is left" {
  set_time_limit(120s)
  limit = each(2_000_000, 6_000_000, 20_000_000)
  var compared = 0
  for seed in 0..40 {
    student = draw_student(seed)
    earlier = student.retakes[1..]
    before = student.degree(earlier, limit) else continue
    latest = Attempt { ..student.retakes[0], date: day(30) }
    after = student.degree(earlier + [latest], limit) else {
      expect limit < 20_000_000  // Like any further day, it can use up the last few steps.
      continue
    }

    expect not grades.is_better(before.grade(), after.grade())
    compared += 1
  }

  expect compared >= 20
}

test "with retakes too, an open option costs nothing, and a later pass does no harm" {
  set_time_limit(120s)
  for seed in 0..24 by 4 {
    student = draw_student(seed)
    retakes = student.retakes[..2]
    open = student.degree(retakes) else continue
    declared = ["a", "b"].filter_map(id => student.degree(retakes, declared: id)?.grade())
    expect open.grade() == declared.min() and not open.has_unsettled_options

    further = Attempt { ..graded("X", 6, 2.3), date: day(30) }
    expect student.degree(retakes + [further]) is some(later)
      and (grades.is_better(later.grade(), open.grade())
        or later.counted_modules() == open.counted_modules())
  }
}
