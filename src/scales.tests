import ./fraction { Method }
import ./samples { scale }

fn grade(on: Scale, mark: Mark) -> Text? { on.convert(mark)?.value().lowest_terms() }

expect scale(6, 4).convert(5.5) == ExactGrade(1.75)
expect scale(1, 3).convert(1.5) == ExactGrade(1.75)
expect grade(scale(100, 35), 80) == "25/13"
expect grade(scale(1000, 0), 999.999) == "1000003/1000000"

test "a scale's rounding looks at all the digits" {
  rounded = Method.all.map(method => scale(30, 18, Rounding { method, places: 1 }))
  expect rounded.map(one => one.convert(27)) == [ExactGrade(1.7), ExactGrade(1.8), ExactGrade(1.7)]
  expect rounded[2].convert(26.999) == ExactGrade(1.8)
}

test "the best mark gives 1.0, the one that just passes 4.0, and a hair worse fails" {
  rounding = each<Rounding?>(none, Rounding { method: each(Method.all), places: 1 })
  (best, pass, worse) = each<(Mark, Mark, Mark)>(
    (6, 4, 3.999),
    (1, 3, 3.001),
    (1000, 0.001, 0),
    (0, 999.999, 1000),
    (0.002, 0.001, 0),
  )
  expect scale(best, pass, rounding).convert(best) == ExactGrade(1)
  expect scale(best, pass, rounding).convert(pass) == ExactGrade(4)
  expect scale(best, pass, rounding).convert(worse) is none
}

test "a scale and its mirror image give the same grades" (best: Mark, pass: Mark, mark: Mark) {
  if best == pass { return }
  (one, mirror) = (scale(best, pass), scale(1000 - best, 1000 - pass))
  expect one.is_beyond_best(mark) == mirror.is_beyond_best(1000 - mark)
  if not one.is_beyond_best(mark) { expect one.convert(mark) == mirror.convert(1000 - mark) }
}
