import ./regulations { RepeatedPass }
import ./samples { converted, day, graded, on, ungraded }

fn under(repeated_pass: RepeatedPass, attempts: [Attempt]) -> Candidate {
  Candidate.new(Frozen.of(Regulations { ..samples.rules([], attempts), repeated_pass }), attempts)
}

test "ungraded modules come first, and then the best grades" {
  attempts = [graded("C", 6, 2), graded("A", 6, 3), ungraded("U", 3), graded("B", 6, 2)]
  expect under(:first, attempts).passed.map(attempt => attempt.module) == ["U", "B", "C", "A"]
}

test "a module that was taken three times counts once, in any order of the rows" {
  failed = Attempt { ..graded("A", 6, 1), outcome: :failed }
  first = Attempt { ..graded("A", 6, 3), date: day(2) }
  better = Attempt { ..graded("A", 6, 1.3), date: day(3) }
  attempts = each([failed, first, better], [better, first, failed], [first, failed, better])
  expect under(:first, attempts).passed == [first]
  expect under(:first, attempts).set_aside == [failed, better]
  expect under(:best, attempts).passed == [better]
  expect under(:best, attempts).credits() == 6
}

test "a row that is there twice counts once" {
  attempt = graded("A", 6, 2)
  expect under(each(RepeatedPass.all), [attempt, attempt]).passed == [attempt]
}

test "two passes on one day give the better grade" {
  expect under(:first, [graded("A", 6, 3), graded("A", 6, 2)]).passed == [graded("A", 6, 2)]
}

test "a pass with a grade is better than an earlier one without" {
  recognized = Attempt { ..graded("A", 6, 1), outcome: :recognized }
  worst = Attempt { ..graded("A", 6, 4), date: day(2) }
  attempts = each([recognized, worst], [worst, recognized])
  expect under(:best, attempts).passed == [worst]
  expect under(:first, attempts).passed == [recognized]
}

test "of two passes with one grade, the earlier counts" {
  earlier = graded("A", 6, 2)
  later = Attempt { ..earlier, date: day(2) }
  expect under(each<RepeatedPass>(:first, :best), [later, earlier]).passed == [earlier]
}

test "two passes are compared by all of their decimals" {
  third = converted("A", 6, 4, 3)
  (better, worse) = each((graded("A", 6, 1.333), third), (third, graded("A", 6, 1.334)))
  later = Attempt { ..better, date: day(2) }
  expect under(:best, [worse, later]).passed == [later]
}

test "a grade stands until a retake improves on it" {
  (first, second) = (graded("A", 6, 3), on(2, graded("A", 6, 2)))
  (weaker, last) = (on(3, graded("A", 6, 2.5)), on(4, graded("A", 6, 1)))
  candidate = under(:best, [last, weaker, second, first, on(5, graded("A", 6, 4))])
  expect candidate.retakes() == [last, second, weaker]
  expect candidate.days_at_the_time() == [day(1), day(2), day(4)]
  expect [1, 2, 3, 4].map(number => candidate.at_the_time_of(day(number)).passed)
    == [[first], [second], [second], [last]]
  expect candidate.without([second, last]).passed == [weaker]
  expect under(:first, [first, second]).retakes().is_empty()
}

test "a pass that replaces a recognized module, or one of the same day, is no retake" {
  better = on(2, graded("A", 6, 2))
  other = each(Attempt { ..graded("A", 6, 1), outcome: :recognized }, on(2, graded("A", 6, 3)))
  candidate = under(:best, [other, better])
  expect candidate.retakes().is_empty() and candidate.days_at_the_time() == [day(2)]
}
