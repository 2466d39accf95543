import ./decision { decide }
import ./regulations { Rating }
import ./samples { area, candidate_in, day, graded, ungraded, words }

test "the degree's date is that of the last result that counts, and not of a later one" {
  last = Attempt { ..ungraded("U", 3), date: day(5) }
  additional = Attempt { ..graded("B", 6, 3), date: day(9) }
  failed = Attempt { ..graded("A", 6, 1), outcome: :failed, date: day(9) }
  candidate = candidate_in([area(9, "U A B")], [graded("A", 6, 1), last, additional, failed])
  expect decide(candidate) is :graduated(found) and found.completed_on() == day(5)
}

test "the rating goes by the rounded grade, where the exact mean would get a worse one" {
  attempts = [graded("A", 6, 1.599)]
  var rules = samples.rules([area(6, "A")], attempts)
  rules.ratings.insert(0, Rating { up_to: 1.5, name: words("very good") })
  expect decide(Candidate.new(Frozen.of(rules), attempts)) is :graduated(found)
    and found.rating() == words("very good")
}
