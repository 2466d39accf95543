import ./candidate { Attempt }
import ./regulations { Area }
import ./samples { day, graded, ids, ungraded, with_options }

// Returns the ids that are taken, the grade and the day of the degree.
fn chosen(areas: [Area], attempts: [Attempt], declared: Str = "") -> (Text, Grade?, Int) {
  candidate = Candidate.new(Frozen.of(samples.rules(areas, attempts)), attempts, ids(declared))
  :graduated(degree) = graduation.decide(candidate) else panic("this student graduates")
  taken = options.places(areas).filter_map(place => degree.candidate.option(place)?.id)
  (taken.join(" "), degree.grade(), degree.completed_on().day)
}

fn on(number: Int, attempt: Attempt) -> Attempt { Attempt { ..attempt, date: day(number) } }

test "the best printed grade wins, then the earliest date, and then the option listed first" {
  minor = [with_options(6, "a: A, b: B")]
  expect chosen(minor, [graded("A", 6, 2), on(2, graded("B", 6, 1.9))]) == ("b", 1.9, 2)
  expect chosen(minor, [on(2, graded("A", 6, 2)), graded("B", 6, 2.09)]) == ("b", 2, 1)
  expect chosen(minor, [graded("A", 6, 2.09), graded("B", 6, 2)]) == ("a", 2, 1)
}

test "any final grade wins over none" {
  minor = [with_options(6, "a: A, b: B, c: C")]
  expect chosen(minor, [ungraded("C", 6), ungraded("B", 6)]) == ("b", none, 1)
  expect chosen(minor, [ungraded("A", 6), on(2, graded("B", 6, 4))]) == ("b", 4, 2)
}

test "no id is taken twice, and each declared one is taken" {
  both = List.filled(2, with_options(6, "a: A1 A2, b: B, c: C"))
  attempts = [graded("A1", 6, 1), graded("A2", 6, 1), graded("B", 6, 2), graded("C", 6, 3)]
  expect chosen(both, attempts) == ("a b", 1.5, 1)
  expect chosen(both, attempts, "c") == ("a c", 2, 1)
  expect chosen(both, attempts, "c b") == ("b c", 2.5, 1)
}
