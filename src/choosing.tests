import random
import ./candidate { Attempt }
import ./decision { decide }
import ./fraction { Method }
import ./grades { Credits, Rounding, Weight }
import ./regulations { Area, Regulations, Surplus, Weighting }
import ./samples { area, converted, draw, graded, ids, maximum, on, ungraded, with_options }

// Returns the ids that are taken, the grade and the day of the degree.
fn chosen(areas: [Area], attempts: [Attempt], declared: Str = "") -> (Text, Grade?, Int) {
  candidate = Candidate.new(Frozen.of(samples.rules(areas, attempts)), attempts, ids(declared))
  :graduated(degree) = decide(candidate) else panic("this student graduates")
  taken = options.places(areas).filter_map(place => degree.candidate.option(place)?.id)
  (taken.join(" "), degree.grade(), degree.completed_on().day)
}

test "the best printed grade wins, then the earliest date, and then the option listed first" {
  minor = [with_options(6, "a: A, b: B")]
  expect chosen(minor, [graded("A", 6, 2), on(2, graded("B", 6, 1.9))]) == ("b", 1.9, 2)
  expect chosen(minor, [on(2, graded("A", 6, 2)), graded("B", 6, 2.09)]) == ("b", 2, 1)
  expect chosen(minor, [graded("A", 6, 2.09), graded("B", 6, 2)]) == ("a", 2, 1)
}

test "an option wins even if only its fourteenth decimal gives a better printed grade" {
  areas = [with_options(12, "a: A, b: B C"), area(6, "D", weight: 100)]
  above = converted("B", 6, 1_599_993, 999_995)  // 1.6 + 1/999,995
  below = converted("C", 6, 1_599_983, 999_990)  // 1.6 - 1/999,990
  expect chosen(areas, [graded("A", 12, 1.6), graded("D", 6, 1.6), on(2, above), on(2, below)])
    == ("b", 1.5, 2)
}

test "an option wins even if its area's weight makes its gain tiny" {
  areas = [
    Area { ..with_options(30, "a: A, b: B C"), weight: 0.001 },
    area(30, "T", weight: 10_000),
  ]
  later = [on(2, graded("B", 29.9, 1.6)), on(2, graded("C", 0.1, 1.599))]
  expect chosen(areas, [graded("A", 30, 1.6), graded("T", 30, 1.6)] + later) == ("b", 1.5, 2)
}

test "any final grade wins over none" {
  minor = [with_options(6, "a: A, b: B, c: C")]
  expect chosen(minor, [ungraded("C", 6), ungraded("B", 6)]) == ("b", none, 1)
  expect chosen(minor, [ungraded("A", 6), on(2, graded("B", 6, 4))]) == ("b", 4, 2)
}

// Draws a degree that's too large for the search to be sure of the best placement.
fn draw_large_case(seed: u64) -> (Regulations, List<Attempt>) {
  var rng = random.new(seed)
  attempts = List.filled_by(24, at => {
    grade = Grade.units(1000 + 100 * rng.below(25))
    on(1 + rng.below(6), graded("M{at}", Credits(3 + rng.below(4)), grade))
  })

  offered = ["a", "b", "c", "d"].map(id => {
    "{id}: {attempts.filter(_ => rng.below(3) == 0).map(attempt => attempt.module).join(" ")}"
  })

  surplus = Surplus.all[rng.below(3)]
  free = Area { ..area(36, "", surplus, weight: 0.5), takes_any_module: true }
  areas = List.filled(2, with_options(12, offered.join(", "), surplus)) + [free]
  var rules = samples.rules(areas, attempts)
  rules.rounding.places = 3
  rules.maximums = [maximum("M0 M1 M2 M3 M4 M5", count: 3)]
  (rules, attempts)
}

fn rank_of(rules: Regulations, attempts: [Attempt], declared: Str) -> Rank {
  decision = decide(Candidate.new(Frozen.of(rules), attempts, ids(declared)))
  :graduated(degree) = decision else return no_degree
  expect not degree.has_unsettled_options
  rank(degree)
}

test "an open choice gets just the best grade of all the declared ones" {
  set_time_limit(120s)
  (rules, attempts) = draw_large_case(u64(each(0..6)))
  found = ["", "a", "b", "c", "d"].map(declared => rank_of(rules, attempts, declared))
  expect found[0] == found[1..].min() and found[0] < no_grade
}

test "at any limit, an open choice gets the best declared grade, or else is said to be unsettled" {
  set_time_limit(120s)
  var settled = 0, worse = 0
  for seed in 0..6 {
    (rules, attempts) = draw_large_case(u64(seed))
    best = rank_of(rules, attempts, "")
    for doubling in 0..10 {
      limit = 1_000_000 << doubling
      degree = degree_at(limit, rules, attempts, "") else continue
      expect rank(degree) == best or degree.has_unsettled_options
      if not degree.has_unsettled_options { settled += 1 }
      if rank(degree) > best { worse += 1 }

      // This student has nothing left to declare.
      expect degree_at(limit, rules, attempts, "a b")?.has_unsettled_options != true
    }
  }

  expect settled > 0 and worse > 0
}

fn degree_at(limit: Size, rules: Regulations, attempts: [Attempt], declared: Str) -> Graduation? {
  candidate = Candidate.new(Frozen.of(rules), attempts, ids(declared))
  decision = decide(candidate, limit) catch _ { return none }
  if decision is :graduated(degree) { degree } else { none }
}

// All grades are at or next to a limit of rounding, and some weigh next to nothing.
test "an open choice gets the best declared grade, however close the choices come to a tie" {
  set_time_limit(120s)
  for seed in 0..2000 {
    var rng = random.new(u64(seed)), attempts = List<Attempt>()
    method = draw(edit rng, Method.all)
    tie = if method is :cut { 1600 } else { 1650 }
    for id in ["A", "B", "T", "U"] {
      part = draw<Credits>(edit rng, [0.1, 15])
      for (name, credits) in [("{id}1", part), ("{id}2", 30 - part)] {
        grade = Grade.units(tie + draw(edit rng, [-1, 0, 0, 0, 1]))
        attempts.push(on(if id == "B" { 2 } else { 1 }, graded(name, credits, grade)))
      }
    }

    var areas = [with_options(30, "a: A1 A2, b: B1 B2"), area(30, "T1 T2"), area(30, "U1 U2")]
    for edit one in areas {
      one.weight = draw<Weight>(edit rng, [0.001, 1, 10_000])
      one.surplus = draw(edit rng, Surplus.all)
      if rng.below(4) == 0 { one.rounding = Rounding { method, places: 3 } }
    }

    var rules = samples.rules(areas, attempts)
    rules.rounding.method = method
    rules.weighting = draw(edit rng, Weighting.all)
    found = ["", "a", "b"].map(declared => rank_of(rules, attempts, declared))
    expect found[0] == found[1..].min()
  }
}

test "twelve areas with twelve options each are decided without trying every choice" {
  attempts = List.filled_by(12, at => graded("M{at}", 6, 2))
  offered = attempts.map(attempt => "{attempt.module}: {attempt.module}").join(", ")
  expect chosen(List.filled(12, with_options(6, offered)), attempts)
    == (attempts.map(attempt => attempt.module).join(" "), 2, 1)
}

test "no id is taken twice, and each declared one is taken" {
  both = List.filled(2, with_options(6, "a: A1 A2, b: B, c: C"))
  attempts = [graded("A1", 6, 1), graded("A2", 6, 1), graded("B", 6, 2), graded("C", 6, 3)]
  expect chosen(both, attempts) == ("a b", 1.5, 1)
  expect chosen(both, attempts, "c") == ("a c", 2, 1)
  expect chosen(both, attempts, "c b") == ("b c", 2.5, 1)
}
