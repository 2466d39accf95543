import random
import ./candidate { Attempt }
import ./effort { usual_limit }
import ./grades { Grade }
import ./regulations { Area, Surplus }
import ./samples {
  area, candidate_in, candidate_under, graded, ids, maximum, minimum, with_options,
}

fn reasons(candidate: Candidate, limit: Size = usual_limit) -> List<Shortfall> {
  var effort = Effort(limit)
  find(candidate, edit effort)
}

fn described(candidate: Candidate) -> List<Text> {
  reasons(candidate).map(shortfall => shortfall.describe(candidate, :en))
}

expect reasons(candidate_in([area(6, "A")], [graded("A", 6, 4)])).is_empty()

test "electives don't make up for a compulsory module" {
  elective = graded("A", 12, 1)
  rules =
    samples.rules([Area { ..area(12, "A"), compulsory: ["C"] }], [elective, graded("C", 6, 1)])
  expect described(Candidate.new(Frozen.of(rules), [elective]))
    == ["Area of A: The compulsory module C (C) has not been passed."]
}

test "half a credit too few is too few" {
  expect described(candidate_in([area(8, "A")], [graded("A", 7.5, 1)]))
    == ["Area of A: Only 7.5 of 8 credits have been earned."]
}

test "a compulsory module is no use to an area that takes any module" {
  areas = [
    Area { ..area(6, ""), compulsory: ["C"] },
    Area { ..area(6, ""), takes_any_module: true },
  ]
  expect reasons(candidate_in(areas, [graded("C", 6, 1)])) == [:too_few_credits(1)]
}

test "only the areas that compete for a module are named" {
  areas = [area(6, "A"), area(6, "C"), area(6, "A B")]
  expect described(candidate_in(areas, [graded("A", 6, 1), graded("C", 6, 1)])) == [
    "Area of A + Area of A B: The modules that qualify (6 credits) can't fill these areas "
      + "(12 credits), since no module is split or counted twice.",
  ]
}

test "a minimum with too few credits adds its line, and its area still competes" {
  areas = [Area { ..area(6, "A S"), minimums: [minimum(3, "S")] }, area(6, "A"), area(6, "B")]
  expect described(candidate_in(areas, [graded("A", 6, 1), graded("S", 1.5, 1)])) == [
    "Area of A S, Minimum of S: Only 1.5 of 3 credits have been earned.",
    "Area of B: Only 0 of 6 credits have been earned.",
    "Area of A S + Area of A: The modules that qualify (7.5 credits) can't fill these areas "
      + "(12 credits), since no module is split or counted twice.",
  ]
}

test "only the rules that stand in the way together are named, and only if nothing else does" {
  areas = [
    Area { ..area(6, "A B"), minimums: [minimum(3, "A B")] },
    Area { ..area(6, "C S"), minimums: [minimum(3, "S")] },
  ]
  maximums = [maximum("B C", count: 1), maximum("A S", count: 1)]
  attempts = [graded("A", 6, 1), graded("C", 6, 1), graded("S", 6, 1)]
  candidate = candidate_under(maximums, areas, attempts)
  expect described(candidate) == ["No placement meets: Minimum of S + Maximum of A S."]
  expect reasons(candidate)[0].describe(candidate, :de)
    == "Keine Zuordnung erfüllt: Minimum of S (de) + Maximum of A S (de)."
  expect reasons(candidate_under(maximums, areas + [area(6, "D")], attempts))
    == [:too_few_credits(2)]
}

fn declaring(declared: Str, areas: [Area], attempts: [Attempt]) -> List<Text> {
  described(Candidate.new(Frozen.of(samples.rules(areas, attempts)), attempts, ids(declared)))
}

test "an area has earned the credits of the fullest option that's open to the student" {
  areas = [with_options(12, "a: A, b: B, c: C"), with_options(9, "a: A, c: C")]
  attempts = [graded("A", 9, 1), graded("B", 3, 1), graded("C", 6, 1)]
  expect declaring("", areas, attempts) == ["Area of a/b/c: Only 9 of 12 credits have been earned."]
  expect declaring("b c", areas, attempts) == [
    "Area of a/b/c: Only 3 of 12 credits have been earned.",
    "Area of a/c: Only 6 of 9 credits have been earned.",
  ]
}

test "areas with options compete for a module, but stand in each other's way for an option" {
  both = List.filled(2, with_options(6, "a: A B, b: C"))
  expect declaring("", both, [graded("A", 6, 1)])[0].contains("can't fill these areas")
  expect declaring(
    "",
    both + [with_options(6, "d: D")],
    ["A", "B", "D"].map(id => graded(id, 6, 1)),
  ) == ["No placement meets: Area of a/b + Area of a/b."]
}

test "an area is named before its minimum, if its declared option can't meet that" {
  minor = Area { ..with_options(6, "a: A, b: S"), minimums: [minimum(3, "S")] }
  expect declaring("a", [minor], [graded("A", 6, 1), graded("S", 6, 1)])
    == ["No placement meets: Area of a/b + Minimum of S."]
}

// Draws four areas with about a dozen modules, whose credits are only just enough in all, if that.
fn draw_tight_case(seed: u64) -> Candidate {
  var rng = random.new(seed), areas = List<Area>(), attempts = List<Attempt>()
  for place in 0..4 {
    areas.push(area(Credits(9 + rng.below(10)), "", Surplus.all[place % 3]))
  }

  sizes: List<Credits> = [3, 4.5, 5, 5, 6, 6, 9]
  var left = areas.sum(drawn => Credits(drawn.credits)) + Credits(rng.below(6))
  while left > 0 {
    id = "M{attempts.size}"
    credits = sizes[rng.below(sizes.size)]
    attempts.push(graded(id, credits, Grade(1 + rng.below(4))))
    left -= credits
    if attempts.size == 1 {
      areas[0].compulsory.push(id)
      continue
    }

    for edit drawn in areas {
      if rng.below(5) < 3 { drawn.electives.add(id) }
    }
  }

  candidate_in(areas, attempts)
}

// Keeps all that these areas could still lack, module by module. Unlike the search, it cuts no
// corners.
fn could_fill(candidate: Candidate, places: [Size]) -> Bool {
  areas = places.map(place => candidate.regulations.areas[place])
  var reached = Set<List<Int>>()
  reached.add(areas.map(one => one.credits.units))
  for attempt in candidate.passed {
    for lacking in reached.keys() {
      for at, one in areas {
        if not one.electives.has(attempt.module) and not one.compulsory.has(attempt.module) {
          continue
        }

        var rest = copy lacking
        rest[at] = max(rest[at] - attempt.credits.units, 0)
        reached.add(rest)
      }
    }
  }

  reached.any(lacking => lacking.sum() == 0)
}

// Returns whether the case's areas can be filled.
fn expect_true_reasons(seed: u64) -> Bool {
  candidate = draw_tight_case(seed)
  all: List<Size> = [0, 1, 2, 3]
  is_possible = could_fill(candidate, all)
  found = reasons(candidate)
  expect found.is_empty() == is_possible
  for patience in [0, 3, 200] {
    var effort = Effort()
    filled = filling.fill(candidate, all, edit effort, patience)
    expect (filled is some(chosen) and placement.is_permitted(candidate, chosen)) == is_possible
  }

  // Areas that are said to compete can't all be filled, but could be without any one of them.
  if found.last() is some(:competing(places)) {
    expect not could_fill(candidate, places)
    expect places.all(one => could_fill(candidate, places.filter(other => other != one)))
  }

  is_possible
}

test "a student with tight credits is refused just if no placement would do" (seed: u64) {
  set_time_limit(120s)
  _ = expect_true_reasons(seed)
}

test "of 200 students with tight credits, just those without a placement are refused" {
  set_time_limit(120s)
  var possible = 0
  for seed in 0..200 {
    if expect_true_reasons(u64(seed)) { possible += 1 }
  }

  expect 50 <= possible <= 150
}

test "whenever the limit is reached, the reasons that were found so far are true" {
  set_time_limit(120s)
  var cut_short = 0
  for seed in 0..40 {
    candidate = draw_tight_case(u64(seed))
    all = reasons(candidate)
    for limit in [0, 20_000, 40_000, 80_000, 160_000] {
      found = reasons(candidate, limit)
      if found != all { cut_short += 1 }
      expect found.filter(one => one is not :competing(_))
        == all.filter(one => one is not :competing(_))
      if found.last() is some(:competing(places)) { expect not could_fill(candidate, places) }
    }
  }

  expect cut_short >= 20
}
