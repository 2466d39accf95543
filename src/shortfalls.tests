import ./regulations { Area }
import ./samples { area, candidate_in, graded }

fn described(candidate: Candidate) -> List<Text> {
  find(candidate).map(shortfall => shortfall.describe(candidate, :en))
}

expect find(candidate_in([area(6, "A")], [graded("A", 6, 4)])).is_empty()

test "electives don't make up for a compulsory module" {
  elective = graded("A", 12, 1)
  rules =
    samples.rules([Area { ..area(12, "A"), compulsory: ["C"] }], [elective, graded("C", 6, 1)])
  expect described(Candidate.new(Frozen.of(rules), [elective]))
    == ["Area of A: The compulsory module C (C) has not been passed."]
}

test "half a credit too few is too few" {
  expect described(candidate_in([area(8, "A")], [graded("A", 7.5, 1)]))
    == ["Area of A: Only 7.5 of 8 credits have been earned."]
}

test "a compulsory module is no use to an area that takes any module" {
  areas = [
    Area { ..area(6, ""), compulsory: ["C"] },
    Area { ..area(6, ""), takes_any_module: true },
  ]
  expect find(candidate_in(areas, [graded("C", 6, 1)])) == [:too_few_credits(1)]
}

test "only the areas that compete for a module are named" {
  areas = [area(6, "A"), area(6, "C"), area(6, "A B")]
  expect described(candidate_in(areas, [graded("A", 6, 1), graded("C", 6, 1)])) == [
    "Area of A + Area of A B: The modules that qualify (6 credits) can't fill these areas "
      + "(12 credits), since no module is split or counted twice.",
  ]
}
