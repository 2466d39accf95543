import ./grades { Rounding }
import ./regulations { Regulations, Surplus }
import ./samples { area, candidate_in, converted, graded, ungraded }

fn Calculation.exact(self) -> Text? { @final?.mean.lowest_terms() }

fn Calculation.counted_lines(self) -> List<Credits> { @areas[0].lines.map(line => line.counted) }

test "a surplus is cut from the worst grade, or counts in full" {
  attempts = [graded("A", 9, 1), graded("B", 6, 3)]
  cut = calculate(candidate_in([area(12, "A B", :cut)], attempts), [0, 0])
  expect cut.counted_lines() == [9, 3] and cut.exact() == "3/2"

  surplus = each<Surplus>(:whole_modules, :extra_modules)
  kept = calculate(candidate_in([area(12, "A B", surplus)], attempts), [0, 0])
  expect kept.counted_lines() == [9, 6] and kept.exact() == "9/5"
}

test "a compulsory module is never cut, even if its grade is the worst" {
  candidate = candidate_in(
    [Area { ..area(12, "A"), compulsory: ["B"] }],
    [graded("A", 9, 1), graded("B", 6, 3)],
  )
  expect calculate(candidate, [0, 0]).counted_lines() == [6, 6]
}

test "an ungraded module fills an area, and leaves its grade alone" {
  candidate =
    candidate_in([area(15, "U A B")], [ungraded("U", 6), graded("A", 6, 1), graded("B", 6, 3)])
  calculation = calculate(candidate, [0, 0, 0])
  expect calculation.counted_lines() == [6, 6, 3] and calculation.exact() == "5/3"
}

test "an area's mean is only cut if the area says so" {
  attempts = [graded("A", 6, 1), graded("B", 3, 1.3), graded("C", 6, 1.7), graded("D", 6, 2)]
  first = area(12, "A C")
  second = area(9, "B D")
  plain = calculate(candidate_in([first, second], attempts), [0, 1, 0, 1])
  expect plain.exact() == "187/120"  // (1.35 + 1.7666…) / 2

  rounding = Rounding { method: :cut, places: 1 }
  cut = calculate(candidate_in([Area { ..first, rounding }, second], attempts), [0, 1, 0, 1])
  expect cut.exact() == "23/15"  // (1.3 + 1.7666…) / 2
  expect cut.final?.rounded == 1.5
}

test "areas weigh what the regulations say, or that times their graded credits" {
  attempts = [ungraded("U", 3), graded("A", 6, 1), graded("B", 3, 4)]
  by_areas = samples.rules([area(9, "U A"), area(3, "B", weight: 2)], attempts)
  by_credits = Regulations { ..by_areas, weighting: :credits }
  expect calculate(Candidate.new(Frozen.of(by_areas), attempts), [0, 0, 1]).exact() == "3"
  expect calculate(Candidate.new(Frozen.of(by_credits), attempts), [0, 0, 1]).exact() == "5/2"
}

test "an area without a grade or without a weight stays out of the final grade" {
  attempts = [ungraded("U", 3), graded("A", 3, 1), graded("B", 3, 4)]
  areas = [area(3, "U"), area(3, "A", weight: 0), area(3, "B")]
  expect calculate(candidate_in(areas, attempts), [0, 1, 2]).exact() == "4"
  expect calculate(candidate_in(areas[..2], attempts), [0, 1, none]).final is none
}

test "grades with endless decimals count exactly" {
  attempts = [converted("A", 6, 4, 3), converted("B", 6, 5, 3), graded("C", 6, 1.8)]
  calculation = calculate(candidate_in([area(18, "A B C")], attempts), [0, 0, 0])
  expect calculation.exact() == "8/5" and calculation.final?.rounded == 1.6
}

test "grades count exactly when no integer would hold their common denominator" {
  // Each pair adds up to 4.
  attempts = List.filled_by(40, at => {
    bottom = 1_000_000 - at / 2
    converted("M{at}", 10_000, 2 * bottom + if at % 2 == 0 { 1 } else { -1 }, bottom)
  })

  all = Area { ..area(6, "", :extra_modules), takes_any_module: true }
  calculation = calculate(candidate_in([all], attempts), List.filled<Size?>(40, 0))
  expect calculation.exact() == "2" and long_steps(calculation.areas) > 0
}

test "written grades and those of one scale take no further effort" {
  attempts = [graded("A", 10_000, 3.999), converted("B", 10_000, 3_999_995, 999_999)]
  candidate = candidate_in([area(6, "A B", :extra_modules)], attempts)
  expect long_steps(calculate(candidate, [0, 0]).areas) == 0
}
