import ./decision { decide }
import ./samples { area, candidate_in, graded }
import ./swaps

test "a large module moves to make room for two small ones, which no single swap does" {
  attempts = [graded("A", 6, 1), graded("B", 3, 2), graded("C", 3, 2), graded("D", 6, 4)]
  areas = [area(6, "A B C", :whole_modules), area(6, "A D", :whole_modules)]
  candidate = candidate_in(areas, attempts)
  var effort = Effort()
  expect swaps.improve(candidate, [0, none, none, 1], edit effort).calculation.final?.rounded == 2.5
  expect decide(candidate) is :graduated(found) and found.grade() == 1.5
}
