import ./drawn_cases { draw_case }
import ./grades { Rounding }
import ./regulations { Area }
import ./samples { area, candidate_in, graded, ungraded }
import ./slow_model { Model }

fn improved(candidate: Candidate, start: Placement) -> Alternative {
  require is_permitted(candidate, start)

  var effort = Effort()
  improve(candidate, start, edit effort)
}

test "the better module goes to the heavier area" {
  candidate = candidate_in(
    [area(6, "A B"), area(6, "A B", weight: 3)],
    [graded("A", 6, 1), graded("B", 6, 3)],
  )
  best = improved(candidate, [0, 1])
  expect best.placement == [1, 0] and best.calculation.final?.rounded == 1.5
}

test "an extra module counts if it helps, and not if it harms" {
  candidate = candidate_in(
    [area(6, "A B", :extra_modules), area(6, "C D", :extra_modules)],
    [graded("A", 6, 1), graded("C", 6, 2), graded("B", 6, 3), graded("D", 6, 4)],
  )
  expect improved(candidate, [none, none, 0, 1]).placement == [0, 1, none, none]
}

test "two swaps are made that only pass a cut together" {
  rounding = Rounding { method: :cut, places: 1 }
  candidate = candidate_in(
    [Area { ..area(12, "A B C D", :whole_modules), rounding }],
    [graded("A", 6, 1.96), graded("B", 6, 1.96), graded("C", 6, 2.09), graded("D", 6, 2.09)],
  )
  expect improved(candidate, [none, none, 0, 0]).calculation.final?.rounded == 1.9
}

test "a module whose credits are all cut is left as an additional one" {
  candidate = candidate_in([area(6, "A B")], [graded("A", 6, 1), graded("B", 6, 3)])
  expect improved(candidate, [0, 0]).placement == [0, none]
}

test "any final grade is better than none" {
  candidate = candidate_in([area(6, "U A")], [ungraded("U", 6), graded("A", 6, 4)])
  expect improved(candidate, [0, none]).placement == [none, 0]
}

test "whether a swap gains, of one module or of any, agrees with the model" {
  set_time_limit(120s)
  for seed in 0..300 {
    (rules, attempts) = draw_case(u64(seed))
    candidate = Candidate.new(Frozen.of(rules), attempts)
    model = Model { rules, passed: candidate.passed }
    permitted = model.permitted_placements()
    for places in permitted.first_items(5) + permitted.last_items(5) {
      gains = permitted.filter(other => {
        is_one_swap(places, other)
          and (model.grade(other) else 5000) < (model.grade(places) else 5000)
      })

      var effort = Effort()
      placement: Placement = places.map(place => Size.of(place))
      current = Alternative { placement, calculation: calculate(candidate, placement) }
      expect has_gain(candidate, current, edit effort) == (not gains.is_empty())
      for module, place in places {
        now = current.calculation.final?.rounded
        expect has_gain_with(candidate, placement, now, module, edit effort)
          == gains.any(other => other[module] != place)
      }
    }
  }
}

fn is_one_swap(before: [Int], after: [Int]) -> Bool {
  match List.filled_by(before.size, at => at).filter(at => before[at] != after[at]) {
    [_] => true
    [one, other] => before[one] == after[other] and before[other] == after[one]
    else => false
  }
}
