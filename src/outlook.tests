import ./drawn_cases { draw_case_with_rules }
import ./slow_model { Model }

test "the outlook for a choice is never worse than its best grade, and is often just that" {
  set_time_limit(120s)
  var cases = 0, exact = 0
  for seed in 0..3000 {
    (rules, attempts, declared) = draw_case_with_rules(u64(seed))
    candidate = Candidate.new(Frozen.of(rules), attempts, declared)
    open = Model { rules, passed: candidate.passed, declared }
    for choice in open.choices().first_items(2) + [candidate.choice] {
      model = open.taking(choice)
      best =
        model.permitted_placements().filter_map(places => model.grade(places)).min() else continue
      var effort = Effort()
      mean = lowest_mean(candidate.taking(choice), edit effort) else panic("a grade counts")
      hope = printed(mean, rules.rounding).units
      expect hope <= best
      cases += 1
      if hope == best { exact += 1 }
    }
  }

  expect cases >= 1000 and 3 * exact >= cases
}
