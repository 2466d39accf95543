// Decides drawn students again after each of their days.
import random
import ./candidate { Candidate }
import ./decision { decide, expect_agreement }
import ./drawn_cases { draw_case, draw_case_with_rules }
import ./effort { usual_limit }
import ./graduation { Graduation }
import ./samples { day }

// Decides the student anew after each of six days. Returns how often a graduate passed more
// modules.
fn expect_no_harm_from_later_passes(
  seed: u64,
  limit: Size = usual_limit,
  with_rules: Bool = false,
) -> Int {
  (rules, drawn, declared) = if with_rules {
    draw_case_with_rules(seed)
  } else {
    plain = draw_case(seed)
    (plain.0, plain.1, Set<Text>())
  }

  var rng = random.new(~seed), attempts = copy drawn
  for edit attempt in attempts {
    attempt.date = day(1 + rng.below(6))
    if seed % 3 == 0 and rng.below(3) > 0 { attempt.outcome = :recognized }
  }

  var earlier: Graduation? = none, compared = 0
  for today in 1..=6 {
    if not attempts.any(attempt => attempt.date == day(today)) { continue }
    so_far = attempts.filter(attempt => attempt.date <= day(today))
    if limit == usual_limit { expect_agreement((rules, so_far), declared) }
    decision = decide(Candidate.new(Frozen.of(rules), so_far, declared), limit) catch _ { continue }
    :graduated(now) = decision else continue
    if earlier is some(then) {
      compared += 1
      if now.grade() == then.grade() {
        expect now.completed_on() == then.completed_on()
        expect now.candidate.choice == then.candidate.choice
        expect now.counted_modules() == then.counted_modules()
        expect now.additional_modules().size
          == now.candidate.passed.size - then.counted_modules().size
      } else {
        expect (now.grade() else 5) < (then.grade() else 5)
      }
    }

    earlier = now
  }

  compared
}

test "later passes improve the grade, or are additional and change nothing" (seed: u64) {
  _ = expect_no_harm_from_later_passes(seed)
}

test "later passes do no harm in the first 1,000 drawn cases" {
  set_time_limit(120s)
  var compared = 0
  for seed in 0..1000 { compared += expect_no_harm_from_later_passes(u64(seed)) }
  expect compared >= 300
}

// With these limits, the effort runs low on one day or another.
test "later passes do no harm, however little effort is left" {
  set_time_limit(120s)
  var compared = 0
  for seed in 0..500 {
    for limit in [20_000, 30_000, 45_000, 70_000] {
      compared += expect_no_harm_from_later_passes(u64(seed), limit)
    }
  }

  expect compared >= 300
}

test "later passes do no harm under options, minimums and maximums, with much effort or little" {
  set_time_limit(120s)
  limit = each(usual_limit, 60_000, 100_000, 200_000)
  var compared = 0
  for seed in 0..800 {
    compared += expect_no_harm_from_later_passes(u64(seed), limit, true)
  }

  expect compared >= 50
}
