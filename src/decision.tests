// Compares decisions with those of the slow model.
import random
import ./candidate { Attempt }
import ./drawn_cases { draw_case, draw_case_with_rules }
import ./grades { ExactGrade }
import ./regulations { Regulations }
import ./samples { area, candidate_in, draw }
import ./slow_model { Model }

test "a student with no results doesn't graduate" {
  expect decide(candidate_in([area(6, "A")], [])) is :not_yet(_, [:too_few_credits(0)])
}

fn expect_true_reasons(model: Model, reasons: [Shortfall]) {
  for reason in reasons {
    if reason is :competing(_) { expect not model.could_keep([]) }
    if reason is :short_options(place) { expect not model.could_keep([:options(place)]) }
    if reason is :conflicting(rules) {
      expect reasons.size == 1 and not model.could_keep(rules)
      expect rules.all(rule => model.could_keep(rules.filter(other => other != rule)))
    }
  }
}

pub fn expect_agreement(case: (Regulations, List<Attempt>), declared: Set<Text> = Set()) {
  (rules, attempts) = case
  candidate = Candidate.new(Frozen.of(rules), attempts, declared)
  open = Model { rules, passed: candidate.passed, declared }
  expect open.passed.size == attempts.count(attempt => attempt.outcome != :failed)

  // This has each choice that can be kept, with its best grade, or 5.0 if it has none.
  best = open.choices().filter_map(choice => {
    model = open.taking(choice)
    (choice, try model.permitted_placements().map(places => model.grade(places) else 5000).min())
  })

  match decide(candidate) {
    :not_yet(_, reasons) => {
      expect best.is_empty()
      expect_true_reasons(open, reasons)
    }
    :graduated(graduation) => {
      choice = graduation.candidate.choice
      model = open.taking(choice)
      chosen = graduation.placement.map(place => Int(place else -1))
      grade = graduation.grade().map(rounded => i128(rounded.units))
      expect model.permitted_placements().has(chosen) and model.grade(chosen) == grade
      expect best.has((choice, grade else 5000)) and best.all(other => other.1 >= (grade else 5000))
      if candidate.days_in_hindsight().size == 1 {
        expect best.min_by(other => other.1)?.0 == choice
      }

      expect not graduation.has_unsettled_options
      expect graduation.calculation.areas.all(area => area.lines.all(line => line.counted > 0))
    }
  }
}

test "decisions agree with trying every placement" (seed: u64) { expect_agreement(draw_case(seed)) }

test "decisions agree with the slow model on the first 2,000 drawn cases" {
  set_time_limit(120s)
  for seed in 0..2000 { expect_agreement(draw_case(u64(seed))) }
}

fn expect_agreement_with_rules(seed: u64) {
  (rules, attempts, declared) = draw_case_with_rules(seed)
  expect_agreement((rules, attempts), declared)
}

test "decisions agree with the slow model under options, minimums and maximums" (seed: u64) {
  set_time_limit(120s)
  expect_agreement_with_rules(seed)
}

test "decisions agree with the slow model on 2,000 cases with options, minimums and maximums" {
  set_time_limit(120s)
  start = each(0, 500, 1000, 1500)
  for seed in start..start + 500 { expect_agreement_with_rules(u64(seed)) }
}

// Thirds often add up to just a limit of rounding, and the others lie within a thousandth of them.
test "decisions agree with the slow model when some grades have endless decimals" {
  set_time_limit(120s)
  fractions = [(4, 3), (5, 3), (8, 3), (1333, 1000), (1213, 910), (607, 455), (25, 13), (9, 7)]
  start = each(0, 500)
  for seed in start..start + 500 {
    (rules, drawn, declared) = draw_case_with_rules(u64(seed))
    var rng = random.new(~u64(seed)), attempts = copy drawn
    for edit attempt in attempts {
      (top, bottom) = draw(edit rng, fractions)
      if attempt.grade() is not none and rng.below(4) > 0 {
        attempt.outcome = :graded(ExactGrade { top, bottom })
      }
    }

    expect_agreement((rules, attempts), declared)
  }
}

// Here the first placement that's found often has no final grade, and another one may.
test "decisions agree with the slow model when only one or two modules have a grade" {
  set_time_limit(120s)
  for seed in 0..1000 {
    (rules, attempts) = draw_case(u64(seed))
    var mostly_ungraded = copy attempts
    for edit attempt in mostly_ungraded[1 + seed % 2..] { attempt.outcome = :recognized }
    expect_agreement((rules, mostly_ungraded))
  }
}

test "the order of the results makes no difference" (seed: u64) {
  (rules, attempts) = draw_case(seed)
  shared = Frozen.of(rules)
  expect decide(Candidate.new(shared, attempts))
    == decide(Candidate.new(shared, attempts.reversed()))
}
