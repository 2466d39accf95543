import random
import ./candidate { Attempt }
import ./decision { Decision, decide }
import ./drawn_cases { draw_case, draw_case_with_rules }
import ./effort { usual_limit }
import ./grades { Credits, ExactGrade, Grade, Rounding }
import ./outlook
import ./regulations { Area, Rating, Regulations, RepeatedPass, Surplus }
import ./samples { area, candidate_in, day, draw, graded, ungraded, words }
import ./shortfalls { Shortfall }
import ./slow_model { Model }

test "ungraded modules alone give a degree without a final grade, and no more count than it takes" {
  expect decide(candidate_in([area(6, "U V")], [ungraded("U", 3), ungraded("V", 6)]))
      is :graduated(found)
    and found.grade() is none
    and found.placement == [none, 0]
}

test "a final grade is found even if it takes several modules in place of an ungraded one" {
  attempts = [ungraded("U", 6), graded("A", 3, 1), graded("B", 3, 2)]
  expect decide(candidate_in([area(6, "U A B", :whole_modules)], attempts)) is :graduated(found)
    and found.grade() == 1.5
}

// Each module but G is ungraded, as for a student who has come from another university.
fn with_one_grade(areas: [Area], credits: Credits) -> Decision {
  attempts = List.filled_by(30, at => ungraded("U{at}", 6)) + [graded("G", credits, 2)]
  decide(candidate_in([Area { ..area(90, ""), takes_any_module: true }] + areas, attempts))
}

test "one grade among thirty ungraded modules is placed, or found to have no place" {
  expect with_one_grade([area(6, "U0"), area(6, "U1")], 6) is :graduated(found)
    and found.grade() == 2
  expect with_one_grade([area(6, "G", weight: 0)], 6) is :graduated(passed)
    and passed.grade() is none
  expect with_one_grade([], 3) is :graduated(small) and small.grade() is none
}

test "a large module moves to make room for two small ones, which no single swap does" {
  attempts = [graded("A", 6, 1), graded("B", 3, 2), graded("C", 3, 2), graded("D", 6, 4)]
  areas = [area(6, "A B C", :whole_modules), area(6, "A D", :whole_modules)]
  candidate = candidate_in(areas, attempts)
  var effort = Effort()
  expect swaps.improve(candidate, [0, none, none, 1], edit effort).calculation.final?.rounded == 2.5
  expect decide(candidate) is :graduated(found) and found.grade() == 1.5
}

test "a student with no results doesn't graduate" {
  expect decide(candidate_in([area(6, "A")], [])) is :not_yet(_, [:too_few_credits(0)])
}

test "the degree's date is that of the last result that counts, and not of a later one" {
  last = Attempt { ..ungraded("U", 3), date: day(5) }
  additional = Attempt { ..graded("B", 6, 3), date: day(9) }
  failed = Attempt { ..graded("A", 6, 1), outcome: :failed, date: day(9) }
  candidate = candidate_in([area(9, "U A B")], [graded("A", 6, 1), last, additional, failed])
  expect decide(candidate) is :graduated(found) and found.completed_on() == day(5)
}

test "the rating goes by the rounded grade, where the exact mean would get a worse one" {
  attempts = [graded("A", 6, 1.599)]
  var rules = samples.rules([area(6, "A")], attempts)
  rules.ratings.insert(0, Rating { up_to: 1.5, name: words("very good") })
  expect decide(Candidate.new(Frozen.of(rules), attempts)) is :graduated(found)
    and found.rating() == words("very good")
}

fn expect_true_reasons(model: Model, reasons: [Shortfall]) {
  for reason in reasons {
    if reason is :competing(_) { expect not model.could_keep([]) }
    if reason is :short_options(place) { expect not model.could_keep([:options(place)]) }
    if reason is :conflicting(rules) {
      expect reasons.size == 1 and not model.could_keep(rules)
      expect rules.all(rule => model.could_keep(rules.filter(other => other != rule)))
    }
  }
}

fn expect_agreement(case: (Regulations, List<Attempt>), declared: Set<Text> = Set()) {
  (rules, attempts) = case
  candidate = Candidate.new(Frozen.of(rules), attempts, declared)
  open = Model { rules, passed: candidate.passed, declared }
  expect open.passed.size == attempts.count(attempt => attempt.outcome != :failed)

  // This has each choice that can be kept, with its best grade, or 5.0 if it has none.
  best = open.choices().filter_map(choice => {
    model = open.taking(choice)
    (choice, try model.permitted_placements().map(places => model.grade(places) else 5000).min())
  })

  match decide(candidate) {
    :not_yet(_, reasons) => {
      expect best.is_empty()
      expect_true_reasons(open, reasons)
    }
    :graduated(graduation) => {
      choice = graduation.candidate.choice
      model = open.taking(choice)
      chosen = graduation.placement.map(place => Int(place else -1))
      grade = graduation.grade().map(rounded => i128(rounded.units))
      expect model.permitted_placements().has(chosen) and model.grade(chosen) == grade
      expect best.has((choice, grade else 5000)) and best.all(other => other.1 >= (grade else 5000))
      if candidate.days_in_hindsight().size == 1 {
        expect best.min_by(other => other.1)?.0 == choice
      }

      expect not graduation.has_unsettled_options
      expect graduation.calculation.areas.all(area => area.lines.all(line => line.counted > 0))
    }
  }
}

test "decisions agree with trying every placement" (seed: u64) { expect_agreement(draw_case(seed)) }

test "decisions agree with the slow model on the first 2,000 drawn cases" {
  set_time_limit(120s)
  for seed in 0..2000 { expect_agreement(draw_case(u64(seed))) }
}

test "the outlook for a choice is never worse than its best grade, and is often just that" {
  set_time_limit(120s)
  var cases = 0, exact = 0
  for seed in 0..3000 {
    (rules, attempts, declared) = draw_case_with_rules(u64(seed))
    candidate = Candidate.new(Frozen.of(rules), attempts, declared)
    open = Model { rules, passed: candidate.passed, declared }
    for choice in open.choices().first_items(2) + [candidate.choice] {
      model = open.taking(choice)
      best =
        model.permitted_placements().filter_map(places => model.grade(places)).min() else continue
      var effort = Effort()
      mean = outlook.lowest_mean(candidate.taking(choice), edit effort) else panic("a grade counts")
      hope = outlook.printed(mean, rules.rounding).units
      expect hope <= best
      cases += 1
      if hope == best { exact += 1 }
    }
  }

  expect cases >= 1000 and 3 * exact >= cases
}

fn expect_agreement_with_rules(seed: u64) {
  (rules, attempts, declared) = draw_case_with_rules(seed)
  expect_agreement((rules, attempts), declared)
}

test "decisions agree with the slow model under options, minimums and maximums" (seed: u64) {
  set_time_limit(120s)
  expect_agreement_with_rules(seed)
}

test "decisions agree with the slow model on 2,000 cases with options, minimums and maximums" {
  set_time_limit(120s)
  start = each(0, 500, 1000, 1500)
  for seed in start..start + 500 { expect_agreement_with_rules(u64(seed)) }
}

// Thirds often add up to just a limit of rounding, and the others lie within a thousandth of them.
test "decisions agree with the slow model when some grades have endless decimals" {
  set_time_limit(120s)
  fractions = [(4, 3), (5, 3), (8, 3), (1333, 1000), (1213, 910), (607, 455), (25, 13), (9, 7)]
  start = each(0, 500)
  for seed in start..start + 500 {
    (rules, drawn, declared) = draw_case_with_rules(u64(seed))
    var rng = random.new(~u64(seed)), attempts = copy drawn
    for edit attempt in attempts {
      (top, bottom) = draw(edit rng, fractions)
      if attempt.grade() is not none and rng.below(4) > 0 {
        attempt.outcome = :graded(ExactGrade { top, bottom })
      }
    }

    expect_agreement((rules, attempts), declared)
  }
}

// Here the first placement that's found often has no final grade, and another one may.
test "decisions agree with the slow model when only one or two modules have a grade" {
  set_time_limit(120s)
  for seed in 0..1000 {
    (rules, attempts) = draw_case(u64(seed))
    var mostly_ungraded = copy attempts
    for edit attempt in mostly_ungraded[1 + seed % 2..] { attempt.outcome = :recognized }
    expect_agreement((rules, mostly_ungraded))
  }
}

// Decides the student anew after each of six days. Returns how often a graduate passed more
// modules.
fn expect_no_harm_from_later_passes(
  seed: u64,
  limit: Size = usual_limit,
  with_rules: Bool = false,
) -> Int {
  (rules, drawn, declared) = if with_rules {
    draw_case_with_rules(seed)
  } else {
    plain = draw_case(seed)
    (plain.0, plain.1, Set<Text>())
  }

  var rng = random.new(~seed), attempts = copy drawn
  for edit attempt in attempts {
    attempt.date = day(1 + rng.below(6))
    if seed % 3 == 0 and rng.below(3) > 0 { attempt.outcome = :recognized }
  }

  var earlier: Graduation? = none, compared = 0
  for today in 1..=6 {
    if not attempts.any(attempt => attempt.date == day(today)) { continue }
    so_far = attempts.filter(attempt => attempt.date <= day(today))
    if limit == usual_limit { expect_agreement((rules, so_far), declared) }
    decision = decide(Candidate.new(Frozen.of(rules), so_far, declared), limit) catch _ { continue }
    :graduated(now) = decision else continue
    if earlier is some(then) {
      compared += 1
      if now.grade() == then.grade() {
        expect now.completed_on() == then.completed_on()
        expect now.candidate.choice == then.candidate.choice
        expect now.counted_modules() == then.counted_modules()
        expect now.additional_modules().size
          == now.candidate.passed.size - then.counted_modules().size
      } else {
        expect (now.grade() else 5) < (then.grade() else 5)
      }
    }

    earlier = now
  }

  compared
}

test "later passes improve the grade, or are additional and change nothing" (seed: u64) {
  _ = expect_no_harm_from_later_passes(seed)
}

test "later passes do no harm in the first 1,000 drawn cases" {
  set_time_limit(120s)
  var compared = 0
  for seed in 0..1000 { compared += expect_no_harm_from_later_passes(u64(seed)) }
  expect compared >= 300
}

// With these limits, the effort runs low on one day or another.
test "later passes do no harm, however little effort is left" {
  set_time_limit(120s)
  var compared = 0
  for seed in 0..500 {
    for limit in [20_000, 30_000, 45_000, 70_000] {
      compared += expect_no_harm_from_later_passes(u64(seed), limit)
    }
  }

  expect compared >= 300
}

test "later passes do no harm under options, minimums and maximums, with much effort or little" {
  set_time_limit(120s)
  limit = each(usual_limit, 60_000, 100_000, 200_000)
  var compared = 0
  for seed in 0..800 {
    compared += expect_no_harm_from_later_passes(u64(seed), limit, true)
  }

  expect compared >= 50
}

test "whether a swap gains, of one module or of any, agrees with the model" {
  set_time_limit(120s)
  for seed in 0..300 {
    (rules, attempts) = draw_case(u64(seed))
    candidate = Candidate.new(Frozen.of(rules), attempts)
    model = Model { rules, passed: candidate.passed }
    permitted = model.permitted_placements()
    for places in permitted.first_items(5) + permitted.last_items(5) {
      gains = permitted.filter(other => {
        is_one_swap(places, other)
          and (model.grade(other) else 5000) < (model.grade(places) else 5000)
      })

      var effort = Effort()
      placement: Placement = places.map(place => Size.of(place))
      current = Alternative { placement, calculation: calculate(candidate, placement) }
      expect swaps.has_gain(candidate, current, edit effort) == (not gains.is_empty())
      for module, place in places {
        now = current.calculation.final?.rounded
        expect swaps.has_gain_with(candidate, placement, now, module, edit effort)
          == gains.any(other => other[module] != place)
      }
    }
  }
}

fn is_one_swap(before: [Int], after: [Int]) -> Bool {
  match List.filled_by(before.size, at => at).filter(at => before[at] != after[at]) {
    [_] => true
    [one, other] => before[one] == after[other] and before[other] == after[one]
    else => false
  }
}

test "a degree without a grade isn't kept for lack of effort, once a grade could count" {
  later = [graded("A", 3, 1), graded("B", 3, 2)].map(pass => Attempt { ..pass, date: day(2) })
  candidate = candidate_in([area(6, "U A B", :whole_modules)], [ungraded("U", 6)] + later)
  for limit in 0..40_000 by 100 {
    decision = decide(candidate, limit) catch _ { continue }
    expect decision is :graduated(found) and found.grade() == 1.5 and found.completed_on() == day(2)
  }
}

test "a second pass that counts brings its own date, and one that doesn't changes nothing" {
  attempts = [graded("A", 6, 2.09), Attempt { ..graded("A", 6, 2), date: day(9) }]
  (repeated_pass, date) = each<(RepeatedPass, Int)>((:first, 1), (:best, 9))
  rules = Regulations { ..samples.rules([area(6, "A")], attempts), repeated_pass }
  expect decide(Candidate.new(Frozen.of(rules), attempts)) is :graduated(found)
    and found.completed_on() == day(date)
}

test "a second pass that counts is a later pass like any other" {
  spare = Attempt { ..graded("B", 6, 2.05), date: day(5) }
  attempts = [graded("A", 6, 2.09), spare, Attempt { ..graded("A", 6, 2), date: day(9) }]
  rules = Regulations { ..samples.rules([area(6, "A B")], attempts), repeated_pass: :best }
  expect decide(Candidate.new(Frozen.of(rules), attempts)) is :graduated(found)
    and found.counted_modules() == [spare]
}

// Each area takes any module and further ones, and cuts its mean. A module reads like "A 6 1.3".
fn draft_degree(needs: [Credits], modules: Str, days_apart: Int) -> (Regulations, List<Attempt>) {
  areas = needs.map(need => Area {
    ..area(need, "", :extra_modules),
    takes_any_module: true,
    rounding: Rounding { method: :cut, places: 1 },
  })

  var attempts = List<Attempt>()
  for module in modules.split(',') {
    [id, size, mark] = module.words().list() else panic("a module has three words")
    (some(credits), some(grade)) = (Credits.read(size), Grade.read(mark)) else panic("no numbers")
    attempts.push(Attempt {
      ..graded(id, credits, grade),
      date: day(1 + days_apart * attempts.size),
    })
  }

  rules = samples.rules(areas, attempts)
  (Regulations { ..rules, weighting: :credits, repeated_pass: :best }, attempts)
}

fn final_grade(rules: Regulations, attempts: [Attempt]) -> Grade? {
  :graduated(degree) = decide(Candidate.new(Frozen.of(rules), attempts)) else return none
  degree.grade()
}

test "improving a module keeps the grade that the student had" {
  modules = "A 3 1.0, B 6 1.7, C 3 2.3, D 3 2.0, E 6 1.0, F 6 1.3, G 9 1.3, H 9 1.7, I 6 1.7, "
    + "J 6 2.7, K 6 2.3, L 6 1.3, M 3 3.3"
  (rules, attempts) = draft_degree([18, 12, 18, 18], modules, days_apart: 1)
  expect final_grade(rules, attempts) == 1.5
  expect final_grade(rules, attempts + [Attempt { ..graded("L", 6, 1), date: day(20) }]) == 1.5
}

test "improving two modules keeps the grade that the student had" {
  modules = "A 6 1.3, B 6 1.0, C 3 1.3, D 3 1.0, E 9 2.3, F 6 1.3, G 3 2.3, H 9 2.0, I 6 1.7, "
    + "J 9 3.3, K 3 1.3, L 9 1.0"
  (rules, attempts) = draft_degree([12, 12, 18, 18], modules, days_apart: 0)
  retakes = [
    Attempt { ..graded("A", 6, 1), date: day(20) },
    Attempt { ..graded("C", 3, 1), date: day(21) },
  ]
  expect final_grade(rules, attempts + retakes[..each(0, 1, 2)]) == 1.4
}

test "a student who is known to lack something is refused, with no effort to spend" {
  areas = [area(6, "A"), area(6, "B")]
  expect decide(candidate_in(areas, [graded("A", 6, 1)]), limit: 0)
    is :not_yet(_, [:too_few_credits(1)])
  expect decide(candidate_in(areas[..1], [graded("A", 6, 1)]), limit: 0) fails _
}

test "at any limit, a student is undecided or else rightly decided" {
  set_time_limit(120s)
  var undecided = 0, graduates = 0
  for seed in 0..200 {
    (rules, drawn) = draw_case(u64(seed))
    var attempts = copy drawn
    if seed % 2 == 0 {
      for edit attempt in attempts[1..] { attempt.outcome = :recognized }
    }

    candidate = Candidate.new(Frozen.of(rules), attempts)
    model = Model { rules, passed: candidate.passed }
    permitted = model.permitted_placements()
    for doubling in 0..8 {
      decision = decide(candidate, limit: 2000 << doubling) catch _ {
        undecided += 1
        continue
      }

      expect (decision is :not_yet(_, _)) == permitted.is_empty()
      if decision is :graduated(found) {
        graduates += 1
        expect (found.grade() is none) == permitted.all(places => model.grade(places) is none)
      }
    }
  }

  expect undecided >= 100 and graduates >= 100
}

test "with options, minimums and maximums, any limit leaves a student undecided or rightly decided" {
  set_time_limit(120s)
  var undecided = 0, graduates = 0
  for seed in 0..400 {
    (rules, attempts, declared) = draw_case_with_rules(u64(seed))
    candidate = Candidate.new(Frozen.of(rules), attempts, declared)
    right = decide(candidate)
    for doubling in 0..10 {
      decision = decide(candidate, limit: 2000 << doubling) catch _ {
        undecided += 1
        continue
      }

      expect (decision is :not_yet(_, _)) == (right is :not_yet(_, _))
      if decision is :graduated(found) and right is :graduated(best) {
        graduates += 1
        expect (found.grade() is none) == (best.grade() is none)
      }
    }
  }

  expect undecided >= 100 and graduates >= 100
}

test "the order of the results makes no difference" (seed: u64) {
  (rules, attempts) = draw_case(seed)
  shared = Frozen.of(rules)
  expect decide(Candidate.new(shared, attempts))
    == decide(Candidate.new(shared, attempts.reversed()))
}

// Draws a whole degree in which only G has a grade. Each area requires just what some modules of
// its own add up to, and G is one of those, so there's a placement in which it counts.
fn draw_degree_with_one_grade(seed: u64) -> (List<Area>, List<Attempt>) {
  var rng = random.new(seed), areas = List<Area>(), attempts = List<Attempt>()
  sizes: List<Credits> = [3, 5, 6, 6, 6, 9]
  home = rng.below(4)
  for place, count in [15, 5, 3, 2] {
    var drawn = area(1, "", draw(edit rng, Surplus.all)), total: Credits = 0
    for number in 0..count {
      credits = draw(edit rng, sizes)
      is_graded = place == home and number == 0
      attempt = if is_graded {
        graded("G", credits, 2)
      } else {
        ungraded("U{attempts.size}", credits)
      }

      drawn.electives.add(attempt.module)
      total += credits
      attempts.push(attempt)
    }

    drawn.credits = total
    areas.push(drawn)
  }

  for _ in 0..rng.below(12) {
    attempts.push(ungraded("U{attempts.size}", draw(edit rng, sizes)))
  }

  for edit drawn in areas {
    for attempt in attempts {
      if rng.below(4) > 0 { drawn.electives.add(attempt.module) }
    }
  }

  (areas, attempts)
}

test "at a real degree's size, a lone grade counts unless it's needed elsewhere" (seed: u64) {
  set_time_limit(120s)
  (areas, attempts) = draw_degree_with_one_grade(seed)
  expect decide(candidate_in(areas, attempts)) is :graduated(found) and found.grade() == 2

  weightless = area(3, "G", weight: 0)
  stand_in = ungraded("S", 9)
  roomy =
    areas.map(one => Area { ..one, electives: one.electives.union(Set.of([stand_in.module])) })
  expect decide(candidate_in(roomy + [weightless], attempts + [stand_in])) is :graduated(passed)
    and passed.grade() is none
}
