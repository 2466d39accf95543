// A student's results under their regulations, with one result for each module that they passed.
part proofs/candidate

import time
import ./grades { Credits, ExactGrade }
import ./language { Words }
import ./options { Choice }
import ./regulations { Option, Regulations, RepeatedPass, StatedCredits }
import ./scales { Mark }

pub type Outcome =
  | graded(ExactGrade)
  | passed      // The module has no grades.
  | recognized  // It was passed elsewhere, and is credited without a grade.
  | failed

// `scale` is a position among the regulations' scales.
pub data ForeignMark { scale: Size, mark: Mark }

pub data Attempt {
  module: Text,
  credits: StatedCredits,
  outcome: Outcome,
  date: time.Date,
  topic: Words? = none,
  abroad: ForeignMark? = none,  // what the outcome was converted from
}

pub fn Attempt.grade(self) -> ExactGrade? {
  if @outcome is :graded(grade) { grade } else { none }
}

// Says whether the grade has more than three decimals, as only a converted one can.
pub fn Attempt.has_long_grade(self) -> Bool { @outcome is :graded(grade) and grade.bottom != 1000 }

pub type Candidate {
  pub readonly regulations: Frozen<Regulations>,

  // Ungraded modules come first, and then the others from best to worst. Surplus credits are cut
  // in this order, from the end.
  pub readonly passed: List<Attempt>,

  // Failed attempts, and passes that another one takes the place of.
  pub readonly set_aside: List<Attempt>,

  // The ids of the options that some area has to take, and the options that are taken so far.
  pub readonly declared: Set<Text>,
  pub readonly choice: Choice,
}
  claim is_one_pass_each(@passed)
  claim is_best_first(@passed)

// No module is there twice, however often it was taken, and no failed attempt is there at all.
pub spec fn is_one_pass_each(passed: [Attempt]) -> Bool {
  every at, attempt in passed {
    attempt.outcome != :failed
      and every earlier in 0..at { passed[earlier].module != attempt.module }
  }
}

// Where an attempt's grade stands among all grades, or 0 if it has none.
pub spec fn Attempt.order(self) -> Int {
  if @outcome is :graded(grade) { grade.order() } else { 0 }
}

pub spec fn is_best_first(passed: [Attempt]) -> Bool {
  every at, attempt in passed {
    every earlier in 0..at { passed[earlier].order() <= attempt.order() }
  }
}

// Says that one pass has a better grade than another. Any grade is better than none.
pub spec fn Attempt.is_better_than(self, other: Attempt) -> Bool {
  @outcome is :graded(ours)
    and if other.outcome is :graded(theirs) { ours.order() < theirs.order() }
}

// Says that the rule would rather count `one` than `other`, of two passes of a module.
pub spec fn is_preferred(rule: RepeatedPass, one: Attempt, other: Attempt) -> Bool {
  if rule is :best {
    one.is_better_than(other) or (not other.is_better_than(one) and one.date < other.date)
  } else {
    one.date < other.date or (one.date == other.date and one.is_better_than(other))
  }
}

// Says that this is a pass, and that the rule prefers no other pass of its module.
pub spec fn is_chosen(rule: RepeatedPass, attempts: [Attempt], pass: Attempt) -> Bool {
  pass.outcome != :failed and every other in attempts {
    if other.module == pass.module and other.outcome != :failed {
      not is_preferred(rule, other, pass)
    }
  }
}

pub fn Candidate.new(
  take regulations: Frozen<Regulations>,
  attempts: [Attempt],
  declared: Set<Text> = Set(),
) -> Candidate {
  claim identical(result.regulations, old regulations) and identical(result.declared, declared)
  claim every taken in result.choice { taken is none }

  // No result is made up, changed or lost.
  claim is_permutation(result.passed + result.set_aside, attempts)
  claim every pass in result.passed { attempts.has(pass) }

  // Every module that was passed is there.
  claim every attempt in attempts {
    if attempt.outcome != :failed {
      any pass in result.passed { pass.module == attempt.module }
    }
  }

  // Of several passes, it's the one that the regulations choose.
  claim every pass in result.passed { is_chosen(result.regulations.repeated_pass, attempts, pass) }

  var passed = List<Attempt>(), set_aside = List<Attempt>()
  ordered = attempts.sorted_by(each_one => (each_one.grade()?.order() else 0, each_one.module[..]))
  for at, attempt in ordered {
    invariant is_permutation(passed + set_aside, ordered[..at])
    invariant is_one_pass_each(passed) and is_best_first(passed)
    invariant every pass in passed { attempts.has(pass) }
    invariant every pass in passed {
      every later in at..ordered.size { pass.order() <= ordered[later].order() }
    }

    invariant every pass in passed { is_chosen(regulations.repeated_pass, attempts, pass) }
    invariant every done in 0..at {
      if is_chosen(regulations.repeated_pass, attempts, ordered[done]) {
        any pass in passed { pass.module == ordered[done].module }
      }
    }

    is_superseded = attempts.any(other => supersedes(regulations, other, attempt))
    is_repeat = passed.any(other => other.module == attempt.module)
    if attempt.outcome is :failed or is_superseded or is_repeat {
      set_aside.push(attempt)
    } else {
      passed.push(attempt)
    }
  }

  prove every attempt in attempts {
    if attempt.outcome != :failed {
      any pass in passed { pass.module == attempt.module }
    }
  } by {
    some_pass_is_chosen(regulations.repeated_pass, attempts, attempt)
  }

  set_aside.sort_by(attempt => (attempt.module[..], attempt.date))
  choice = List.filled<Size?>(regulations.areas.size, none)
  Candidate { regulations, passed, set_aside, declared, choice }
}

// Says whether `one` counts in place of `other`. A pass with a grade is better than one without.
fn supersedes(regulations: Regulations, one: Attempt, other: Attempt) -> Bool {
  claim if other.outcome != :failed {
    result
      == (one.module == other.module
        and one.outcome != :failed
        and is_preferred(regulations.repeated_pass, one, other))
  }

  if one.module != other.module or one.outcome is :failed { return false }
  grade = one.grade()?.order() else Int.max_value()
  other_grade = other.grade()?.order() else Int.max_value()
  match regulations.repeated_pass {
    :best => (grade, one.date) < (other_grade, other.date)
    // Under `not_allowed`, a second pass is refused when the results are read.
    :first | :not_allowed => (one.date, grade) < (other.date, other_grade)
  }
}

pub fn Candidate.credits(self) -> Credits { @passed.sum(attempt => Credits(attempt.credits)) }

// Lists the passes that improve on an earlier grade in their module, if the best pass counts.
pub fn Candidate.retakes(self) -> List<Attempt> {
  if @regulations.repeated_pass is not :best { return [] }
  graded = @set_aside.filter(attempt => attempt.grade() is not none)
  (@passed + graded).filter(pass => {
    graded.any(first => {
      first.module == pass.module
        and first.date < pass.date
        and supersedes(@regulations, pass, first)
    })
  })
}

pub fn Candidate.without(self, left_out: [Attempt]) -> Candidate {
  if left_out.is_empty() { return self }
  attempts = (@passed + @set_aside).filter(attempt => not left_out.has(attempt))
  Candidate.new(@regulations, attempts, @declared).taking(@choice)
}

// Lists the days of the passes that count now, in order.
pub fn Candidate.days_in_hindsight(self) -> List<time.Date> {
  var days = @passed.map(pass => pass.date).sorted()
  days.dedup()
  days
}

// Returns the results up to this day, as if the passes that count now were the only ones. So a
// module that is retaken later is left out, where `at_the_time_of` gives it its earlier grade.
pub fn Candidate.in_hindsight_until(self, day: time.Date) -> Candidate {
  passed = @passed.filter(pass => pass.date <= day)
  set_aside = @set_aside.filter(attempt => passed.any(pass => pass.module == attempt.module))
  Candidate { ..self, passed, set_aside }
}

// Lists the days on which a pass came to count, even if a retake replaced it later.
pub fn Candidate.days_at_the_time(self) -> List<time.Date> {
  earlier = @set_aside.filter(
    attempt => attempt.grade() is not none and @at_the_time_of(attempt.date).passed.has(attempt)
  )
  var days = (@days_in_hindsight() + earlier.map(pass => pass.date)).sorted()
  days.dedup()
  days
}

// Returns the results as they stood on this day, when later retakes hadn't replaced any grades yet.
pub fn Candidate.at_the_time_of(self, day: time.Date) -> Candidate {
  known = (@passed + @set_aside).filter(attempt => attempt.date <= day)
  replacing = @retakes().filter(retake => {
    retake.date > day and not known.any(attempt => supersedes(@regulations, attempt, retake))
  })

  @without(replacing).in_hindsight_until(day)
}

// Keeps the results, to see what they'd give under other rules.
pub fn Candidate.under(self, take regulations: Frozen<Regulations>) -> Candidate {
  Candidate { ..self, regulations }
}

pub fn Candidate.taking(self, take choice: Choice) -> Candidate { Candidate { ..self, choice } }

pub spec fn Candidate.differs_only_in_choice(self, other: Candidate) -> Bool {
  identical(@regulations, other.regulations)
    and @passed == other.passed
    and @set_aside == other.set_aside
    and identical(@declared, other.declared)
}

// Returns the position of the option that this area has taken.
pub fn Candidate.taken(self, place: Size) -> Size? { try @choice.get(place) }

pub fn Candidate.option(self, place: Size) -> read Option? {
  @regulations.areas[place].options.get(try @taken(place))
}

pub fn Candidate.accepts(self, place: Size, module: Str) -> Bool {
  @regulations.areas[place].accepts(module, @taken(place))
}
