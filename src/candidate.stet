// A student's results under their regulations, with one result for each module that they passed.
import time
import ./grades { Credits, Grade, PassingGrade }
import ./language { Words }
import ./regulations { Regulations, StatedCredits }

pub type Outcome =
  | graded(PassingGrade)
  | passed      // The module has no grades.
  | recognized  // It was passed elsewhere, and is credited without a grade.
  | failed

pub data Attempt {
  module: Text,
  credits: StatedCredits,
  outcome: Outcome,
  date: time.Date,
  topic: Words? = none,
}

pub fn Attempt.grade(self) -> PassingGrade? {
  if @outcome is :graded(grade) { grade } else { none }
}

pub type Candidate {
  pub readonly regulations: Frozen<Regulations>,

  // Ungraded modules come first, and then the others from best to worst. Surplus credits are cut
  // in this order, from the end.
  pub readonly passed: List<Attempt>,

  // Failed attempts, and passes that another one takes the place of.
  pub readonly set_aside: List<Attempt>,
}
  claim is_one_pass_each(@passed)

// No module is there twice, however often it was taken, and no failed attempt is there at all.
pub spec fn is_one_pass_each(passed: [Attempt]) -> Bool {
  every at, attempt in passed {
    attempt.outcome != :failed
      and every earlier in 0..at { passed[earlier].module != attempt.module }
  }
}

pub fn Candidate.new(take regulations: Frozen<Regulations>, attempts: [Attempt]) -> Candidate {
  var passed = List<Attempt>(), set_aside = List<Attempt>()
  for attempt in attempts.sorted_by(each_one => (each_one.grade() else 0, each_one.module[..])) {
    is_superseded = attempts.any(other => supersedes(regulations, other, attempt))
    is_repeat = passed.any(other => other.module == attempt.module)
    if attempt.outcome is :failed or is_superseded or is_repeat {
      set_aside.push(attempt)
    } else {
      passed.push(attempt)
    }
  }

  set_aside.sort_by(attempt => (attempt.module[..], attempt.date))
  Candidate { regulations, passed, set_aside }
}

// Says whether `one` counts in place of `other`. A pass with a grade is better than one without.
fn supersedes(regulations: Regulations, one: Attempt, other: Attempt) -> Bool {
  if one.module != other.module or one.outcome is :failed { return false }
  grade: Grade = one.grade() else grades.worst_grade
  other_grade: Grade = other.grade() else grades.worst_grade
  match regulations.repeated_pass {
    :best => (grade, one.date) < (other_grade, other.date)
    // Under `not_allowed`, a second pass is refused when the results are read.
    :first | :not_allowed => (one.date, grade) < (other.date, other_grade)
  }
}

pub fn Candidate.credits(self) -> Credits { @passed.sum(attempt => Credits(attempt.credits)) }
