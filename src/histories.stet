// Follows a student's results day by day, with any choice of options, and remembers where that led.
import time
import ./candidate { Attempt, Candidate }
import ./effort { Effort }
import ./graduation { Progress, left_to_search }
import ./options { Choice }
import ./regrouping { Catalog }

pub type Histories {
  pub catalog: Catalog = Catalog.new(),
  pub idle_until: time.Date? = none,  // No choice earns anything up to this day.
  followed: Map<Case, Progress> = Map(),
}

data Case { choice: Choice, passed: List<Attempt>, set_aside: List<Attempt> }

pub fn Histories.new() -> Histories { Histories {} }

// Returns what a student with just these results and options has earned, or none if the effort is
// too low to search on each day.
pub fn Histories.follow(edit self, so_far: Candidate, edit effort: Effort) -> Progress? {
  case = Case { choice: so_far.choice, passed: so_far.passed, set_aside: so_far.set_aside }
  if @followed.get(case) is some(known) { return known }
  if not effort.has_left(percent: left_to_search) { return none }

  var days = so_far.days(), progress = Progress.new()
  day = days.pop() else return progress
  if days.last() is some(before) and not @is_idle(before) {
    progress = try @follow(so_far.until(before), edit effort)
    if not effort.has_left(percent: left_to_search) { return none }
  }

  progress.advance(so_far, day, edit @catalog, edit effort)
  @followed[case] = progress
  progress
}

pub fn Histories.is_idle(self, day: time.Date) -> Bool { @idle_until is some(last) and day <= last }
