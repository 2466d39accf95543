// Follows a student's results day by day, with any choice of options, and remembers where that led.
//
// The search for a placement can miss the best one, so worse grades may lead it to a better one. To
// be sure that no retake costs anything, the results are also followed without each of them.
import time
import ./candidate { Attempt, Candidate }
import ./choosing { Round, Trial }
import ./day_search
import ./effort { Effort }
import ./grades { Grade }
import ./graduation { Graduation, Progress, left_to_search }
import ./options { Choice }
import ./outlook
import ./regrouping { Catalog }

pub type Histories {
  pub catalog: Catalog = Catalog.new(),
  pub idle_until: time.Date? = none,  // No choice earns anything up to this day.
  followed: Map<Case, Progress> = Map(),

  // Results without a retake have their own effort, so that they take nothing from the days to
  // come. It's none while it's passed along as `effort`.
  for_retakes: Effort?,
}

data Case { choice: Choice, passed: List<Attempt>, set_aside: List<Attempt> }

pub fn Histories.new(take for_retakes: Effort) -> Histories { Histories { for_retakes } }

// Returns what a student with just these results and options has earned, or none if the effort is
// too low to search on each day.
fn Histories.follow(edit self, so_far: Candidate, edit effort: Effort) -> Progress? {
  case = Case { choice: so_far.choice, passed: so_far.passed, set_aside: so_far.set_aside }
  if @followed.get(case) is some(known) { return known }
  if not effort.has_left(percent: left_to_search) { return none }

  var days = so_far.days_in_hindsight(), progress = Progress.new()
  day = days.pop() else return progress
  if days.last() is some(before) and not @is_idle(before) {
    progress = try @follow(so_far.in_hindsight_until(before), edit effort)
    if not effort.has_left(percent: left_to_search) { return none }
  }

  progress.advance(so_far, day, edit @catalog, edit effort)
  @try_without_retakes(so_far, edit progress, edit effort)
  @followed[case] = progress
  progress
}

// Each choice is followed through the days on its own, just as it would be if the student had
// declared it. But a choice is only brought up to date on a day when it might win.
pub fn Histories.try_choices(edit self, edit round: Round, edit effort: Effort) {
  while round.next_contender(edit effort) is some(contender) {
    round.record(contender, @try_choice(contender.candidate, edit effort))
  }
}

// Brings a complete choice up to this day. If the effort is too low, it only searches this day.
fn Histories.try_choice(edit self, so_far: Candidate, edit effort: Effort) -> Trial {
  progress = @follow(so_far, edit effort) else {
    found = day_search.find(so_far, edit @catalog, edit effort) catch _ { return Trial {} }
    return Trial { degree: found?.degree, is_searched: true }
  }

  is_searched = progress.searched_on == so_far.days_in_hindsight().last()
  is_settled = is_searched and progress.has_tried_all_retakes
  Trial { degree: progress.best, is_searched, is_settled }
}

// Offers the placements that these results would have led to without any one of their retakes.
pub fn Histories.try_without_retakes(
  edit self,
  so_far: Candidate,
  edit progress: Progress,
  edit effort: Effort,
) {
  claim progress.is_no_worse_than(old progress)

  // Worse grades never beat the best of all placements. Nor do they decide whether there is one,
  // or whether a grade can count.
  day = so_far.days_in_hindsight().last()
  if progress.had_best_grade_on == day { return }
  if progress.best?.grade() is none and progress.searched_on == day { return }
  for retake in so_far.retakes() {
    invariant progress.is_no_worse_than(old progress)

    to_beat = progress.best?.grade()
    var own = @for_retakes.take()
    edit paying = own else effort
    found = @without_retake(so_far, retake, to_beat, edit paying) catch _ {
      Offer { is_complete: false }
    }

    @for_retakes = own
    progress.take_offer(found)
  }
}

// What one retake's absence leads to, with the grades that the student really has.
pub data Offer { degree: Graduation? = none, is_complete: Bool = true }

fn Histories.without_retake(
  edit self,
  so_far: Candidate,
  retake: Attempt,
  to_beat: Grade?,
  edit effort: Effort,
) -> Offer {
  effort.spend(10 * so_far.passed.size * so_far.passed.size)
  without = so_far.without([retake])
  mean = outlook.lowest_mean(without, edit effort) else return Offer {}
  if not grades.is_better(outlook.printed(mean, so_far.regulations.rounding), to_beat) {
    return Offer {}
  }

  other = @follow(without, edit effort) else return Offer { is_complete: false }
  earned = other.best else return Offer { is_complete: other.has_tried_all_retakes }
  Offer {
    degree: earned.with_retakes(so_far, edit effort),
    is_complete: other.has_tried_all_retakes,
  }
}

pub fn Histories.is_idle(self, day: time.Date) -> Bool { @idle_until is some(last) and day <= last }
