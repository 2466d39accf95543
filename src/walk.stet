// Follows a student through the days, since a degree is earned on the first day whose passes
// suffice, and later ones only count if they improve its grade.
//
// The search for a placement can miss the best one, so what a student gets depends on the days that
// led there. That's why there are three walks over the days, and each keeps a promise of its own.
//
// 1. `at_the_time` is the main one. It takes each day as it stood then, so the day ends just as it
//    did in a run that was made on it, and later days have to beat what was earned by then.
// 2. `in_hindsight` starts again after each of a graduate's retakes, since the pass that was
//    replaced no longer dates anything. Like the first, it leaves the options open, and goes on
//    with swaps when the effort is low.
// 3. `as_if` finds what the student would have earned by declaring some options, or without some
//    retake, so that neither an open option nor a retake costs anything. It's asked about the same
//    results again and again, so it remembers its answers. It gives none when the effort is low.
//
// The first two have a budget each. Below them, `payer` names the budget that pays (effort.stet).
import time
import ./candidate { Attempt, Candidate }
import ./choosing { Round, Trial }
import ./day_search
import ./effort { Budget, Budgets, Effort, Exhausted }
import ./grades { Grade }
import ./graduation { Graduation, after_swaps }
import ./options { Choice }
import ./outlook
import ./regrouping { Catalog }
import ./swaps

// What all of one student's walks share.
type Walks {
  budgets: Budgets,
  catalog: Catalog = Catalog.new(),
  idle_until: time.Date? = none,  // No choice earns anything up to this day.
  remembered: Map<Supposition, Progress> = Map(),
}

// The options and the results that `as_if` was asked about.
data Supposition { choice: Choice, passed: List<Attempt>, set_aside: List<Attempt> }

// Where one walk has got to.
type Progress {
  best: Graduation? = none,  // It has the passes up to the day on which it was found.
  searched_on: time.Date? = none,  // the last day whose search was finished
  had_best_grade_on: time.Date? = none,  // the last day known to have none better
  has_tried_all_retakes: Bool = true,  // by following the results without each one
  hope: Grade? = none,  // what the choices of options that the last day left unsettled might give
}

// A degree that was earned only ever gives way to one with a better final grade.
spec fn Progress.is_no_worse_than(self, before: Progress) -> Bool {
  if before.best is some(then) {
    @best is some(now) and (identical(now, then) or grades.is_better(now.grade(), then.grade()))
  }
}

// Returns the degree of a candidate who isn't known to lack anything. It fails if it reaches the
// limit with nothing settled.
pub fn find_degree(candidate: Candidate, take budgets: Budgets) -> Graduation {
  claim if succeeds { result.candidate.differs_only_in_choice(candidate) }

  var walks = Walks { budgets }
  days = candidate.days_at_the_time()
  progress = walks.at_the_time(candidate, days)
  earned = progress.best else fail Exhausted {}

  // Only a search of all passes shows that no grade can count.
  if earned.grade() is none and progress.searched_on != days.last() { fail Exhausted {} }
  whole = candidate.taking(earned.candidate.choice)
  var degree = earned.with_later_passes(whole, edit walks.budgets.of(:days))
  might_do_better = grades.is_better(progress.hope, degree.grade())
  if might_do_better and options.could_declare_others(degree.candidate) { degree.warn_of_options() }
  degree
}

fn Walks.at_the_time(edit self, candidate: Candidate, days: [time.Date]) -> Progress {
  var progress = Progress {}
  for day in days {
    so_far = candidate.at_the_time_of(day)
    has_retake = so_far.retakes().any(retake => retake.date == day and so_far.passed.has(retake))
    if has_retake and progress.best is not none {
      @take_day_of_retake(edit progress, so_far, day)
    } else {
      @take_day(edit progress, so_far, day, payer: :days)
    }

    if progress.best is none and progress.searched_on == day { @idle_until = day }
  }

  progress
}

fn Walks.in_hindsight(edit self, so_far: Candidate) -> Progress {
  var progress = Progress {}
  for day in so_far.days_in_hindsight().filter(one => not @is_idle(one)) {
    @take_day(edit progress, so_far.in_hindsight_until(day), day, payer: :replays)
  }

  progress
}

// Returns what a student with just these results and options has earned, or none if the effort is
// too low to search on each day. It goes by the days in hindsight.
fn Walks.as_if(edit self, so_far: Candidate, payer: Budget) -> Progress? {
  key = Supposition { choice: so_far.choice, passed: so_far.passed, set_aside: so_far.set_aside }
  if @remembered.get(key) is some(known) { return known }
  if not @budgets.of(payer).allows_searches() { return none }

  var days = so_far.days_in_hindsight(), progress = Progress {}
  day = days.pop() else return progress
  if days.last() is some(before) and not @is_idle(before) {
    progress = try @as_if(so_far.in_hindsight_until(before), payer)
    if not @budgets.of(payer).allows_searches() { return none }
  }

  @place_day(edit progress, so_far, day, payer)
  @remembered[key] = progress
  progress
}

fn Walks.is_idle(self, day: time.Date) -> Bool { @idle_until is some(last) and day <= last }

// Takes the passes up to the next day.
fn Walks.take_day(
  edit self,
  edit progress: Progress,
  so_far: Candidate,
  day: time.Date,
  payer: Budget,
) {
  claim progress.is_no_worse_than(old progress)

  if options.places(so_far.regulations.areas).is_empty() {
    @place_day(edit progress, so_far, day, payer)
  } else {
    @choose_on_day(edit progress, so_far, day, payer)
  }
}

// Does that for a graduate who has improved a module. If going through the days again gives less,
// the student keeps the placement.
fn Walks.take_day_of_retake(edit self, edit progress: Progress, so_far: Candidate, day: time.Date) {
  claim not grades.is_better((old progress).best?.grade(), progress.best?.grade())

  earned = progress.best else panic("this is for graduates")
  again = @in_hindsight(so_far) catch _ { Progress {} }
  if again.best is some(degree) and not grades.is_better(earned.grade(), degree.grade()) {
    progress = again
  } else {
    progress.best = earned.with_retakes(so_far, edit @budgets.of(:days))
    @take_day(edit progress, so_far, day, payer: :days)
  }
}

// Takes the next day of a candidate who has no options left to choose.
fn Walks.place_day(
  edit self,
  edit progress: Progress,
  so_far: Candidate,
  day: time.Date,
  payer: Budget,
) {
  claim progress.is_no_worse_than(old progress)

  progress.search(so_far, day, edit @catalog, edit @budgets.of(payer))
  progress.swap_in(so_far, day, edit @budgets.of(payer))
  @try_without_retakes(edit progress, so_far, day)
}

// Does the same for a candidate who has.
fn Walks.choose_on_day(
  edit self,
  edit progress: Progress,
  so_far: Candidate,
  day: time.Date,
  payer: Budget,
) {
  claim progress.is_no_worse_than(old progress)

  var round = Round.new(so_far, progress.best, edit @budgets.of(payer))
  @try_choices(edit round, payer) catch _ { round.give_up() }
  if round.is_complete { progress.searched_on = day }
  progress.hope = round.hope
  if round.best is some(fresh) { progress.keep_if_better(fresh) }
  choice = progress.best?.candidate.choice else return
  progress.swap_in(so_far.taking(choice), day, edit @budgets.of(payer))
}

// A choice is only brought up to date on a day when it might win.
fn Walks.try_choices(edit self, edit round: Round, payer: Budget) {
  while round.next_contender(edit @budgets.of(payer)) is some(contender) {
    round.record(contender, @try_choice(contender.candidate, payer))
  }
}

// Brings a complete choice up to this day. If the effort is too low, it only searches this day.
fn Walks.try_choice(edit self, so_far: Candidate, payer: Budget) -> Trial {
  progress = @as_if(so_far, payer) else {
    found = day_search.find(so_far, edit @catalog, edit @budgets.of(payer)) catch _ {
      return Trial {}
    }

    return Trial { degree: found?.degree, is_searched: true }
  }

  is_searched = progress.searched_on == so_far.days_in_hindsight().last()
  is_settled = is_searched and progress.has_tried_all_retakes
  Trial { degree: progress.best, is_searched, is_settled }
}

// Tries the placements that these results would have led to without any one of their retakes.
fn Walks.try_without_retakes(
  edit self,
  edit progress: Progress,
  so_far: Candidate,
  day: time.Date,
) {
  claim progress.is_no_worse_than(old progress)

  // Worse grades never beat the best of all placements. Nor do they decide whether there is one,
  // or whether a grade can count.
  if progress.had_best_grade_on == day { return }
  if progress.best?.grade() is none and progress.searched_on == day { return }
  for retake in so_far.retakes() {
    invariant progress.is_no_worse_than(old progress)

    detour = @without_retake(so_far, retake, to_beat: progress.best?.grade()) catch _ {
      Detour { is_complete: false }
    }

    if detour.degree is some(degree) { progress.keep_if_better(degree) }
    if not detour.is_complete { progress.has_tried_all_retakes = false }
  }
}

// What one retake's absence leads to, with the grades that the student really has.
data Detour { degree: Graduation? = none, is_complete: Bool = true }

fn Walks.without_retake(edit self, so_far: Candidate, retake: Attempt, to_beat: Grade?) -> Detour {
  @budgets.of(:detours).spend(10 * so_far.passed.size * so_far.passed.size)
  without = so_far.without([retake])
  mean = outlook.lowest_mean(without, edit @budgets.of(:detours)) else return Detour {}
  if not grades.is_better(outlook.printed(mean, so_far.regulations.rounding), to_beat) {
    return Detour {}
  }

  other = @as_if(without, payer: :detours) else return Detour { is_complete: false }
  earned = other.best else return Detour { is_complete: other.has_tried_all_retakes }
  Detour {
    degree: earned.with_retakes(so_far, edit @budgets.of(:detours)),
    is_complete: other.has_tried_all_retakes,
  }
}

// Sees whether a search of this day's passes improves the degree.
fn Progress.search(
  edit self,
  so_far: Candidate,
  day: time.Date,
  edit catalog: Catalog,
  edit effort: Effort,
) {
  claim @is_no_worse_than(old self)

  effort.spend(so_far.passed.size * (30 + 10 * so_far.regulations.areas.size))
  if @best?.grade() is not none and not effort.allows_searches() { return }

  // If this search is too hard, another day's may be easy.
  found = day_search.find(so_far, edit catalog, edit effort) catch _ { none }
  fresh = found else return
  @searched_on = day
  if fresh.has_best_grade { @had_best_grade_on = day }
  @keep_if_better(fresh.degree)
}

// Sees whether swaps with this day's passes improve the degree.
fn Progress.swap_in(edit self, so_far: Candidate, day: time.Date, edit effort: Effort) {
  best = @best else return
  kept = best.placement_of(so_far)

  // Swaps of earlier passes have been tried, and further passes don't change what they give.
  is_worth_swapping = effort.allows_chains_of_swaps() or any module, pass in so_far.passed {
    pass.date == day and swaps.has_gain_with(so_far, kept, best.grade(), module, edit effort)
  }

  if is_worth_swapping { @keep_if_better(after_swaps(so_far, kept, edit effort)) }
}

fn Progress.keep_if_better(edit self, take other: Graduation) {
  if @best is not some(best) or grades.is_better(other.grade(), best.grade()) { @best = other }
}
