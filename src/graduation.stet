// Decides whether a candidate graduates. A certificate takes a Graduation, which only this module
// can make.
import time
import ./calculation { Calculation, calculate }
import ./candidate { Attempt, Candidate }
import ./choosing { Round }
import ./conflicts
import ./day_search
import ./effort { Effort, Exhausted, usual_limit }
import ./formulas { is_calculation_of }
import ./grades { Grade }
import ./histories { Histories, Offer }
import ./language { Words }
import ./options { keeps_options }
import ./placement { Placement, keeps_surplus_rules, meets_requirements }
import ./regrouping { Catalog }
import ./regulations { is_rating_of }
import ./shortfalls { Shortfall }
import ./swaps { Alternative, Swap, gains_nothing }

pub type Graduation {
  pub readonly candidate: Candidate,
  pub readonly placement: Placement,
  pub readonly calculation: Calculation,

  // The limit on effort was reached, so declaring some options might give a better grade.
  pub readonly has_unsettled_options: Bool = false,
}
  // Every requirement is met.
  claim meets_requirements(@candidate, @placement) and keeps_surplus_rules(@candidate, @placement)

  // The candidate has taken options that the regulations allow, and those that were declared.
  claim keeps_options(@candidate)

  // The grades are those of this placement.
  claim @calculation == calculate(@candidate, @placement)

  // Each placed module counts once, and the grades follow from the regulations' formulas.
  claim is_calculation_of(@candidate, @placement, @calculation)

  // No single permitted swap would give a better final grade.
  claim every swap: Swap { gains_nothing(@candidate, @placement, @calculation, swap) }

pub type Decision = graduated(Graduation) | not_yet(Candidate, List<Shortfall>)

// A degree is earned on the first day whose passes suffice, and later ones only count if they
// improve its grade. This fails if it reaches the limit with nothing settled, which is no refusal.
pub fn decide(take candidate: Candidate, limit: Size = usual_limit) -> Decision {
  claim if succeeds { result.candidate().differs_only_in_choice(old candidate) }
  claim if succeeds and result is :not_yet(refused, _) { identical(refused, old candidate) }
  claim if succeeds and result is :not_yet(refused, reasons) {
    not reasons.is_empty() and every reason in reasons { reason.is_justified(refused) }
  }

  var for_reasons = Effort(limit, searches: 10)
  unmet = shortfalls.find(candidate, edit for_reasons)
  if not unmet.is_empty() { return :not_yet(candidate, unmet) }

  // That took one search, and another if there are further rules. All of their shares are deducted,
  // since the work on a day mustn't depend on later results. So each day ends here just as it did
  // in a run that was made on that day. The searches are smaller here, so that many hard days fit
  // in.
  searches = if conflicts.all_rules(candidate.regulations).is_empty() { 1 } else { 2 }
  steps = limit - searches * (limit / 10)
  var effort = Effort(steps, searches: 14)

  // The work on retakes has its own steps, and searches of the same size.
  var for_replays = Effort(steps, searches: 14)
  var progress = Progress.new(), histories = Histories.new(Effort(3 * steps, searches: 3 * 14))
  days = candidate.days_at_the_time()
  for day in days {
    so_far = candidate.at_the_time_of(day)
    has_retake = so_far.retakes().any(retake => retake.date == day and so_far.passed.has(retake))
    if has_retake and progress.best is not none {
      progress.take_day_of_retake(so_far, day, edit histories, edit effort, edit for_replays)
    } else {
      progress.take_day(so_far, day, edit histories, edit effort)
    }

    if progress.best is none and progress.searched_on == day { histories.idle_until = day }
  }

  earned = progress.best else fail Exhausted {}

  // Only a search of all passes shows that no grade can count.
  if earned.grade() is none and progress.searched_on != days.last() { fail Exhausted {} }
  var degree = earned.with_later_passes(candidate.taking(earned.candidate.choice), edit effort)
  degree.has_unsettled_options = grades.is_better(progress.hope, degree.grade())
    and options.could_declare_others(degree.candidate)
  :graduated(degree)
}

// Once there's a grade, only single swaps are promised. So as the effort runs low, the search stops
// first, and then the chains of swaps that only gain together. These are percentages of the limit.
pub const left_to_search = 65
const left_to_swap = 30

// Follows a student's passes day by day.
pub type Progress {
  pub readonly best: Graduation? = none,  // It has the passes up to the day on which it was found.
  pub readonly searched_on: time.Date? = none,  // the last day whose search was finished
  pub readonly had_best_grade_on: time.Date? = none,  // the last day known to have none better
  pub readonly has_tried_all_retakes: Bool = true,  // by following the results without each one
  hope: Grade? = none,  // what the choices of options that the last day left unsettled might give
}

pub fn Progress.new() -> Progress { Progress {} }

// A degree that was earned only ever gives way to one with a better final grade.
pub spec fn Progress.is_no_worse_than(self, before: Progress) -> Bool {
  if before.best is some(then) {
    @best is some(now) and (identical(now, then) or grades.is_better(now.grade(), then.grade()))
  }
}

// Takes the passes up to the next day.
fn Progress.take_day(
  edit self,
  so_far: Candidate,
  day: time.Date,
  edit histories: Histories,
  edit effort: Effort,
) {
  claim @is_no_worse_than(old self)

  if options.places(so_far.regulations.areas).is_empty() {
    @advance(so_far, day, edit histories.catalog, edit effort)
    histories.try_without_retakes(so_far, edit self, edit effort)
  } else {
    @advance_by_choosing(so_far, day, edit histories, edit effort)
  }
}

// Does that for a graduate who has improved a module. Its earlier pass no longer dates anything, so
// the days are gone through again without it. If that gives less, the student keeps the placement.
fn Progress.take_day_of_retake(
  edit self,
  so_far: Candidate,
  day: time.Date,
  edit histories: Histories,
  edit effort: Effort,
  edit for_replays: Effort,
) {
  claim not grades.is_better((old @best)?.grade(), @best?.grade())

  earned = @best else panic("this is for graduates")
  again = replay(so_far, edit histories, edit for_replays) catch _ { Progress.new() }
  if again.best is some(degree) and not grades.is_better(earned.grade(), degree.grade()) {
    self = again
  } else {
    @best = earned.with_retakes(so_far, edit effort)
    @take_day(so_far, day, edit histories, edit effort)
  }
}

fn replay(so_far: Candidate, edit histories: Histories, edit effort: Effort) -> Progress {
  var progress = Progress.new()
  for day in so_far.days_in_hindsight().filter(one => not histories.is_idle(one)) {
    progress.take_day(so_far.in_hindsight_until(day), day, edit histories, edit effort)
  }

  progress
}

// Takes the next day of a candidate who has no options left to choose.
pub fn Progress.advance(
  edit self,
  so_far: Candidate,
  day: time.Date,
  edit catalog: Catalog,
  edit effort: Effort,
) {
  claim @is_no_worse_than(old self)

  effort.spend(so_far.passed.size * (30 + 10 * so_far.regulations.areas.size))
  if @best?.grade() is none or effort.has_left(percent: left_to_search) {
    // If this search is too hard, another day's may be easy.
    found = day_search.find(so_far, edit catalog, edit effort) catch _ { none }
    if found is some(fresh) {
      @searched_on = day
      if fresh.has_best_grade { @had_best_grade_on = day }
      @offer(fresh.degree)
    }
  }

  @swap_in(so_far, day, edit effort)
}

// Does the same for a candidate who has.
fn Progress.advance_by_choosing(
  edit self,
  so_far: Candidate,
  day: time.Date,
  edit histories: Histories,
  edit effort: Effort,
) {
  claim @is_no_worse_than(old self)

  var round = Round.new(so_far, @best, edit effort)
  histories.try_choices(edit round, edit effort) catch _ { round.give_up() }
  if round.is_complete { @searched_on = day }
  @hope = round.hope
  if round.best is some(fresh) { @offer(fresh) }
  choice = @best?.candidate.choice else return
  @swap_in(so_far.taking(choice), day, edit effort)
}

// Sees whether swaps with this day's passes improve the degree.
fn Progress.swap_in(edit self, so_far: Candidate, day: time.Date, edit effort: Effort) {
  best = @best else return
  kept = best.placement_of(so_far)

  // Swaps of earlier passes have been tried, and further passes don't change what they give.
  is_worth_swapping = effort.has_left(percent: left_to_swap) or any module, pass in so_far.passed {
    pass.date == day and swaps.has_gain_with(so_far, kept, best.grade(), module, edit effort)
  }

  if is_worth_swapping { @offer(after_swaps(so_far, kept, edit effort)) }
}

pub fn Progress.take_offer(edit self, found: Offer) {
  claim @is_no_worse_than(old self)

  if found.degree is some(degree) { @offer(degree) }
  if not found.is_complete { @has_tried_all_retakes = false }
}

fn Progress.offer(edit self, take other: Graduation) {
  if @best is not some(best) or grades.is_better(other.grade(), best.grade()) { @best = other }
}

// Places the modules as this graduation does, and lists any further ones as additional.
fn Graduation.placement_of(self, later: Candidate) -> Placement {
  later.passed.map(pass => {
    @placement[try @candidate.passed.find_where(own => own.module == pass.module)]
  })
}

// Starts from this placement, for a student who has improved some of its grades.
pub fn Graduation.with_retakes(self, improved: Candidate, edit effort: Effort) -> Graduation {
  claim if succeeds { not grades.is_better(@grade(), result.grade()) }

  degree = after_swaps(improved.taking(@candidate.choice), @placement_of(improved), edit effort)
  if grades.is_better(@grade(), degree.grade()) { panic("better grades made a placement worse") }
  degree
}

// Returns the same degree, for a student whose further passes don't improve it.
fn Graduation.with_later_passes(self, later: Candidate, edit effort: Effort) -> Graduation {
  claim if succeeds { identical(result.candidate, later) }

  kept = @placement_of(later)
  if not placement.is_permitted(later, kept) { panic("additional modules broke the regulations") }
  if not options.are_kept(later) { panic("a degree's options were changed") }
  same = Alternative { calculation: calculate(later, kept), placement: kept }
  if swaps.has_gain(later, same, edit effort) { panic("a swap with a later pass was missed") }
  Graduation { candidate: later, placement: same.placement, calculation: same.calculation }
}

// Improves a permitted placement until no swap does, and makes the degree of that.
pub fn after_swaps(candidate: Candidate, start: Placement, edit effort: Effort) -> Graduation {
  if not placement.is_permitted(candidate, start) { panic("a search broke the regulations") }
  if not options.are_kept(candidate) { panic("a search took options that it mustn't") }
  best = swaps.improve(candidate, start, edit effort)
  Graduation { candidate, placement: best.placement, calculation: best.calculation }
}

// Says that some of this passed module's credits count toward the degree.
pub spec fn Graduation.counts(self, module: Int) -> Bool {
  any area in @calculation.areas {
    any line in area.lines { line.module == module and line.counted > 0 }
  }
}

// Lists the modules that count, area by area.
pub fn Graduation.counted_modules(self) -> List<Attempt> {
  claim every module, attempt in @candidate.passed {
    if @counts(module) { result.has(attempt) }
  }

  claim every listed in result {
    any module, attempt in @candidate.passed { @counts(module) and attempt == listed }
  }

  @calculation.areas
    .flat_map(area => area.lines)
    .filter(line => line.counted > 0)
    .map(line => @candidate.passed[line.module])
}

// Lists the passed modules that count toward no area.
pub fn Graduation.additional_modules(self) -> List<Attempt> {
  claim every module, attempt in @candidate.passed {
    result.has(attempt) == (@placement[module] is none)
  }

  var additional = List<Attempt>()
  for module, place in @placement {
    invariant every at, attempt in @candidate.passed {
      additional.has(attempt) == (at < module and @placement[at] is none)
    }

    if place is none { additional.push(@candidate.passed[module]) }
  }

  additional
}

// A degree is completed on the day of the last result that counts toward it.
pub fn Graduation.completed_on(self) -> time.Date {
  claim every module, attempt in @candidate.passed {
    if @counts(module) { attempt.date <= result }
  }

  claim any module, attempt in @candidate.passed { @counts(module) and attempt.date == result }

  @counted_modules().map(attempt => attempt.date).max() else panic("a degree requires some credits")
}

// Returns the final grade as it's printed, or none for a student who has passed without one.
pub fn Graduation.grade(self) -> Grade? { @calculation.final?.rounded }

// The rating goes by the final grade as it's printed, and not by the exact mean.
pub fn Graduation.rating(self) -> Words? {
  claim if @calculation.final is some(final) {
    result is some(name) and is_rating_of(@candidate.regulations.ratings, final.rounded, name)
  } else {
    result is none
  }

  @candidate.regulations.rating(try @grade())
}

pub fn Decision.candidate(self) -> read Candidate {
  match self {
    :graduated(graduation) => graduation.candidate
    :not_yet(candidate, _) => candidate
  }
}
