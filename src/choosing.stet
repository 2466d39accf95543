// Chooses among a student's options, day by day.
//
// Each choice is followed through the days on its own, just as it would be if the student had
// declared it. So leaving an option open can't be worse, even where the search for a placement
// misses the best one. But a choice is only brought up to date on a day when it might win.
import time
import ./candidate { Candidate }
import ./day_search
import ./effort { Effort, Exhausted }
import ./filling
import ./grades { Grade }
import ./graduation { Graduation, left_to_search }
import ./histories { Histories }
import ./options { Choice, Menu }
import ./outlook
import ./regrouping { Catalog }
import ./shortfalls

// Below this percentage of the limit, the rest is kept for the swaps.
const left_to_choose = 15

// The best degree of one day, if that's better than the earlier one.
pub data Chosen {
  best: Graduation? = none,
  is_complete: Bool = true,

  // The best grade that a choice might give, of those that the limit kept from being followed.
  hope: Grade? = none,
}

// One day's search.
type Round {
  so_far: Candidate,
  menu: Menu,
  earlier: Rank,
  left_at_start: Size,  // of the effort
  found: Chosen = Chosen {},
  best_waiting: Rank = grades.best_grade,  // of the choices that aren't done yet
}

// Lower is better: a final grade, then a degree without one, and then no degree.
type Rank = Grade

const no_grade: Rank = 5
const no_degree: Rank = 6

fn rank(degree: Graduation?) -> Rank {
  earned = degree else return no_degree
  earned.grade() else no_grade
}

// Lower is listed first. For a choice that isn't complete, it's the least that it can come to.
fn order(choice: Choice) -> List<Size> { choice.map(taken => taken else 0) }

// A choice that may not be complete yet, with the best that it could lead to.
data Prospect { choice: Choice, mean: F64, rank: Rank }

fn is_before(one: Prospect, other: Prospect) -> Bool {
  if one.mean == other.mean {
    order(one.choice) < order(other.choice)
  } else {
    one.mean < other.mean
  }
}

pub fn search(
  so_far: Candidate,
  earlier: Graduation?,
  edit histories: Histories,
  edit effort: Effort,
) -> Chosen {
  places = options.places(so_far.regulations.areas)
  menu = Menu.of(so_far, places, edit effort)
  var round = Round { so_far, menu, earlier: rank(earlier), left_at_start: effort.left }

  round.try_choices(places, edit histories, edit effort) catch _ {
    round.found.is_complete = false
    round.leave_unsettled(round.best_waiting)
  }

  round.found
}

fn Round.leave_unsettled(edit self, hope: Rank) {
  if hope < (@found.hope else no_grade) { @found.hope = hope }
}

// Takes the most promising of the waiting choices each time, and completes it in the most promising
// way. So a good degree is found early, and then most other choices have no hope of beating it.
fn Round.try_choices(edit self, places: [Size], edit histories: Histories, edit effort: Effort) {
  var waiting = Heap<Prospect>(), next: Prospect? = @prospect(@so_far.choice, edit effort)
  while (next.take() else waiting.pop(is_before)) is some(prospect) {
    if not @could_win(prospect) { continue }
    @best_waiting = min(prospect.rank, waiting.peek()?.rank else no_degree)
    if not @may_go_on(effort) { fail Exhausted {} }
    candidate = @so_far.taking(prospect.choice)
    effort.spend(2 * options.look_steps(candidate))
    if shortfalls.are_plain(candidate) or filling.is_quickly_refuted(candidate, edit effort) {
      continue
    }

    place = places.first_where(place => prospect.choice[place] is none) else {
      if not @follow(candidate, edit histories, edit effort) { @leave_unsettled(prospect.rank) }
      continue
    }

    var branches = @menu.branches(prospect.choice, place, edit effort)
      .map(choice => @prospect(choice, edit effort))
    branches.sort_with((one, other) => is_before(other, one))
    next = branches.pop()
    for branch in take branches { waiting.push(branch, is_before) }
  }
}

fn Round.prospect(self, choice: Choice, edit effort: Effort) -> Prospect {
  mean = outlook.lowest_mean(@so_far.taking(choice), edit effort)
    else return Prospect { choice, mean: F64.infinity(), rank: no_grade }
  Prospect { choice, mean, rank: outlook.printed(mean, @so_far.regulations.rounding) }
}

fn Round.could_win(self, prospect: Prospect) -> Bool {
  best = @found.best else return prospect.rank < @earlier
  (prospect.rank, order(prospect.choice)) < (rank(best), order(best.candidate.choice))
}

// Until there's a grade, a day gets a quarter of what's left, so that an easier one can follow it.
// After that, once the effort runs low, it gets a twentieth for its best prospects.
fn Round.may_go_on(self, effort: Effort) -> Bool {
  spent = @left_at_start - effort.left
  if min(@earlier, rank(@found.best)) >= no_grade { return spent <= @left_at_start / 4 }
  effort.has_left(percent: left_to_search)
    or (effort.has_left(percent: left_to_choose) and spent <= @left_at_start / 20)
}

// Brings a complete choice up to this day. If the effort is too low, it only searches this day.
// Returns whether the choice is settled.
fn Round.follow(
  edit self,
  candidate: Candidate,
  edit histories: Histories,
  edit effort: Effort,
) -> Bool {
  progress = histories.follow(candidate, edit effort) else {
    @search(candidate, edit histories.catalog, edit effort)
    return false
  }

  if progress.best is some(degree) { @offer(degree) }
  is_searched = progress.searched_on == @so_far.days_in_hindsight().last()
  if not is_searched { @found.is_complete = false }
  is_searched and progress.has_tried_all_retakes
}

fn Round.search(edit self, candidate: Candidate, edit catalog: Catalog, edit effort: Effort) {
  searched = day_search.find(candidate, edit catalog, edit effort) catch _ {
    @found.is_complete = false
    return
  }

  if searched is some(earned) { @offer(earned.degree) }
}

// The best printed grade wins, then the earliest date, and then the options that are listed first.
fn Round.offer(edit self, degree: Graduation) {
  if rank(degree) >= @earlier { return }
  if @found.best is not some(best) or standing(degree) < standing(best) { @found.best = degree }
}

fn standing(degree: Graduation) -> (Rank, time.Date, List<Size>) {
  (rank(degree), degree.completed_on(), order(degree.candidate.choice))
}
