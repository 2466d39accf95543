// Chooses among a student's options on one day.
//
// A round hands out the choices that might win, with the most promising first. Its caller works out
// what each one earns, and the round keeps the best.
import time
import ./candidate { Candidate }
import ./effort { Effort, Exhausted }
import ./filling
import ./grades { Grade }
import ./graduation { Graduation }
import ./options { Choice, Menu }
import ./outlook
import ./shortfalls

pub type Round {
  pub readonly best: Graduation? = none,  // the day's best degree, if it beats the earlier one
  pub readonly is_complete: Bool = true,

  // The best grade that a choice might give, of those that the limit kept from being settled.
  pub readonly hope: Grade? = none,

  so_far: Candidate,
  places: List<Size>,  // of the areas that have options
  menu: Menu,
  earlier: Rank,
  left_at_start: Size,     // of the effort
  next: Prospect? = none,  // It goes before all that are waiting.
  waiting: Heap<Prospect> = Heap<Prospect>(),
  best_waiting: Rank = grades.best_grade,  // of the choices that aren't done yet
}

// The student with a complete choice that might win, and the best that it could lead to.
pub type Contender { pub readonly candidate: Candidate, rank: Rank }

// What a contender has earned.
pub data Trial {
  degree: Graduation? = none,
  is_searched: Bool = false,  // This day's search was finished.
  is_settled: Bool = false,   // Declaring the choice would give nothing better.
}

// Lower is better: a final grade, then a degree without one, and then no degree.
type Rank = Grade

const no_grade: Rank = 5
const no_degree: Rank = 6

fn rank(degree: Graduation?) -> Rank {
  earned = degree else return no_degree
  earned.grade() else no_grade
}

// Lower is listed first. For a choice that isn't complete, it's the least that it can come to.
fn order(choice: Choice) -> List<Size> { choice.map(taken => taken else 0) }

// A choice that may not be complete yet, with the best that it could lead to.
data Prospect { choice: Choice, mean: F64, rank: Rank }

fn is_before(one: Prospect, other: Prospect) -> Bool {
  if one.mean == other.mean {
    order(one.choice) < order(other.choice)
  } else {
    one.mean < other.mean
  }
}

pub fn Round.new(so_far: Candidate, earlier: Graduation?, edit effort: Effort) -> Round {
  places = options.places(so_far.regulations.areas)
  menu = Menu.of(so_far, places, edit effort)
  var round = Round { so_far, places, menu, earlier: rank(earlier), left_at_start: effort.left }
  round.next = round.prospect(so_far.choice, edit effort) catch _ {
    round.give_up()
    return round
  }

  round
}

// Ends a round that the effort didn't suffice for.
pub fn Round.give_up(edit self) {
  @is_complete = false
  @leave_unsettled(@best_waiting)
}

fn Round.leave_unsettled(edit self, hope: Rank) {
  if hope < (@hope else no_grade) { @hope = hope }
}

// Takes the most promising of the waiting choices each time, and completes it in the most promising
// way. So a good degree is found early, and then most other choices have no hope of beating it.
pub fn Round.next_contender(edit self, edit effort: Effort) -> Contender? {
  while (@next.take() else @waiting.pop(is_before)) is some(prospect) {
    if not @could_win(prospect) { continue }
    @best_waiting = min(prospect.rank, @waiting.peek()?.rank else no_degree)
    has_grade = min(@earlier, rank(@best)) < no_grade
    if not effort.allows_another_choice(@left_at_start, has_grade) { fail Exhausted {} }
    candidate = @so_far.taking(prospect.choice)
    effort.spend(2 * options.look_steps(candidate))
    if shortfalls.are_plain(candidate) or filling.is_quickly_refuted(candidate, edit effort) {
      continue
    }

    place = @places.first_where(place => prospect.choice[place] is none)
      else return Contender { candidate, rank: prospect.rank }
    var branches = @menu.branches(prospect.choice, place, edit effort)
      .map(choice => @prospect(choice, edit effort))
    branches.sort_with((one, other) => is_before(other, one))
    @next = branches.pop()
    for branch in take branches { @waiting.push(branch, is_before) }
  }

  none
}

fn Round.prospect(self, choice: Choice, edit effort: Effort) -> Prospect {
  mean = outlook.lowest_mean(@so_far.taking(choice), edit effort)
    else return Prospect { choice, mean: F64.infinity(), rank: no_grade }
  Prospect { choice, mean, rank: outlook.printed(mean, @so_far.regulations.rounding) }
}

fn Round.could_win(self, prospect: Prospect) -> Bool {
  best = @best else return prospect.rank < @earlier
  (prospect.rank, order(prospect.choice)) < (rank(best), order(best.candidate.choice))
}

pub fn Round.record(edit self, contender: Contender, trial: Trial) {
  if trial.degree is some(degree) { @keep_if_better(degree) }
  if not trial.is_searched { @is_complete = false }
  if not trial.is_settled { @leave_unsettled(contender.rank) }
}

// The best printed grade wins, then the earliest date, and then the options that are listed first.
fn Round.keep_if_better(edit self, degree: Graduation) {
  if rank(degree) >= @earlier { return }
  if @best is not some(best) or standing(degree) < standing(best) { @best = degree }
}

fn standing(degree: Graduation) -> (Rank, time.Date, List<Size>) {
  (rank(degree), degree.completed_on(), order(degree.candidate.choice))
}
