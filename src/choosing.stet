// Chooses among a student's options, day by day.
//
// Each choice is followed through the days on its own, just as it would be if the student had
// declared it. So leaving an option open can't be worse, even where the search for a placement
// misses the best one.
import time
import ./candidate { Candidate }
import ./effort { Effort }
import ./filling
import ./grades { Grade }
import ./graduation { Graduation, Progress, left_to_search, left_to_swap }
import ./options { Choice, Menu }
import ./shortfalls

pub type Chooser {
  tracks: Map<Choice, Track> = Map(),
  idle_days: Size = 0,  // the number of days, from the first, that earned nothing with any choice
}

// How far one choice has been followed.
data Track { progress: Progress, days_done: Size }

pub fn Chooser.new() -> Chooser { Chooser {} }

// The best degree of one day, if that's better than the earlier one.
pub data Found { best: Graduation? = none, is_complete: Bool = true }

// One day's search.
type Round {
  so_far: Candidate,
  days: List<time.Date>,
  menu: Menu,
  earlier: Rank,
  found: Found = Found {},
}

// Lower is better: a final grade, then a degree without one, and then no degree.
type Rank = Grade

const no_grade: Rank = 5
const no_degree: Rank = 6

fn rank(degree: Graduation?) -> Rank {
  earned = degree else return no_degree
  earned.grade() else no_grade
}

// Lower is listed first. For a choice that isn't complete, it's the least that it can come to.
fn order(choice: Choice) -> List<Size> { choice.map(taken => taken else 0) }

pub fn Chooser.search(
  edit self,
  so_far: Candidate,
  earlier: Graduation?,
  edit effort: Effort,
) -> Found {
  places = options.places(so_far.regulations.areas)
  menu = Menu.of(so_far, places, edit effort)
  var round = Round { so_far, days: so_far.days(), menu, earlier: rank(earlier) }
  if earlier is none { @idle_days = round.days.size - 1 }
  @try_choices(edit round, places, edit effort) catch _ { round.found.is_complete = false }
  round.found
}

fn Chooser.try_choices(edit self, edit round: Round, places: [Size], edit effort: Effort) {
  var waiting: List<Choice> = [round.so_far.choice]
  while waiting.pop() is some(choice) {
    candidate = round.so_far.taking(choice)
    if is_known_to_lack(candidate, edit effort) { continue }
    if places.first_where(place => choice[place] is none) is some(place) {
      waiting += round.menu.branches(choice, place, edit effort).reversed()
    } else {
      @follow(edit round, candidate, edit effort)
    }
  }
}

// This is only a shortcut, so it gets a small part of one search's effort.
fn is_known_to_lack(candidate: Candidate, edit effort: Effort) -> Bool {
  effort.spend(2 * options.look_steps(candidate))
  shortfalls.are_plain(candidate) or effort.for_one_search((edit share) => {
    (filling.fill_all(candidate, edit share) is none) catch _ { false }
  })
}

// Brings a complete choice up to this day.
fn Chooser.follow(edit self, edit round: Round, candidate: Candidate, edit effort: Effort) {
  start = Track { progress: Progress.new(), days_done: 0 }
  edit track = @tracks.get_or_insert(candidate.choice, start)
  for day in round.days[max(track.days_done, @idle_days)..] {
    track.progress.advance(candidate.until(day), day, edit effort)
  }

  track.days_done = round.days.size
  if track.progress.searched_on != round.days.last() { round.found.is_complete = false }
  if track.progress.best is some(degree) { round.offer(degree) }
}

// The best printed grade wins, then the earliest date, and then the options that are listed first.
fn Round.offer(edit self, degree: Graduation) {
  if rank(degree) >= @earlier { return }
  if @found.best is not some(best) or standing(degree) < standing(best) { @found.best = degree }
}

fn standing(degree: Graduation) -> (Rank, time.Date, List<Size>) {
  (rank(degree), degree.completed_on(), order(degree.candidate.choice))
}
