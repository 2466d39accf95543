// Finds a way to fill areas with a candidate's modules, whenever there is one.
//
// This is bin covering, so there's no quick way in general. The search tries each module in each
// area that's still open, and turns back as soon as it can tell that the rest won't be enough.
import ./candidate { Candidate }
import ./placement { Placement }
import ./sharing { Offer }

const usual_patience = 200

// A module that isn't compulsory. Here all credits are in tenths.
data Elective { module: Size, credits: Int, places: List<Size> }

// The most credits that may still go into one area.
data Cap { place: Size, room: Int }

type Search {
  electives: List<Elective>,

  // `totals[place][next]` has, in order, the credits that electives from `next` on can add up to.
  totals: List<List<List<Int>>>,
  dead_ends: Set<(Size, List<Int>, Cap?)> = Set(),
  patience: Size?,  // the number of dead ends after which the search gives up
  placement: Placement,
}

// Fills the areas at these positions. Compulsory modules go to their areas, but a missing one is
// for the caller to notice. `patience` changes which way is found, and never whether one is.
pub fn fill(candidate: Candidate, places: [Size], patience: Size = usual_patience) -> Placement? {
  fill_around(candidate, compulsory_only(candidate), places, patience, cap: none)
}

pub fn fill_all(candidate: Candidate) -> Placement? { fill(candidate, all_places(candidate)) }

// Fills every area so that some grade counts toward the final grade. `fill_all` only misses that if
// it can fill each area that has a weight with ungraded modules.
pub fn fill_all_with_a_grade(candidate: Candidate) -> Placement? {
  compulsory = compulsory_only(candidate)
  for place, area in candidate.regulations.areas {
    if area.weight == 0 { continue }

    // Unless extra modules count, the area has to be short of credits without the graded one.
    missing = area.credits - placement.credits_in(candidate, compulsory, place)
    cap: Cap? = if area.surplus == :extra_modules {
      none
    } else {
      Cap { place, room: missing.units - 1 }
    }

    for module, attempt in candidate.passed {
      is_graded_elective = compulsory[module] is none and attempt.grade() is not none
      if not is_graded_elective or not area.accepts(attempt.module) { continue }

      var start = copy compulsory
      start[module] = place
      filled = fill_around(candidate, start, all_places(candidate), usual_patience, cap)
      if filled is not none { return filled }
    }
  }

  none
}

fn all_places(candidate: Candidate) -> List<Size> {
  List.filled_by(candidate.regulations.areas.size, place => Size(place))
}

pub fn compulsory_only(candidate: Candidate) -> Placement {
  candidate.passed.map(attempt => {
    candidate.regulations.areas.find_where(area => area.is_compulsory(attempt.module))
  })
}

fn fill_around(
  candidate: Candidate,
  start: Placement,
  places: [Size],
  patience: Size,
  cap: Cap?,
) -> Placement? {
  areas = candidate.regulations.areas
  var needs = List.filled(areas.size, 0)
  for place in places {
    needs[place] =
      max((areas[place].credits - placement.credits_in(candidate, start, place)).units, 0)
  }

  by_weight = places.sorted_by(place => -areas[place].weight.units)
  var electives = List<Elective>()
  for module, attempt in candidate.passed {
    if start[module] is not none { continue }
    open = by_weight.filter(place => areas[place].accepts(attempt.module))
    electives.push(Elective { module, credits: attempt.credits.units, places: open })
  }

  // Giving the best grades to the heaviest areas first leads to a better final grade. But where
  // credits are tight, placing the largest modules first is far quicker, so that has the last word.
  by_size = electives.sorted_by(one => (-one.credits, one.places.size))
  filled = try (search(electives, needs, cap, start, patience)
    else search(by_size, needs, cap, start, none))
  without_spare_modules(candidate, filled)
}

fn search(
  electives: [Elective],
  needs: [Int],
  cap: Cap?,
  start: Placement,
  patience: Size?,
) -> Placement? {
  totals = List.filled_by(needs.size, place => reachable_totals(electives, place, needs[place]))
  var state = Search { electives, totals, patience, placement: start }
  if state.fill_from(0, needs, cap) { state.placement } else { none }
}

fn reachable_totals(electives: [Elective], place: Size, need: Int) -> List<List<Int>> {
  var all = List<List<Int>>(), totals: List<Int> = [0]
  all.push(totals)
  for elective in reverse electives {
    if elective.places.has(place) {
      totals += totals.filter(total => total < need).map(total => total + elective.credits)
      totals.sort()
      totals.dedup()
    }

    all.push(totals)
  }

  all.reversed()
}

// Meets these needs with the electives from `next` on, or leaves them all unplaced.
fn Search.fill_from(edit self, next: Size, least_needs: [Int], cap: Cap?) -> Bool {
  needs = @raised(next, least_needs) else return false
  if cap is some(most) and needs[most.place] > most.room { return false }
  if needs.all(need => need == 0) { return true }
  if @patience is some(limit) and @dead_ends.size >= limit { return false }
  if @dead_ends.has((next, needs, cap)) or not might_meet(@electives[next..], needs) {
    return false
  }

  elective = copy @electives[next]
  open = elective.places.filter(place => needs[place] > 0)
  if open.is_empty() { return @fill_from(next + 1, needs, cap) }
  for place in open {
    var rest = copy needs
    rest[place] -= elective.credits
    if @fill_from(next + 1, rest, cap?.after(elective, place)) {
      @placement[elective.module] = place
      return true
    }
  }

  // Leaving a module out never helps if it can go to an open area that has no cap.
  if open.all(place => cap?.place == place) and @fill_from(next + 1, needs, cap) { return true }

  @dead_ends.add((next, needs, cap))
  false
}

fn Cap.after(self, elective: Elective, place: Size) -> Cap {
  if place == @place { Cap { place, room: @room - elective.credits } } else { self }
}

// Raises each need to a total that's within reach: 12 credits take 15 if all modules have 5.
fn Search.raised(self, next: Size, needs: [Int]) -> List<Int>? {
  var raised = List<Int>()
  for place, need in needs {
    raised.push(try @totals[place][next].first_where(total => total >= need))
  }

  raised
}

// Returns false only if the needs can't be met: there are too few credits, or too few modules.
fn might_meet(electives: [Elective], needs: [Int]) -> Bool {
  credits = electives.map(elective => Offer { amount: elective.credits, takers: elective.places })
  if not sharing.can_meet(credits, needs) { return false }
  modules = electives.map(elective => Offer { amount: 1, takers: elective.places })
  counts = List.filled_by(needs.size, place => fewest_modules(electives, place, needs[place]))
  sharing.can_meet(modules, counts)
}

fn fewest_modules(electives: [Elective], place: Size, need: Int) -> Int {
  var count = 0, total = 0
  for credits in reverse electives.filter_map(elective => elective.credits_for(place)).sorted() {
    if total >= need { break }
    total += credits
    count += 1
  }

  count
}

fn Elective.credits_for(self, place: Size) -> Int? {
  if @places.has(place) { @credits } else { none }
}

fn without_spare_modules(candidate: Candidate, take filled: Placement) -> Placement {
  for place in 0..candidate.regulations.areas.size {
    while placement.spare_module(candidate, filled, place) is some(spare) { filled[spare] = none }
  }

  filled
}
