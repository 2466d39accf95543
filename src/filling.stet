// Finds a way to fill areas with a candidate's modules. It returns none only if there is no way,
// and fails if it can't tell with the effort that it's given.
//
// This is bin covering, so there's no quick way in general. The search tries each module in each
// area that's still open, and turns back as soon as it can tell that the rest won't be enough.
import ./candidate { Candidate }
import ./effort { Effort }
import ./placement { Placement }
import ./regulations { Minimum }
import ./supply { Elective, Part, Supply }

const usual_patience = 200

// What is left to do once some modules have their places.
type Problem {
  start: Placement,
  electives: List<Elective>,  // the modules that have no place yet, with the best grades first
  needs: List<Int>,           // the credits that each area lacks, and then each minimum
  rooms: List<Int>,           // what each maximum still allows
  cap: Cap? = none,
}

// How to look for a way. Where the modules go only matters if they're going to stay there.
data Plan { patience: Size = usual_patience, is_any_way_enough: Bool = false }

// The most credits that may still go to one need, which is an area's or a minimum's.
data Cap { need: Size, room: Int }

type Search {
  supply: Supply,
  dead_ends: Set<(Size, List<Int>, Cap?, List<Int>)> = Set(),
  patience: Size?,  // the number of dead ends after which the search gives up
  placement: Placement,
}

// Fills the areas at these positions. Compulsory modules go to their areas, but a missing one is
// for the caller to notice. `patience` changes which way is found, and never whether one is.
pub fn fill(
  candidate: Candidate,
  places: [Size],
  edit effort: Effort,
  patience: Size = usual_patience,
) -> Placement? {
  problem = try Problem.of(candidate, compulsory_only(candidate), places)
  without_spare_modules(candidate, try problem.solve(Plan { patience }, edit effort))
}

pub fn fill_all(candidate: Candidate, edit effort: Effort) -> Placement? {
  fill(candidate, all_places(candidate), edit effort)
}

// Says that a small part of one search's effort shows that there is no way.
pub fn is_quickly_refuted(candidate: Candidate, edit effort: Effort) -> Bool {
  problem =
    Problem.of(candidate, compulsory_only(candidate), all_places(candidate)) else return true
  effort.for_one_search((edit share) => {
    (problem.solve(Plan { is_any_way_enough: true }, edit share) is none) catch _ { false }
  })
}

// Fills every area so that some grade counts toward the final grade. `fill_all` only misses that if
// it can fill each area that has a weight with ungraded modules.
pub fn fill_all_with_a_grade(candidate: Candidate, edit effort: Effort) -> Placement? {
  compulsory = compulsory_only(candidate)
  for place, area in candidate.regulations.areas {
    if area.weight == 0 { continue }

    for module, attempt in candidate.passed {
      is_graded_elective = compulsory[module] is none and attempt.grade() is not none
      if not is_graded_elective or not candidate.accepts(place, attempt.module) { continue }

      var start = copy compulsory
      start[module] = place
      var problem = Problem.of(candidate, start, all_places(candidate)) else continue
      for cap in ways_to_count(candidate, compulsory, place, attempt.module) {
        problem.cap = cap
        filled = problem.solve(Plan {}, edit effort) else continue
        return without_spare_modules(candidate, filled)
      }
    }
  }

  none
}

// Unless extra modules count, a graded module only does if the area would be short of credits
// without it, or its minimum would. Any one of these caps on the other modules sees to that.
fn ways_to_count(candidate: Candidate, compulsory: Placement, place: Size, id: Str) -> List<Cap?> {
  area = candidate.regulations.areas[place]
  if area.surplus == :extra_modules { return [none] }
  missing = area.credits - placement.credits_in(candidate, compulsory, place)
  var caps: List<Cap?> = [Cap { need: place, room: missing.units - 1 }]
  for (part, minimum) in all_minimums(candidate) {
    if part.place == place and minimum.modules.has(id) {
      caps.push(Cap { need: part.need, room: minimum.credits.units - 1 })
    }
  }

  caps
}

// Gives each minimum a position among the needs, after those of the areas.
fn all_minimums(candidate: Candidate) -> List<(Part, read Minimum)> {
  areas = candidate.regulations.areas
  var all = List<(Part, read Minimum)>()
  for place, area in areas {
    for minimum in area.minimums {
      all.push((Part { need: areas.size + all.size, place }, minimum))
    }
  }

  all
}

fn all_places(candidate: Candidate) -> List<Size> {
  List.filled_by(candidate.regulations.areas.size, place => Size(place))
}

pub fn compulsory_only(candidate: Candidate) -> Placement {
  candidate.passed.map(attempt => {
    candidate.regulations.areas.find_where(area => area.is_compulsory(attempt.module))
  })
}

// The areas at `places` are to be filled. Returns none if `start` already exceeds a maximum.
fn Problem.of(candidate: Candidate, start: Placement, places: [Size]) -> Problem? {
  areas = candidate.regulations.areas
  var needs = List.filled(areas.size, 0)
  for place in places {
    needs[place] =
      max((areas[place].credits - placement.credits_in(candidate, start, place)).units, 0)
  }

  minimums = all_minimums(candidate)
  for (part, minimum) in minimums {
    lacking = -placement.beyond(candidate, start, part.place, minimum)
    needs.push(if places.has(part.place) { max(lacking.units, 0) } else { 0 })
  }

  // Only a maximum that this student could exceed is of concern.
  maximums = candidate.regulations.maximums.filter(maximum => {
    candidate.passed.sum(pass => maximum.load(pass.module, pass.credits)) > maximum.limit()
  })

  rooms = maximums.map(maximum => placement.room_under(candidate, start, maximum))
  if rooms.any(room => room < 0) { return none }

  by_weight = places.sorted_by(place => -areas[place].weight.units)
  var electives = List<Elective>()
  for module, attempt in candidate.passed {
    if start[module] is not none { continue }
    open = by_weight.filter(place => candidate.accepts(place, attempt.module))
    parts = minimums
      .filter(((part, minimum)) => open.has(part.place) and minimum.modules.has(attempt.module))
      .map(((part, _)) => part)
    loads = maximums.map(maximum => maximum.load(attempt.module, attempt.credits))
    electives.push(Elective { module, credits: attempt.credits.units, places: open, parts, loads })
  }

  Problem { start, electives, needs, rooms }
}

// Tries the modules in one order after another. Together, these get the effort of one search.
fn Problem.solve(self, plan: Plan, edit effort: Effort) -> Placement? {
  effort.for_one_search((edit share) => {
    // Giving the best grades to the heaviest areas first leads to a better final grade.
    by_grade = @search(@electives, edit share, plan.patience)
    if by_grade is not none { return by_grade }

    // Where credits are tight, other orders are far quicker, but neither of these always is.
    by_size = @electives.sorted_by(one => (-one.credits, one.places.size))
    quick = share.for_one_search((edit part) => {
      @search(odd_sizes_first(by_size), edit part)
    }) catch _ {
      return @search(by_size, edit share)
    }

    // The way by size is preferred, since another can change the grade on papers issued again.
    if quick is none or plan.is_any_way_enough { return quick }
    @search(by_size, edit share) catch _ { quick }
  })
}

// Among modules of 6 credits, this puts those of 5 first, and then those of 3 and 9. What's left
// after them only adds up to multiples of 3, and then of 6, so a dead end shows early.
fn odd_sizes_first(electives: [Elective]) -> List<Elective> {
  var counts = Map<Int, Int>()
  for elective in electives { counts.increment(elective.credits) }
  usual = counts.entry_list().max_by(entry => entry.value)?.key else return []
  electives.sorted_by(elective => elective.credits.gcd(usual))
}

// Places the electives in this order.
fn Problem.search(
  self,
  order: [Elective],
  edit effort: Effort,
  patience: Size? = none,
) -> Placement? {
  var state = Search { supply: Supply.new(order, @needs, edit effort), patience, placement: @start }
  if state.fill_from(0, @needs, @cap, @rooms, edit effort) { state.placement } else { none }
}

// Meets these needs with the electives from `next` on, or leaves them all unplaced.
fn Search.fill_from(
  edit self,
  next: Size,
  least_needs: [Int],
  cap: Cap?,
  most_rooms: [Int],
  edit effort: Effort,
) -> Bool {
  effort.spend(20 + 6 * least_needs.size + most_rooms.size * (@supply.electives.size - next))
  needs = @supply.raised(next, least_needs) else return false
  if cap is some(most) and needs[most.need] > most.room { return false }
  if needs.all(need => need == 0) { return true }
  if @patience is some(limit) and @dead_ends.size >= limit { return false }

  // A search with patience goes without this test. It would give up at another point, and so find
  // another placement, which can change the grade on papers that are issued again.
  if @patience is none and not @supply.has_enough_units(next, needs) { return false }
  rooms = @supply.lowered(next, most_rooms)
  if @dead_ends.has((next, needs, cap, rooms)) { return false }
  if not @supply.might_meet(next, needs, edit effort, rooms) { return false }

  elective = copy @supply.electives[next]
  open = @supply.open_places(elective, needs)
  if open.is_empty() or not elective.fits(rooms) {
    return @fill_from(next + 1, needs, cap, rooms, edit effort)
  }

  smaller = List.filled_by(rooms.size, at => rooms[at] - elective.loads[at])
  for place in open {
    var rest = copy needs
    rest[place] -= elective.credits
    if elective.need_in(place) != place { rest[elective.need_in(place)] -= elective.credits }
    if @fill_from(next + 1, rest, cap?.after(elective, place), smaller, edit effort) {
      @placement[elective.module] = place
      return true
    }
  }

  // Leaving a module out never helps if it's under no maximum, and can go to an open area that has
  // no cap.
  is_limited =
    smaller != rooms or (cap is some(most) and open.all(place => most.covers(elective, place)))
  if is_limited and @fill_from(next + 1, needs, cap, rooms, edit effort) { return true }

  @dead_ends.add((next, needs, cap, rooms))
  false
}

fn Cap.covers(self, elective: Elective, place: Size) -> Bool {
  @need == place or @need == elective.need_in(place)
}

fn Cap.after(self, elective: Elective, place: Size) -> Cap {
  if @covers(elective, place) { Cap { ..self, room: @room - elective.credits } } else { self }
}

fn without_spare_modules(candidate: Candidate, take filled: Placement) -> Placement {
  for place in 0..candidate.regulations.areas.size {
    while placement.spare_module(candidate, filled, place) is some(spare) { filled[spare] = none }
  }

  filled
}
