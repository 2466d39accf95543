// Which area each module counts toward, and which placements the regulations permit.
import ./candidate { Candidate }
import ./grades { Credits }
import ./regulations { Maximum, Minimum }

// For each of a candidate's passed modules, the position of its area in the regulations, or none
// for an additional module that counts nowhere. So a module can't be in two areas.
pub type Placement = List<Size?>

pub spec fn meets_requirements(candidate: Candidate, placement: Placement) -> Bool {
  placement.size == candidate.passed.size
    and every at in 0..placement.size {
      if placement[at] is some(place) { qualifies(candidate, at, place) }
    }
    and every place in 0..candidate.regulations.areas.size { is_met(candidate, placement, place) }
    and keeps_minimums(candidate, placement)
    and keeps_maximums(candidate, placement)
}

pub spec fn qualifies(candidate: Candidate, at: Size, place: Size) -> Bool {
  attempt = candidate.passed.get(at) else return false
  area = candidate.regulations.areas.get(place) else return false
  area.compulsory.has(attempt.module) or may_elect(candidate, place, attempt.module)
}

// An area that has taken an option has only that one's electives.
pub spec fn may_elect(candidate: Candidate, place: Size, id: Text) -> Bool {
  area = candidate.regulations.areas.get(place) else return false
  if area.takes_any_module or area.electives.has(id) { return true }
  if place < candidate.choice.size and candidate.choice[place] is some(taken) {
    taken < area.options.size and area.options[taken].electives.has(id)
  } else {
    any option in area.options { option.electives.has(id) }
  }
}

// Says that an area has its credits and its compulsory modules.
pub spec fn is_met(candidate: Candidate, placement: Placement, place: Size) -> Bool {
  opaque
  area = candidate.regulations.areas.get(place) else return false
  tenths_in(candidate, placement, place) >= area.credits.units and every id in area.compulsory {
    any at, attempt in candidate.passed {
      at < placement.size and placement[at] == place and attempt.module == id
    }
  }
}

pub spec fn keeps_minimums(candidate: Candidate, placement: Placement) -> Bool {
  every place, area in candidate.regulations.areas {
    every minimum in area.minimums {
      listed_tenths(candidate, placement, place, minimum, candidate.passed.size)
        >= minimum.credits.units
    }
  }
}

// A module is taken at its full credits here, even if it's cut.
pub spec fn keeps_maximums(candidate: Candidate, placement: Placement) -> Bool {
  every maximum in candidate.regulations.maximums {
    (if maximum.credits is some(most) { tenths_under(candidate, placement, maximum) <= most.units })
      and (if maximum.count is some(most) { count_under(candidate, placement, maximum) <= most })
  }
}

pub spec fn tenths_under(candidate: Candidate, placement: Placement, maximum: Maximum) -> Int {
  range_list(0, candidate.passed.size).sum(at => {
    if is_under(candidate, placement, maximum, at) { candidate.passed[at].credits.units } else { 0 }
  })
}

pub spec fn count_under(candidate: Candidate, placement: Placement, maximum: Maximum) -> Int {
  range_list(0, candidate.passed.size).sum(at => {
    if is_under(candidate, placement, maximum, at) { 1 } else { 0 }
  })
}

// Says that this module is placed, and that the maximum lists it.
pub spec fn is_under(
  candidate: Candidate,
  placement: Placement,
  maximum: Maximum,
  at: Int,
) -> Bool {
  0 <= at < candidate.passed.size
    and at < placement.size
    and placement[at] is not none
    and maximum.modules.has(candidate.passed[at].module)
}

// Says that an area would still be full and have its minimums without this elective, and that its
// rule forbids that.
pub spec fn is_spare(candidate: Candidate, placement: Placement, place: Size, at: Size) -> Bool {
  place < candidate.regulations.areas.size
    and at < candidate.passed.size
    and at < placement.size
    and placement[at] == place
    and candidate.regulations.areas[place].surplus == :whole_modules
    and not candidate.regulations.areas[place].compulsory.has(candidate.passed[at].module)
    and tenths_in(candidate, placement, place) - candidate.passed[at].credits.units
      >= candidate.regulations.areas[place].credits.units
    and every minimum in candidate.regulations.areas[place].minimums {
      if minimum.modules.has(candidate.passed[at].module) {
        listed_tenths(candidate, placement, place, minimum, candidate.passed.size)
            - candidate.passed[at].credits.units
          >= minimum.credits.units
      }
    }
}

pub spec fn keeps_surplus_rules(candidate: Candidate, placement: Placement) -> Bool {
  every place in 0..candidate.regulations.areas.size {
    every at in 0..candidate.passed.size { not is_spare(candidate, placement, place, at) }
  }
}

// The credits of an area's modules, in tenths.
pub spec fn tenths_in(candidate: Candidate, placement: Placement, place: Int) -> Int {
  range_list(0, candidate.passed.size).sum(at => {
    if at < placement.size and placement[at] == place {
      candidate.passed[at].credits.units
    } else {
      0
    }
  })
}

// The same, of a minimum's modules before position `end`.
pub spec fn listed_tenths(
  candidate: Candidate,
  placement: Placement,
  place: Int,
  minimum: Minimum,
  end: Int,
) -> Int {
  range_list(0, end).sum(at => {
    if at < candidate.passed.size
        and at < placement.size
        and placement[at] == place
        and minimum.modules.has(candidate.passed[at].module) {
      candidate.passed[at].credits.units
    } else {
      0
    }
  })
}

pub fn is_permitted(candidate: Candidate, placement: Placement) -> Bool {
  claim result
    == (meets_requirements(candidate, placement) and keeps_surplus_rules(candidate, placement))

  placement.size == candidate.passed.size
    and every at in 0..placement.size { may_go(candidate, at, placement[at]) }
    and every place in 0..candidate.regulations.areas.size {
      is_complete(candidate, placement, place) and spare_module(candidate, placement, place) is none
    }
    and has_minimums(candidate, placement)
    and is_within_maximums(candidate, placement)
}

pub fn may_go(candidate: Candidate, module: Size, place: Size?) -> Bool {
  if place is some(at) {
    candidate.regulations.areas.get(at) is some(area)
      and area.accepts(candidate.passed[module].module, candidate.taken(at))
  } else {
    true
  }
}

fn is_complete(candidate: Candidate, placement: Placement, place: Size) -> Bool {
  require placement.size == candidate.passed.size
  claim result == is_met(candidate, placement, place)

  area = candidate.regulations.areas[place]
  credits_in(candidate, placement, place) >= area.credits and area.compulsory.all(id => {
    any at, attempt in candidate.passed { placement[at] == place and attempt.module == id }
  })
}

fn has_minimums(candidate: Candidate, placement: Placement) -> Bool {
  claim result == keeps_minimums(candidate, placement)

  every place, area in candidate.regulations.areas {
    area.minimums.all(minimum => beyond(candidate, placement, place, minimum) >= 0)
  }
}

fn is_within_maximums(candidate: Candidate, placement: Placement) -> Bool {
  claim result == keeps_maximums(candidate, placement)

  candidate.regulations.maximums.all(maximum => {
    (credits, count) = placed_under(candidate, placement, maximum)
    credits <= (maximum.credits else credits) and count <= (maximum.count else count)
  })
}

// Returns the credits and the number of a maximum's modules that are placed.
pub fn placed_under(
  candidate: Candidate,
  placement: Placement,
  maximum: Maximum,
) -> (Credits, Int) {
  claim result.0.units == tenths_under(candidate, placement, maximum)
  claim result.1 == count_under(candidate, placement, maximum)

  var credits: Credits = 0, count = 0
  for at, attempt in candidate.passed {
    if placement[at] is not none and maximum.modules.has(attempt.module) {
      credits += attempt.credits
      count += 1
    }
  }

  (credits, count)
}

// Finds the worst elective that an area can do without, if its rule allows no such module.
pub fn spare_module(candidate: Candidate, placement: Placement, place: Size) -> Size? {
  claim if result is some(at) { is_spare(candidate, placement, place, at) }
  claim if result is none {
    every at in 0..candidate.passed.size { not is_spare(candidate, placement, place, at) }
  }

  area = candidate.regulations.areas[place]
  if area.surplus != :whole_modules { return none }
  surplus = credits_in(candidate, placement, place) - area.credits
  for at, attempt in reverse candidate.passed {
    if placement[at] == place
        and attempt.credits <= surplus
        and not area.is_compulsory(attempt.module)
        and not area.minimums.any(minimum => {
          minimum.modules.has(attempt.module)
            and attempt.credits > beyond(candidate, placement, place, minimum)
        }) {
      return at
    }
  }

  none
}

pub fn credits_in(candidate: Candidate, placement: Placement, place: Size) -> Credits {
  claim result.units == tenths_in(candidate, placement, place)

  var total: Credits = 0
  for at, attempt in candidate.passed {
    if placement[at] == place { total += attempt.credits }
  }

  total
}

// The credits that an area holds beyond one of its minimums. They're negative if it lacks some.
pub fn beyond(
  candidate: Candidate,
  placement: Placement,
  place: Size,
  minimum: Minimum,
) -> Credits {
  claim result.units
    == listed_tenths(candidate, placement, place, minimum, candidate.passed.size)
      - minimum.credits.units

  listed_credits(candidate, placement, place, minimum, candidate.passed.size) - minimum.credits
}

pub fn listed_credits(
  candidate: Candidate,
  placement: Placement,
  place: Size,
  minimum: Minimum,
  end: Size,
) -> Credits {
  claim result.units == listed_tenths(candidate, placement, place, minimum, end)

  var total: Credits = 0
  for at in 0..end {
    attempt = candidate.passed[at]
    if placement[at] == place and minimum.modules.has(attempt.module) { total += attempt.credits }
  }

  total
}

// How much of a maximum's limit is left. It's negative if the maximum is exceeded.
pub fn room_under(candidate: Candidate, placement: Placement, maximum: Maximum) -> Int {
  (credits, count) = placed_under(candidate, placement, maximum)
  maximum.limit() - if maximum.credits is none { count } else { credits.units }
}
