// Which area each module counts toward, and which placements the regulations permit.
import ./candidate { Candidate }
import ./grades { Credits }

// For each of a candidate's passed modules, the position of its area in the regulations, or none
// for an additional module that counts nowhere. So a module can't be in two areas.
pub type Placement = List<Size?>

pub spec fn meets_requirements(candidate: Candidate, placement: Placement) -> Bool {
  placement.size == candidate.passed.size
    and every at in 0..placement.size {
      if placement[at] is some(place) { qualifies(candidate, at, place) }
    }
    and every place in 0..candidate.regulations.areas.size { is_met(candidate, placement, place) }
}

pub spec fn qualifies(candidate: Candidate, at: Size, place: Size) -> Bool {
  attempt = candidate.passed.get(at) else return false
  area = candidate.regulations.areas.get(place) else return false
  area.compulsory.has(attempt.module) or area.electives.has(attempt.module) or area.takes_any_module
}

// Says that an area has its credits and its compulsory modules.
pub spec fn is_met(candidate: Candidate, placement: Placement, place: Size) -> Bool {
  opaque
  area = candidate.regulations.areas.get(place) else return false
  tenths_in(candidate, placement, place) >= area.credits.units and every id in area.compulsory {
    any at, attempt in candidate.passed {
      at < placement.size and placement[at] == place and attempt.module == id
    }
  }
}

// Says that an area would still be full without this elective, and that its rule forbids that.
pub spec fn is_spare(candidate: Candidate, placement: Placement, place: Size, at: Size) -> Bool {
  place < candidate.regulations.areas.size
    and at < candidate.passed.size
    and at < placement.size
    and placement[at] == place
    and candidate.regulations.areas[place].surplus == :whole_modules
    and not candidate.regulations.areas[place].compulsory.has(candidate.passed[at].module)
    and tenths_in(candidate, placement, place) - candidate.passed[at].credits.units
      >= candidate.regulations.areas[place].credits.units
}

pub spec fn keeps_surplus_rules(candidate: Candidate, placement: Placement) -> Bool {
  every place in 0..candidate.regulations.areas.size {
    every at in 0..candidate.passed.size { not is_spare(candidate, placement, place, at) }
  }
}

// The credits of an area's modules, in tenths.
pub spec fn tenths_in(candidate: Candidate, placement: Placement, place: Int) -> Int {
  range_list(0, candidate.passed.size).sum(at => {
    if at < placement.size and placement[at] == place {
      candidate.passed[at].credits.units
    } else {
      0
    }
  })
}

pub fn is_permitted(candidate: Candidate, placement: Placement) -> Bool {
  claim result
    == (meets_requirements(candidate, placement) and keeps_surplus_rules(candidate, placement))

  placement.size == candidate.passed.size
    and every at in 0..placement.size { may_go(candidate, at, placement[at]) }
    and every place in 0..candidate.regulations.areas.size {
      is_complete(candidate, placement, place) and spare_module(candidate, placement, place) is none
    }
}

pub fn may_go(candidate: Candidate, module: Size, place: Size?) -> Bool {
  if place is some(at) {
    candidate.regulations.areas.get(at) is some(area)
      and area.accepts(candidate.passed[module].module)
  } else {
    true
  }
}

fn is_complete(candidate: Candidate, placement: Placement, place: Size) -> Bool {
  require placement.size == candidate.passed.size
  claim result == is_met(candidate, placement, place)

  area = candidate.regulations.areas[place]
  credits_in(candidate, placement, place) >= area.credits and area.compulsory.all(id => {
    any at, attempt in candidate.passed { placement[at] == place and attempt.module == id }
  })
}

// Finds the worst elective that an area can do without, if its rule allows no such module.
pub fn spare_module(candidate: Candidate, placement: Placement, place: Size) -> Size? {
  claim if result is some(at) { is_spare(candidate, placement, place, at) }
  claim if result is none {
    every at in 0..candidate.passed.size { not is_spare(candidate, placement, place, at) }
  }

  area = candidate.regulations.areas[place]
  if area.surplus != :whole_modules { return none }
  surplus = credits_in(candidate, placement, place) - area.credits
  for at, attempt in reverse candidate.passed {
    if placement[at] == place
        and attempt.credits <= surplus
        and not area.is_compulsory(attempt.module) {
      return at
    }
  }

  none
}

pub fn credits_in(candidate: Candidate, placement: Placement, place: Size) -> Credits {
  claim result.units == tenths_in(candidate, placement, place)

  var total: Credits = 0
  for at, attempt in candidate.passed {
    if placement[at] == place { total += attempt.credits }
  }

  total
}
