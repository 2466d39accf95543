// Shows that no placement gives an area more credits than those that are usable for it.
part of shortfalls

// A passed module's credits in tenths, or 0 if it can't count toward any of these areas.
spec fn usable_tenths(candidate: Candidate, places: [Size], at: Int) -> Int {
  attempt = candidate.passed.get(at) else return 0
  areas = candidate.regulations.areas
  is_usable = if areas.find_where(area => area.compulsory.has(attempt.module)) is some(home) {
    places.has(home)
  } else {
    any place in places { may_elect(candidate, place, attempt.module) }
  }

  if is_usable { attempt.credits.units } else { 0 }
}

proof fn only_usable_credits_count(candidate: Candidate, placement: Placement, place: Size) {
  require meets_requirements(candidate, placement), place < candidate.regulations.areas.size
  claim range_list(0, candidate.passed.size).sum(at => usable_tenths(candidate, [place], at))
    >= candidate.regulations.areas[place].credits.units

  prove every at, attempt in candidate.passed {
    if placement[at] == place {
      usable_tenths(candidate, [place], at) == attempt.credits.units
    }
  }
}

// The credits of the minimum's modules that were passed, in tenths.
spec fn passed_tenths(candidate: Candidate, minimum: Minimum) -> Int {
  candidate.passed.sum(pass => if minimum.modules.has(pass.module) {
    pass.credits.units
  } else {
    0
  })
}
