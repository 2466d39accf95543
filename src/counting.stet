// Decides how many of each module's credits count in its area.
import ./candidate { Attempt, Candidate }
import ./grades { Credits }
import ./placement { Placement, listed_credits, listed_tenths, tenths_in }
import ./regulations { Area, Minimum }

// `module` is a position among the candidate's passed modules.
pub data Line { module: Size, counted: Credits }

// Says that the lines are just what the regulations count in this area.
pub spec fn counts_rightly(
  candidate: Candidate,
  placement: Placement,
  place: Size,
  lines: [Line],
) -> Bool {
  place < candidate.regulations.areas.size
    and counts_once(candidate, placement, place, lines)
    and leaves_none_out(candidate, placement, place, lines)
    and cuts_only_electives(candidate, candidate.regulations.areas[place], lines)
    and cuts_worst_first(candidate, placement, place, candidate.regulations.areas[place], lines)
    and spares_minimums(candidate, placement, place, candidate.regulations.areas[place], lines)
    and counts_minimums(candidate, placement, place, lines, candidate.passed.size)
    and cuts_just_the_surplus(candidate, placement, place, lines)
}

// Says that the lines are modules of this area, each at most once and with at most its own credits.
pub spec fn counts_once(
  candidate: Candidate,
  placement: Placement,
  place: Int,
  lines: [Line],
) -> Bool {
  every at, line in lines {
    line.module < candidate.passed.size
      and line.module < placement.size
      and placement[line.module] == place
      and 0 <= line.counted <= candidate.passed[line.module].credits
      and every earlier in 0..at { lines[earlier].module < line.module }
  }
}

pub spec fn leaves_none_out(
  candidate: Candidate,
  placement: Placement,
  place: Int,
  lines: [Line],
) -> Bool {
  every module in 0..min(candidate.passed.size, placement.size) {
    if placement[module] == place {
      any line in lines { line.module == module }
    }
  }
}

// Says that a module only loses credits if it's an elective, in an area whose rule is to cut.
pub spec fn cuts_only_electives(candidate: Candidate, area: Area, lines: [Line]) -> Bool {
  every line in lines {
    if is_cut(candidate, line) { area.surplus == :cut and is_elective(candidate, area, line) }
  }
}

// Says that no module loses credits while an elective with a worse grade keeps any that no
// minimum needs. An ungraded module is the last to lose them.
pub spec fn cuts_worst_first(
  candidate: Candidate,
  placement: Placement,
  place: Size,
  area: Area,
  lines: [Line],
) -> Bool {
  every line in lines {
    every other in lines {
      if is_cut(candidate, line)
          and is_elective(candidate, area, other)
          and order_of(candidate, other) > order_of(candidate, line) {
        other.counted.units == needed_tenths(candidate, placement, place, area, other.module)
      }
    }
  }
}

pub spec fn spares_minimums(
  candidate: Candidate,
  placement: Placement,
  place: Size,
  area: Area,
  lines: [Line],
) -> Bool {
  every line in lines {
    line.counted.units >= needed_tenths(candidate, placement, place, area, line.module)
  }
}

// Says that each minimum's credits count, as far as the modules before position `end` have them.
pub spec fn counts_minimums(
  candidate: Candidate,
  placement: Placement,
  place: Size,
  lines: [Line],
  end: Int,
) -> Bool {
  area = candidate.regulations.areas.get(place) else return false
  every minimum in area.minimums {
    counted_toward(candidate, minimum, lines)
      >= min(minimum.credits.units, listed_tenths(candidate, placement, place, minimum, end))
  }
}

pub spec fn counted_toward(candidate: Candidate, minimum: Minimum, lines: [Line]) -> Int {
  lines.sum(line => {
    if candidate.passed.get(line.module) is some(pass) and minimum.modules.has(pass.module) {
      line.counted.units
    } else {
      0
    }
  })
}

// A minimum needs as many of a module's credits as its better modules leave it short of.
pub spec fn needed_tenths(
  candidate: Candidate,
  placement: Placement,
  place: Size,
  area: Area,
  at: Int,
) -> Int {
  attempt = candidate.passed.get(at) else return 0
  short = area.minimums.sum(minimum => {
    if minimum.modules.has(attempt.module) {
      max(minimum.credits.units - listed_tenths(candidate, placement, place, minimum, at), 0)
    } else {
      0
    }
  })

  min(short, attempt.credits.units)
}

// Says that all of an area's credits count, or under `cut`, all up to those that it requires.
pub spec fn cuts_just_the_surplus(
  candidate: Candidate,
  placement: Placement,
  place: Size,
  lines: [Line],
) -> Bool {
  area = candidate.regulations.areas.get(place) else return false
  placed = tenths_in(candidate, placement, place)
  counted_tenths(lines)
    == if area.surplus == :cut { min(placed, area.credits.units) } else { placed }
}

pub spec fn counted_tenths(lines: [Line]) -> Int { lines.sum(line => line.counted.units) }

pub spec fn is_cut(candidate: Candidate, line: Line) -> Bool {
  line.module < candidate.passed.size and line.counted < candidate.passed[line.module].credits
}

pub spec fn is_elective(candidate: Candidate, area: Area, line: Line) -> Bool {
  line.module < candidate.passed.size
    and not area.compulsory.has(candidate.passed[line.module].module)
}

// Where a line's grade stands among all grades, or 0 if it has none.
pub spec fn order_of(candidate: Candidate, line: Line) -> Int {
  if line.module < candidate.passed.size { candidate.passed[line.module].order() } else { 0 }
}

// Lists an area's modules with the credits that count.
pub fn count(candidate: Candidate, placement: Placement, place: Size) -> List<Line> {
  claim counts_rightly(candidate, placement, place, result)

  area = candidate.regulations.areas[place]
  var room: Credits = area.credits
  for at in 0..candidate.passed.size {
    invariant room.units == area.credits.units - safe_before(candidate, placement, place, area, at)

    if placement[at] == place { room -= safe_credits(candidate, placement, place, area, at) }
  }

  if room < 0 {
    panic("an area's compulsory modules and minimums were checked to fit in it")
  }

  spec for_electives = room.units
  var lines = List<Line>()
  for at, attempt in candidate.passed {
    invariant room >= 0
    invariant counts_once(candidate, placement, place, lines)
    invariant every line in lines { line.module < at }
    invariant every module in 0..min(at, placement.size) {
      if placement[module] == place {
        any line in lines { line.module == module }
      }
    }

    invariant cuts_only_electives(candidate, area, lines)
    invariant every line in lines {
      if is_cut(candidate, line) { room == 0 }
    }

    invariant cuts_worst_first(candidate, placement, place, area, lines)
    invariant spares_minimums(candidate, placement, place, area, lines)
    invariant counts_minimums(candidate, placement, place, lines, at)
    invariant if area.surplus == :cut {
      counted_tenths(lines)
          == safe_before(candidate, placement, place, area, at) + for_electives - room.units
        and room.units == max(
          0,
          for_electives - (
            placed_before(candidate, placement, place, at)
              - safe_before(candidate, placement, place, area, at)
          ),
        )
    } else {
      counted_tenths(lines) == placed_before(candidate, placement, place, at)
    }

    if placement[at] != place { continue }
    var counted: Credits = attempt.credits
    if area.surplus == :cut {
      safe = safe_credits(candidate, placement, place, area, at)
      further = min(attempt.credits - safe, room)
      counted = safe + further
      room -= further
    }

    lines.push(Line { module: at, counted })
  }

  lines
}

// The credits of a module that are never cut, since it's compulsory or a minimum needs them.
fn safe_credits(
  candidate: Candidate,
  placement: Placement,
  place: Size,
  area: Area,
  at: Size,
) -> Credits {
  claim result.units == safe_tenths(candidate, placement, place, area, at)

  attempt = candidate.passed[at]
  if area.is_compulsory(attempt.module) { return attempt.credits }
  var short: Credits = 0
  for minimum in area.minimums {
    if minimum.modules.has(attempt.module) {
      short += max(minimum.credits - listed_credits(candidate, placement, place, minimum, at), 0)
    }
  }

  min(short, attempt.credits)
}

spec fn safe_tenths(
  candidate: Candidate,
  placement: Placement,
  place: Size,
  area: Area,
  at: Int,
) -> Int {
  attempt = candidate.passed.get(at) else return 0
  if area.compulsory.has(attempt.module) { return attempt.credits.units }
  needed_tenths(candidate, placement, place, area, at)
}

// The credits of the area's modules before position `end`, in tenths.
spec fn placed_before(candidate: Candidate, placement: Placement, place: Size, end: Int) -> Int {
  range_list(0, end).sum(at => {
    if at < candidate.passed.size and at < placement.size and placement[at] == place {
      candidate.passed[at].credits.units
    } else {
      0
    }
  })
}

// The same, of the credits that are never cut.
spec fn safe_before(
  candidate: Candidate,
  placement: Placement,
  place: Size,
  area: Area,
  end: Int,
) -> Int {
  range_list(0, end).sum(at => {
    if at < placement.size and placement[at] == place {
      safe_tenths(candidate, placement, place, area, at)
    } else {
      0
    }
  })
}
