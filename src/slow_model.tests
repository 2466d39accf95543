// A slow model that tries every choice of options and every placement. It uses the program's types,
// but has to share no code with it, or one slip would change both.
import ./candidate { Attempt }
import ./conflicts { Rule }
import ./grades { Credits, ExactGrade, Rounding }
import ./regulations { Area, Regulations }

// In the model, each passed module has a place, where -1 is "additional".
pub data Model { rules: Regulations, passed: List<Attempt>, declared: Set<Text> = Set() }

// Lists the ways to take options, with those that are listed first at the start.
pub fn Model.choices(self) -> List<List<Size?>> {
  var all: List<(List<Size?>, List<Text>)> = [([], [])]
  for area in @rules.areas {
    var longer = List<(List<Size?>, List<Text>)>()
    for (choice, taken) in all {
      if area.options.is_empty() { longer.push((choice + [none], taken)) }
      for at, option in area.options {
        if not taken.has(option.id) { longer.push((choice + [at], taken + [option.id])) }
      }
    }

    all = longer
  }

  all.filter(((_, taken)) => @declared.all(id => taken.has(id))).map(((choice, _)) => choice)
}

// Turns the options into plain electives. An area that takes none gets those of them all.
pub fn Model.taking(self, choice: [Size?]) -> Model {
  var plain = copy self
  for place, edit area in plain.rules.areas {
    for at, option in @rules.areas[place].options {
      if (choice[place] else at) == at { area.electives.add_all(option.electives) }
    }
  }

  plain
}

fn Model.members(self, places: [Int], place: Int) -> List<Attempt> {
  var members = List<Attempt>()
  for at, attempt in @passed {
    if places[at] == place { members.push(attempt) }
  }

  members
}

fn Model.permits(self, places: [Int]) -> Bool {
  for place, area in @rules.areas {
    members = @members(places, place)
    total = members.sum(member => member.credits.units)
    if total < area.credits.units or not has_minimums(area, members) { return false }
    if not area.compulsory.all(id => members.any(member => member.module == id)) { return false }
    for member in members.filter(one => not area.compulsory.has(one.module)) {
      if not area.takes_any_module and not area.electives.has(member.module) { return false }
      is_needed = total - member.credits.units < area.credits.units
        or not has_minimums(area, members.filter(other => other != member))
      if area.surplus == :whole_modules and not is_needed { return false }
    }
  }

  additional = @members(places, -1)
  @rules.maximums.all(one => {
    placed = @passed.filter(pass => one.modules.has(pass.module) and not additional.has(pass))
    placed.size <= (one.count else 99)
      and placed.sum(pass => Credits(pass.credits)) <= (one.credits else 99)
  })
}

fn has_minimums(area: Area, members: [Attempt]) -> Bool {
  area.minimums.all(one => {
    members.filter(member => one.modules.has(member.module)).sum(member => member.credits.units)
      >= one.credits.units
  })
}

// Drops tenths of a credit from the worst on, until `room` are left, but none that a minimum needs.
fn model_cut(area: Area, take tenths: List<(Int, Str)>, room: Int) -> List<(Int, Str)> {
  tenths.sort()
  for at in reverse 0..tenths.size {
    if tenths.size <= room { break }
    is_needed = area.minimums.any(one => {
      one.modules.has(tenths[at].1)
        and tenths.count(((_, id)) => one.modules.has(id)) <= one.credits.units
    })

    if not is_needed { _ = tenths.remove(at) }
  }

  tenths
}

// Returns top / bottom in thousandths, by trying each grade from the best on.
fn model_round(top: i128, bottom: i128, rounding: Rounding) -> i128 {
  step: i128 = if rounding.places == 1 { 100 } else { 10 }
  var grade: i128 = 1000
  loop {
    is_reached = match rounding.method {
      :cut => top < (grade + step) * bottom
      :half_up => top < (grade + step / 2) * bottom
      :half_down => top <= (grade + step / 2) * bottom
    }

    if is_reached { return grade }
    grade += step
  }
}

// The model splits a thousandth into this many parts, which is enough for each grade that's drawn.
const parts = 3 * 7 * 13

fn in_parts(grade: ExactGrade) -> Int {
  expect 1000 * parts * grade.top % grade.bottom == 0
  1000 * parts * grade.top / grade.bottom
}

// Returns the final grade in thousandths.
pub fn Model.grade(self, places: [Int]) -> i128? {
  var top: i128 = 0, bottom: i128 = 1, weights: i128 = 0
  for place, area in @rules.areas {
    // Each tenth of a credit gets an entry, with 0 for no grade, and the worst ones can be dropped.
    var fixed = List<(Int, Str)>(), elective = List<(Int, Str)>()
    members = @members(places, place)
    for member in members {
      value = if member.outcome is :graded(grade) { in_parts(grade) } else { 0 }
      tenths = List.filled(member.credits.units, (value, member.module[..]))
      if area.compulsory.has(member.module) { fixed += tenths } else { elective += tenths }
    }

    if area.surplus == :cut {
      elective = model_cut(area, elective, area.credits.units - fixed.size)
    }

    counted = (fixed + elective).map(((value, _)) => value).filter(value => value > 0)
    if counted.is_empty() { continue }

    var sum = i128(counted.sum()), count = i128(counted.size)
    weight = i128(area.weight.units) * if @rules.weighting is :credits { count } else { 1 }
    if area.rounding is some(rounding) {
      sum = model_round(sum, count * parts, rounding) * parts
      count = 1
    }

    top = top * count + weight * sum * bottom
    bottom *= count
    weights += weight
  }

  if weights == 0 { none } else { model_round(top, bottom * weights * parts, @rules.rounding) }
}

pub fn Model.permitted_placements(self) -> List<List<Int>> {
  var all: List<List<Int>> = [[]]
  for _ in @passed {
    all = all.flat_map(start => List.filled_by(@rules.areas.size + 1, place => start + [place - 1]))
  }

  all.filter(places => @permits(places))
}

// Says whether there would be a placement, if these were the only further rules.
pub fn Model.could_keep(self, kept: [Rule]) -> Bool {
  var fewer = copy self
  for place, edit area in fewer.rules.areas {
    for at in reverse 0..area.minimums.size {
      if not kept.has(:minimum(place, at)) { _ = area.minimums.remove(at) }
    }
  }

  for at in reverse 0..fewer.rules.maximums.size {
    if not kept.has(:maximum(at)) { _ = fewer.rules.maximums.remove(at) }
  }

  loosened = @choices().map(choice => {
    List.filled_by(choice.size, at => if kept.has(:options(at)) { choice[at] } else { none })
  })

  Set.of(loosened).any(choice => not fewer.taking(choice).permitted_placements().is_empty())
}
