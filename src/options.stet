// Which options the areas may take: one each, no id twice, and every id that the student declared.
import ./candidate { Candidate }
import ./effort { Effort }
import ./grades { Credits }
import ./regulations { Area }
import ./sharing { Offer }

// For each area, the position of the option that it has taken, if it has.
pub type Choice = List<Size?>

// Says that each area with options has taken one, no two the same id, and some area each declared
// id.
pub spec fn keeps_options(candidate: Candidate) -> Bool {
  areas = candidate.regulations.areas
  every place, area in areas {
    area.options.is_empty() or taken_id(candidate, place) is not none
  }
    and every place in 0..areas.size {
      every earlier in 0..place {
        if taken_id(candidate, place) is some(id) { taken_id(candidate, earlier) != id }
      }
    }
    and every id in candidate.declared {
      any place in 0..areas.size { taken_id(candidate, place) == id }
    }
}

pub spec fn taken_id(candidate: Candidate, place: Int) -> Text? {
  area = try candidate.regulations.areas.get(place)
  option = try area.options.get(try try candidate.choice.get(place))
  option.id
}

pub fn are_kept(candidate: Candidate) -> Bool {
  claim result == keeps_options(candidate)

  areas = candidate.regulations.areas
  ids = List.filled_by(areas.size, place => candidate.option(place).map(option => Text(option.id)))

  // These are the ids that the claim is about.
  prove every place in 0..areas.size { ids[place] == taken_id(candidate, place) }

  has_one_each = every place, area in areas { area.options.is_empty() or ids[place] is not none }
  has_none_twice = every place, id in ids {
    id is none or every earlier in 0..place { ids[earlier] != id }
  }

  has_one_each and has_none_twice and candidate.declared.all(id => ids.has(id))
}

// Lists the areas that have options.
pub fn places(areas: [Area]) -> List<Size> {
  List
    .filled_by(areas.size, place => Size(place))
    .filter(place => not areas[place].options.is_empty())
}

// An option's position in its area, and a number for its id. The declared ids are numbered first.
data Entry { option: Size, id: Size }

// The options that each area may take. An area that has no options has no list.
pub type Menu { by_area: List<List<Entry>?>, id_count: Size, declared_count: Size }

pub fn Menu.new(areas: [Area], declared: Set<Text>) -> Menu {
  var ids = Map<Text, Size>(), by_area = List<List<Entry>?>()
  for id in declared { ids[id] = ids.size }
  for area in areas {
    entries = List.filled_by(area.options.size, option => {
      Entry { option, id: ids.get_or_insert(area.options[option].id, ids.size) }
    })

    by_area.push(if entries.is_empty() { none } else { entries })
  }

  Menu { by_area, id_count: ids.size, declared_count: declared.size }
}

// Leaves out the options for which the candidate has too few credits, in these areas.
pub fn Menu.of(candidate: Candidate, strict: [Size], edit effort: Effort) -> Menu {
  effort.spend(look_steps(candidate))
  Menu.within_reach(candidate, strict)
}

fn Menu.within_reach(candidate: Candidate, strict: [Size]) -> Menu {
  areas = candidate.regulations.areas
  var menu = Menu.new(areas, candidate.declared)
  for place in strict {
    edit entries = menu.by_area[place] else continue
    entries.retain(entry => earned(candidate, place, entry.option) >= areas[place].credits)
  }

  menu
}

// Says whether a candidate who has taken all options has the credits for one that no area has
// taken, and could declare it. Otherwise all choices have the same ids, and declaring changes
// nothing.
pub fn could_declare_others(candidate: Candidate) -> Bool {
  areas = candidate.regulations.areas
  menu = Menu.within_reach(candidate, places(areas))
  taken = places(areas).filter_map(place => candidate.option(place)?.id)
  any place, listed in menu.by_area {
    listed is some(entries) and entries.any(entry => {
      not taken.has(areas[place].options[entry.option].id)
        and menu.allows(List.filled_by(areas.size, at => if at == place {
          entry.option
        } else {
          none
        }))
    })
  }
}

// Returns the credits of an area's fullest option that's open to the student, if it has options.
pub fn fullest(candidate: Candidate, place: Size) -> Credits? {
  areas = candidate.regulations.areas
  if areas[place].options.is_empty() { return none }
  menu = Menu.new(areas, candidate.declared)
  credits = List.filled_by(areas[place].options.size, option => earned(candidate, place, option))
  for option in List.filled_by(credits.size, at => Size(at)).sorted_by(at => -credits[at]) {
    var choice = copy candidate.choice
    choice[place] = option
    if menu.allows(choice) { return credits[option] }
  }

  panic("the options were checked to leave each area one")
}

// Adds up the passed modules that could count in an area if it took this option.
fn earned(candidate: Candidate, place: Size, option: Size) -> Credits {
  area = candidate.regulations.areas[place]
  candidate.passed.sum(pass => if area.accepts(pass.module, option) {
    Credits(pass.credits)
  } else {
    0
  })
}

// The effort of looking each pass up in each area, and in each option that is still open.
pub fn look_steps(candidate: Candidate) -> Int {
  var lists = 0
  for place, area in candidate.regulations.areas {
    lists += 1 + if candidate.taken(place) is none { area.options.size } else { 1 }
  }

  10 * candidate.passed.size * lists
}

// Lists the ways for one more area to take an option, so that the others still can.
pub fn Menu.branches(self, choice: Choice, place: Size, edit effort: Effort) -> List<Choice> {
  var all = List<Choice>()
  for entry in @by_area[place] else panic("only an area with options takes one") {
    effort.spend((50 + 5 * @by_area.size) * (@by_area.size + @id_count))
    var next = copy choice
    next[place] = entry.option
    if @allows(next) { all.push(next) }
  }

  all
}

pub fn Menu.is_possible(self) -> Bool { @allows(List.filled<Size?>(@by_area.size, none)) }

// Says whether the other areas can still take options that complete this choice.
//
// If there is a way to give each area an id, and a way to give each declared id an area, then some
// way does both. That's the Mendelsohn-Dulmage theorem.
pub fn Menu.allows(self, choice: Choice) -> Bool {
  var areas = List<Offer>()
  for place, listed in @by_area {
    entries = listed else continue
    open = entries.filter(entry => (choice[place] else entry.option) == entry.option)
    areas.push(Offer { amount: 1, takers: open.map(entry => entry.id) })
  }

  declared = List.filled_by(@id_count, id => if id < @declared_count { 1 } else { 0 })
  not sharing.used(areas, List.filled(@id_count, 1)).has(0) and sharing.can_meet(areas, declared)
}
