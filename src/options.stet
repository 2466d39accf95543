// Which options the areas may take: one each, no id twice, and every id that the student declared.
import ./regulations { Area }
import ./sharing { Offer }

// For each area, the position of the option that it has taken, if it has.
pub type Choice = List<Size?>

// An option's position in its area, and a number for its id. The declared ids are numbered first.
data Entry { option: Size, id: Size }

// The options that each area may take. An area that has no options has no list.
pub type Menu { by_area: List<List<Entry>?>, id_count: Size, declared_count: Size }

pub fn Menu.new(areas: [Area], declared: Set<Text>) -> Menu {
  var ids = Map<Text, Size>(), by_area = List<List<Entry>?>()
  for id in declared { ids[id] = ids.size }
  for area in areas {
    entries = List.filled_by(area.options.size, option => {
      Entry { option, id: ids.get_or_insert(area.options[option].id, ids.size) }
    })

    by_area.push(if entries.is_empty() { none } else { entries })
  }

  Menu { by_area, id_count: ids.size, declared_count: declared.size }
}

pub fn Menu.is_possible(self) -> Bool { @allows(List.filled<Size?>(@by_area.size, none)) }

// Says whether the other areas can still take options that complete this choice.
//
// If there is a way to give each area an id, and a way to give each declared id an area, then some
// way does both. That's the Mendelsohn-Dulmage theorem.
pub fn Menu.allows(self, choice: Choice) -> Bool {
  var ids = List.filled(@id_count, Offer { amount: 1, takers: [] }), areas = List<Offer>()
  for place, listed in @by_area {
    var area = Offer { amount: 1, takers: [] }
    for entry in listed else continue {
      if choice[place] is some(taken) and taken != entry.option { continue }
      ids[entry.id].takers.push(place)
      if entry.id < @declared_count { area.takers.push(entry.id) }
    }

    areas.push(area)
  }

  sharing.can_meet(ids, @by_area.map(listed => if listed is none { 0 } else { 1 }))
    and sharing.can_meet(areas, List.filled(@declared_count, 1))
}
