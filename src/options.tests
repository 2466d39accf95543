import ./samples { ids, with_options }

type Id = a | b | c | d

// Lists every way for each area to take one of the ids that it offers.
fn all_choices(offered: [List<Id>]) -> List<List<Size>> {
  var all: List<List<Size>> = [[]]
  for own in offered {
    all = all.flat_map(start => List.filled_by(own.size, at => start + [at]))
  }

  all
}

test "a choice is allowed just if some completion has no id twice, and each declared one" (
  drawn: [(Id, Id, Id); 3],
  declared: (Id?, Id?),
  first: Bool,
) {
  offered = drawn.map(((one, two, three)) => Set.of([one, two, three]).keys())
  wanted = [declared.0, declared.1].filter_map(id => id)
  areas = offered.map(own => with_options(6, own.map(id => "{id.name}: A").join(", ")))
  is_possible = all_choices(offered).any(choice => {
    taken = Set.of(List.filled_by(3, place => offered[place][choice[place]]))
    taken.size == 3 and wanted.all(id => taken.has(id)) and (choice[1] == 0 or not first)
  })

  menu = Menu.new(areas, ids(wanted.map(id => id.name).join(" ")))
  expect menu.allows([none, if first { 0 } else { none }, none]) == is_possible
}
