// Looks for a better placement that no chain of helpful swaps leads to, such as one in which two
// small modules take the place of a large one.
//
// It lists the groups of modules that could fill each area, and picks one for each area so that no
// two overlap and no maximum is exceeded. It only proposes, and its floats never reach a grade. Its
// effort is counted in steps and not in time, so the same results always give the same papers.
import ./calculation
import ./candidate { Attempt, Candidate }
import ./effort { Effort }
import ./filling
import ./fraction { Fraction }
import ./placement { Placement }

const listing_steps = 20_000  // for each area
const picking_steps = 2_000_000

// Electives that fill an area, and the grade and the weight that it then has.
data Group { modules: List<Size>, grade: F64, weight: F64 }

// An area's groups, and whether those are all that are worth having.
data Listed { groups: List<Group>, is_complete: Bool }

pub type Groups { by_area: List<Frozen<Listed>>, compulsory: Placement, rooms: Rooms }

// Keeps the groups that were listed for one student. An area's depend only on the passes and on its
// own option, so most choices of options share them.
pub type Catalog {
  by_passes: Map<List<Attempt>, Map<(Size, Size?), Frozen<Listed>>> = Map(),
  group_count: Int = 0,
}

const most_kept_groups = 500_000  // They take about 50 MB. After that, the catalog starts again.

pub fn Catalog.new() -> Catalog { Catalog {} }

// What each maximum still allows, and how much of which maximums each module takes.
type Rooms { left: List<Int>, loads: List<List<(Size, Int)>> }

fn Rooms.new(candidate: Candidate, compulsory: Placement) -> Rooms {
  maximums = candidate.regulations.maximums
  Rooms {
    left: maximums.map(maximum => placement.room_under(candidate, compulsory, maximum)),
    loads: candidate.passed.map(pass => {
      List
        .filled_by(maximums.size, at => (Size(at), maximums[at].load(pass.module, pass.credits)))
        .filter(((_, load)) => load > 0)
    }),
  }
}

// Says whether the modules fit. Either way, they stay until they're removed.
fn Rooms.add(edit self, modules: [Size]) -> Bool {
  var fits = true
  for module in modules {
    for (at, load) in @loads[module] {
      @left[at] -= load
      fits = fits and @left[at] >= 0
    }
  }

  fits
}

fn Rooms.remove(edit self, modules: [Size]) {
  for module in modules {
    for (at, load) in @loads[module] { @left[at] += load }
  }
}

pub fn Groups.new(candidate: Candidate, edit catalog: Catalog, edit effort: Effort) -> Groups {
  has_options = candidate.choice.any(taken => taken is not none)
  if not has_options or catalog.group_count > most_kept_groups { catalog = Catalog.new() }
  edit known = catalog.by_passes.get_or_insert(candidate.passed, Map())
  compulsory = filling.compulsory_only(candidate)
  rooms = Rooms.new(candidate, compulsory)
  by_area = List.filled_by(candidate.regulations.areas.size, place => {
    key = (Size(place), candidate.taken(place))
    if known.get(key) is some(listed) { return listed }

    var listing = Listing { place, placement: compulsory, rooms }
    listing.extend(candidate, 0)
    effort.spend(
      listing.steps * candidate.passed.size + 150 * listing.groups.size + listing.long_steps
    )
    catalog.group_count += listing.groups.size
    is_complete = listing.steps < listing_steps
    known.get_or_insert(key, Frozen.of(Listed { groups: take listing.groups, is_complete }))
  })

  Groups { by_area, compulsory, rooms }
}

type Listing {
  place: Size,
  placement: Placement,
  rooms: Rooms,
  chosen: List<Size> = [],
  groups: List<Group> = [],
  steps: Int = 0,
  long_steps: Int = 0,
}

// Lists the groups that add modules from `next` on to those that are chosen.
fn Listing.extend(edit self, candidate: Candidate, next: Size) {
  @steps += 1
  area = candidate.regulations.areas[@place]
  lacking = area.minimums.map(one => max(-placement.beyond(candidate, @placement, @place, one), 0))
  reserved = lacking.sum()
  is_full = placement.credits_in(candidate, @placement, @place) + reserved >= area.credits
  if is_full and reserved == 0 {
    if placement.spare_module(candidate, @placement, @place) is none { @add_group(candidate) }
    if area.surplus != :extra_modules { return }
  }

  for module in next..@placement.size {
    if @steps >= listing_steps { return }
    id = candidate.passed[module].module
    if @placement[module] is not none or not candidate.accepts(@place, id) { continue }

    // What room is left is for the minimums.
    if is_full and area.surplus != :extra_modules {
      if not any at, one in area.minimums { lacking[at] > 0 and one.modules.has(id) } { continue }
    }

    @placement[module] = @place
    @chosen.push(module)
    if @rooms.add([module]) { @extend(candidate, module + 1) }
    @rooms.remove([module])
    _ = @chosen.pop()
    @placement[module] = none
  }
}

fn Listing.add_group(edit self, candidate: Candidate) {
  var group = Group { modules: @chosen, grade: 0, weight: 0 }
  result = calculation.calculate_area(candidate, @placement, @place)
  @long_steps += calculation.long_steps([result])
  if result.grade is some(grade) {
    group.grade = cut_float(grade.value())
    group.weight = F64(grade.weight)
  }

  @groups.push(group)
}

// Keeps nine decimals. The nearest float could put some nearly equal groups in another order, and
// so find another placement, which can change the grade on papers that are issued again.
fn cut_float(grade: Fraction) -> F64 { F64(grade.scaled(1_000_000_000, :cut)) / 1e9 }

// A weighted mean is below `mean` just if the sum of weight * (grade - mean) is negative. So each
// group has a cost of its own, whatever is picked for the other areas.
data CostedGroup { cost: F64, modules: List<Size>, bits: u64 }

// Has a bit for each of these that's among the first 64 modules, to see most overlaps at once.
fn bits_of(modules: [Size]) -> u64 {
  modules.sum(module => if module < 64 { u64(1) << module } else { 0 })
}

// `is_complete` says that no placement was passed over for lack of steps.
pub data Proposal { placement: Placement? = none, is_complete: Bool = false }

// Looks for a placement that seems to have a lower final mean than this one.
pub fn Groups.propose(self, mean: Fraction, edit effort: Effort) -> Proposal {
  effort.spend(30 * @by_area.sum(listed => listed.groups.size))
  target = cut_float(mean)
  costed = @by_area.map(listed => {
    listed.groups
      .map(group => CostedGroup {
        cost: group.weight * (group.grade - target),
        modules: group.modules,
        bits: bits_of(group.modules),
      })
      .sorted_by(group => group.cost)
  })

  var least_from = List.filled(costed.size + 1, 0.0)
  for place in reverse 0..costed.size {
    cheapest = costed[place].first() else return Proposal {}
    least_from[place] = least_from[place + 1] + cheapest.cost
  }

  var picking = Picking { least_from, placement: @compulsory, rooms: @rooms }
  picking.pick(costed, 0, 0, 0)
  effort.spend(picking.steps)
  is_complete = picking.steps <= picking_steps and @by_area.all(listed => listed.is_complete)
  Proposal { placement: picking.best, is_complete }
}

type Picking {
  least_from: List<F64>,  // the least that the areas from each position on can cost
  placement: Placement,
  rooms: Rooms,
  best: Placement? = none,
  best_cost: F64 = 0,
  steps: Int = 0,
}

fn Picking.pick(edit self, costed: [List<CostedGroup>], place: Size, cost: F64, taken: u64) {
  if place == costed.size {
    @best = @placement
    @best_cost = cost
    return
  }

  for group in costed[place] {
    @steps += 1
    if @steps > picking_steps or cost + group.cost + @least_from[place + 1] >= @best_cost { return }

    if (group.bits & taken) != 0 { continue }
    if group.modules.any(module => @placement[module] is not none) { continue }
    for module in group.modules { @placement[module] = place }
    if @rooms.add(group.modules) {
      @pick(costed, place + 1, cost + group.cost, taken | group.bits)
    }

    @rooms.remove(group.modules)
    for module in group.modules { @placement[module] = none }
  }
}
