// Tells the search for a placement when the electives that it has left can't be enough.
//
// Here all credits are in tenths. `needs` has what each area still lacks, and then what each
// minimum does. The electives that are left are those from position `next` on. `rooms` has what
// each maximum still allows, in credits or in modules.
import ./effort { Effort }
import ./sharing { Offer }

// A minimum's need, by its position. Credits that go to it also go to its area.
pub data Part { need: Size, place: Size }

// A module that isn't compulsory, with the areas and the minimums that it can count toward.
pub data Elective {
  module: Size,
  credits: Int,
  places: List<Size>,
  parts: List<Part> = [],
  loads: List<Int> = [],  // how much of each maximum's room it takes
}

pub fn Elective.fits(self, rooms: [Int]) -> Bool {
  every at, room in rooms { @loads[at] <= room }
}

// Returns the position of the minimum that it counts toward in this area, or else the area's.
pub fn Elective.need_in(self, place: Size) -> Size {
  @parts.first_where(part => part.place == place)?.need else place
}

fn Elective.takers(self) -> List<Size> { @parts.map(part => part.need) + @places }

fn Elective.serves(self, need: Size) -> Bool {
  @places.has(need) or @parts.any(part => part.need == need)
}

// Any units would be sound. These are the smallest step, and the usual sizes of small modules.
const units = [1, 20, 30, 40, 50, 60]

pub type Supply {
  pub readonly electives: List<Elective>,
  parts: List<Part>,

  // `totals[place][next]` has, in order, the credits that electives from `next` on can add up to.
  totals: List<List<List<Int>>>,

  // `unit_counts[next]` has, for each unit, how many of it the electives from `next` on bring.
  unit_counts: List<List<Int>>,

  // Each elective as an offer of its credits, and as an offer of one module.
  credits: List<Offer>,
  modules: List<Offer>,

  // For each need, the positions of its electives, from the largest to the smallest.
  largest_first: List<List<Size>>,
}

pub fn Supply.new(electives: [Elective], needs: [Int], edit effort: Effort) -> Supply {
  effort.spend(electives.size * (electives.size + 30 * needs.size))
  by_size = List.filled_by(electives.size, at => Size(at)).sorted_by(at => -electives[at].credits)
  Supply {
    electives,
    parts: Set.of(electives.flat_map(elective => elective.parts)).keys(),
    totals: List.filled_by(
      needs.size,
      place => reachable_totals(electives, place, needs[place], edit effort),
    ),
    unit_counts: List.filled_by(electives.size + 1, next => {
      units.map(unit => electives[next..].sum(elective => elective.credits.ceil_div(unit)))
    }),
    credits: electives.map(elective => Offer {
      amount: elective.credits,
      takers: elective.takers(),
    }),
    modules: electives.map(elective => Offer { amount: 1, takers: elective.takers() }),
    largest_first: List.filled_by(needs.size, place => {
      by_size.filter(at => electives[at].serves(place))
    }),
  }
}

fn reachable_totals(
  electives: [Elective],
  place: Size,
  need: Int,
  edit effort: Effort,
) -> List<List<Int>> {
  var all = List<List<Int>>(), totals: List<Int> = [0]
  all.push(totals)
  for elective in reverse electives {
    if elective.serves(place) {
      totals += totals.filter(total => total < need).map(total => total + elective.credits)
      totals.sort()
      totals.dedup()
    }

    effort.spend(2 * totals.size)
    all.push(totals)
  }

  all.reversed()
}

// Raises each need to a total that's within reach: 12 credits take 15 if all modules have 5.
pub fn Supply.raised(self, next: Size, needs: [Int]) -> List<Int>? {
  var raised = List<Int>()
  for place, need in needs {
    totals = @totals[place][next]
    raised.push(try totals.get(totals.partition_point(total => total < need)))
  }

  raised
}

// Takes what its minimums need off each area's need, so that no credit is asked for twice.
fn Supply.apart(self, take needs: List<Int>) -> List<Int> {
  for part in @parts {
    needs[part.place] = max(needs[part.place] - needs[part.need], 0)
  }

  needs
}

// Lists the areas in which this elective would be of use.
pub fn Supply.open_places(self, elective: Elective, needs: [Int]) -> List<Size> {
  own = @apart(needs)
  elective.places.filter(place => own[place] > 0 or own[elective.need_in(place)] > 0)
}

// Modules that meet a need still meet it if all are rounded up to whole units. In units of 3
// credits, two needs of 7 take 3 each, so modules of 3, 5 and 6 are too few with 1, 2 and 2.
pub fn Supply.has_enough_units(self, next: Size, needs: [Int]) -> Bool {
  var counts = copy needs
  for at, unit in units {
    for position, need in needs { counts[position] = need.ceil_div(unit) }
    counts = @apart(counts)
    if counts.sum() > @unit_counts[next][at] { return false }
  }

  true
}

// Lowers each room to what the electives could take of it, so that more dead ends are the same.
pub fn Supply.lowered(self, next: Size, rooms: [Int]) -> List<Int> {
  List.filled_by(rooms.size, at => min(rooms[at], @electives[next..].sum(one => one.loads[at])))
}

// Returns false only if the needs can't be met: there are too few credits, or too few modules.
pub fn Supply.might_meet(
  self,
  next: Size,
  needs: [Int],
  edit effort: Effort,
  rooms: [Int] = [],
) -> Bool {
  effort.spend((@electives.size - next + 10) * (needs.size + 2))
  credits = @apart(needs)
  if not sharing.can_meet(@credits[next..], credits) { return false }
  counts = @apart(List.filled_by(needs.size, place => @fewest_modules(next, place, needs[place])))
  if not sharing.can_meet(@modules[next..], counts) { return false }

  // A module can only be in one pool, so each maximum that overlaps an earlier one gets a turn to
  // pick first.
  left = @electives[next..]
  for first in 0..rooms.size {
    overlaps = left.any(one => one.loads[first] > 0 and one.loads[..first].any(load => load > 0))
    if first > 0 and not overlaps { continue }
    effort.spend(3 * (left.size + 10) * (needs.size + rooms.size + 2))
    if not sharing.can_meet(pooled(left, @credits[next..], rooms, first), credits)
        or not sharing.can_meet(pooled(left, @modules[next..], rooms, first), counts) {
      return false
    }
  }

  true
}

// Makes one offer of each maximum's electives, with no more than its room allows.
fn pooled(electives: [Elective], offers: [Offer], rooms: [Int], first: Size) -> List<Offer> {
  var all = List<Offer>(), pools = List.filled(rooms.size, List<Size>())
  for at, elective in electives {
    if not elective.fits(rooms) { continue }
    home = if elective.loads[first] > 0 { first } else { elective.loads.find_where(it => it > 0) }
    if home is some(pool) { pools[pool].push(at) } else { all.push(offers[at]) }
  }

  for pool, members in pools {
    var merged = Offer { amount: 0, takers: [] }, room = rooms[pool]

    // The most fits if those go first that offer the most for their load, and the last is split.
    for at in members.sorted_by(one => F64(electives[one].loads[pool]) / F64(offers[one].amount)) {
      load = electives[at].loads[pool]
      merged.amount += offers[at].amount * min(room, load) / load
      room -= min(room, load)
      for taker in offers[at].takers { _ = merged.takers.push_unique(taker) }
    }

    all.push(merged)
  }

  all
}

fn Supply.fewest_modules(self, next: Size, place: Size, need: Int) -> Int {
  var count = 0, total = 0
  for at in @largest_first[place] {
    if total >= need { break }
    if at < next { continue }
    total += @electives[at].credits
    count += 1
  }

  count
}

test "credits that add up can still be too few units" {
  electives = [30, 50, 60].map(credits => Elective { module: 0, credits, places: [0, 1] })
  var effort = Effort()
  supply = Supply.new(electives, [70, 70], edit effort)
  expect supply.has_enough_units(0, [60, 80]) and not supply.has_enough_units(0, [70, 70])
}

type Tenths = Int where 1 <= it <= 120
type Place = Size where it < 3

test "needs that the electives meet exactly pass every test" (drawn: List<(Tenths, Place)>) {
  electives = drawn.map(((credits, _)) => Elective { module: 0, credits, places: [0, 1, 2] })
  var needs = [0; 3]
  for (credits, place) in drawn { needs[place] += credits }
  var effort = Effort()
  supply = Supply.new(electives, needs, edit effort)
  expect supply.has_enough_units(0, needs) and supply.might_meet(0, needs, edit effort)
  expect supply.raised(0, needs) == needs.map(need => need)
}
