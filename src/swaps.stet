// Improves a placement by swapping modules, until no swap helps.
import ./calculation { Calculation, calculate }
import ./candidate { Candidate }
import ./effort { Effort }
import ./formulas { is_calculation_of }
import ./fraction { Fraction }
import ./grades { Grade }
import ./placement { Placement, is_permitted, keeps_surplus_rules, meets_requirements }

// Two modules trade places, or one moves alone. Being an additional module is a place too. A trade
// names the earlier module first.
pub type Swap = trade(Size, Size) | move(Size, Size?)

pub spec fn swapped(placement: Placement, swap: Swap) -> Placement {
  match swap {
    :trade(one, other) if one < other < placement.size => {
      placement.with_item_at(one, placement[other]).with_item_at(other, placement[one])
    }
    :move(module, place) if module < placement.size => placement.with_item_at(module, place)
    else => placement
  }
}

// Says that the swap isn't permitted, or doesn't give a lower final grade than `now`.
pub spec fn gains_nothing(
  candidate: Candidate,
  placement: Placement,
  now: Calculation,
  swap: Swap,
) -> Bool {
  after = swapped(placement, swap)
  if meets_requirements(candidate, after) and keeps_surplus_rules(candidate, after) {
    if calculate(candidate, after) returns then {
      if then.final is some(other) { now.final is some(ours) and ours.rounded <= other.rounded }
    }
  }
}

pub data Alternative { placement: Placement, calculation: Calculation }

fn Alternative.grade(self) -> Grade? { @calculation.final?.rounded }

// Says that the placement is permitted, and that the calculation is the right one for it.
pub spec fn Alternative.is_sound(self, candidate: Candidate) -> Bool {
  meets_requirements(candidate, @placement)
    and keeps_surplus_rules(candidate, @placement)
    and is_calculation_of(candidate, @placement, @calculation)
}

// Returns what a swap leads to, or none if it isn't permitted.
pub fn try_swap(candidate: Candidate, placement: Placement, swap: Swap) -> Alternative? {
  claim (result is not none)
    == (meets_requirements(candidate, swapped(placement, swap))
      and keeps_surplus_rules(candidate, swapped(placement, swap)))
  claim if result is some(found) {
    found.placement == swapped(placement, swap)
      and found.is_sound(candidate)
      and found.calculation == calculate(candidate, found.placement)
  }

  var after = copy placement
  match swap {
    :trade(one, other) => {
      if one >= other { panic("a trade names the earlier module first") }
      after.swap(one, other)
    }
    :move(module, place) => after[module] = place
  }

  if not is_permitted(candidate, after) { return none }
  Alternative { calculation: calculate(candidate, after), placement: after }
}

fn try_and_count(
  candidate: Candidate,
  placement: Placement,
  swap: Swap,
  edit effort: Effort,
) -> Alternative? {
  claim if succeeds { result == try_swap(candidate, placement, swap) }

  effort.spend(50 + 2 * placement.size)
  found = try try_swap(candidate, placement, swap)
  effort.spend(candidate.regulations.areas.size * (100 + placement.size))
  effort.spend(calculation.long_steps(found.calculation.areas))
  found
}

// Says that the swap changes the placement, and names no unknown module or area. Any other swap
// changes nothing or isn't permitted, so it can't give a better grade.
spec fn is_worth_trying(placement: Placement, area_count: Size, swap: Swap) -> Bool {
  match swap {
    :trade(one, other) => one < other < placement.size and placement[one] != placement[other]
    :move(module, place) => {
      module < placement.size
        and placement[module] != place
        and if place is some(at) { at < area_count }
    }
  }
}

pub fn all_swaps(placement: Placement, area_count: Size) -> List<Swap> {
  claim every swap: Swap {
    if is_worth_trying(placement, area_count, swap) { result.has(swap) }
  }

  var swaps = List<Swap>()
  for module in 0..placement.size {
    invariant every swap: Swap {
      if is_worth_trying(placement, area_count, swap) and swap.first_module() < module {
        swaps.has(swap)
      }
    }

    swaps += swaps_of(placement, area_count, module)
  }

  swaps
}

spec fn Swap.first_module(self) -> Size {
  match self {
    :trade(module, _) | :move(module, _) => module
  }
}

fn swaps_of(placement: Placement, area_count: Size, module: Size) -> List<Swap> {
  claim every swap: Swap {
    if is_worth_trying(placement, area_count, swap) and swap.first_module() == module {
      result.has(swap)
    }
  }

  now = placement[module]
  var trades = List<Swap>(), moves = List<Swap>()
  for other in module + 1..placement.size {
    if placement[other] != now { trades.push(:trade(module, other)) }
  }

  if now is not none { moves.push(:move(module, none)) }
  for place in 0..area_count {
    if now != place { moves.push(:move(module, place)) }
  }

  trades + moves
}

pub fn improve(candidate: Candidate, start: Placement, edit effort: Effort) -> Alternative {
  proved require meets_requirements(candidate, start) and keeps_surplus_rules(candidate, start)
  claim if succeeds {
    result.is_sound(candidate) and result.calculation == calculate(candidate, result.placement)
  }

  claim if succeeds {
    every swap: Swap {
      gains_nothing(candidate, result.placement, result.calculation, swap)
    }
  }

  // This ends, since each round finds a strictly better one of finitely many placements.
  var current = Alternative { placement: start, calculation: calculate(candidate, start) }
  loop {
    current = best_swap(candidate, current, edit effort) else return current
  }
}

// Returns the best that one swap leads to, or none if no swap is an improvement.
fn best_swap(candidate: Candidate, current: Alternative, edit effort: Effort) -> Alternative? {
  proved require calculate(candidate, current.placement) == current.calculation
  claim if succeeds and result is some(found) {
    found.is_sound(candidate) and found.calculation == calculate(candidate, found.placement)
  }

  claim if succeeds {
    every swap: Swap {
      gains_nothing(candidate, current.placement, (result else current).calculation, swap)
    }
  }

  var best: Alternative? = none
  effort.spend(candidate.passed.size * candidate.passed.size / 4)
  swaps = all_swaps(current.placement, candidate.regulations.areas.size)
  for at, swap in swaps {
    invariant not grades.is_better(current.grade(), (best else current).grade())
    invariant every tried in swaps[..at] {
      gains_nothing(candidate, current.placement, (best else current).calculation, tried)
    }

    other = try_and_count(candidate, current.placement, swap, edit effort) else continue
    if other.is_better_than(best else current) { best = other }
  }

  best
}

// Says whether any swap gives a better final grade.
pub fn has_gain(candidate: Candidate, current: Alternative, edit effort: Effort) -> Bool {
  proved require calculate(candidate, current.placement) == current.calculation
  claim if succeeds and not result {
    every swap: Swap {
      gains_nothing(candidate, current.placement, current.calculation, swap)
    }
  }

  best = best_swap(candidate, current, edit effort) else return false
  grades.is_better(best.grade(), current.grade())
}

// Says whether a swap of this one module gives a better final grade than `now`.
pub fn has_gain_with(
  candidate: Candidate,
  placement: Placement,
  now: Grade?,
  module: Size,
  edit effort: Effort,
) -> Bool {
  var swaps = swaps_of(placement, candidate.regulations.areas.size, module)
  for other in 0..module {
    if placement[other] != placement[module] { swaps.push(:trade(other, module)) }
  }

  for swap in swaps {
    after = try_and_count(candidate, placement, swap, edit effort) else continue
    if grades.is_better(after.grade(), now) { return true }
  }

  false
}

fn Alternative.is_better_than(self, other: Alternative) -> Bool {
  claim if not result and @calculation.final is some(ours) {
    other.calculation.final is some(theirs) and theirs.rounded <= ours.rounded
  }

  ours = @calculation.final else return other.calculation.final is none and @places_fewer(other)
  theirs = other.calculation.final else return true
  if ours.rounded != theirs.rounded { return ours.rounded < theirs.rounded }
  @wins_tie(other)
}

// Gains that a cut hides can add up over several swaps, so equal grades are told apart by the
// digits that were cut. After that, a module that changes nothing is left as an additional one.
fn Alternative.wins_tie(self, other: Alternative) -> Bool {
  for rounds_areas in [true, false] {
    ours = @mean(rounds_areas)
    theirs = other.mean(rounds_areas)
    if ours.is_below(theirs) { return true }
    if theirs.is_below(ours) { return false }
  }

  @places_fewer(other)
}

fn Alternative.places_fewer(self, other: Alternative) -> Bool {
  @placement.count(place => place is not none) < other.placement.count(place => place is not none)
}

fn Alternative.mean(self, rounds_areas: Bool) -> Fraction {
  calculation.weighted_mean(@calculation.areas, rounds_areas)
    else panic("only placements with a final grade can tie")
}
