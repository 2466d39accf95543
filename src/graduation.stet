// A finished degree. A certificate takes a Graduation, which only this module can make.
import time
import ./calculation { Calculation, calculate }
import ./candidate { Attempt, Candidate }
import ./effort { Effort }
import ./formulas { is_calculation_of }
import ./grades { Grade }
import ./language { Words }
import ./options { keeps_options }
import ./placement { Placement, keeps_surplus_rules, meets_requirements }
import ./regulations { is_rating_of }
import ./swaps { Alternative, Swap, gains_nothing }

pub type Graduation {
  pub readonly candidate: Candidate,
  pub readonly placement: Placement,
  pub readonly calculation: Calculation,

  // The limit on effort was reached, so declaring some options might give a better grade.
  pub readonly has_unsettled_options: Bool = false,
}
  // Every requirement is met.
  claim meets_requirements(@candidate, @placement) and keeps_surplus_rules(@candidate, @placement)

  // The candidate has taken options that the regulations allow, and those that were declared.
  claim keeps_options(@candidate)

  // The grades are those of this placement.
  claim @calculation == calculate(@candidate, @placement)

  // Each placed module counts once, and the grades follow from the regulations' formulas.
  claim is_calculation_of(@candidate, @placement, @calculation)

  // No single permitted swap would give a better final grade.
  claim every swap: Swap { gains_nothing(@candidate, @placement, @calculation, swap) }

// Improves a permitted placement until no swap does, and makes the degree of that.
pub fn after_swaps(candidate: Candidate, start: Placement, edit effort: Effort) -> Graduation {
  if not placement.is_permitted(candidate, start) { panic("a search broke the regulations") }
  if not options.are_kept(candidate) { panic("a search took options that it mustn't") }
  best = swaps.improve(candidate, start, edit effort)
  Graduation { candidate, placement: best.placement, calculation: best.calculation }
}

// Places the modules as this graduation does, and lists any further ones as additional.
pub fn Graduation.placement_of(self, later: Candidate) -> Placement {
  later.passed.map(pass => {
    @placement[try @candidate.passed.find_where(own => own.module == pass.module)]
  })
}

// Starts from this placement, for a student who has improved some of its grades.
pub fn Graduation.with_retakes(self, improved: Candidate, edit effort: Effort) -> Graduation {
  claim if succeeds { not grades.is_better(@grade(), result.grade()) }

  degree = after_swaps(improved.taking(@candidate.choice), @placement_of(improved), edit effort)
  if grades.is_better(@grade(), degree.grade()) { panic("better grades made a placement worse") }
  degree
}

// Returns the same degree, for a student whose further passes don't improve it.
pub fn Graduation.with_later_passes(self, later: Candidate, edit effort: Effort) -> Graduation {
  claim if succeeds { identical(result.candidate, later) }

  kept = @placement_of(later)
  if not placement.is_permitted(later, kept) { panic("additional modules broke the regulations") }
  if not options.are_kept(later) { panic("a degree's options were changed") }
  same = Alternative { calculation: calculate(later, kept), placement: kept }
  if swaps.has_gain(later, same, edit effort) { panic("a swap with a later pass was missed") }
  Graduation { candidate: later, placement: same.placement, calculation: same.calculation }
}

pub fn Graduation.warn_of_options(edit self) { @has_unsettled_options = true }

// Says that some of this passed module's credits count toward the degree.
pub spec fn Graduation.counts(self, module: Int) -> Bool {
  any area in @calculation.areas {
    any line in area.lines { line.module == module and line.counted > 0 }
  }
}

// Lists the modules that count, area by area.
pub fn Graduation.counted_modules(self) -> List<Attempt> {
  claim every module, attempt in @candidate.passed {
    if @counts(module) { result.has(attempt) }
  }

  claim every listed in result {
    any module, attempt in @candidate.passed { @counts(module) and attempt == listed }
  }

  @calculation.areas
    .flat_map(area => area.lines)
    .filter(line => line.counted > 0)
    .map(line => @candidate.passed[line.module])
}

// Lists the passed modules that count toward no area.
pub fn Graduation.additional_modules(self) -> List<Attempt> {
  claim every module, attempt in @candidate.passed {
    result.has(attempt) == (@placement[module] is none)
  }

  var additional = List<Attempt>()
  for module, place in @placement {
    invariant every at, attempt in @candidate.passed {
      additional.has(attempt) == (at < module and @placement[at] is none)
    }

    if place is none { additional.push(@candidate.passed[module]) }
  }

  additional
}

// A degree is completed on the day of the last result that counts toward it.
pub fn Graduation.completed_on(self) -> time.Date {
  claim every module, attempt in @candidate.passed {
    if @counts(module) { attempt.date <= result }
  }

  claim any module, attempt in @candidate.passed { @counts(module) and attempt.date == result }

  @counted_modules().map(attempt => attempt.date).max() else panic("a degree requires some credits")
}

// Returns the final grade as it's printed, or none for a student who has passed without one.
pub fn Graduation.grade(self) -> Grade? { @calculation.final?.rounded }

// The rating goes by the final grade as it's printed, and not by the exact mean.
pub fn Graduation.rating(self) -> Words? {
  claim if @calculation.final is some(final) {
    result is some(name) and is_rating_of(@candidate.regulations.ratings, final.rounded, name)
  } else {
    result is none
  }

  @candidate.regulations.rating(try @grade())
}
