// Decides whether a candidate graduates. A certificate takes a Graduation, which only this module
// can make.
import time
import ./calculation { Calculation, calculate }
import ./candidate { Attempt, Candidate }
import ./effort { Effort, usual_limit }
import ./filling
import ./formulas { is_calculation_of }
import ./grades { Grade }
import ./language { Words }
import ./placement { Placement, keeps_surplus_rules, meets_requirements }
import ./regrouping { Groups }
import ./regulations { is_rating_of }
import ./shortfalls { Shortfall }
import ./swaps { Swap, gains_nothing }

pub type Graduation {
  pub readonly candidate: Candidate,
  pub readonly placement: Placement,
  pub readonly calculation: Calculation,
}
  // Every requirement is met.
  claim meets_requirements(@candidate, @placement) and keeps_surplus_rules(@candidate, @placement)

  // The grades are those of this placement.
  claim @calculation == calculate(@candidate, @placement)

  // Each placed module counts once, and the grades follow from the regulations' formulas.
  claim is_calculation_of(@candidate, @placement, @calculation)

  // No single permitted swap would give a better final grade.
  claim every swap: Swap { gains_nothing(@candidate, @placement, @calculation, swap) }

pub type Decision = graduated(Graduation) | not_yet(Candidate, List<Shortfall>)

// Fails if it reaches the limit with nothing settled, which is no reason to refuse anyone.
pub fn decide(take candidate: Candidate, limit: Size = usual_limit) -> Decision {
  claim if succeeds { identical(result.candidate(), old candidate) }
  claim if succeeds and result is :not_yet(refused, reasons) {
    not reasons.is_empty() and every reason in reasons { reason.is_justified(refused) }
  }

  var effort = Effort(limit)
  unmet = shortfalls.find(candidate, edit effort)
  if not unmet.is_empty() { return :not_yet(candidate, unmet) }

  var start = filling.fill_all(candidate, edit effort) else panic("no shortfall was found")
  if calculate(candidate, start).final is none {
    start = filling.fill_all_with_a_grade(candidate, edit effort) else start
  }

  :graduated(optimize(candidate, start, edit effort))
}

// Takes turns at swapping and regrouping, and ends with swapping.
fn optimize(candidate: Candidate, start: Placement, edit effort: Effort) -> Graduation {
  claim if succeeds { identical(result.candidate, candidate) }

  var best = after_swaps(candidate, start, edit effort)

  // Only swaps are promised, so from here on the limit just ends the search.
  groups = Groups.new(candidate, edit effort) catch _ { return best }
  loop {
    final = best.calculation.final else return best
    proposal = groups.propose(final.mean, edit effort) catch _ { return best }
    regrouped = proposal else return best
    proposed = calculate(candidate, regrouped).final else return best
    if not proposed.mean.is_below(final.mean) { return best }
    best = after_swaps(candidate, regrouped, edit effort) catch _ { return best }
  }
}

fn after_swaps(candidate: Candidate, start: Placement, edit effort: Effort) -> Graduation {
  claim if succeeds { identical(result.candidate, candidate) }

  if not placement.is_permitted(candidate, start) { panic("a search broke the regulations") }
  best = swaps.improve(candidate, start, edit effort)
  Graduation { candidate, placement: best.placement, calculation: best.calculation }
}

// Says that some of this passed module's credits count toward the degree.
pub spec fn Graduation.counts(self, module: Int) -> Bool {
  any area in @calculation.areas {
    any line in area.lines { line.module == module and line.counted > 0 }
  }
}

// Lists the modules that count, area by area.
pub fn Graduation.counted_modules(self) -> List<Attempt> {
  claim every module, attempt in @candidate.passed {
    if @counts(module) { result.has(attempt) }
  }

  claim every listed in result {
    any module, attempt in @candidate.passed { @counts(module) and attempt == listed }
  }

  @calculation.areas
    .flat_map(area => area.lines)
    .filter(line => line.counted > 0)
    .map(line => @candidate.passed[line.module])
}

// Lists the passed modules that count toward no area.
pub fn Graduation.additional_modules(self) -> List<Attempt> {
  claim every module, attempt in @candidate.passed {
    result.has(attempt) == (@placement[module] is none)
  }

  var additional = List<Attempt>()
  for module, place in @placement {
    if place is none { additional.push(@candidate.passed[module]) }
  }

  additional
}

// A degree is completed on the day of the last result that counts toward it.
pub fn Graduation.completed_on(self) -> time.Date {
  claim every module, attempt in @candidate.passed {
    if @counts(module) { attempt.date <= result }
  }

  claim any module, attempt in @candidate.passed { @counts(module) and attempt.date == result }

  @counted_modules().map(attempt => attempt.date).max() else panic("a degree requires some credits")
}

// Returns the final grade as it's printed, or none for a student who has passed without one.
pub fn Graduation.grade(self) -> Grade? { @calculation.final?.rounded }

// The rating goes by the final grade as it's printed, and not by the exact mean.
pub fn Graduation.rating(self) -> Words? {
  claim if @calculation.final is some(final) {
    result is some(name) and is_rating_of(@candidate.regulations.ratings, final.rounded, name)
  } else {
    result is none
  }

  @candidate.regulations.rating(try @grade())
}

pub fn Decision.candidate(self) -> read Candidate {
  match self {
    :graduated(graduation) => graduation.candidate
    :not_yet(candidate, _) => candidate
  }
}
