// What the regulations say that the grades are, in numbers that have no limit and lose no digits.
// Only claims use these. They call none of the code that they judge, and have to stay that way.
import ./calculation { AreaGrade, AreaResult, Calculation, FinalGrade }
import ./candidate { Candidate }
import ./counting { Line, counts_rightly }
import ./fraction { Fraction }
import ./grades { ExactGrade, is_rounded }
import ./placement { Placement }
import ./regulations { Area }

// Says that each number in the calculation is the one that the regulations give for this placement.
pub spec fn is_calculation_of(
  candidate: Candidate,
  placement: Placement,
  calculation: Calculation,
) -> Bool {
  calculation.areas.size == candidate.regulations.areas.size
    and every place, area in calculation.areas { is_area_result(candidate, placement, place, area) }
    and is_final_grade(candidate, calculation.areas, calculation.final)
}

pub spec fn is_area_result(
  candidate: Candidate,
  placement: Placement,
  place: Size,
  found: AreaResult,
) -> Bool {
  opaque
  area = candidate.regulations.areas.get(place) else return false
  counts_rightly(candidate, placement, place, found.lines)
    and is_area_grade(candidate, area, found.lines, found.grade)
}

// An area's grade is the mean of its grades, weighted by the credits that count. It has none just
// if no graded credits count, and it's rounded just if the area has a rule for that.
pub spec fn is_area_grade(
  candidate: Candidate,
  area: Area,
  lines: [Line],
  found: AreaGrade?,
) -> Bool {
  points = points_in(candidate, lines)
  tenths = graded_tenths(candidate, lines)
  grade = found else return tenths == 0
  weighing_tenths = if candidate.regulations.weighting is :credits { tenths } else { 10 }
  tenths > 0
    and grade.credits.units == tenths
    and grade.mean.top() * (points.bottom * tenths) == points.top * grade.mean.bottom()
    and grade.weight.units == area.weight.units * weighing_tenths
    and if area.rounding is some(rule) {
      grade.rounded is some(rounded)
        and is_rounded(rule, grade.mean.top(), grade.mean.bottom(), rounded)
    } else {
      grade.rounded is none
    }
}

pub spec fn grade_of(candidate: Candidate, line: Line) -> ExactGrade? {
  pass = try candidate.passed.get(line.module)
  if pass.outcome is :graded(grade) { grade } else { none }
}

// Adds up each grade times its counted tenths of a credit.
pub spec fn points_in(candidate: Candidate, lines: [Line]) -> Ratio {
  claim result.bottom > 0

  last = lines.last() else return Ratio { top: 0, bottom: 1 }
  rest = points_in(candidate, lines[..lines.size - 1])
  grade = grade_of(candidate, last) else return rest
  Ratio {
    top: rest.top * grade.bottom + grade.top * last.counted.units * rest.bottom,
    bottom: rest.bottom * grade.bottom,
  }
}

pub spec fn graded_tenths(candidate: Candidate, lines: [Line]) -> Int {
  lines.sum(line => if grade_of(candidate, line) is not none { line.counted.units } else { 0 })
}

// The final grade is the weighted mean of the areas' grades, rounded once. There's none just if
// they weigh nothing.
pub spec fn is_final_grade(candidate: Candidate, areas: [AreaResult], found: FinalGrade?) -> Bool {
  final = found else return total_weight(areas) == 0
  total_weight(areas) > 0
    and is_weighted_mean(areas, final.mean)
    and is_rounded(
      candidate.regulations.rounding,
      final.mean.top(),
      final.mean.bottom(),
      final.rounded,
    )
}

pub spec data Ratio { top: Int, bottom: Int }

// Says that the mean times the total weight is the weighted sum.
pub spec fn is_weighted_mean(areas: [AreaResult], mean: Fraction) -> Bool {
  sum = weighted_sum(areas)
  mean.top() * total_weight(areas) * sum.bottom == sum.top * mean.bottom()
}

pub spec fn total_weight(areas: [AreaResult]) -> Int {
  areas.sum(area => if area.grade is some(grade) { grade.weight.units } else { 0 })
}

// Adds up each area's grade times its weight.
pub spec fn weighted_sum(areas: [AreaResult]) -> Ratio {
  claim result.bottom > 0

  last = areas.last() else return Ratio { top: 0, bottom: 1 }
  rest = weighted_sum(areas[..areas.size - 1])
  grade = last.grade else return rest
  value = value_of(grade)
  Ratio {
    top: rest.top * value.bottom + value.top * grade.weight.units * rest.bottom,
    bottom: rest.bottom * value.bottom,
  }
}

// An area goes into the final grade with its rounded grade, if it has one.
pub spec fn value_of(grade: AreaGrade) -> Ratio {
  claim result.bottom > 0

  if grade.rounded is some(rounded) {
    Ratio { top: rounded.units, bottom: 1000 }
  } else {
    Ratio { top: grade.mean.top(), bottom: grade.mean.bottom() }
  }
}
