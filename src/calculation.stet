// Works out the grades that a placement gives, and keeps each step for the calculation sheet.
part proofs/calculation

import ./candidate { Candidate }
import ./counting { Line, count, counted_tenths }
import ./formulas {
  Ratio, graded_tenths, is_area_grade, is_area_result, is_calculation_of, is_weighted_mean,
  points_in, total_weight, weighted_sum,
}
import ./fraction { Fraction, Sum }
import ./grades { Credits, Grade }
import ./placement { Placement }
import ./regulations { Area, Weighting }

// Credits times a weight, with all of its digits.
pub type Product = Decimal(4)

pub data AreaGrade {
  credits: Credits,  // the counted credits that have a grade
  mean: Fraction,
  rounded: Grade?,  // none if the regulations leave the mean as it is
  weight: Product,
}

// An area that has no graded credits has no grade.
pub data AreaResult { lines: List<Line>, grade: AreaGrade? }

pub data FinalGrade { mean: Fraction, rounded: Grade }

// There's no final grade if no area has both a grade and a weight.
pub data Calculation { areas: List<AreaResult>, final: FinalGrade? }

pub fn calculate(candidate: Candidate, placement: Placement) -> Calculation {
  claim is_calculation_of(candidate, placement, result)

  var areas = List<AreaResult>()
  for place in 0..candidate.regulations.areas.size {
    areas.push(calculate_area(candidate, placement, place))
  }

  mean = weighted_mean(areas, rounds_areas: true) else return Calculation { areas, final: none }
  rounded = candidate.regulations.rounding.apply(mean)
  Calculation { areas, final: FinalGrade { mean, rounded } }
}

pub fn calculate_area(candidate: Candidate, placement: Placement, place: Size) -> AreaResult {
  claim is_area_result(candidate, placement, place, result)

  lines = count(candidate, placement, place)
  AreaResult { grade: grade_area(candidate, candidate.regulations.areas[place], lines), lines }
}

fn grade_area(candidate: Candidate, area: Area, lines: [Line]) -> AreaGrade? {
  claim is_area_grade(candidate, area, lines, result)

  var points = Sum(), credits: Credits = 0
  for at, line in lines {
    invariant points.top() * points_in(candidate, lines[..at]).bottom
      == points_in(candidate, lines[..at]).top * points.bottom()

    // Ungraded lines add to neither sum.
    invariant credits.units == graded_tenths(candidate, lines[..at])

    grade = candidate.passed[line.module].grade() else continue
    spec before = Ratio { top: points.top(), bottom: points.bottom() }
    points.add(grade.top * line.counted.units, grade.bottom)
    proof sums_agree(
      before,
      points_in(candidate, lines[..at]),
      Ratio { top: grade.top * line.counted.units, bottom: grade.bottom },
      Ratio { top: points.top(), bottom: points.bottom() },
    )
    credits += line.counted
  }

  if credits == 0 { return none }
  mean = points.divided_by(credits.units)
  weight = weight_of(candidate.regulations.weighting, area, credits)
  AreaGrade { credits, rounded: area.rounding?.apply(mean), mean, weight }
}

// A grade times its credits. For an area's mean, that's the sum of its modules' points.
pub fn points_for(grade: Fraction, credits: Credits) -> Fraction {
  claim result.top() == grade.top() * credits.units and result.bottom() == grade.bottom() * 10

  grade.times(Fraction.of(credits.units, 10))
}

fn weight_of(weighting: Weighting, area: Area, graded_credits: Credits) -> Product {
  factor: Credits = match weighting {
    :areas => 1
    :credits => graded_credits
  }

  Product.units(area.weight.units * factor.units)
}

// The number that an area brings to the final grade.
pub fn AreaGrade.value(self) -> Fraction {
  if @rounded is some(rounded) { grades.exactly(rounded) } else { @mean }
}

// Without `rounds_areas`, it takes every area's exact mean. That only serves to break ties.
pub fn weighted_mean(areas: [AreaResult], rounds_areas: Bool) -> Fraction? {
  claim (result is none) == (total_weight(areas) == 0)
  claim if result is some(mean) and rounds_areas {
    total_weight(areas) > 0 and is_weighted_mean(areas, mean)
  }

  var sum = Fraction.of(0, 1), weights = 0
  for at, area in areas {
    invariant weights == total_weight(areas[..at])
    invariant if rounds_areas {
      sum.top() == weighted_sum(areas[..at]).top
        and sum.bottom() == weighted_sum(areas[..at]).bottom
    }

    grade = area.grade else continue
    value = if rounds_areas { grade.value() } else { grade.mean }
    sum = sum.plus(value.times(Fraction.of(grade.weight.units, 1)))
    weights += grade.weight.units
  }

  sum.divided_by(Fraction.of(weights, 1))
}

// The further effort that it took to calculate these areas, if the grades of many scales gave them
// long denominators.
pub fn long_steps(areas: [AreaResult]) -> Int {
  words = areas.sum(area => area.grade?.mean.further_words() else 0)
  words * (150 + words)
}

pub fn AreaResult.counted(self) -> Credits {
  claim result.units == counted_tenths(@lines)

  @lines.sum(line => line.counted)
}

pub fn Calculation.counted(self) -> Credits {
  claim result.units == @areas.sum(area => counted_tenths(area.lines))

  @areas.sum(area => area.counted())
}
