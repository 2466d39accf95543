// Works out the grades that a placement gives, and keeps each step for the calculation sheet.
import ./candidate { Candidate }
import ./counting { Line, count, counts_rightly }
import ./fraction { Fraction }
import ./grades { Credits, Grade }
import ./placement { Placement }
import ./regulations { Area, Weighting }

// Credits times a grade or a weight, with all of its digits.
pub type Product = Decimal(4)

pub data AreaGrade {
  points: Product,   // the sum of each grade times its counted credits
  credits: Credits,  // the counted credits that have a grade
  mean: Fraction,
  rounded: Grade?,  // none if the regulations leave the mean as it is
  weight: Product,
}

// An area that has no graded credits has no grade.
pub data AreaResult { lines: List<Line>, grade: AreaGrade? }

pub data FinalGrade { mean: Fraction, rounded: Grade }

// There's no final grade if no area has both a grade and a weight.
pub data Calculation { areas: List<AreaResult>, final: FinalGrade? }

pub fn calculate(candidate: Candidate, placement: Placement) -> Calculation {
  claim result.areas.size == candidate.regulations.areas.size
  claim every place, area in result.areas {
    counts_rightly(candidate, placement, place, area.lines)
  }

  claim if result.final is some(final) {
    final.rounded == candidate.regulations.rounding.apply(final.mean)
  }

  var areas = List<AreaResult>()
  for place in 0..candidate.regulations.areas.size {
    areas.push(calculate_area(candidate, placement, place))
  }

  mean = weighted_mean(areas, grade => grade.value()) else return Calculation { areas, final: none }
  rounded = candidate.regulations.rounding.apply(mean)
  Calculation { areas, final: FinalGrade { mean, rounded } }
}

pub fn calculate_area(candidate: Candidate, placement: Placement, place: Size) -> AreaResult {
  lines = count(candidate, placement, place)
  AreaResult { grade: grade_area(candidate, candidate.regulations.areas[place], lines), lines }
}

fn grade_area(candidate: Candidate, area: Area, lines: [Line]) -> AreaGrade? {
  // The mean is exact, and is only rounded if the area has a rule for that.
  claim if result is some(grade) {
    grade.mean.top() == grade.points.units
      and grade.mean.bottom() == grade.credits.units * 1000
      and grade.rounded == area.rounding?.apply(grade.mean)
  }

  var points: Product = 0, credits: Credits = 0
  for line in lines {
    grade = candidate.passed[line.module].grade() else continue
    points += points_for(grade, line.counted)
    credits += line.counted
  }

  if credits == 0 { return none }
  mean = Fraction.of(points.units, credits.units * 1000)
  weight = weight_of(candidate.regulations.weighting, area, credits)
  AreaGrade { points, credits, rounded: area.rounding?.apply(mean), mean, weight }
}

pub fn points_for(grade: Grade, credits: Credits) -> Product {
  Product.units(grade.units * credits.units)
}

fn weight_of(weighting: Weighting, area: Area, graded_credits: Credits) -> Product {
  factor: Credits = match weighting {
    :areas => 1
    :credits => graded_credits
  }

  Product.units(area.weight.units * factor.units)
}

// The number that an area brings to the final grade.
pub fn AreaGrade.value(self) -> Fraction {
  if @rounded is some(rounded) { grades.exactly(rounded) } else { @mean }
}

pub fn weighted_mean(areas: [AreaResult], value: fn(AreaGrade) -> Fraction) -> Fraction? {
  var sum = Fraction.of(0, 1), weights = 0
  for area in areas {
    grade = area.grade else continue
    sum = sum.plus(value(grade).times(Fraction.of(grade.weight.units, 1)))
    weights += grade.weight.units
  }

  sum.divided_by(Fraction.of(weights, 1))
}

pub fn AreaResult.counted(self) -> Credits { @lines.sum(line => line.counted) }

pub fn Calculation.counted(self) -> Credits { @areas.sum(area => area.counted()) }
