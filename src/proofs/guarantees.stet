// Shows that a mean of numbers within some limits is within them too, even once it's rounded.
part of guarantees

// Says that top / bottom is within the limits, which are in tenths.
spec fn is_between(top: Int, bottom: Int, best: Int, worst: Int) -> Bool {
  best * bottom <= 10 * top <= worst * bottom
}

spec fn has_value_between(area: AreaResult, best: Int, worst: Int) -> Bool {
  if area.grade is some(grade) {
    grade.weight >= 0 and is_between(value_of(grade).top, value_of(grade).bottom, best, worst)
  }
}

proof fn area_is_between(
  candidate: Candidate,
  placement: Placement,
  place: Size,
  area: AreaResult,
  best: Int,
  worst: Int,
) {
  require is_area_result(candidate, placement, place, area)
  require are_between(candidate, area.lines, best, worst)
  claim has_value_between(area, best, worst)

  points_are_between(candidate, area.lines, best, worst)
  if area.grade is some(grade) {
    points = points_in(candidate, area.lines)
    bottom = points.bottom * graded_tenths(candidate, area.lines)
    quotient_is_between(grade.mean.top(), grade.mean.bottom(), points.top, bottom, best, worst)
  }

  if area.grade is some(grade)
      and grade.rounded is some(rounded)
      and candidate.regulations.areas[place].rounding is some(rule) {
    rounding_stays_between(rule, grade.mean.top(), grade.mean.bottom(), rounded, best, worst)
  }
}

proof fn points_are_between(candidate: Candidate, lines: [Line], best: Int, worst: Int) {
  require every line in lines { line.counted >= 0 }
  require are_between(candidate, lines, best, worst)
  claim is_between(
    points_in(candidate, lines).top,
    graded_tenths(candidate, lines) * points_in(candidate, lines).bottom,
    best,
    worst,
  )

  last = lines.last() else return
  rest = lines[..lines.size - 1]
  points_are_between(candidate, rest, best, worst)
  grade = grade_of(candidate, last) else return
  adding_stays_between(
    points_in(candidate, rest),
    graded_tenths(candidate, rest),
    Ratio { top: grade.top, bottom: grade.bottom },
    last.counted.units,
    best,
    worst,
  )
}

proof fn sum_is_between(areas: [AreaResult], best: Int, worst: Int) {
  require every area in areas { has_value_between(area, best, worst) }
  claim is_between(
    weighted_sum(areas).top,
    total_weight(areas) * weighted_sum(areas).bottom,
    best,
    worst,
  )

  if areas.last() is some(last) {
    rest = areas[..areas.size - 1]
    sum_is_between(rest, best, worst)
    if last.grade is some(grade) {
      adding_stays_between(
        weighted_sum(rest),
        total_weight(rest),
        value_of(grade),
        grade.weight.units,
        best,
        worst,
      )
    }
  }
}

proof fn adding_stays_between(
  sum: Ratio,
  weights: Int,
  value: Ratio,
  weight: Int,
  best: Int,
  worst: Int,
) {
  require sum.bottom > 0, value.bottom > 0, weight >= 0
  require is_between(sum.top, weights * sum.bottom, best, worst)
  require weight == 0 or is_between(value.top, value.bottom, best, worst)
  claim is_between(
    sum.top * value.bottom + value.top * weight * sum.bottom,
    (weights + weight) * (sum.bottom * value.bottom),
    best,
    worst,
  )
}

proof fn quotient_is_between(
  top: Int,
  bottom: Int,
  other_top: Int,
  other_bottom: Int,
  best: Int,
  worst: Int,
) {
  require bottom > 0, other_bottom > 0, top * other_bottom == other_top * bottom
  require is_between(other_top, other_bottom, best, worst)
  claim is_between(top, bottom, best, worst)
}

proof fn rounding_stays_between(
  rule: Rounding,
  top: Int,
  bottom: Int,
  grade: Grade,
  best: Int,
  worst: Int,
) {
  require bottom > 0, is_between(top, bottom, best, worst), is_rounded(rule, top, bottom, grade)
  claim best * 100 <= grade.units <= worst * 100
}
