// What a graduate and the university rely on. These follow from the rules, but are worded without
// them, so a rule that was misstated in both the code and its claim would still be noticed here.
part proofs/guarantees

import ./calculation { AreaResult }
import ./candidate { Candidate }
import ./counting { Line, counted_tenths, counted_toward, counts_minimums }
import ./formulas {
  Ratio, grade_of, graded_tenths, is_area_grade, is_area_result, points_in, total_weight, value_of,
  weighted_sum,
}
import ./grades { Grade, Rounding, is_rounded }
import ./graduation { Graduation }
import ./placement { Placement, listed_tenths, meets_requirements }
import ./regulations { Minimum }
import ./students { Student }

// Two lines of a graduation never name the same module.
pub proof fn no_module_is_in_two_lines(
  graduation: Graduation,
  one: (Size, Size),
  other: (Size, Size),
) {
  areas = graduation.calculation.areas

  require one != other
  require one.0 < areas.size and one.1 < areas[one.0].lines.size
  require other.0 < areas.size and other.1 < areas[other.0].lines.size

  claim graduation.candidate.passed[areas[one.0].lines[one.1].module].module
    != graduation.candidate.passed[areas[other.0].lines[other.1].module].module
}

// Cutting never takes an area below its requirement.
pub proof fn each_area_counts_its_credits(graduation: Graduation, place: Size) {
  areas = graduation.candidate.regulations.areas

  require place < areas.size

  claim counted_tenths(graduation.calculation.areas[place].lines) >= areas[place].credits.units
}

// Nor below any of its minimums.
pub proof fn each_minimum_counts_its_credits(
  graduation: Graduation,
  place: Size,
  minimum: Minimum,
) {
  candidate = graduation.candidate

  require place < candidate.regulations.areas.size
  require candidate.regulations.areas[place].minimums.has(minimum)

  claim counted_toward(candidate, minimum, graduation.calculation.areas[place].lines)
    >= minimum.credits.units

  // The area holds those credits, and whatever it holds of them counts.
  (placement, lines) = (graduation.placement, graduation.calculation.areas[place].lines)
  prove listed_tenths(candidate, placement, place, minimum, candidate.passed.size)
    >= minimum.credits.units
  prove is_area_result(candidate, placement, place, graduation.calculation.areas[place])
  prove counts_minimums(candidate, placement, place, lines, candidate.passed.size)
}

// A certificate never mixes two options in one area.
pub proof fn electives_are_of_the_option_taken(graduation: Graduation, place: Size) {
  candidate = graduation.candidate
  areas = candidate.regulations.areas

  require place < areas.size and not areas[place].options.is_empty()
  require not areas[place].takes_any_module and areas[place].electives.is_empty()

  claim candidate.option(place) is some(option)
    and every line in graduation.calculation.areas[place].lines {
      id = candidate.passed[line.module].module
      option.electives.has(id) or areas[place].compulsory.has(id)
    }
}

// A student who has no placement while all options are open has none with any choice of them.
pub proof fn taking_options_never_helps(open: Candidate, chosen: Candidate, placement: Placement) {
  require chosen.differs_only_in_choice(open), every taken in open.choice { taken is none }

  claim if meets_requirements(chosen, placement) { meets_requirements(open, placement) }
}

// A compulsory module was passed, and counts in its own area with all of its credits.
pub proof fn compulsory_modules_count_in_full(graduation: Graduation, place: Size, id: Text) {
  candidate = graduation.candidate

  require place < candidate.regulations.areas.size
  require candidate.regulations.areas[place].compulsory.has(id)

  claim any line in graduation.calculation.areas[place].lines {
    attempt = candidate.passed[line.module]
    attempt.module == id and attempt.outcome != :failed and line.counted == attempt.credits
  }
}

// Only passes earn credits, and none of a student's passes has a mark that failed abroad.
pub proof fn failed_marks_earn_nothing(student: Student) {
  claim every pass in Candidate.new(
    student.regulations, student.attempts, student.declared,
  ).passed {
    if pass.abroad is some(abroad) {
      scale = student.regulations.scales[abroad.scale]
      if scale.best > scale.pass { abroad.mark >= scale.pass } else { abroad.mark <= scale.pass }
    }
  }
}

// Says that each grade of these lines is within the limits, which are in tenths.
pub spec fn are_between(candidate: Candidate, lines: [Line], best: Int, worst: Int) -> Bool {
  every line in lines {
    if grade_of(candidate, line) is some(grade) and line.counted > 0 {
      best * grade.bottom <= 10 * grade.top <= worst * grade.bottom
    }
  }
}

// Whatever the weights and the rounding, a student whose grades that count are all from 1.7 to 2.3,
// say, gets a final grade from 1.7 to 2.3.
pub proof fn final_grade_is_among_the_grades(graduation: Graduation, best: Int, worst: Int) {
  candidate = graduation.candidate
  areas = graduation.calculation.areas

  require every area in areas { are_between(candidate, area.lines, best, worst) }

  claim if graduation.calculation.final is some(final) {
    best * 100 <= final.rounded.units <= worst * 100
  }

  final = graduation.calculation.final else return
  prove every place, area in areas { has_value_between(area, best, worst) } by {
    area_is_between(candidate, graduation.placement, place, area, best, worst)
  }

  sum_is_between(areas, best, worst)
  mean = final.mean
  sum = weighted_sum(areas)
  quotient_is_between(
    mean.top(),
    mean.bottom(),
    sum.top,
    total_weight(areas) * sum.bottom,
    best,
    worst,
  )
  rounding_stays_between(
    candidate.regulations.rounding,
    mean.top(),
    mean.bottom(),
    final.rounded,
    best,
    worst,
  )
}

// A final grade is one that passes, so regulations that were read have a rating for it.
pub proof fn final_grade_has_a_rating(graduation: Graduation) {
  rules = graduation.candidate.regulations

  claim if graduation.calculation.final is some(final) {
    1 <= final.rounded <= 4
      and if rules.is_complete() {
        any rating in rules.ratings { final.rounded <= rating.up_to }
      }
  }

  final_grade_is_among_the_grades(graduation, 10, 40)
}

// The total on a certificate is at least the degree's credits.
pub proof fn degree_has_its_credits(graduation: Graduation) {
  rules = graduation.candidate.regulations

  require rules.is_complete()

  claim graduation.calculation.counted() >= rules.credits

  // Each area counts at least its own credits, and those add up to the degree's.
  prove every place, area in graduation.calculation.areas {
    counted_tenths(area.lines) >= rules.areas[place].credits.units
  }
}
