// Builds small regulations and candidates for the other tests.
import random
import time
import ./candidate { Attempt, Candidate }
import ./grades { Credits, ExactGrade, Grade, Rounding, Weight }
import ./language { Words }
import ./regulations { Area, Maximum, Minimum, Module, Option, Rating, Regulations, Surplus }
import ./scales { Mark, Scale }

pub fn words(text: Str) -> Words { Words { de: "{text} (de)", en: text } }

pub fn day(number: Int) -> time.Date { time.Date { year: 2026, month: 3, day: number } }

// Moves an attempt to this day.
pub fn on(number: Int, attempt: Attempt) -> Attempt { Attempt { ..attempt, date: day(number) } }

pub fn draw<T: Copy>(edit rng: random.Rng, choices: [T]) -> T { choices[rng.below(choices.size)] }

// Takes ids that have spaces between them.
pub fn ids(listed: Str) -> Set<Text> { Set.of(listed.words().map(id => Text(id))) }

pub fn area(credits: Credits, electives: Str, surplus: Surplus = :cut, weight: Weight = 1) -> Area {
  Area { title: words("Area of {electives}"), credits, weight, electives: ids(electives), surplus }
}

// `options` reads like "phy: P1 P2, eco: E1".
pub fn with_options(credits: Credits, options: Str, surplus: Surplus = :cut) -> Area {
  listed = options.split(',').map(option => {
    (id, electives) = option.trim().cut(':')
    Option { id, title: words("Option {id}"), electives: ids(electives else "") }
  })

  names = listed.map(option => option.id).join("/")
  Area { title: words("Area of {names}"), credits, options: listed, surplus }
}

pub fn minimum(credits: Credits, modules: Str) -> Minimum {
  Minimum { title: words("Minimum of {modules}"), modules: ids(modules), credits }
}

pub fn maximum(modules: Str, credits: Credits? = none, count: Size? = none) -> Maximum {
  Maximum { title: words("Maximum of {modules}"), modules: ids(modules), credits, count }
}

pub fn scale(best: Mark, pass: Mark, rounding: Rounding? = none) -> Scale {
  Scale { id: "abroad", title: words("Abroad"), best, pass, rounding }
}

pub fn graded(module: Str, credits: Credits, grade: Grade) -> Attempt {
  Attempt { module, credits, outcome: :graded(ExactGrade(grade)), date: day(1) }
}

// The grade is top / bottom.
pub fn converted(module: Str, credits: Credits, top: Int, bottom: Int) -> Attempt {
  Attempt { module, credits, outcome: :graded(ExactGrade { top, bottom }), date: day(1) }
}

pub fn ungraded(module: Str, credits: Credits) -> Attempt {
  Attempt { module, credits, outcome: :passed, date: day(1) }
}

// The final grade is the mean of the areas, cut after one decimal.
pub fn rules(areas: [Area], attempts: [Attempt]) -> Regulations {
  Regulations {
    id: "sample",
    title: words("Regulations"),
    university: words("University"),
    city: words("City"),
    programme: words("Programme"),
    degree: words("Degree"),
    signatories: [],
    credits: max(areas.sum(each_area => Credits(each_area.credits)), 1),
    weighting: :areas,
    rounding: Rounding { method: :cut, places: 1 },
    ratings: [Rating { up_to: 4, name: words("passed") }],
    areas,
    modules: Map.of(attempts, attempt => {
      (attempt.module, Module { title: words(attempt.module), credits: attempt.credits })
    }),
  }
}

pub fn candidate_in(areas: [Area], attempts: [Attempt]) -> Candidate {
  Candidate.new(Frozen.of(rules(areas, attempts)), attempts)
}

pub fn candidate_under(maximums: [Maximum], areas: [Area], attempts: [Attempt]) -> Candidate {
  Candidate.new(Frozen.of(Regulations { ..rules(areas, attempts), maximums }), attempts)
}
