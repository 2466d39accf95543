// One version of a degree's regulations, as the examinations office describes it in JSON.
import json { Json }
import ./grades { Credits, Grade, Rounding, Weight }
import ./language { Phrase, Words }
import ./options { Menu }
import ./scales { Scale }

// The upper ends are far beyond any degree. They only keep the sums from overflowing.
pub type StatedCredits = Credits where 0 < it <= 10_000
pub type MostCredits = Credits where 0 <= it <= 10_000
pub type StatedWeight = Weight where 0 <= it <= 10_000

pub data Module { title: Words, credits: StatedCredits, graded: Bool = true }

// What an area does with credits beyond those that it requires.
pub type Surplus =
  | cut            // They don't count. They come off the worst grades.
  | whole_modules  // They count, but the area holds no elective that it could do without.
  | extra_modules  // They count, and the area may hold more electives than it needs.

// At least these credits of the listed modules have to count in an area.
pub data Minimum { title: Words, modules: Set<Text>, credits: StatedCredits }

// Limits the listed modules that are placed, over all areas. It has just one of the two limits.
pub data Maximum {
  title: Words,
  modules: Set<Text>,
  credits: MostCredits? = none,
  count: Size? = none,
}

// One of an area's sets of electives, such as a minor. Only one area may take an id.
pub data Option { id: Phrase, title: Words, electives: Set<Text> }

// A part of the degree, with its own credit requirement.
pub data Area {
  title: Words,
  credits: StatedCredits,
  weight: StatedWeight = 1,
  compulsory: List<Text> = [],
  electives: Set<Text> = Set(),
  takes_any_module: Bool = false,
  options: List<Option> = [],
  minimums: List<Minimum> = [],
  surplus: Surplus? = none,
  rounding: Rounding? = none,
}

// What an area's grade weighs in the final grade.
pub type Weighting =
  | areas    // the area's weight
  | credits  // the area's weight times the graded credits that count in it

// Which result counts if a student has passed a module more than once.
pub type RepeatedPass = not_allowed | first | best

pub data Rating { up_to: Grade, name: Words }

pub data Regulations {
  id: Phrase,
  title: Words,
  university: Words,
  city: Words,
  programme: Words,
  degree: Words,
  signatories: List<Words>,
  credits: StatedCredits,
  weighting: Weighting,
  rounding: Rounding,
  repeated_pass: RepeatedPass = :not_allowed,
  ratings: List<Rating>,
  areas: List<Area>,
  maximums: List<Maximum> = [],
  scales: List<Scale> = [],
  modules: Map<Text, Module>,
}

Regulations is Json

pub data Invalid { problems: List<Text> }

// Says that the areas make up the whole degree, and that each passing grade has just one rating.
pub spec fn Regulations.is_complete(self) -> Bool {
  @areas.sum(area => area.credits.units) == @credits.units
    and any rating in @ratings { rating.up_to >= 4 }
    and every at in 1..@ratings.size { @ratings[at - 1].up_to < @ratings[at].up_to }
}

pub fn read(source: [u8]) -> Regulations {
  claim if succeeds { result.is_complete() }

  regulations = json.decode_strict<Regulations>(source) catch e {
    fail Invalid { problems: ["{e}"] }
  }

  problems = regulations.problems()
  if not problems.is_empty() { fail Invalid { problems } }
  regulations
}

pub fn Area.has_electives(self) -> Bool {
  @takes_any_module or not @electives.is_empty() or not @options.is_empty()
}

pub fn Area.is_compulsory(self, module: Str) -> Bool { @compulsory.any(id => id == module) }

// Until it has taken one of its options, an area accepts the electives of them all.
pub fn Area.accepts(self, module: Str, taken: Size?) -> Bool {
  if @takes_any_module or @electives.has(module) or @is_compulsory(module) { return true }
  at = taken else return @options.any(option => option.electives.has(module))
  @options.get(at) is some(option) and option.electives.has(module)
}

// The limit, in tenths of a credit or in modules.
pub fn Maximum.limit(self) -> Int {
  @credits?.units else @count else panic("a maximum's limit is checked when it's read")
}

// How much of the limit this module takes up if it's placed.
pub fn Maximum.load(self, module: Str, credits: Credits) -> Int {
  if not @modules.has(module) { 0 } else if @credits is none { 1 } else { credits.units }
}

pub fn Regulations.module(self, id: Str) -> read Module {
  @modules.get(id) else panic("a module's id is checked when it's read")
}

// Says that this is the name of the rating with the lowest limit that the grade is within.
pub spec fn is_rating_of(ratings: [Rating], grade: Grade, name: Words) -> Bool {
  any rating in ratings {
    rating.name == name and grade <= rating.up_to and every other in ratings {
      if grade <= other.up_to { rating.up_to <= other.up_to }
    }
  }
}

pub fn Regulations.rating(self, grade: Grade) -> Words {
  claim is_rating_of(@ratings, grade, result)

  rating = @ratings.filter(rating => grade <= rating.up_to).min_by(rating => rating.up_to)
    else panic("the ratings were checked to cover every passing grade")
  rating.name
}

// Finds what contradicts itself, since that is most likely a slip in copying the regulations.
fn Regulations.problems(self) -> List<Text> {
  claim if result.is_empty() { @is_complete() }

  var problems = List<Text>()
  for area in @areas {
    for problem in @area_problems(area) { problems.push("area \"{area.title.en}\": {problem}") }
  }

  if not Menu.new(@areas, Set()).is_possible() {
    titles = @areas.filter(area => not area.options.is_empty()).map(area => "\"{area.title.en}\"")
    problems.push("the areas {titles.join(" + ")} can't each take a different option")
  }

  for maximum in @maximums {
    for problem in @maximum_problems(maximum) {
      problems.push("maximum \"{maximum.title.en}\": {problem}")
    }
  }

  problems += @scale_problems()
  total = @areas.sum(area => Credits(area.credits))
  if total != @credits {
    problems.push("the areas require {total} credits in all, but the degree has {@credits}")
  }

  if @areas.all(area => area.weight == 0) { problems.push("no area has a weight above 0") }
  if any at in 1..@ratings.size { @ratings[at - 1].up_to >= @ratings[at].up_to } {
    problems.push("the ratings have to go from best to worst")
  }

  if not @ratings.any(rating => rating.up_to >= grades.worst_pass) {
    problems.push("the ratings have to reach 4.0")
  }

  problems
}

fn Regulations.area_problems(self, area: Area) -> List<Text> {
  var problems = List<Text>()
  var electives = copy area.electives
  for option in area.options { electives.add_all(option.electives) }
  for id in area.compulsory + electives.keys() {
    if not @modules.has(id) { problems.push("there is no module \"{id}\"") }
  }

  all_compulsory = @areas.flat_map(each_area => each_area.compulsory)
  for id in area.compulsory {
    if all_compulsory.count(other => other == id) > 1 {
      problems.push("\"{id}\" is listed as compulsory more than once")
    }
  }

  for id in electives {
    if all_compulsory.has(id) {
      problems.push("\"{id}\" is compulsory, so it can't be an elective")
    }
  }

  var compulsory: Credits = 0, offers = List.filled<Credits>(max(area.options.size, 1), 0)
  for id, module in @modules {
    if area.compulsory.has(id) { compulsory += module.credits }
    for option, edit offer in offers {
      if area.accepts(id, option) and not all_compulsory.has(id) { offer += module.credits }
    }
  }

  on_offer = offers.max() else panic("there is at least one offer")
  if compulsory > area.credits {
    problems.push("it has {area.credits} credits, but its compulsory modules have {compulsory}")
  }

  if compulsory + on_offer < area.credits {
    problems.push(
      "it has {area.credits} credits, but its modules only have {compulsory + on_offer}"
    )
  }

  if area.has_electives() and area.surplus is none {
    problems.push("it has electives, so it needs a rule for \"surplus\"")
  }

  reserved = area.minimums.sum(minimum => Credits(minimum.credits))
  if reserved > 0 and compulsory + reserved > area.credits {
    titles = area.minimums.map(minimum => "\"{minimum.title.en}\"").join(" + ")
    problems.push(
      "it has {area.credits} credits, but its compulsory modules have {compulsory}, "
        + "and its minimums need {reserved} more: {titles}"
    )
  }

  problems + area.option_problems() + @minimum_problems(area, all_compulsory)
}

fn Area.option_problems(self) -> List<Text> {
  var problems = List<Text>(), ids = Set<Text>()
  if not @options.is_empty() and (@takes_any_module or not @electives.is_empty()) {
    problems.push("it has \"options\", so it can't have \"electives\" or \"takes_any_module\"")
  }

  for option in @options {
    if not ids.add(option.id) { problems.push("the option \"{option.id}\" is there twice") }
  }

  problems
}

fn Regulations.minimum_problems(self, area: Area, all_compulsory: [Text]) -> List<Text> {
  var problems = List<Text>()
  for at, minimum in area.minimums {
    name = "minimum \"{minimum.title.en}\""
    for id in minimum.modules {
      if not @modules.has(id) {
        problems.push("{name}: there is no module \"{id}\"")
      } else if not area.accepts(id, none) or all_compulsory.has(id) {
        problems.push("{name}: \"{id}\" can't be an elective of this area")
      } else if area.minimums[..at].first_where(other => other.modules.has(id)) is some(other) {
        problems.push("{name}: \"{id}\" is in the minimum \"{other.title.en}\" too")
      }
    }
  }

  problems
}

fn Regulations.maximum_problems(self, maximum: Maximum) -> List<Text> {
  var problems = List<Text>(), compulsory = List<Text>()
  for id in maximum.modules {
    if not @modules.has(id) {
      problems.push("there is no module \"{id}\"")
    } else if @areas.any(area => area.is_compulsory(id)) {
      compulsory.push(id)
    }
  }

  if (maximum.credits is none) == (maximum.count is none) {
    problems.push("it needs either \"credits\" or \"count\", and not both")
  } else if compulsory.sum(id => maximum.load(id, @module(id).credits)) > maximum.limit() {
    problems.push("compulsory modules exceed it: {compulsory.join(", ")}")
  }

  problems
}

fn Regulations.scale_problems(self) -> List<Text> {
  var problems = List<Text>(), ids = Set<Text>()
  for scale in @scales {
    if not ids.add(scale.id) { problems.push("the scale \"{scale.id}\" is there twice") }
    if scale.best == scale.pass {
      problems.push("scale \"{scale.id}\": \"best\" and \"pass\" can't be the same mark")
    }
  }

  problems
}
