// Says why a candidate can't graduate yet.
part proofs/shortfalls

import ./candidate { Candidate }
import ./conflicts { Rule }
import ./effort { Effort }
import ./filling
import ./grades { Credits }
import ./language { Language }
import ./placement {
  Placement, is_met, listed_tenths, may_elect, meets_requirements, qualifies, tenths_in,
}
import ./regulations { Minimum }
import ./options

// Areas are given by their positions in the regulations.
pub type Shortfall =
  | missing_module(place: Size, module: Text)
  | too_few_credits(place: Size)
  | short_options(place: Size)  // Only several options together would have the credits.
  | short_minimum(place: Size, at: Size)
  | competing(places: List<Size>)   // Each could be filled, but not all of them at once.
  | conflicting(rules: List<Rule>)  // The areas could be filled, but not under all of these.

// Says that the student lacks what's named, so that no placement would do. The reasons that come
// from a search, for a placement or for options, are let off, since those are only tested.
pub spec fn Shortfall.is_justified(self, candidate: Candidate) -> Bool {
  if self is not (:short_options(_) | :competing(_) | :conflicting(_)) {
    @is_lacking(candidate)
      and every placement: Placement { not meets_requirements(candidate, placement) }
  }
}

// Says that the candidate lacks the very module, or the credits for the very area or minimum,
// that's named.
pub spec fn Shortfall.is_lacking(self, candidate: Candidate) -> Bool {
  areas = candidate.regulations.areas
  match self {
    :missing_module(place, id) => {
      place < areas.size
        and areas[place].compulsory.has(id)
        and every pass in candidate.passed { pass.module != id }
    }
    :too_few_credits(place) => {
      place < areas.size
        and range_list(0, candidate.passed.size).sum(at => usable_tenths(candidate, [place], at))
          < areas[place].credits.units
    }
    :short_minimum(place, at) => {
      place < areas.size
        and at < areas[place].minimums.size
        and passed_tenths(candidate, areas[place].minimums[at])
          < areas[place].minimums[at].credits.units
    }
    else => false
  }
}

// Returns nothing just if the candidate's modules can meet every requirement, unless the effort
// doesn't suffice to tell. Then it returns the reasons that it has found.
pub fn find(candidate: Candidate, edit effort: Effort) -> List<Shortfall> {
  claim every shortfall in result { shortfall.is_justified(candidate) }

  var found = List<Shortfall>(), others = List<Size>()
  for place in 0..candidate.regulations.areas.size {
    var own = of_area(candidate, place)
    if not own.has(:too_few_credits(place)) and has_short_options(candidate, place) {
      own.push(:short_options(place))
    }

    if own.is_empty() { others.push(place) }
    found += own + of_minimums(candidate, place)
  }

  // Areas only compete if they would without any minimum or maximum, and with all options'
  // electives.
  plain = conflicts.relaxed(candidate, [])
  if are_known_to_compete(plain, others, edit effort) {
    found.push(:competing(fewest_competing(plain, others, edit effort)))
  }

  if found.is_empty() and conflicts.find(candidate, edit effort) is some(rules) {
    found.push(:conflicting(rules))
  }

  found
}

// Says, without a search, that some area lacks a compulsory module or credits.
pub fn are_plain(candidate: Candidate) -> Bool {
  any place in 0..candidate.regulations.areas.size {
    not of_area(candidate, place).is_empty() or not of_minimums(candidate, place).is_empty()
  }
}

// Finds what an area would lack even if it had the first pick of the modules.
fn of_area(candidate: Candidate, place: Size) -> List<Shortfall> {
  claim every shortfall in result { shortfall.is_lacking(candidate) }
  claim if not result.is_empty() {
    every placement: Placement { not meets_requirements(candidate, placement) }
  }

  area = candidate.regulations.areas[place]
  var found = List<Shortfall>(), credits = credits_for(candidate, [place])
  spec usable = credits
  prove every placement: Placement {
    if meets_requirements(candidate, placement) { usable >= area.credits }
  } by {
    only_usable_credits_count(candidate, placement, place)
  }

  for id in area.compulsory {
    invariant if not found.is_empty() {
      every placement: Placement { not meets_requirements(candidate, placement) }
    }

    if candidate.passed.any(attempt => attempt.module == id) { continue }
    found.push(:missing_module(place, id))
    credits += candidate.regulations.module(id).credits
  }

  if credits < area.credits { found.push(:too_few_credits(place)) }
  found
}

// As for any area, a missing compulsory module is a reason of its own.
fn has_short_options(candidate: Candidate, place: Size) -> Bool {
  earned = options.fullest(candidate, place) else return false
  area = candidate.regulations.areas[place]
  missing = area.compulsory.filter(id => not candidate.passed.any(pass => pass.module == id))
  earned + missing.sum(id => Credits(candidate.regulations.module(id).credits)) < area.credits
}

fn of_minimums(candidate: Candidate, place: Size) -> List<Shortfall> {
  claim every shortfall in result { shortfall.is_lacking(candidate) }
  claim if not result.is_empty() {
    every placement: Placement { not meets_requirements(candidate, placement) }
  }

  var found = List<Shortfall>()
  for at, minimum in candidate.regulations.areas[place].minimums {
    if passed_credits(candidate, minimum) < minimum.credits {
      found.push(:short_minimum(place, at))
    }
  }

  found
}

fn passed_credits(candidate: Candidate, minimum: Minimum) -> Credits {
  claim result.units == passed_tenths(candidate, minimum)

  candidate.passed.sum(pass => if minimum.modules.has(pass.module) {
    Credits(pass.credits)
  } else {
    0
  })
}

fn are_known_to_compete(candidate: Candidate, places: [Size], edit effort: Effort) -> Bool {
  filled = filling.fill(candidate, places, edit effort) catch _ { return false }
  filled is none
}

// Narrows areas that can't all be filled to a group in which each one is part of the problem. An
// area stays in the group if the effort doesn't suffice to tell.
fn fewest_competing(candidate: Candidate, places: [Size], edit effort: Effort) -> List<Size> {
  var group = copy places
  for place in places {
    rest = group.filter(other => other != place)
    if are_known_to_compete(candidate, rest, edit effort) { group = rest }
  }

  group
}

// Adds up the passed modules that could count toward any of these areas.
fn credits_for(candidate: Candidate, places: [Size]) -> Credits {
  claim result.units
    == range_list(0, candidate.passed.size).sum(at => usable_tenths(candidate, places, at))

  areas = candidate.regulations.areas
  var total: Credits = 0
  for done, attempt in candidate.passed {
    invariant total.units == range_list(0, done).sum(at => usable_tenths(candidate, places, at))

    is_usable = if areas.find_where(area => area.is_compulsory(attempt.module)) is some(home) {
      places.has(home)
    } else {
      places.any(place => candidate.accepts(place, attempt.module))
    }

    if is_usable { total += attempt.credits }
  }

  total
}

pub fn Shortfall.describe(self, candidate: Candidate, language: Language) -> Text {
  areas = candidate.regulations.areas
  match self {
    :missing_module(place, id) => {
      area = language.say(areas[place].title)
      module = "{id} ({language.say(candidate.regulations.module(id).title)})"
      language.pick(
        "{area}: Das Pflichtmodul {module} ist nicht bestanden.",
        "{area}: The compulsory module {module} has not been passed.",
      )
    }
    :too_few_credits(place) | :short_options(place) => {
      earned = options.fullest(candidate, place) else credits_for(candidate, [place])
      only_earned(language, language.say(areas[place].title), earned, areas[place].credits)
    }
    :short_minimum(place, at) => {
      minimum = areas[place].minimums[at]
      name = "{language.say(areas[place].title)}, {language.say(minimum.title)}"
      only_earned(language, name, passed_credits(candidate, minimum), minimum.credits)
    }
    :conflicting(rules) => {
      names = rules.map(rule => language.say(rule.title(candidate.regulations))).join(" + ")
      language.pick("Keine Zuordnung erfüllt: {names}.", "No placement meets: {names}.")
    }
    :competing(places) => {
      names = places.map(place => language.say(areas[place].title)).join(" + ")
      earned = language.credits(credits_for(candidate, places))
      required = language.credits(places.sum(place => Credits(areas[place].credits)))
      language.pick(
        "{names}: Die passenden Module ({earned} Leistungspunkte) füllen diese Bereiche "
          + "({required} Leistungspunkte) nicht, da kein Modul geteilt oder doppelt gezählt wird.",
        "{names}: The modules that qualify ({earned} credits) can't fill these areas "
          + "({required} credits), since no module is split or counted twice.",
      )
    }
  }
}

fn only_earned(language: Language, name: Str, earned: Credits, required: Credits) -> Text {
  (some_of, all) = (language.credits(earned), language.credits(required))
  language.pick(
    "{name}: Nur {some_of} von {all} Leistungspunkten sind erbracht.",
    "{name}: Only {some_of} of {all} credits have been earned.",
  )
}
