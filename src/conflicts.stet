// Finds the options, minimums and maximums that together leave a candidate no placement.
import ./candidate { Candidate }
import ./effort { Effort }
import ./filling
import ./language { Words }
import ./options { Choice, Menu }
import ./regulations { Regulations }

// A rule beyond the areas' credits and modules, by its position in the regulations.
pub type Rule = options(place: Size) | minimum(place: Size, at: Size) | maximum(at: Size)

// Lists the rules in the order in which a refusal names them.
pub fn all_rules(regulations: Regulations) -> List<Rule> {
  var rules = List<Rule>()
  for place, area in regulations.areas {
    if not area.options.is_empty() { rules.push(:options(place)) }
    for at in 0..area.minimums.size { rules.push(:minimum(place, at)) }
  }

  for at in 0..regulations.maximums.size { rules.push(:maximum(at)) }
  rules
}

pub fn Rule.title(self, regulations: Regulations) -> Words {
  match self {
    :options(place) => regulations.areas[place].title
    :minimum(place, at) => regulations.areas[place].minimums[at].title
    :maximum(at) => regulations.maximums[at].title
  }
}

// Returns the candidate under regulations that have no other minimums and maximums than these.
pub fn relaxed(candidate: Candidate, kept: [Rule]) -> Candidate {
  whole = candidate.regulations
  if kept.size == all_rules(whole).size { return candidate }

  var fewer = Regulations { ..whole, maximums: [] }
  for edit area in fewer.areas { area.minimums.clear() }
  for rule in kept {
    match rule {
      :options(_) => {}
      :minimum(place, at) => fewer.areas[place].minimums.push(whole.areas[place].minimums[at])
      :maximum(at) => fewer.maximums.push(whole.maximums[at])
    }
  }

  candidate.under(Frozen.of(fewer))
}

// Returns rules that can't all be kept, but could be without any one of them. It returns none if
// there is a placement, or the effort doesn't suffice to tell. After that, a rule stays in the
// group if the effort doesn't suffice.
pub fn find(candidate: Candidate, edit effort: Effort) -> List<Rule>? {
  rules = all_rules(candidate.regulations)
  if not are_known_to_conflict(candidate, rules, edit effort) { return none }

  var group = copy rules
  for rule in rules {
    rest = group.filter(other => other != rule)
    if are_known_to_conflict(candidate, rest, edit effort) { group = rest }
  }

  group
}

fn are_known_to_conflict(candidate: Candidate, rules: [Rule], edit effort: Effort) -> Bool {
  if rules.is_empty() { return false }
  not (can_keep(candidate, rules, edit effort) catch _ { true })
}

fn can_keep(candidate: Candidate, rules: [Rule], edit effort: Effort) -> Bool {
  effort.spend(100 * (candidate.regulations.modules.size + rules.size))
  fewer = relaxed(candidate, rules)
  strict = options.places(candidate.regulations.areas).filter(place => rules.has(:options(place)))
  if strict.is_empty() { return filling.fill_all(fewer, edit effort) is not none }
  effort.for_one_search((edit share) => can_choose(fewer, strict, edit share))
}

// Says whether there's a placement in which these areas have only one option's electives. The other
// areas have to be left an option too, but may use the electives of all of theirs.
fn can_choose(candidate: Candidate, strict: [Size], edit effort: Effort) -> Bool {
  menu = Menu.of(candidate, strict, edit effort)
  var waiting: List<Choice> = [candidate.choice]
  while waiting.pop() is some(choice) {
    chosen = candidate.taking(choice)
    effort.spend(options.look_steps(chosen))
    if strict.first_where(place => choice[place] is none) is some(place) {
      if filling.is_quickly_refuted(chosen, edit effort) { continue }
      waiting += menu.branches(choice, place, edit effort)
    } else if filling.fill_all(chosen, edit effort) is not none {
      return true
    }
  }

  false
}
