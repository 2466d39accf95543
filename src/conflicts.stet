// Finds the minimums and maximums that together leave a candidate no placement.
import ./candidate { Candidate }
import ./effort { Effort }
import ./filling
import ./language { Words }
import ./regulations { Regulations }

// A rule beyond the areas' credits and modules, by its position in the regulations.
pub type Rule = minimum(place: Size, at: Size) | maximum(at: Size)

// Lists the rules in the order in which a refusal names them.
pub fn all_rules(regulations: Regulations) -> List<Rule> {
  var rules = List<Rule>()
  for place, area in regulations.areas {
    for at in 0..area.minimums.size { rules.push(:minimum(place, at)) }
  }

  for at in 0..regulations.maximums.size { rules.push(:maximum(at)) }
  rules
}

pub fn Rule.title(self, regulations: Regulations) -> Words {
  match self {
    :minimum(place, at) => regulations.areas[place].minimums[at].title
    :maximum(at) => regulations.maximums[at].title
  }
}

// Returns the candidate under regulations that have no other minimums and maximums than these.
pub fn relaxed(candidate: Candidate, kept: [Rule]) -> Candidate {
  whole = candidate.regulations
  if kept.size == all_rules(whole).size { return candidate }

  var fewer = Regulations { ..whole, maximums: [] }
  for edit area in fewer.areas { area.minimums.clear() }
  for rule in kept {
    match rule {
      :minimum(place, at) => fewer.areas[place].minimums.push(whole.areas[place].minimums[at])
      :maximum(at) => fewer.maximums.push(whole.maximums[at])
    }
  }

  candidate.under(Frozen.of(fewer))
}

// Returns rules that can't all be kept, but could be without any one of them. It returns none if
// there is a placement, or the effort doesn't suffice to tell. After that, a rule stays in the
// group if the effort doesn't suffice.
pub fn find(candidate: Candidate, edit effort: Effort) -> List<Rule>? {
  rules = all_rules(candidate.regulations)
  if not are_known_to_conflict(candidate, rules, edit effort) { return none }

  var group = copy rules
  for rule in rules {
    rest = group.filter(other => other != rule)
    if are_known_to_conflict(candidate, rest, edit effort) { group = rest }
  }

  group
}

fn are_known_to_conflict(candidate: Candidate, rules: [Rule], edit effort: Effort) -> Bool {
  if rules.is_empty() { return false }
  not (can_keep(candidate, rules, edit effort) catch _ { true })
}

fn can_keep(candidate: Candidate, rules: [Rule], edit effort: Effort) -> Bool {
  effort.spend(100 * (candidate.regulations.modules.size + rules.size))
  filling.fill_all(relaxed(candidate, rules), edit effort) is not none
}
