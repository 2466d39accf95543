// Decides whether a candidate graduates.
import ./candidate { Candidate }
import ./conflicts
import ./effort { Budgets, usual_limit }
import ./graduation { Graduation }
import ./shortfalls { Shortfall }
import ./walk

pub type Decision = graduated(Graduation) | not_yet(Candidate, List<Shortfall>)

// This fails if it reaches the limit with nothing settled, which is no refusal.
pub fn decide(take candidate: Candidate, limit: Size = usual_limit) -> Decision {
  claim if succeeds { result.candidate().differs_only_in_choice(old candidate) }
  claim if succeeds and result is :not_yet(refused, _) { identical(refused, old candidate) }
  claim if succeeds and result is :not_yet(refused, reasons) {
    not reasons.is_empty() and every reason in reasons { reason.is_justified(refused) }
  }

  has_further_rules = not conflicts.all_rules(candidate.regulations).is_empty()
  var budgets = Budgets.new(limit, has_further_rules)
  unmet = shortfalls.find(candidate, edit budgets.of(:reasons))
  if not unmet.is_empty() { return :not_yet(candidate, unmet) }
  :graduated(walk.find_degree(candidate, budgets))
}

pub fn Decision.candidate(self) -> read Candidate {
  match self {
    :graduated(graduation) => graduation.candidate
    :not_yet(candidate, _) => candidate
  }
}
