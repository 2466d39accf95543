// Decides whether a candidate graduates.
import ./candidate { Candidate }
import ./conflicts
import ./effort { Effort, usual_limit }
import ./graduation { Graduation }
import ./shortfalls { Shortfall }
import ./walk

pub type Decision = graduated(Graduation) | not_yet(Candidate, List<Shortfall>)

// This fails if it reaches the limit with nothing settled, which is no refusal.
pub fn decide(take candidate: Candidate, limit: Size = usual_limit) -> Decision {
  claim if succeeds { result.candidate().differs_only_in_choice(old candidate) }
  claim if succeeds and result is :not_yet(refused, _) { identical(refused, old candidate) }
  claim if succeeds and result is :not_yet(refused, reasons) {
    not reasons.is_empty() and every reason in reasons { reason.is_justified(refused) }
  }

  var for_reasons = Effort(limit, searches: 10)
  unmet = shortfalls.find(candidate, edit for_reasons)
  if not unmet.is_empty() { return :not_yet(candidate, unmet) }

  // That took one search, and another if there are further rules. All of their shares are deducted,
  // since the work on a day mustn't depend on later results. So each day ends here just as it did
  // in a run that was made on that day. The searches are smaller here, so that many hard days fit
  // in.
  searches = if conflicts.all_rules(candidate.regulations).is_empty() { 1 } else { 2 }
  steps = limit - searches * (limit / 10)
  :graduated(walk.find_degree(candidate, steps))
}

pub fn Decision.candidate(self) -> read Candidate {
  match self {
    :graduated(graduation) => graduation.candidate
    :not_yet(candidate, _) => candidate
  }
}
