// Searches for the best placement of one day's passes, with options that are already taken. It
// knows nothing of dates or of other days.
import ./calculation { calculate }
import ./candidate { Candidate }
import ./effort { Effort }
import ./filling
import ./graduation { Graduation, after_swaps }
import ./outlook
import ./placement { Placement }
import ./regrouping { Catalog, Groups }
import ./shortfalls

pub data Found {
  degree: Graduation,
  has_best_grade: Bool = false,  // The search has tried all that could give a better one.
}

// Returns none if there is no placement, and fails if the effort doesn't suffice to find one.
pub fn find(candidate: Candidate, edit catalog: Catalog, edit effort: Effort) -> Found? {
  if shortfalls.are_plain(candidate) { return none }
  var start = try filling.fill_all(candidate, edit effort)
  if calculate(candidate, start).final is none {
    start = filling.fill_all_with_a_grade(candidate, edit effort) else start
  }

  optimize(candidate, start, edit catalog, edit effort)
}

// Takes turns at swapping and regrouping, and ends with swapping.
fn optimize(
  candidate: Candidate,
  start: Placement,
  edit catalog: Catalog,
  edit effort: Effort,
) -> Found {
  var degree = after_swaps(candidate, start, edit effort)

  // Only swaps are promised, so from here on the limit just ends the search.
  groups = Groups.new(candidate, edit catalog, edit effort) catch _ { return Found { degree } }
  loop {
    final = degree.calculation.final else return Found { degree }
    proposal = groups.propose(final.mean, edit effort) catch _ { return Found { degree } }
    if proposal.placement is some(regrouped)
        and calculate(candidate, regrouped).final is some(proposed)
        and proposed.mean.is_below(final.mean) {
      degree = after_swaps(candidate, regrouped, edit effort) catch _ { return Found { degree } }
      continue
    }

    // The proposal's floats can miss a mean that's lower by a hair.
    lowest = outlook.printed(final.mean.nearest_float() - 1e-6, candidate.regulations.rounding)
    has_best_grade = proposal.is_complete and lowest == final.rounded
    return Found { degree, has_best_grade }
  }
}
