// Limits the work on one student. It's counted in steps and not in time, so the same files always
// give the same answer. A step is about as much work as looking at one module for one area.
//
// All budgets, and all rules for when they run low, are here, and README.md gives them in round
// numbers. Apart from these, filling.stet and regrouping.stet cut some single searches short.

// This takes about ten seconds. It's for the reasons and the days, and retakes get further steps.
pub const usual_limit = 4_000_000_000

// The limit was reached. This says nothing about whether there's a placement.
pub data Exhausted {}

// Each budget pays for one kind of work, so that no kind can starve another.
pub type Budget =
  | reasons  // finding out what a student lacks
  | days     // the walk over the days as they stood at the time, and finishing the degree
  | replays  // the walks in hindsight that follow a graduate's retakes
  | detours  // following the results without a retake, whichever walk asks for that

pub type Budgets { reasons: Effort, days: Effort, replays: Effort, detours: Effort }

// One search for a placement gets a budget's steps divided by these. A day's searches are the
// smaller ones, so that many hard days fit in.
const usual_searches = 10
const searches_for_days = 14

// Each retake can double the work on detours, so they get this many times the steps of the days.
const detour_factor = 3

// Further rules are options, minimums and maximums.
pub fn Budgets.new(limit: Size, has_further_rules: Bool) -> Budgets {
  // The reasons may take the whole limit, since a student who is refused has no days to pay for.
  reasons = Effort(limit)

  // For anyone else they take one search, and another if there are further rules. All of those
  // shares are deducted, since the work on a day mustn't depend on later results.
  steps = limit - reasons.per_search * if has_further_rules { 2 } else { 1 }
  days = Effort(steps, searches: searches_for_days)

  // The searches for retakes are of the same size as those for the days.
  detours = Effort(detour_factor * steps, searches: detour_factor * searches_for_days)
  Budgets { reasons, days, replays: days, detours }
}

pub fn Budgets.of(self, budget: Budget) -> edit Effort {
  match budget {
    :reasons => @reasons
    :days => @days
    :replays => @replays
    :detours => @detours
  }
}

// The steps of one budget, or of one search's share of it.
pub type Effort { limit: Size, per_search: Size, pub readonly left: Size }

// `searches` is the number of searches that the limit is divided among.
pub fn Effort.new(limit: Size = usual_limit, searches: Size = usual_searches) -> Effort {
  Effort { limit, per_search: limit / searches, left: limit }
}

pub fn Effort.spend(edit self, steps: Int) { @left = Size.of(@left - steps) else fail Exhausted {} }

// Gives one search a share of the steps, so that others can follow it if it fails. The last two
// shares are handed out in small parts, so that an easy search succeeds even after many hard ones.
pub fn Effort.for_one_search<T: Owned>(
  edit self,
  search: fn(edit Effort) -> T fails Exhausted,
) -> T {
  var share = Effort.new(if @left >= 3 * @per_search { @per_search } else { @left / 64 })
  @left -= share.left
  found = search(edit share)
  @left += share.left
  found
}

// Once there's a grade, only single swaps are promised. So as a budget runs low, the searches on
// each day stop first, then the chains of swaps that only gain together, and then the choosing of
// options. What's left after that is kept for the single swaps.
pub fn Effort.allows_searches(self) -> Bool { @has_left(percent: 65) }
pub fn Effort.allows_chains_of_swaps(self) -> Bool { @has_left(percent: 30) }
fn Effort.allows_choosing(self) -> Bool { @has_left(percent: 15) }

// Says whether a day that began with `left_at_start` may try another choice of options. Until
// there's a grade, it gets a quarter of those steps, so that an easier day can follow it. After
// that, once the searches have stopped, it gets a twentieth for its best prospects.
pub fn Effort.allows_another_choice(self, left_at_start: Size, has_grade: Bool) -> Bool {
  spent = left_at_start - @left
  if not has_grade { return spent <= left_at_start / 4 }
  @allows_searches() or (@allows_choosing() and spent <= left_at_start / 20)
}

fn Effort.has_left(self, percent: Int) -> Bool { 100 * @left >= percent * @limit }

test "a search that fails uses up its share, and another only what it spends" {
  var effort = Effort(80, searches: 8)
  expect effort.for_one_search((edit share) => share.spend(11)) fails Exhausted {}
  effort.for_one_search((edit share) => share.spend(4))
  effort.spend(66)
  expect effort.spend(1) fails Exhausted {}
}

test "each budget has its steps, and its share for one search" {
  (has_further_rules, steps, share) =
    each((false, 3_600_000_000, 257_142_857), (true, 3_200_000_000, 228_571_428))
  budgets = Budgets.new(usual_limit, has_further_rules)
  expect Budget.all.map(budget => (budgets.of(budget).left, budgets.of(budget).per_search))
    == [(4_000_000_000, 400_000_000), (steps, share), (steps, share), (3 * steps, share)]
}
