// Limits the work on one student. It's counted in steps and not in time, so the same files always
// give the same answer. A step is about as much work as looking at one module for one area.

// This takes about ten seconds. Retakes get further steps. README.md gives both.
pub const usual_limit = 4_000_000_000

// Once there's a grade, only single swaps are promised. So as the effort runs low, the search stops
// first, and then the chains of swaps that only gain together. These are percentages of the limit.
pub const left_to_search = 65
pub const left_to_swap = 30

// The limit was reached. This says nothing about whether there's a placement.
pub data Exhausted {}

pub type Effort { limit: Size, per_search: Size, pub readonly left: Size }

// `searches` is the number of searches that the limit is divided among.
pub fn Effort.new(limit: Size = usual_limit, searches: Size = 10) -> Effort {
  Effort { limit, per_search: limit / searches, left: limit }
}

pub fn Effort.has_left(self, percent: Int) -> Bool { 100 * @left >= percent * @limit }

pub fn Effort.spend(edit self, steps: Int) { @left = Size.of(@left - steps) else fail Exhausted {} }

// Gives one search a share of the steps, so that others can follow it if it fails. The last two
// shares are handed out in small parts, so that an easy search succeeds even after many hard ones.
pub fn Effort.for_one_search<T: Owned>(
  edit self,
  search: fn(edit Effort) -> T fails Exhausted,
) -> T {
  var share = Effort.new(if @left >= 3 * @per_search { @per_search } else { @left / 64 })
  @left -= share.left
  found = search(edit share)
  @left += share.left
  found
}

test "a search that fails uses up its share, and another only what it spends" {
  var effort = Effort(80, searches: 8)
  expect effort.for_one_search((edit share) => share.spend(11)) fails Exhausted {}
  effort.for_one_search((edit share) => share.spend(4))
  effort.spend(66)
  expect effort.spend(1) fails Exhausted {}
}
