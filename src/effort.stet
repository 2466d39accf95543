// Limits the work on one student. It's counted in steps and not in time, so the same files always
// give the same answer. A step is about as much work as looking at one module for one area.

// This takes about ten seconds. README.md gives it too.
pub const usual_limit = 3_000_000_000

// The limit was reached. This says nothing about whether there's a placement.
pub data Exhausted {}

pub type Effort { limit: Size, left: Size }

pub fn Effort.new(limit: Size = usual_limit) -> Effort { Effort { limit, left: limit } }

pub fn Effort.spend(edit self, steps: Int) { @left = Size.of(@left - steps) else fail Exhausted {} }

// Gives one search a share of the steps, so that others can follow it if it fails.
pub fn Effort.for_one_search<T: Owned>(
  edit self,
  search: fn(edit Effort) -> T fails Exhausted,
) -> T {
  var share = Effort.new(min(@limit / 8, @left))
  @left -= share.left
  found = search(edit share)
  @left += share.left
  found
}

test "a search that fails uses up its share, and another only what it spends" {
  var effort = Effort.new(80)
  expect effort.for_one_search((edit share) => share.spend(11)) fails Exhausted {}
  effort.for_one_search((edit share) => share.spend(4))
  effort.spend(66)
  expect effort.spend(1) fails Exhausted {}
}
