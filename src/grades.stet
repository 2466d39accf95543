// The numbers that regulations and results are written in.
part proofs/grades

import json { Json }
import ./fraction { Fraction, Method }

// Lower is better.
pub type Grade = Decimal(3)
pub type PassingGrade = Grade where 1 <= it <= 4

pub const best_grade: Grade = 1
pub const worst_pass: Grade = 4
pub const worst_grade: Grade = 5

// A module's grade is top / bottom. One that's converted from a mark may have endless decimals.
pub data ExactGrade { top: Int, bottom: Int }
  where 0 < bottom <= 1_000_000 and bottom <= top <= 4 * bottom

pub fn ExactGrade.new(grade: PassingGrade) -> ExactGrade {
  ExactGrade { top: grade.units, bottom: 1000 }
}

pub fn ExactGrade.value(self) -> Fraction { Fraction.of(@top, @bottom) }

// A key to sort and compare grades by. Any two that differ do so in their first twelve decimals.
pub fn ExactGrade.order(self) -> Int { @top * 1_000_000_000_000 / @bottom }

pub proof fn order_is_exact(one: ExactGrade, other: ExactGrade) {
  claim (one.order() < other.order()) == (one.top * other.bottom < other.top * one.bottom)

  if one.top * other.bottom < other.top * one.bottom {
    quotients_differ(one, other, one.order(), other.order())
  } else {
    quotients_keep_order(other, one, other.order(), one.order())
  }
}

// Any final grade is better than none.
pub fn is_better(grade: Grade?, other: Grade?) -> Bool {
  grade is some(ours) and (other is not some(theirs) or ours < theirs)
}

pub type Credits = Decimal(1)
pub type Weight = Decimal(3)

pub type Places = Int where 1 <= it <= 3
pub data Rounding { method: Method, places: Places }

pub Rounding is Json

// The value of a grade's last kept digit, in thousandths.
pub table step(places: Places) -> Size {
  1    => 100
  2    => 10
  else => 1
}

// Says that `grade` is what the rule makes of top / bottom. It doesn't use `step`, so that it would
// notice a slip there.
pub spec fn is_rounded(rule: Rounding, top: Int, bottom: Int, grade: Grade) -> Bool {
  units = grade.units
  match rule.places {
    1 => units % 100 == 0 and fraction.rounds_to(top * 10, bottom, rule.method, units / 100)
    2 => units % 10 == 0 and fraction.rounds_to(top * 100, bottom, rule.method, units / 10)
    else => fraction.rounds_to(top * 1000, bottom, rule.method, units)
  }
}

// This is the only place where a grade loses digits.
pub fn Rounding.apply(self, exact: Fraction) -> Grade {
  claim is_rounded(self, exact.top(), exact.bottom(), result)

  Grade.units(exact.scaled(1000 / step(@places), @method) * step(@places))
}

pub fn exactly(grade: Grade) -> Fraction { Fraction.of(grade.units, 1000) }

test "a grade keeps as many places as it's told to" {
  exact = Fraction.of(5, 3)
  expect [1, 2, 3].map(places => Rounding { method: :cut, places }.apply(exact))
    == [1.6, 1.66, 1.666]
  expect Rounding { method: :half_up, places: 2 }.apply(exact) == 1.67
}

test "rounding looks at all the digits at once" {
  expect Rounding { method: :half_up, places: 1 }.apply(exactly(1.549)) == 1.5
}

test "the closest grades are told apart, and equal ones aren't" {
  expect ExactGrade { top: 1_000_001, bottom: 1_000_000 }.order()
    < ExactGrade { top: 1_000_000, bottom: 999_999 }.order()
  expect ExactGrade { top: 7, bottom: 4 }.order() == ExactGrade(1.75).order()
}
