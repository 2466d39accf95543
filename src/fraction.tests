test "a tie goes where the method says" {
  tie = Fraction.of(155, 100)
  expect Method.all.map(method => tie.scaled(10, method)) == [15, 16, 15]
}

test "a hair beside a tie is no tie" {
  hair = Fraction.of(1, Int.max_value()).times(Fraction.of(1, Int.max_value()))
  above = Fraction.of(155, 100).plus(hair)
  expect Method.all.map(method => above.scaled(10, method)) == [15, 16, 16]
  expect Fraction.of(155, 100).is_below(above)
}

test "a mean that floating point would cut to 2.9 stays 3.0" {
  sum = Fraction.of(27, 10).plus(Fraction.of(33, 10)).times(Fraction.of(7, 10))
  expect sum.divided_by(Fraction.of(14, 10))?.scaled(10, :cut) == 30
}

expect Fraction.of(1, 2).divided_by(Fraction.of(0, 5)) is none
expect Fraction.of(94, 60).lowest_terms() == "47/30"
expect Fraction.of(60, 30).lowest_terms() == "2"
expect Fraction.of(0, 30).lowest_terms() == "0"
