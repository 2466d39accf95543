test "a tie goes where the method says" {
  tie = Fraction.of(155, 100)
  expect Method.all.map(method => tie.scaled(10, method)) == [15, 16, 15]
}

test "a hair beside a tie is no tie" {
  hair = Fraction.of(1, Int.max_value()).times(Fraction.of(1, Int.max_value()))
  above = Fraction.of(155, 100).plus(hair)
  expect Method.all.map(method => above.scaled(10, method)) == [15, 16, 16]
  expect Fraction.of(155, 100).is_below(above)
}

test "a mean that floating point would cut to 2.9 stays 3.0" {
  sum = Fraction.of(27, 10).plus(Fraction.of(33, 10)).times(Fraction.of(7, 10))
  expect sum.divided_by(Fraction.of(14, 10))?.scaled(10, :cut) == 30
}

expect Fraction.of(1, 2).divided_by(Fraction.of(0, 5)) is none
expect Fraction.of(94, 60).lowest_terms() == "47/30"
expect Fraction.of(60, 30).lowest_terms() == "2"
expect Fraction.of(0, 30).lowest_terms() == "0"

test "a sum is that of its fractions, whether they need big numbers or not" (
  terms: List<(u32, u8)>,
) {
  bottoms = [1000, 1000, 13, 65_000, 12_000, 999_983, 999_979]
  var sum = Sum(), plain = Fraction.of(0, 1)
  for (number, pick) in terms {
    bottom = bottoms[Int(pick) % bottoms.size]
    top = Int(number) % (4 * bottom) * 100_000
    sum.add(top, bottom)
    plain = plain.plus(Fraction.of(top, bottom * 7))
  }

  expect sum.divided_by(7).lowest_terms() == plain.lowest_terms()
}
