// Exact fractions of any size. A mean of means multiplies denominators, so an Int wouldn't do.
part proofs/fraction

import big { Nat }

// A number that is 0 or more. It isn't kept in lowest terms, so compare with `is_below`.
pub type Fraction { numerator: Nat, denominator: Nat }
  claim @denominator.value() > 0

pub spec fn Fraction.top(self) -> Int { @numerator.value() }
pub spec fn Fraction.bottom(self) -> Int { @denominator.value() }

// What happens to the digits that a grade doesn't keep. `half_down` gives a tie to the student.
pub type Method = cut | half_up | half_down

fn nat(number: Int) -> Nat {
  require number >= 0
  claim result.value() == number

  Nat.from_u64(u64(number))
}

pub fn Fraction.of(top: Int, bottom: Int) -> Fraction {
  require top >= 0, bottom > 0
  claim result.top() == top and result.bottom() == bottom

  Fraction { numerator: nat(top), denominator: nat(bottom) }
}

pub fn Fraction.plus(self, other: Fraction) -> Fraction {
  claim result.top() == @top() * other.bottom() + other.top() * @bottom()
  claim result.bottom() == @bottom() * other.bottom()

  Fraction {
    numerator: @numerator.mul(other.denominator).add(other.numerator.mul(@denominator)),
    denominator: @denominator.mul(other.denominator),
  }
}

pub fn Fraction.times(self, other: Fraction) -> Fraction {
  claim result.top() == @top() * other.top()
  claim result.bottom() == @bottom() * other.bottom()

  Fraction {
    numerator: @numerator.mul(other.numerator),
    denominator: @denominator.mul(other.denominator),
  }
}

// Returns none if `other` is 0.
pub fn Fraction.divided_by(self, other: Fraction) -> Fraction? {
  claim (result is none) == (other.top() == 0)
  claim if result is some(quotient) {
    quotient.top() == @top() * other.bottom() and quotient.bottom() == @bottom() * other.top()
  }

  if other.numerator.is_zero() { return none }
  Fraction {
    numerator: @numerator.mul(other.denominator),
    denominator: @denominator.mul(other.numerator),
  }
}

pub fn Fraction.is_below(self, other: Fraction) -> Bool {
  claim result == (@top() * other.bottom() < other.top() * @bottom())

  @numerator.mul(other.denominator).compare(other.numerator.mul(@denominator)) < 0
}

// Says that `whole` is what the method makes of top / bottom.
pub spec fn rounds_to(top: Int, bottom: Int, method: Method, whole: Int) -> Bool {
  match method {
    :cut => whole * bottom <= top < (whole + 1) * bottom
    :half_up => (2 * whole - 1) * bottom <= 2 * top < (2 * whole + 1) * bottom
    :half_down => (2 * whole - 1) * bottom < 2 * top <= (2 * whole + 1) * bottom
  }
}

// Multiplies by `scale`, and cuts or rounds to a whole number, which has to fit in an Int.
pub fn Fraction.scaled(self, scale: Size, method: Method) -> Int {
  claim rounds_to(@top() * scale, @bottom(), method, result)

  division = @numerator.mul(nat(scale)).div_rem(@denominator) else panic("a denominator is 0")
  whole = Int(division.quotient.to_u64() else panic("grades and weights are small numbers"))
  versus_half = division.remainder.add(division.remainder).compare(@denominator)
  goes_up = match method {
    :cut => false
    :half_up => versus_half >= 0
    :half_down => versus_half > 0
  }

  if goes_up { whole + 1 } else { whole }
}

// The number of 64-bit words that the denominator has beyond its first.
pub fn Fraction.further_words(self) -> Int { @denominator.limbs.size - 1 }

// Returns the nearest float, which may guide a search but never reaches a grade.
pub fn Fraction.nearest_float(self) -> F64 {
  @numerator.to_integer().divide_to_float(@denominator.to_integer())
    else panic("grades and weights are small numbers")
}

// Gives the fraction in lowest terms, as in "47/30", or "2" for a whole number.
pub fn Fraction.lowest_terms(self) -> Text {
  common = @numerator.gcd(@denominator)
  top = @numerator.div_rem(common) else panic("a denominator is 0")
  bottom = @denominator.div_rem(common) else panic("a denominator is 0")
  if bottom.quotient == nat(1) { "{top.quotient}" } else { "{top.quotient}/{bottom.quotient}" }
}

// Adds up fractions. It counts in parts of one size, and only needs big numbers for those that
// would make the parts too small. Written grades and those of any one scale never do.
pub type Sum { parts: Int = 0, per_whole: Int = 1000, rest: Fraction? = none }
  claim @per_whole > 0

const most_parts_per_whole = 1_000_000_000

pub fn Sum.new() -> Sum { Sum {} }

pub spec fn Sum.top(self) -> Int {
  if @rest is some(rest) { @parts * rest.bottom() + rest.top() * @per_whole } else { @parts }
}

pub spec fn Sum.bottom(self) -> Int {
  if @rest is some(rest) { @per_whole * rest.bottom() } else { @per_whole }
}

pub fn Sum.add(edit self, top: Int, bottom: Int) {
  require top >= 0, bottom > 0
  claim @top() * ((old self).bottom() * bottom)
    == ((old self).top() * bottom + top * (old self).bottom()) * @bottom()

  if bottom == @per_whole {
    @parts += top
    return
  }

  common = @per_whole.gcd(bottom)
  (ours, theirs) = (@per_whole / common, bottom / common)
  if @per_whole * theirs <= most_parts_per_whole {
    prove ours * bottom == @per_whole * theirs
    if @rest is some(rest) {
      proof splitting_adds(@parts, @per_whole, rest.top(), rest.bottom(), top, bottom, ours, theirs)
    }

    @parts = @parts * theirs + top * ours
    @per_whole *= theirs
  } else {
    term = Fraction.of(top, bottom)
    @rest = @rest?.plus(term) else term
  }
}

pub fn Sum.divided_by(self, divisor: Int) -> Fraction {
  require divisor > 0
  claim result.top() == @top() and result.bottom() == @bottom() * divisor

  rest = @rest else return Fraction.of(@parts, @per_whole * divisor)
  Fraction.of(@parts, @per_whole).plus(rest).times(Fraction.of(1, divisor))
}
