// Converts marks from abroad into German grades, by the modified Bavarian formula.
import ./grades { ExactGrade, Grade, Rounding, is_rounded }
import ./language { Phrase, Words }

pub type Number = Decimal(3)
pub type Mark = Number where 0 <= it <= 1000

// It can run either way, as from 6 down to 4 or from 1 up to 3.
pub data Scale { id: Phrase, title: Words, best: Mark, pass: Mark, rounding: Rounding? = none }

pub spec fn Scale.is_pass(self, mark: Mark) -> Bool {
  min(@best, @pass) <= mark <= max(@best, @pass)
}

// Says that `grade` is 1 + 3 × (best − mark) ÷ (best − pass).
pub spec fn Scale.is_formula(self, mark: Mark, grade: ExactGrade) -> Bool {
  (grade.top - grade.bottom) * (@best.units - @pass.units)
    == 3 * (@best.units - mark.units) * grade.bottom
}

// Says that `grade` is the formula's, and is rounded just if the scale has a rule for that.
pub spec fn Scale.is_conversion(self, mark: Mark, grade: ExactGrade) -> Bool {
  rule = @rounding else return @is_formula(mark, grade)
  grade.bottom == 1000 and any exact: ExactGrade {
    @is_formula(mark, exact) and is_rounded(rule, exact.top, exact.bottom, Grade.units(grade.top))
  }
}

pub fn Scale.is_beyond_best(self, mark: Mark) -> Bool {
  if @best > @pass { mark > @best } else { mark < @best }
}

// Returns the grade before any rounding, or none for a mark that failed.
pub fn Scale.formula(self, mark: Mark) -> ExactGrade? {
  require not @is_beyond_best(mark)
  claim (result is not none) == @is_pass(mark)
  claim if result is some(grade) { @is_formula(mark, grade) }

  if @best == @pass { panic("a scale's two marks were checked to differ") }
  span = (@best.units - @pass.units).abs()
  distance = (@best.units - mark.units).abs()
  if distance > span { return none }

  // A grade that could have been typed in is kept in just that form.
  top = span + 3 * distance
  if 1000 * top % span == 0 { return ExactGrade { top: 1000 * top / span, bottom: 1000 } }
  ExactGrade { top, bottom: span }
}

// Returns the grade that counts, or none for a mark that failed, however narrowly.
pub fn Scale.convert(self, mark: Mark) -> ExactGrade? {
  require not @is_beyond_best(mark)
  claim (result is not none) == @is_pass(mark)
  claim if result is some(grade) { @is_conversion(mark, grade) }

  exact = try @formula(mark)
  rule = @rounding else return exact
  ExactGrade(rule.apply(exact.value()))
}
