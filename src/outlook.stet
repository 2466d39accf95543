// Works out a final mean that no placement can beat, so that most choices of options need no
// search.
//
// The final mean is a weighted mean of the passes' grades, and a placement only decides the
// weights. If modules could be split, two flows show how much the best passes can weigh at most,
// and how much the worst ones have to weigh at least. Maximums and minimums are left out, which
// only makes it more hopeful. Its floats never reach a grade.
import ./calculation
import ./candidate { Candidate }
import ./effort { Effort }
import ./filling
import ./fraction { Fraction }
import ./grades { ExactGrade, Grade, Rounding }
import ./options
import ./placement { Placement }
import ./regulations { Area }
import ./sharing { Offer }

// The tenths of a credit that an area takes from electives, and what each of them weighs.
data Intake { tenths: Int = 0, weight: F64 = 0 }

// Each area's intake, and what each pass weighs apart from that, at one extreme.
type Extreme { intakes: List<Intake>, weights: List<F64> }

type Outlook {
  most: Extreme,
  least: Extreme,

  // These are of the areas whose grades no placement changes.
  points: F64 = 0,
  weight: F64 = 0,

  // For the other areas that round: the most that this takes off a grade, and the most they weigh.
  gains: List<(F64, F64)> = [],

  // A common denominator of the shares that areas split their weights into, up to `finest`.
  shares: Int = 1,
}

// A mean is taken to twelve decimals, so that floats don't spoil a tie. One that can miss a tie by
// less than 1 / `finest` is lowered by that much, so that such a miss doesn't pass for a tie.
const finest = 100_000_000_000

// Returns none if no grade can count.
pub fn lowest_mean(candidate: Candidate, edit effort: Effort) -> F64? {
  effort.spend(options.look_steps(candidate) + candidate.passed.size * candidate.passed.size / 2)
  areas = candidate.regulations.areas
  compulsory = filling.compulsory_only(candidate)
  offers = List.filled_by(compulsory.size, module => {
    pass = candidate.passed[module]
    takers = List.filled_by(areas.size, place => Size(place)).filter(place => {
      compulsory[module] is none and candidate.accepts(place, pass.module)
    })

    Offer { amount: pass.credits.units, takers }
  })

  blank = Extreme {
    intakes: List.filled(areas.size, Intake {}),
    weights: List.filled(offers.size, 0.0),
  }

  var outlook = Outlook { most: blank, least: blank }
  for place, area in areas {
    if area.weight > 0 { outlook.add_area(candidate, compulsory, offers, place) }
  }

  // The ungraded passes come first. They can keep bad grades out, and needn't keep good ones out.
  ungraded = candidate.passed.count(pass => pass.grade() is none)
  outlook.least.share_out(offers, 0, edit effort)
  outlook.most.share_out(offers, ungraded, edit effort)
  grades = candidate.passed.map(pass => pass.grade().map(quick_float) else 0)
  unrounded = try outlook.lowest(grades, ungraded)
  (gain, is_whole) = outlook.most_gain(ungraded)
  shows_any_miss = is_whole and outlook.shows_any_miss(candidate)
  mean = unrounded - gain - if shows_any_miss { 0 } else { 1 / F64(finest) }

  // No rounding leads below the tenth of the best grade.
  best = candidate.passed.get(ungraded)?.grade() else return mean
  max(mean, F64(10 * best.top / best.bottom) / 10)
}

// Ties are at halves of a thousandth, and each weight is a multiple of `unit` / `shares`. So a mean
// of written grades that misses a tie does so by at least 1 / (2000 × the total of such multiples).
fn Outlook.shows_any_miss(self, candidate: Candidate) -> Bool {
  if candidate.passed.any(pass => pass.has_long_grade()) { return false }
  var unit = 0
  for area in candidate.regulations.areas { unit = unit.gcd(area.weight.units) }
  heaviest = @weight + @most.weights.sum() + @least.weights.sum()
  2000 * heaviest * F64(@shares) / F64(unit) < F64(finest)
}

fn Outlook.split_weight(edit self, tenths: Int) {
  @shares = Int(min(i128(@shares / @shares.gcd(tenths)) * i128(tenths), finest))
}

// Returns the best printed grade that this mean allows.
pub fn printed(mean: F64, rounding: Rounding) -> Grade {
  digits = (max(mean, 1) * 1e12).round().to_int() else panic("a mean is at most 4")
  rounding.apply(Fraction.of(digits, 1_000_000_000_000))
}

// Gives the nearest float, as `Fraction.nearest_float` does. A module's grade is made of small
// numbers, so one division is enough, and this is called for every pass of every choice.
fn quick_float(grade: ExactGrade) -> F64 { F64(grade.top) / F64(grade.bottom) }

fn Outlook.add_area(
  edit self,
  candidate: Candidate,
  compulsory: Placement,
  offers: [Offer],
  place: Size,
) {
  area = candidate.regulations.areas[place]
  fixed = calculation.calculate_area(candidate, compulsory, place)
  room = (area.credits - fixed.counted()).units
  var sizes = List<Int>(), ungraded = 0
  for module, offer in offers {
    if not offer.takers.has(place) { continue }
    sizes.push(offer.amount)
    if candidate.passed[module].grade() is none { ungraded += offer.amount }
  }

  by_areas = candidate.regulations.weighting is :areas
  if sizes.is_empty() or (room == 0 and area.surplus != :extra_modules) {
    grade = fixed.grade else return
    if by_areas and grade.rounded is none { @split_weight(grade.credits.units) }
    @points += F64(grade.weight.units) * grade.value().nearest_float()
    @weight += F64(grade.weight.units)
    return
  }

  // If an area has a weight of its own and only electives, then the mean of more credits is one
  // that a share of each would give too.
  fixed_tenths = fixed.grade?.credits.units else 0
  widest = if by_areas and fixed_tenths == 0 { room } else { most_tenths(area, room, sizes) }

  // These are the limits of its graded credits. With `by_areas`, they share the area's weight.
  fewest = max(fixed_tenths + max(room - ungraded, 0), 1)
  fullest = max(fixed_tenths + widest, fewest)
  if by_areas {
    @split_weight(fewest)
    @split_weight(fullest)
  }

  weight = F64(area.weight.units) * if by_areas { 10 } else { 1 }
  most = if by_areas {
    Intake { tenths: (fewest * max(widest, 1)).ceil_div(fullest), weight: weight / F64(fewest) }
  } else {
    Intake { tenths: widest, weight }
  }

  least = Intake { tenths: room, weight: if by_areas { weight / F64(fullest) } else { weight } }
  @most.intakes[place] = most
  @least.intakes[place] = least
  for line in fixed.lines {
    @most.weights[line.module] = most.weight * F64(line.counted.units)
    @least.weights[line.module] = least.weight * F64(line.counted.units)
  }

  if area.rounding is some(rule) {
    gain = F64(grades.step(rule.places)) / if rule.method is :cut { 1000 } else { 2000 }
    @gains.push((gain, least.weight * F64(fullest)))
  }
}

// The most of these electives' credits that can count in an area that has this much room.
fn most_tenths(area: Area, room: Int, sizes: [Int]) -> Int {
  if area.surplus == :cut { return room }
  if area.surplus != :whole_modules { return sizes.sum() }

  // The area, or else each of its minimums, has less than one module to spare.
  var step = 0, largest = 0
  for size in sizes {
    step = step.gcd(size)
    largest = max(largest, size)
  }

  min((room + max(area.minimums.size, 1) * largest - 1) / step * step, sizes.sum())
}

// Gives the offers from `first` on to the areas, the earlier ones first. An area's weight is a
// stack of layers, and each layer is shared out anew among the areas that reach it.
fn Extreme.share_out(edit self, offers: [Offer], first: Size, edit effort: Effort) {
  var below = 0.0
  for level in @intakes.map(intake => intake.weight).sorted_by(weight => weight) {
    if level == below { continue }
    effort.spend(3 * (offers.size + 10) * (@intakes.size + 2))
    needs = @intakes.map(intake => if intake.weight >= level { intake.tenths } else { 0 })
    for at, tenths in sharing.used(offers[first..], needs) {
      @weights[first + at] += (level - below) * F64(tenths)
    }

    below = level
  }
}

// The mean is lowest if the passes up to some grade weigh their most, and the others their least.
fn Outlook.lowest(self, grades: [F64], first: Size) -> F64? {
  var means = List<F64>()
  for split in first..=grades.size {
    var points = @points, weight = @weight
    for module in first..grades.size {
      own = if module < split { @most.weights[module] } else { @least.weights[module] }
      points += own * grades[module]
      weight += own
    }

    if weight > 0 { means.push(points / weight) }
  }

  means.min_by(mean => mean)
}

// Returns the most that the areas' rounding takes off the mean, and whether that's one area's gain
// in full, and not a weighted mean of gains.
fn Outlook.most_gain(self, first: Size) -> (F64, Bool) {
  (largest, _) = @gains.max_by(((gain, _)) => gain) else return (0, true)
  lightest = @weight + @least.weights[first..].sum()
  weighted = @gains.sum(((gain, weight)) => gain * weight) / lightest
  if largest <= weighted { (largest, true) } else { (weighted, false) }
}
