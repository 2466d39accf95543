// Draws degrees and students that are small enough for the slow model.
import random
import ./candidate { Attempt }
import ./fraction { Method }
import ./grades { Credits, Grade, Rounding, Weight }
import ./regulations { Area, Option, Regulations, Surplus, Weighting }
import ./samples { area, draw, graded, maximum, minimum, ungraded, words }

fn draw_rounding(edit rng: random.Rng) -> Rounding {
  Rounding { method: draw(edit rng, Method.all), places: 1 + rng.below(2) }
}

// Draws up to three areas and six modules, with few values, so that ties and tight fits are common.
pub fn draw_case(seed: u64) -> (Regulations, List<Attempt>) {
  var rng = random.new(seed), areas = List<Area>(), attempts = List<Attempt>()
  for _ in 0..=rng.below(3) {
    credits = draw<Credits>(edit rng, [6, 7.5, 9, 12])
    weight = draw<Weight>(edit rng, [0, 0.5, 1, 1, 3])
    var drawn = area(credits, "", draw(edit rng, Surplus.all), weight)
    if rng.below(2) == 0 { drawn.rounding = draw_rounding(edit rng) }
    drawn.takes_any_module = rng.below(6) == 0
    areas.push(drawn)
  }

  for number in 0..3 + rng.below(4) {
    id = "M{number}"
    credits = draw<Credits>(edit rng, [1.5, 3, 5, 6, 6, 9])
    grade = draw<Grade>(edit rng, [1, 1.15, 1.3, 1.7, 2, 2.7, 4])
    attempts.push(
      if rng.below(7) == 0 { ungraded(id, credits) } else { graded(id, credits, grade) }
    )
    if number < areas.size and credits <= 6 and rng.below(3) == 0 {
      areas[number].compulsory.push(id)
    } else {
      for edit drawn in areas {
        if rng.below(3) > 0 { _ = drawn.electives.add(id) }
      }
    }
  }

  var rules = samples.rules(areas, attempts)
  rules.weighting = draw(edit rng, Weighting.all)
  rules.rounding = draw_rounding(edit rng)
  if rng.below(8) == 0 { attempts[0].outcome = :failed }
  (rules, attempts)
}

// Gives most areas one or two minimums, as the regulations allow them.
fn draw_minimums(edit rng: random.Rng, edit rules: Regulations) {
  compulsory = rules.areas.flat_map(one => one.compulsory)
  modules = copy rules.modules
  for edit drawn in rules.areas {
    var left = modules.keys().filter(id => drawn.accepts(id, none) and not compulsory.has(id))
    var room = drawn.credits - drawn.compulsory.sum(id => modules.get(id)?.credits else 0)
    rng.shuffle(edit left)
    for _ in 0..rng.below(3) {
      credits = draw<Credits>(edit rng, [1.5, 3, 3, 6])
      if credits > room or left.is_empty() { continue }
      listed = left.split_off(max(left.size - 1 - rng.below(3), 0))
      drawn.minimums.push(minimum(credits, listed.join(" ")))
      room -= credits
    }
  }
}

// Adds up to two maximums, which may overlap and may list compulsory modules.
fn draw_maximums(edit rng: random.Rng, edit rules: Regulations) {
  for _ in 0..rng.below(3) {
    listed = rules.modules.keys().filter(_ => rng.below(2) == 0).join(" ")
    rules.maximums.push(
      if rng.below(2) == 0 {
        maximum(listed, credits: draw<Credits>(edit rng, [6, 9, 12, 15]))
      } else {
        maximum(listed, count: 1 + rng.below(2))
      }
    )
  }
}

// Gives most areas two or three options in place of their electives. Returns some ids to declare.
fn draw_options(edit rng: random.Rng, edit rules: Regulations) -> Set<Text> {
  compulsory = rules.areas.flat_map(one => one.compulsory)
  electives = rules.modules.keys().filter(id => not compulsory.has(id))
  var left: List<Text> = ["a", "b", "c"], declared = Set<Text>()
  rng.shuffle(edit left)
  for place, edit drawn in rules.areas {
    if rng.below(3) == 0 { continue }

    // Each area has an id of its own among them, so the options can all be taken.
    var offered = left.filter(id => id == left[place] or rng.below(4) > 0)
    rng.shuffle(edit offered)
    if rng.below(4) == 0 { declared.add(left[place]) }
    drawn.electives = Set()
    drawn.takes_any_module = false
    drawn.options = offered.map(id => {
      Option { id, title: words(id), electives: Set.of(electives.filter(_ => rng.below(3) > 0)) }
    })
  }

  declared
}

// Adds further rules to a drawn case. In every third, most modules have no grade.
pub fn draw_case_with_rules(seed: u64) -> (Regulations, List<Attempt>, Set<Text>) {
  (plain, drawn) = draw_case(seed)
  var rng = random.new(seed +% (1 << 32)), rules = copy plain, attempts = copy drawn
  declared = if rng.below(3) > 0 { draw_options(edit rng, edit rules) } else { Set<Text>() }
  if rng.below(3) > 0 { draw_minimums(edit rng, edit rules) }
  if rng.below(3) > 0 { draw_maximums(edit rng, edit rules) }
  if seed % 3 == 1 {
    for edit attempt in attempts[1 + seed % 2..] { attempt.outcome = :recognized }
  }

  (rules, attempts, declared)
}
