import ./samples { area, graded, maximum, minimum, with_options }

const older: Str = embed "../examples/msc-2019.json"
const newer: Str = embed "../examples/msc-2024.json"

// Returns the problems that the older example has after an edit.
fn problems_with(was: Str, now: Str) -> List<Text> {
  _ = read(older.replace(was, now)) catch e { return e.problems }
  []
}

test "the examples are read" {
  expect read(older).areas[1].rounding == Rounding { method: :cut, places: 1 }
  expect read(newer).areas[3].weight == 0.5
}

test "a grade on a rating's limit gets that rating" {
  regulations = read(older)
  on_limits: List<Grade> = [1, 1.5, 1.501, 2.5, 4]
  expect on_limits.map(grade => regulations.rating(grade).de)
    == ["sehr gut", "sehr gut", "gut", "gut", "ausreichend"]
}

test "a misspelled field or a number out of range isn't passed over" {
  expect problems_with(`"weight": 3`, `"wieght": 3`)
    == [`"areas[0]": line 25: wieght isn't allowed here. Did you mean weight?`]
  for wrong in ["-3", "0.3333"] {
    expect problems_with(`"weight": 3`, "\"weight\": {wrong}")[0].starts_with(`"areas[0].weight"`)
  }
}

test "regulations that contradict themselves are refused" {
  expect problems_with(`"credits": 120`, `"credits": 180`)
    == ["the areas require 120.0 credits in all, but the degree has 180.0"]
  expect problems_with(`["KOM",`, `["KOMM",`)
    == [`area "Theoretical Computer Science": there is no module "KOMM"`]
  expect problems_with(`["KOM",`, `["MA",`)
    == [`area "Theoretical Computer Science": "MA" is compulsory, so it can't be an elective`]
  expect problems_with(`["MA"]`, `["MA", "SEM"]`) == [
    `area "Core": "SEM" is listed as compulsory more than once`,
    `area "Thesis": "SEM" is listed as compulsory more than once`,
    `area "Thesis": it has 30.0 credits, but its compulsory modules have 36.0`,
  ]
  expect problems_with(`["SCH", "ETH", "SPA"]`, `["SCH"]`)
    == [`area "Key Skills": it has 6.0 credits, but its modules only have 3.0`]
  expect problems_with(`"up_to": 2.5`, `"up_to": 1.5`)
    == ["the ratings have to go from best to worst"]
  expect problems_with(`"up_to": 4.0`, `"up_to": 3.9`) == ["the ratings have to reach 4.0"]
}

test "no rule for surplus credits and no weight is made up" {
  var regulations = read(older)
  regulations.areas[4].surplus = none
  for edit area in regulations.areas { area.weight = 0 }
  expect regulations.problems() == [
    `area "Key Skills": it has electives, so it needs a rule for "surplus"`,
    "no area has a weight above 0",
  ]
}

// The modules A, B, C and D have 6 credits each.
fn sample(areas: [Area]) -> Regulations {
  samples.rules(areas, ["A", "B", "C", "D"].map(id => graded(id, 6, 1)))
}

fn with_minimums(minimums: [Minimum]) -> List<Text> {
  sample([Area { ..area(12, "A B"), compulsory: ["C"], minimums }])
    .problems()
    .map(problem => Text(problem.trim_prefix(`area "Area of A B": `)))
}

test "minimums have to be electives, share none, and fit beside the compulsory modules" {
  expect with_minimums([minimum(3, "A"), minimum(3, "B")]).is_empty()
  expect with_minimums([minimum(3, "X C D")]) == [
    `minimum "Minimum of X C D": there is no module "X"`,
    `minimum "Minimum of X C D": "C" can't be an elective of this area`,
    `minimum "Minimum of X C D": "D" can't be an elective of this area`,
  ]
  expect with_minimums([minimum(3, "A B"), minimum(3, "B")])
    == [`minimum "Minimum of B": "B" is in the minimum "Minimum of A B" too`]
  expect with_minimums([minimum(3, "A"), minimum(3.1, "B")]) == [
    "it has 12.0 credits, but its compulsory modules have 6.0, "
      + `and its minimums need 6.1 more: "Minimum of A" + "Minimum of B"`,
  ]
}

fn with_maximum(limit: Maximum) -> List<Text> {
  areas = [Area { ..area(18, "A B"), compulsory: ["C", "D"] }]
  Regulations { ..sample(areas), maximums: [limit] }.problems()
}

test "a maximum needs one limit, which its compulsory modules keep" {
  expect with_maximum(
    each(maximum("A C D", credits: 12), maximum("A C", count: 1), maximum("A", count: 0))
  ).is_empty()
  expect with_maximum(maximum("X", count: 1)) == [`maximum "Maximum of X": there is no module "X"`]
  expect with_maximum(each(maximum("A"), maximum("A", 6, 1)))
    == [`maximum "Maximum of A": it needs either "credits" or "count", and not both`]
  expect with_maximum(each(maximum("A C D", credits: 11.9), maximum("A C D", count: 1)))
    == [`maximum "Maximum of A C D": compulsory modules exceed it: C, D`]
}

test "options replace the electives, have different ids, and can fill their area" {
  problems = sample([with_options(12, "a: A, b: B C"), with_options(6, "b: B")]).problems()
  expect problems.is_empty()
  expect sample([with_options(6, "a: A, a: X")]).problems() == [
    `area "Area of a/a": there is no module "X"`,
    `area "Area of a/a": the option "a" is there twice`,
  ]
  expect sample([with_options(12, "a: A, b: B")]).problems()
    == [`area "Area of a/b": it has 12.0 credits, but its modules only have 6.0`]
  expect sample([with_options(6, "a: A"), with_options(6, "a: B")]).problems()
    == [`the areas "Area of a" + "Area of a" can't each take a different option`]

  minor = with_options(6, "a: A")
  both =
    each(Area { ..minor, takes_any_module: true }, Area { ..minor, electives: samples.ids("B") })
  expect sample([both]).problems()
    == [`area "Area of a": it has "options", so it can't have "electives" or "takes_any_module"`]
}

test "an option lists no compulsory module, and a minimum may list any option's electives" {
  minor = Area { ..with_options(12, "a: A, b: B"), minimums: [minimum(3, "A B")] }
  expect sample([Area { ..minor, compulsory: ["C"] }]).problems().is_empty()
  expect sample([Area { ..with_options(6, "a: A C"), compulsory: ["C"] }]).problems()
    == [`area "Area of a": "C" is compulsory, so it can't be an elective`]
}

// Each has a scale's fields apart from its title.
fn with_scales(listed: [Str]) -> List<Text> {
  written = listed.map(fields => "\{ {`"title": { "de": "Land", "en": "Country" }`}, {fields} }")
  problems_with(`"areas": [`, "\"scales\": [{written.join(",")}], \"areas\": [")
}

test "a scale needs an id of its own, and two different marks from 0 to 1,000" {
  swiss = `"id": "ch", "best": 6, "pass": 4`
  widest = `"id": "w", "best": 0, "pass": 1000, "rounding": { "method": "cut", "places": 1 }`
  expect with_scales([swiss, widest]).is_empty()
  expect with_scales([swiss, widest, swiss]) == [`the scale "ch" is there twice`]
  expect with_scales([`"id": "flat", "best": 10, "pass": 10.000`])
    == [`scale "flat": "best" and "pass" can't be the same mark`]
  for wrong in ["1000.001", "-1", "5.9999"] {
    expect with_scales([swiss.replace("6", wrong)])[0].starts_with(`"scales[0].best"`)
    expect with_scales([swiss.replace("4", wrong)])[0].starts_with(`"scales[0].pass"`)
  }
}
