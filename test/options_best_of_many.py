#!/usr/bin/env python3
"""Runs the built program, $PROGRAM, on students with 40 modules on separate days. Most have two
specializations of twelve and one minor of eight, and the credits for nearly all of the 1,056 choices."""
import random
from fractions import Fraction

import office
from office import GRADES, WARNING, words

MODULES = [f"M{n}" for n in range(40)]


def options(prefix, lists):
    return [office.option(f"{prefix}{n}", own) for n, own in enumerate(lists)]


def degree(specializations, minors, credits, further=()):
    offers = [options("s", specializations)] * 2 + [options("m", minors)]
    areas = [{"credits": 12, "options": own, "surplus": "cut"} for own in offers]
    return office.regulations([*areas, *further], office.modules(dict(zip(MODULES, credits))), places=2)


def run(rules, grades, declared="", may_warn=False):
    """Returns the final grade and the options."""
    code, [line, *taken] = office.run_one_a_day(rules, grades, declared)
    assert code == 0, (line, taken)
    if may_warn and taken[-1] == WARNING:
        taken.pop()
    return Fraction(line.split()[4]), [option.split(": ")[1] for option in taken]


def draw_grades(rng):
    return {module: rng.choice(GRADES[:8]) for module in rng.sample(MODULES, 40)}


def the_best_of_all_choices_is_taken(seed):
    """Each option has two modules of its own, so a choice has just one placement."""
    grades = draw_grades(random.Random(seed))
    pairs = [MODULES[at:at + 2] for at in range(0, 40, 2)]

    def standing(choice):
        modules = [module for option in choice for module in pairs[option]]
        mean = sum(Fraction(grades[module]) for module in modules) / 6
        return Fraction(int(100 * mean), 100), max(map(list(grades).index, modules)), choice

    choices = [(a, b, c) for a in range(12) for b in range(12) for c in range(12, 20) if a != b]
    grade, _, (first, second, minor) = min(map(standing, choices))
    assert run(degree(pairs[:12], pairs[12:], [6] * 40), grades) == (grade, [f"s{first}", f"s{second}", f"m{minor - 12}"])


def overlapping_options_are_decided_under_all_three_rules(seed):
    rng = random.Random(seed)
    seminars = {"title": words("Seminars"), "modules": MODULES[:3], "credits": 3}
    free = {"title": words("Free"), "credits": 24, "takes_any_module": True, "surplus": "cut", "minimums": [seminars]}
    lists = [rng.sample(MODULES, 6) for _ in range(20)]
    rules = degree(lists[:12], lists[12:], [rng.choice([3, 5, 6, 6, 9]) for _ in MODULES], [free])
    rules["maximums"] = [
        {"title": words("Labs"), "modules": MODULES[3:11], "credits": 12},
        {"title": words("Not both"), "modules": MODULES[10:12], "count": 1},
    ]
    grades = draw_grades(rng)
    grade, taken = run(rules, grades, may_warn=seed == 1)
    assert run(rules, grades, " ".join(taken))[0] == grade
    assert all(run(rules, grades, f"s{n} s{n + 1} m{n}")[0] >= grade for n in range(4))


def hard_days_leave_some_effort_for_an_easy_one():
    """Twelve areas choose among 30 options. On some days there are only just enough credits."""
    rng = random.Random(1)
    offered = options("s", [rng.sample(MODULES, 8) for _ in range(30)])
    further = [{"credits": 12, "options": offered, "surplus": "cut"}] * 9
    lists = [option["electives"] for option in offered]
    rules = degree(lists, lists, [rng.choice([3, 5, 6, 9]) for _ in MODULES], further)
    assert len(set(run(rules, draw_grades(rng), may_warn=True)[1])) == 12


hard_days_leave_some_effort_for_an_easy_one()
for seed in range(10):
    the_best_of_all_choices_is_taken(seed)
for seed in range(2):
    overlapping_options_are_decided_under_all_three_rules(seed)
