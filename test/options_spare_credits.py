#!/usr/bin/env python3
"""Runs the built program, $PROGRAM, on students who leave their options open and have many credits to
spare, so that many choices might win. They pass one module a day."""
import itertools
import os
import random

import office
from office import GRADES, WARNING, option, run_one_a_day, words


def roomy_degree(letters):
    """Has 120 credits. Three areas choose among the letters, each of which has seven modules."""
    offered = [option(letter.lower(), [f"{letter}{n}" for n in range(1, 8)]) for letter in letters]
    areas = [{"credits": need, "options": offered} for need in [24, 18, 12]]
    areas += [{"credits": need, "takes_any_module": True} for need in [48, 18]]
    rule = {"surplus": "extra_modules", "rounding": {"method": "cut", "places": 1}}
    modules = office.modules({module: 6 for one in offered for module in one["electives"]})
    ratings = [{"up_to": 1.5, "name": words("very good")}, {"up_to": 4, "name": words("good")}]
    return office.regulations([area | rule for area in areas], modules, places=2, ratings=ratings)


def all_of_24_choices_are_settled():
    listed = """D3 2.0 A6 1.7 D1 1.7 B3 1.0 C7 3.0 A5 1.0 D4 2.3 D2 3.0 B6 3.0 B2 1.3 B1 3.3 B7 1.3 D5 1.7 C6 2.7
        D7 2.7 B5 1.3 D6 2.3 A1 1.0 C5 1.7 C3 2.3 C2 1.7 A4 1.7 C1 2.3 A7 1.0 B4 1.3 A3 1.3 C4 2.3 A2 2.0""".split()
    answer = run_one_a_day(roomy_degree("ABCD"), dict(zip(listed[::2], listed[1::2])))
    assert answer == (0, ["1 Ada: graduates with 1.50 (very good)", "  Area 1: d", "  Area 2: a", "  Area 3: b"]), answer


def draw_roomy_student(letters, seed):
    rules, rng = roomy_degree(letters), random.Random(seed)
    return rules, {module: rng.choice(GRADES[:8]) for module in rng.sample(list(rules["modules"]), 7 * len(letters))}


def an_open_option_costs_nothing(seed):
    student = draw_roomy_student("ABCD", seed)
    _, lines = run_one_a_day(*student)
    assert WARNING not in lines, seed
    for declared in itertools.combinations("abcd", 3):
        _, others = run_one_a_day(*student, " ".join(declared))
        assert WARNING not in others and lines[0] <= others[0], (seed, lines, others)


def with_120_choices_the_output_and_the_sheet_warn(language, words_on_sheet):
    code, lines = run_one_a_day(*draw_roomy_student("ABCDEF", 0), arguments=["--out", language, "--sheet-language", language])
    assert (code, lines[4:]) == (0, [WARNING]), lines
    for name in os.listdir(f"{language}/1"):
        with open(f"{language}/1/{name}", encoding="utf-8") as file:
            paper = file.read()
        warnings = [text for text in ["limit on effort", "Grenze des Rechenaufwands"] if text in paper]
        assert warnings == ([words_on_sheet] if name == "calculation.html" else []), name


for seed in [6, 7]:
    an_open_option_costs_nothing(seed)
with_120_choices_the_output_and_the_sheet_warn("de", "Grenze des Rechenaufwands")
with_120_choices_the_output_and_the_sheet_warn("en", "limit on effort")
all_of_24_choices_are_settled()
