#!/usr/bin/env python3
"""Runs the built program, $PROGRAM, on students who leave their options open and have exactly the
degree's credits, so that few choices have a placement. They pass one module a day."""
import random

import office
from office import option, run_one_a_day

RING = [f"M{n}" for n in range(1, 32)]


def stretch(first, count):
    """Lists the modules from this number on. M1 follows M31."""
    return [RING[(first - 1 + n) % 31] for n in range(count)]


def tight_degree(credits, stretches):
    """Has 180 credits, two specializations of twelve and one minor of eight, which overlap widely."""
    specializations = [option(f"s{k}", stretch(2 * k - 1, 15)) for k in range(1, 13)]
    minors = [option(f"m{k}", stretch(4 * k - 3, 12)) for k in range(1, 9)]
    areas = [{"credits": 30, "options": specializations}] * 2 + [{"credits": 24, "options": minors}]
    areas += [{"credits": need, "electives": own} for need, own in zip([36, 30, 18], stretches)]
    areas += [{"credits": 12, "takes_any_module": True}]
    modules = office.modules(dict(zip(RING, credits)))
    return office.regulations([area | {"surplus": "cut"} for area in areas], modules, places=1)


def the_first_options_that_work_are_found():
    credits = [9, 6, 5, 6, 5, 3, 9, 5, 9, 5, 3, 6, 6, 6, 9, 6, 6, 3, 9, 9, 5, 3, 6, 6, 5, 3, 6, 6, 3, 6, 6]
    rules = tight_degree(credits, [stretch(27, 13), stretch(14, 11), stretch(18, 15)])
    answer = run_one_a_day(rules, dict.fromkeys(RING, "2.0"))
    assert answer == (0, ["1 Ada: graduates with 2.0 (good)", "  Area 1: s1", "  Area 2: s4", "  Area 3: m7"]), answer


def nobody_with_exactly_the_credits_is_undecided():
    codes = []
    for seed in range(80):
        rng, credits = random.Random(seed), []
        sizes = rng.choice([[3, 5, 6, 6, 6, 9], [3, 5, 5, 6, 6, 9], [3, 4, 5, 6, 6, 8, 9]])
        while sum(credits) != 180:
            credits = rng.choices(sizes, k=31)
        rules = tight_degree(credits, [stretch(rng.randint(1, 31), rng.randint(11, 15)) for _ in range(3)])
        code, lines = run_one_a_day(rules, dict.fromkeys(RING, "2.0"))
        assert (code, len(lines)) in [(0, 4), (1, 2)], (seed, lines)
        codes.append(code)
    assert codes.count(0) >= 60, codes


nobody_with_exactly_the_credits_is_undecided()
the_first_options_that_work_are_found()
