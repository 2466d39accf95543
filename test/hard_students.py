#!/usr/bin/env python3
"""Runs the built program, $PROGRAM, on students whose modules are hard to place."""
import datetime
import os
import random

import office
from office import Result


def run(needs, credits, results, *arguments):
    """Each area takes any module. A result is (student, module's position, date), with grade 2.0."""
    areas = [{"credits": need, "takes_any_module": True, "surplus": "cut"} for need in needs]
    modules = office.modules({f"M{n}": size for n, size in enumerate(credits, 1)})
    rules = office.regulations(areas, modules, places=1)
    rows = [Result(student, f"M{module + 1}", "2.0", date) for student, module, date in results]
    return office.run([rules], rows, arguments=arguments)


def on_one_day(student, modules):
    return [(student, module, "2025-01-10") for module in modules]


def day_after_day(student, modules):
    first = datetime.date(2025, 1, 11)
    return [(student, module, first + datetime.timedelta(n)) for n, module in enumerate(modules)]


def twelve_areas_with_nine_credits_to_spare():
    credits = [5, 6, 9, 8, 6, 6, 6, 6, 6, 6, 6, 6, 6, 6, 9, 6, 6, 8, 3, 3, 5, 9, 5, 5, 8, 3, 6, 3, 5, 9, 3, 6, 5, 6]
    needs = [20, 19, 16, 17, 22, 12, 12, 13, 16, 17, 12, 16]
    assert run(needs, credits, on_one_day(104, range(34))) == (0, ["104 Student 104: graduates with 2.0 (good)"])


def draw_exact_fit(seed, area_count):
    """Each area requires just what three modules add up to, so there's a placement."""
    rng = random.Random(seed)
    tenths = [rng.randrange(30, 300) for _ in range(3 * area_count)]
    needs = [sum(tenths[at:at + 3]) / 10 for at in range(0, len(tenths), 3)]
    return needs, [size / 10 for size in tenths]


def nobody_stalls_a_run_or_is_wrongly_refused():
    answers = set()
    for seed, area_count in enumerate([3, 6, 12, 24, 48]):
        needs, credits = draw_exact_fit(seed, area_count)
        code, [line] = run(needs, credits, on_one_day(1, range(len(credits))))
        answers.add((code, line))
    assert answers == {(0, "1 Student 1: graduates with 2.0 (good)"), (4, "1 Student 1: undecided")}, answers


def the_others_get_their_papers():
    needs, credits = draw_exact_fit(0, 24)
    hard = range(len(credits))
    large = range(len(credits), len(credits) + len(needs))  # Any of these fills any area.
    results = on_one_day(1, hard) + on_one_day(2, large) + on_one_day(3, large[:1])
    credits += [90] * len(needs)
    code, lines = run(needs, credits, results, "--out", "out")
    assert code == 4, code
    assert lines[:3] == [
        "1 Student 1: undecided",
        "2 Student 2: graduates with 2.0 (good)",
        "3 Student 3: no certificate",
    ], lines
    assert {name: len(os.listdir(f"out/{name}")) for name in os.listdir("out")} == {"2": 5, "3": 3}
    assert run(needs, credits, results) == (code, lines)


def hard_days_share_the_limit_and_leave_some_for_an_easy_one():
    needs, credits = draw_exact_fit(0, 24)
    tiny = range(len(credits), len(credits) + 20)
    large = range(tiny.stop, tiny.stop + len(needs))
    results = on_one_day(1, range(len(credits))) + day_after_day(1, tiny)
    results += [(1, module, "2026-01-10") for module in large]
    credits += [0.1] * len(tiny) + [90] * len(large)
    assert run(needs, credits, results) == (0, ["1 Student 1: graduates with 2.0 (good)"])


def hundreds_of_spare_modules_leave_the_date():
    answer = run([30] * 4, [6] * 400, day_after_day(1, range(400)), "--out", "spare")
    assert answer == (0, ["1 Student 1: graduates with 2.0 (good)"])
    with open("spare/1/certificate-en.html", encoding="utf-8") as file:
        assert "on 30 January 2025 " in file.read()


twelve_areas_with_nine_credits_to_spare()
nobody_stalls_a_run_or_is_wrongly_refused()
the_others_get_their_papers()
hard_days_share_the_limit_and_leave_some_for_an_easy_one()
hundreds_of_spare_modules_leave_the_date()
