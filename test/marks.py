#!/usr/bin/env python3
"""Runs the built program, $PROGRAM, on students with marks from abroad, and works out their grades
again with Python's fractions."""
import math
import pathlib
import random
import re
from fractions import Fraction

import office
from office import Result, day, words

rng = random.Random(1)


def decimal(thousandths):
    return f"{thousandths / 1000:.3f}".rstrip("0").rstrip(".")


def draw_scale(number, rounds):
    """Its marks are in thousandths. Every other scale has whole ones at its ends."""
    best, passing = rng.sample(range(0, 1_000_001, 1000 if number % 2 else 1), 2)
    scale = {"id": f"s{number}", "title": words(f"Scale {number}"), "best": best, "pass": passing}
    if rounds:
        scale["rounding"] = {"method": rng.choice(["cut", "half_up", "half_down"]), "places": rng.randint(1, 3)}
    return scale


def run(folder, needs, module_count, scales, results):
    """Each area takes any module, and each module has 6 credits."""
    areas = [{"credits": need, "takes_any_module": True, "surplus": "cut"} for need in needs]
    stated = [scale | {end: scale[end] / 1000 for end in ["best", "pass"]} for scale in scales]
    modules = office.modules({f"M{n}": 6 for n in range(module_count)})
    rules = office.regulations(areas, modules, places=3, repeated_pass="best", scales=stated)
    return office.run([rules], results, arguments=["--out", folder, "--sheet-language", "en"])[1]


def convert(scale, mark):
    """Returns None for a mark that failed."""
    grade = 1 + 3 * Fraction(scale["best"] - mark, scale["best"] - scale["pass"])
    if grade > 4:
        return None
    if "rounding" not in scale:
        return grade
    unit, half = 10 ** scale["rounding"]["places"], Fraction(1, 2)
    whole = {"cut": math.floor(grade * unit), "half_up": math.floor(grade * unit + half), "half_down": math.ceil(grade * unit - half)}
    return Fraction(whole[scale["rounding"]["method"]], unit)


def shown(grade):
    digits = math.floor(grade * 10_000)
    text = f"{digits // 10_000}.{digits % 10_000:04}"
    return text + "…" if digits < grade * 10_000 else text[:3] + text[3:].rstrip("0")


def draw_mark(scale):
    """Many are at an end of the scale, or miss the pass by a thousandth."""
    low, high = sorted([scale["best"], scale["pass"]])
    failing = scale["pass"] + (1 if scale["pass"] == high else -1)
    mark = rng.choice([low, high, failing] + [rng.randint(low, high)] * 4)
    return mark if 0 <= mark <= 1_000_000 else scale["pass"]


def the_best_eight_converted_grades_count():
    scales = [draw_scale(number, rounds=number % 3 == 0) for number in range(30)]
    results, cohort = [], {student: [] for student in range(300)}
    for student, attempts in cohort.items():
        for number in range(16):
            module, scale = f"M{rng.randrange(14)}", rng.choice(scales)
            mark = draw_mark(scale)
            results.append(Result(student, module, decimal(mark).replace(".", rng.choice(".,")), day(number), scale["id"]))
            attempts.append((module, scale, mark))

    lines = run("out", [48], 14, scales, results)
    graduates = 0
    for student, attempts in cohort.items():
        passes = {}
        for module, scale, mark in attempts:
            grade = convert(scale, mark)
            if grade and (module not in passes or grade < passes[module][0]):
                passes[module] = (grade, scale, mark)
        if len(passes) >= 8:
            graduates += 1
            mean = sum(sorted(grade for grade, _, _ in passes.values())[:8]) / 8
            assert f"{student} Student {student}: graduates with {math.floor(mean * 1000) / 1000:.3f} (good)" in lines, student
        else:
            assert f"{student} Student {student}: no certificate" in lines, student

        for language, point in [("de", ","), ("en", ".")]:
            paper = pathlib.Path(f"out/{student}/transcript-{language}.html").read_text()
            listed = re.findall(r"\((M\d+)\) \[(.*): (.*)\]<.*>([^<]+)</td></tr>", paper)
            assert sorted(listed) == sorted(
                (module, scale["title"][language], decimal(mark).replace(".", point), shown(grade).replace(".", point))
                for module, (grade, scale, mark) in passes.items()
            ), student

        sheet = pathlib.Path(f"out/{student}/calculation.html").read_text()
        steps = re.findall(r"\], \d+ January 2024: (.*)</p>", sheet)
        for step, (_, scale, mark) in zip(steps, attempts, strict=True):
            best, passing, grade = decimal(scale["best"]), decimal(scale["pass"]), convert(scale, mark)
            if grade is None:
                assert step.startswith(f"{decimal(mark)} is worse than the pass mark {passing} "), step
                continue
            assert step.startswith(f"1 + 3 × ({best} − {decimal(mark)}) ÷ ({best} − {passing}) = "), step
            if "rounding" in scale:
                assert Fraction(step.split()[-1]) == grade, step
            else:
                assert step.endswith(f"= {shown(grade)}; neither cut nor rounded"), step
    assert 100 < graduates < 290, graduates


def scales_that_no_result_names_change_no_paper():
    results = [Result(s, f"M{n}", rng.choice(["1.0", "1,15", "2.7", "5.0", "recognized"]), day(n)) for s in range(20) for n in range(10)]
    outcomes = []
    for folder, scales in [("without", []), ("with", [draw_scale(0, rounds=True)])]:
        lines = run(folder, [24, 24], 10, scales, results)
        outcomes.append((lines, {path.relative_to(folder): path.read_text() for path in pathlib.Path(folder).glob("*/*")}))
    assert outcomes[0] == outcomes[1]


def hundreds_of_marks_stall_no_run():
    """All modules count, so the grade is known. On a scale each, 400 are too much effort."""
    for module_count, scale_count, is_decided in [(400, 1, True), (100, 100, True), (400, 400, False)]:
        scales = [draw_scale(2 * number, rounds=False) for number in range(scale_count)]
        own = [scales[n % scale_count] for n in range(module_count)]
        marks = [rng.randint(*sorted([scale["best"], scale["pass"]])) for scale in own]
        results = [Result(1, f"M{n}", decimal(marks[n]), day(0), own[n]["id"]) for n in range(module_count)]
        mean = sum(map(convert, own, marks)) / module_count
        answer = f"graduates with {math.floor(mean * 1000) / 1000:.3f} (good)" if is_decided else "undecided"
        lines = run(f"large-{scale_count}", [3 * module_count] * 2, module_count, scales, results)
        assert lines == [f"1 Student 1: {answer}"], lines


the_best_eight_converted_grades_count()
scales_that_no_result_names_change_no_paper()
hundreds_of_marks_stall_no_run()
