#!/usr/bin/env python3
"""Runs the built program, $PROGRAM, on students whose modules are hard to place."""
import datetime
import json
import os
import random
import subprocess

SECONDS = 60  # Far more than any one student may take, even on a slow machine.


def words(text):
    return {"de": text, "en": text}


def write_files(needs, credits, results):
    """Each area takes any module. A result is (student, module's position, date), with grade 2.0."""
    areas = [
        {"title": words(f"Area {n}"), "credits": need, "takes_any_module": True, "surplus": "cut"}
        for n, need in enumerate(needs, 1)
    ]
    rules = {name: words(name) for name in ["title", "university", "city", "programme", "degree"]} | {
        "id": "po", "signatories": [], "credits": round(sum(needs), 1), "weighting": "credits",
        "rounding": {"method": "cut", "places": 1}, "ratings": [{"up_to": 4, "name": words("good")}],
        "areas": areas,
        "modules": {f"M{n}": {"title": words("Module"), "credits": size} for n, size in enumerate(credits, 1)},
    }
    with open("po.json", "w") as file:
        json.dump(rules, file)
    with open("students.csv", "w") as file:
        file.write("id,name,birth_date,birth_place,regulations\n")
        for student in dict.fromkeys(result[0] for result in results):
            file.write(f"{student},Student {student},1999-03-14,Bonn,po\n")
    with open("results.csv", "w") as file:
        file.write("student,module,grade,date\n")
        file.writelines(f"{student},M{module + 1},2.0,{date}\n" for student, module, date in results)


def run(*options):
    command = [os.environ["PROGRAM"], "students.csv", "results.csv", "po.json", "--date", "2026-12-01"]
    done = subprocess.run(command + list(options), capture_output=True, text=True, timeout=SECONDS)
    assert done.stderr == "", done.stderr
    return done.returncode, done.stdout.splitlines()


def on_one_day(student, modules):
    return [(student, module, "2025-01-10") for module in modules]


def day_after_day(student, modules):
    first = datetime.date(2025, 1, 11)
    return [(student, module, first + datetime.timedelta(n)) for n, module in enumerate(modules)]


def twelve_areas_with_nine_credits_to_spare():
    credits = [5, 6, 9, 8, 6, 6, 6, 6, 6, 6, 6, 6, 6, 6, 9, 6, 6, 8, 3, 3, 5, 9, 5, 5, 8, 3, 6, 3, 5, 9, 3, 6, 5, 6]
    write_files([20, 19, 16, 17, 22, 12, 12, 13, 16, 17, 12, 16], credits, on_one_day(104, range(34)))
    assert run() == (0, ["104 Student 104: graduates with 2.0 (good)"])


def draw_exact_fit(seed, area_count):
    """Each area requires just what three modules add up to, so there's a placement."""
    rng = random.Random(seed)
    tenths = [rng.randrange(30, 300) for _ in range(3 * area_count)]
    needs = [sum(tenths[at:at + 3]) / 10 for at in range(0, len(tenths), 3)]
    return needs, [size / 10 for size in tenths]


def nobody_stalls_a_run_or_is_wrongly_refused():
    answers = set()
    for seed, area_count in enumerate([3, 6, 12, 24, 48]):
        needs, credits = draw_exact_fit(seed, area_count)
        write_files(needs, credits, on_one_day(1, range(len(credits))))
        code, [line] = run()
        answers.add((code, line))
    assert answers == {(0, "1 Student 1: graduates with 2.0 (good)"), (4, "1 Student 1: undecided")}, answers


def the_others_get_their_papers():
    needs, credits = draw_exact_fit(0, 24)
    hard = range(len(credits))
    large = range(len(credits), len(credits) + len(needs))  # Any of these fills any area.
    results = on_one_day(1, hard) + on_one_day(2, large) + on_one_day(3, large[:1])
    write_files(needs, credits + [90] * len(needs), results)
    code, lines = run("--out", "out")
    assert code == 4, code
    assert lines[:3] == [
        "1 Student 1: undecided",
        "2 Student 2: graduates with 2.0 (good)",
        "3 Student 3: no certificate",
    ], lines
    assert {name: len(os.listdir(f"out/{name}")) for name in os.listdir("out")} == {"2": 5, "3": 3}
    assert run() == (code, lines)


def hard_days_share_the_limit_and_leave_some_for_an_easy_one():
    needs, credits = draw_exact_fit(0, 24)
    tiny = range(len(credits), len(credits) + 20)
    large = range(tiny.stop, tiny.stop + len(needs))
    results = on_one_day(1, range(len(credits))) + day_after_day(1, tiny)
    write_files(needs, credits + [0.1] * len(tiny) + [90] * len(large), results + [(1, m, "2026-01-10") for m in large])
    assert run() == (0, ["1 Student 1: graduates with 2.0 (good)"])


def hundreds_of_spare_modules_leave_the_date():
    write_files([30] * 4, [6] * 400, day_after_day(1, range(400)))
    assert run("--out", "spare") == (0, ["1 Student 1: graduates with 2.0 (good)"])
    with open("spare/1/certificate-en.html", encoding="utf-8") as file:
        assert "on 30 January 2025 " in file.read()


twelve_areas_with_nine_credits_to_spare()
nobody_stalls_a_run_or_is_wrongly_refused()
the_others_get_their_papers()
hard_days_share_the_limit_and_leave_some_for_an_easy_one()
hundreds_of_spare_modules_leave_the_date()
