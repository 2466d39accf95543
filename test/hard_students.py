#!/usr/bin/env python3
"""Runs the built program, $PROGRAM, on students whose modules are hard to place."""
import json
import os
import subprocess

SECONDS = 60  # Far more than any one student may take, even on a slow machine.


def words(text):
    return {"de": text, "en": text}


def write_files(needs, credits, results):
    """Each area takes any module. A result is (student, module's position, date), with grade 2.0."""
    areas = [
        {"title": words(f"Area {n}"), "credits": need, "takes_any_module": True, "surplus": "cut"}
        for n, need in enumerate(needs, 1)
    ]
    rules = {name: words(name) for name in ["title", "university", "city", "programme", "degree"]} | {
        "id": "po", "signatories": [], "credits": round(sum(needs), 1), "weighting": "credits",
        "rounding": {"method": "cut", "places": 1}, "ratings": [{"up_to": 4, "name": words("good")}],
        "areas": areas,
        "modules": {f"M{n}": {"title": words("Module"), "credits": size} for n, size in enumerate(credits, 1)},
    }
    with open("po.json", "w") as file:
        json.dump(rules, file)
    with open("students.csv", "w") as file:
        file.write("id,name,birth_date,birth_place,regulations\n")
        for student in dict.fromkeys(result[0] for result in results):
            file.write(f"{student},Student {student},1999-03-14,Bonn,po\n")
    with open("results.csv", "w") as file:
        file.write("student,module,grade,date\n")
        file.writelines(f"{student},M{module + 1},2.0,{date}\n" for student, module, date in results)


def run(*options):
    command = [os.environ["PROGRAM"], "students.csv", "results.csv", "po.json", "--date", "2026-12-01"]
    done = subprocess.run(command + list(options), capture_output=True, text=True, timeout=SECONDS)
    assert done.stderr == "", done.stderr
    return done.returncode, done.stdout.splitlines()


def on_one_day(student, modules):
    return [(student, module, "2025-01-10") for module in modules]


def twelve_areas_with_nine_credits_to_spare():
    credits = [5, 6, 9, 8, 6, 6, 6, 6, 6, 6, 6, 6, 6, 6, 9, 6, 6, 8, 3, 3, 5, 9, 5, 5, 8, 3, 6, 3, 5, 9, 3, 6, 5, 6]
    write_files([20, 19, 16, 17, 22, 12, 12, 13, 16, 17, 12, 16], credits, on_one_day(104, range(34)))
    assert run() == (0, ["104 Student 104: graduates with 2.0 (good)"])


twelve_areas_with_nine_credits_to_spare()
