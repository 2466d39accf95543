#!/usr/bin/env python3
"""Runs the built program, $PROGRAM, on a large cohort, and audits the papers as an outsider would.

The placement is read back from the printed transcripts. The requirements, the grades and every
single swap are then worked out again, with Python's fractions. To time more students, pass a count.
"""
import itertools
import json
import math
import os
import random
import re
import subprocess
import sys
import time
from fractions import Fraction

STUDENTS = int(sys.argv[1]) if len(sys.argv) > 1 else 240
GRADES = ["1.0", "1.3", "1.7", "2.0", "2.3", "2.7", "3.0", "3.3", "3.7", "4.0"]
rng = random.Random(1)


def words(text):
    return {"de": text, "en": text}


def make_regulations(weighting, surplus, method):
    """Returns a degree of 180 credits, with 200 electives that six areas compete for."""
    modules = {f"C{n}": {"title": words("Core"), "credits": 6} for n in range(10)}
    areas = [{"title": words("Area 0"), "credits": 60, "weight": 3, "compulsory": list(modules)}]
    electives = [f"E{n}" for n in range(200)]
    for module in electives:
        credits = rng.choice([3, 4.5, 5, 6, 6, 6, 9])
        modules[module] = {"title": words("Elective"), "credits": credits, "graded": rng.random() > 0.1}
    for number, credits in enumerate([30, 24, 18, 18, 18, 12], 1):
        area = {"title": words(f"Area {number}"), "credits": credits, "weight": rng.choice([0.5, 1, 2])}
        area.update(electives=rng.sample(electives, 90), surplus=surplus)
        if weighting == "areas":
            area["rounding"] = {"method": method, "places": 1}
        areas.append(area)
    names = ["title", "university", "city", "programme", "degree"]
    return {name: words(name) for name in names} | {
        "id": f"{weighting}-{surplus}", "signatories": [], "credits": 180, "weighting": weighting,
        "rounding": {"method": method, "places": 2}, "ratings": [{"up_to": 4, "name": words("pass")}],
        "areas": areas, "modules": modules,
    }


def make_results(rules):
    """Returns the grades of a student with about enough credits, or up to half as many again."""
    taken, credits = [f"C{n}" for n in range(10)], 0
    wanted = rng.choice([118, 124, 130, 140, 180])
    for number in rng.sample(range(200), 200):
        if credits < wanted:
            taken.append(f"E{number}")
            credits += rules["modules"][f"E{number}"]["credits"]
    return {m: rng.choice(GRADES) if rules["modules"][m].get("graded", True) else "passed" for m in taken}


def rounded(value, rule):
    scale, half = 10 ** rule["places"], Fraction(1, 2)
    whole = {
        "cut": math.floor(value * scale),
        "half_up": math.floor(value * scale + half),
        "half_down": math.ceil(value * scale - half),
    }[rule["method"]]
    return Fraction(whole, scale)


def final_grade(rules, grades, places):
    """Returns None if the placement isn't permitted."""
    groups = [[m for m in grades if places[m] == place] for place in range(len(rules["areas"]))]
    for area, members in zip(rules["areas"], groups):
        sizes = [rules["modules"][m]["credits"] for m in members]
        surplus = sum(sizes) - area["credits"]
        if surplus < 0 or not set(members) <= set(area.get("electives") or area["compulsory"]):
            return None
        if area.get("surplus") == "whole_modules" and min(sizes) <= surplus:
            return None

    total = weights = 0
    for area, members in zip(rules["areas"], groups):
        room, points, graded = Fraction(area["credits"]), 0, 0
        for module in sorted(members, key=lambda m: grades[m].replace("passed", "0")):
            credits = Fraction(rules["modules"][module]["credits"])
            if area.get("surplus") == "cut":
                credits = min(credits, room)
                room -= credits
            if grades[module] != "passed":
                points += credits * Fraction(grades[module])
                graded += credits
        if graded:
            weight = Fraction(area["weight"]) * (graded if rules["weighting"] == "credits" else 1)
            mean = points / graded
            total += weight * (rounded(mean, area["rounding"]) if "rounding" in area else mean)
            weights += weight
    return rounded(total / weights, rules["rounding"])


def read(path):
    with open(path, encoding="utf-8") as file:
        return file.read()


def audit(student, rules, grades):
    places, place = {}, None
    pattern = r">Area (\d+)<|>(Additional) modules|\(([CE]\d+)\)"
    for area, additional, module in re.findall(pattern, read(f"out/{student}/transcript-en.html")):
        if module:
            assert module not in places, f"{student}: {module} counts twice"
            places[module] = place
        else:
            place = None if additional else int(area)
    assert places.keys() == grades.keys(), f"{student}: a module is missing"

    grade = final_grade(rules, grades, places)
    assert grade is not None, f"{student}: a requirement is unmet"
    for paper in sorted(os.listdir(f"out/{student}")):
        printed = re.search(r"pass \((\d[.,]\d\d)\)", read(f"out/{student}/{paper}"))[1]
        assert Fraction(printed.replace(",", ".")) == grade, f"{student}: {paper} says {printed}"

    electives = [m for m in grades if m.startswith("E")]
    swaps = [{a: places[b], b: places[a]} for a, b in itertools.combinations(electives, 2)]
    swaps += [{m: to} for m in electives for to in [None, *range(len(rules["areas"]))]]
    for swap in swaps:
        other = final_grade(rules, grades, places | swap)
        assert other is None or other >= grade, f"{student}: {swap} is better"


kinds = itertools.product(["areas", "credits"], ["cut", "whole_modules", "extra_modules"])
methods = ["cut", "half_up", "half_down", "half_up", "half_down", "cut"]
versions = [make_regulations(*kind, method) for kind, method in zip(kinds, methods)]
for version in versions:
    with open(f"{version['id']}.json", "w") as file:
        json.dump(version, file)

cohort = {f"s{n}": (versions[n % 6], make_results(versions[n % 6])) for n in range(STUDENTS)}
with open("students.csv", "w") as students, open("results.csv", "w") as results:
    students.write("id,name,birth_date,birth_place,regulations\n")
    results.write("student,module,grade,date\n")
    for student, (rules, grades) in cohort.items():
        students.write(f"{student},Name,2000-01-01,Ulm,{rules['id']}\n")
        results.writelines(f"{student},{m},{grade},2026-01-01\n" for m, grade in grades.items())

command = [os.environ["PROGRAM"], "students.csv", "results.csv", *(f"{v['id']}.json" for v in versions)]
started = time.monotonic()
run = subprocess.run(command + ["--out", "out", "--date", "2026-10-15"], capture_output=True, text=True)
print(f"{STUDENTS} students took {time.monotonic() - started:.1f} s")
assert (run.returncode, run.stderr) == (1, ""), run.stderr

graduates = re.findall(r"^(s\d+) Name: graduates", run.stdout, re.MULTILINE)
assert len(graduates) > STUDENTS / 2, len(graduates)
for student, (rules, grades) in cohort.items():
    assert os.path.exists(f"out/{student}/certificate-de.html") == (student in graduates)
    if student in graduates:
        audit(student, rules, grades)
