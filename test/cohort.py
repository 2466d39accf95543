#!/usr/bin/env python3
"""Runs the built program, $PROGRAM, on a large cohort, and audits the papers as an outsider would.

The placement is read back from the English transcript. The requirements, the grades and every single
swap are then worked out again, with Python's fractions, and so are the rating, the degree's date and
the rows of each paper's tables of results. A second run, without each graduate's last passes, shows
that those did no harm. To time more students, pass a count.
"""
import datetime
import itertools
import math
import os
import random
import re
import sys
import time
from fractions import Fraction

import office
from office import GRADES, Result, Student, words

STUDENTS = int(sys.argv[1]) if len(sys.argv) > 1 else 240
LIMITS = [1.8, 2.0, 2.1, 2.2, 2.3, 2.4, 2.5, 2.6, 4]  # So close that some grades are just on one.
MONTHS = {
    "de": "Januar Februar März April Mai Juni Juli August September Oktober November Dezember".split(),
    "en": "January February March April May June July August September October November December".split(),
}
rng = random.Random(1)
history_rng = random.Random(2)


def make_regulations(weighting, surplus, method):
    """Returns a degree of 180 credits, with 200 electives that six areas compete for."""
    modules = {f"C{n}": {"title": words("Core"), "credits": 6} for n in range(10)}
    areas = [{"title": words("Area 0"), "credits": 60, "weight": 3, "compulsory": list(modules)}]
    electives = [f"E{n}" for n in range(200)]
    for module in electives:
        credits = rng.choice([3, 4.5, 5, 6, 6, 6, 9])
        modules[module] = {"title": words("Elective"), "credits": credits, "graded": rng.random() > 0.1}
    for number, credits in enumerate([30, 24, 18, 18, 18, 12], 1):
        area = {"title": words(f"Area {number}"), "credits": credits, "weight": rng.choice([0.5, 1, 2])}
        area.update(electives=rng.sample(electives, 90), surplus=surplus)
        if weighting == "areas":
            area["rounding"] = {"method": method, "places": 1}
        areas.append(area)
    return office.regulations(
        areas, modules, places=2, method=method, id=f"{weighting}-{surplus}", weighting=weighting,
        ratings=[{"up_to": limit, "name": words(f"Rank {n}")} for n, limit in enumerate(LIMITS)],
        repeated_pass="first" if weighting == "areas" else "best",
    )


def make_results(rules):
    """Returns the grades of a student with about enough credits, or up to half as many again."""
    taken, credits = [f"C{n}" for n in range(10)], 0
    wanted = rng.choice([118, 124, 130, 140, 180])
    for number in rng.sample(range(200), 200):
        if credits < wanted:
            taken.append(f"E{number}")
            credits += rules["modules"][f"E{number}"]["credits"]
    return {m: rng.choice(GRADES) if rules["modules"][m].get("graded", True) else "passed" for m in taken}


def make_history(rules, grades):
    """Returns the date of each pass that counts, and other attempts, none of which may count."""
    dates, others = {}, []
    for module, grade in grades.items():
        dates[module] = datetime.date(2023, 1, 1) + datetime.timedelta(history_rng.randrange(1000))
        gap = datetime.timedelta(history_rng.randrange(1, 300))
        if history_rng.random() < 0.1:
            others.append((module, "5.0", dates[module] + history_rng.choice([-gap, gap])))
        if history_rng.random() < 0.1 and grade in GRADES[1:-1]:
            if rules["repeated_pass"] == "first":
                others.append((module, "1.0", dates[module] + gap))
            else:
                others.append((module, "4.0", dates[module] - gap))
    return dates, others


def rounded(value, rule):
    scale, half = 10 ** rule["places"], Fraction(1, 2)
    whole = {
        "cut": math.floor(value * scale),
        "half_up": math.floor(value * scale + half),
        "half_down": math.ceil(value * scale - half),
    }[rule["method"]]
    return Fraction(whole, scale)


def count(rules, area, grades, members):
    """Returns the credits that count of each of an area's modules."""
    room, counted = Fraction(area["credits"]), {}
    for module in sorted(members, key=lambda m: (grades[m].replace("passed", "0"), m)):
        counted[module] = Fraction(rules["modules"][module]["credits"])
        if area.get("surplus") == "cut":
            counted[module] = min(counted[module], room)
            room -= counted[module]
    return counted


def area_grade(area, grades, counted):
    """Returns an area's grade, which is None if it has none, and its graded credits."""
    graded = {m: credits for m, credits in counted.items() if grades[m] != "passed"}
    credits = sum(graded.values())
    if not credits:
        return None, 0
    mean = sum(Fraction(grades[m]) * graded[m] for m in graded) / credits
    return (rounded(mean, area["rounding"]) if "rounding" in area else mean), credits


def final_grade(rules, grades, places):
    """Returns None if the placement isn't permitted."""
    groups = [[m for m in grades if places[m] == place] for place in range(len(rules["areas"]))]
    for area, members in zip(rules["areas"], groups):
        sizes = [rules["modules"][m]["credits"] for m in members]
        surplus = sum(sizes) - area["credits"]
        if surplus < 0 or not set(members) <= set(area.get("electives") or area["compulsory"]):
            return None
        if area.get("surplus") == "whole_modules" and min(sizes) <= surplus:
            return None

    total = weights = 0
    for area, members in zip(rules["areas"], groups):
        grade, graded = area_grade(area, grades, count(rules, area, grades, members))
        if graded:
            weight = Fraction(area["weight"]) * (graded if rules["weighting"] == "credits" else 1)
            total += weight * grade
            weights += weight
    return rounded(total / weights, rules["rounding"])


def read(path):
    with open(path, encoding="utf-8") as file:
        return file.read()


def rows(paper):
    """Returns the cells of each table row that isn't a heading."""
    found = re.findall(r"<tr class='(?:plain|group|total)'>(.*)</tr>", paper)
    return [re.findall(r"<t[dh][^>]*>([^<]*)<", row) for row in found]


class Expected:
    """Says how one student's papers have to read in one language."""

    def __init__(self, language, rules, grades, dates):
        self.language, self.rules, self.grades, self.dates = language, rules, grades, dates

    def pick(self, de, en):
        return de if self.language == "de" else en

    def number(self, value, places=0):
        """Shows at least this many decimals, and all that the value has."""
        whole, decimals = f"{float(value):.4f}".split(".")
        decimals = decimals.rstrip("0").ljust(places, "0")
        return whole + (self.pick(",", ".") + decimals if decimals else "")

    def date(self, day):
        return f"{day.day}{self.pick('.', '')} {MONTHS[self.language][day.month - 1]} {day.year}"

    def grade(self, grade):
        if grade in (None, "passed"):
            return self.pick("bestanden", "passed")
        return self.pick("nicht bestanden", "failed") if grade == "5.0" else self.number(grade, 1)

    def final(self, grade):
        rating = next(r for r in self.rules["ratings"] if grade <= Fraction(str(r["up_to"])))
        return f"{rating['name'][self.language]} ({self.number(grade, 2)})"

    def name(self, module):
        return f"{self.rules['modules'][module]['title'][self.language]} ({module})"

    def credits(self, module):
        return self.number(self.rules["modules"][module]["credits"])

    def attempt(self, module, grade, day):
        return [self.name(module), self.date(day), self.credits(module), self.grade(grade)]

    def passes(self, modules, counted={}):
        listed = []
        for module in sorted(modules, key=lambda m: (self.dates[m], self.grades[m].replace("passed", "0"), m)):
            row = self.attempt(module, self.grades[module], self.dates[module])
            if module in counted and self.number(counted[module]) != row[2]:
                row[2] = f"{self.number(counted[module])} {self.pick('von', 'of')} {row[2]}"
            listed.append(row)
        return listed


def audit_papers(student, expected, places, grade):
    rules, grades, language = expected.rules, expected.grades, expected.language
    on_certificate, on_transcript, on_sheet, total = [], [], [], 0
    for place, area in enumerate(rules["areas"]):
        counted = count(rules, area, grades, [m for m in grades if places[m] == place])
        assert min(counted.values()) > 0, f"{student}: a module is placed but doesn't count"
        total += sum(counted.values())
        title, credits = area["title"][language], expected.number(sum(counted.values()))
        value = area_grade(area, grades, counted)[0]
        if value is not None and "rounding" not in area:
            shown = rounded(value, {"method": "cut", "places": 4})
            text = expected.number(shown, 1) if shown == value else expected.number(shown, 4) + "…"
        else:
            text = expected.grade(value)
        shown = [text] if rules["weighting"] == "areas" else []  # Only those round the areas' means.
        on_certificate.append([title, credits, *shown])
        on_transcript += [[title, "", credits, "".join(shown)], *expected.passes(counted, counted)]
        for module, part in counted.items():
            points = "" if grades[module] == "passed" else expected.number(Fraction(grades[module]) * part)
            row = [expected.name(module), expected.credits(module), expected.number(part)]
            on_sheet.append(row + [expected.grade(grades[module]), points])

    final, total = expected.final(grade), expected.number(total)
    certificate = read(f"out/{student}/certificate-{language}.html")
    on_certificate.append([expected.pick("Summe", "Total"), total] + [""] * len(shown))
    assert rows(certificate) == on_certificate, student
    assert f">{final}<" in certificate, (student, final)
    completed = expected.date(max(expected.dates[m] for m in grades if places[m] is not None))
    assert f"<p>{expected.pick('am', 'on')} {completed} " in certificate, (student, completed)

    on_transcript.append([expected.pick("Summe und Gesamtnote", "Total and final grade"), "", total, final])
    on_transcript += expected.passes([m for m in grades if places[m] is None])
    assert rows(read(f"out/{student}/transcript-{language}.html")) == on_transcript, student
    if language == "de":
        sheet = read(f"out/{student}/calculation.html")
        assert [row for row in rows(sheet) if len(row) == 5 and row[0] != "Summe"] == on_sheet, student
        assert f">Gesamtnote: {final}<" in sheet, student
    else:
        rating, number = final[:-1].split(" (")
        assert f"{student} Name of {student}: graduates with {number} ({rating})" in printed, student


def audit_interim(student, expected):
    total = sum(expected.rules["modules"][m]["credits"] for m in expected.grades)
    listed = expected.passes(expected.grades)
    listed.append([expected.pick("Summe", "Total"), "", expected.number(total), ""])
    assert rows(read(f"out/{student}/transcript-{expected.language}.html")) == listed, student


def read_places(folder, student):
    places, place = {}, None
    pattern = r">Area (\d+)<|>(Additional) modules|\(([CE]\d+)\)"
    for area, additional, module in re.findall(pattern, read(f"{folder}/{student}/transcript-en.html")):
        if module:
            assert module not in places, f"{student}: {module} counts twice"
            places[module] = place
        else:
            place = None if additional else int(area)
    return places


def audit(student, rules, grades, dates):
    places = read_places("out", student)
    assert places.keys() == grades.keys(), f"{student}: a module is missing"

    grade = final_grade(rules, grades, places)
    assert grade is not None, f"{student}: a requirement is unmet"
    for language in MONTHS:
        audit_papers(student, Expected(language, rules, grades, dates), places, grade)

    electives = [m for m in grades if m.startswith("E")]
    swaps = [{a: places[b], b: places[a]} for a, b in itertools.combinations(electives, 2)]
    swaps += [{m: to} for m in electives for to in [None, *range(len(rules["areas"]))]]
    for swap in swaps:
        other = final_grade(rules, grades, places | swap)
        assert other is None or other >= grade, f"{student}: {swap} is better"


kinds = itertools.product(["areas", "credits"], ["cut", "whole_modules", "extra_modules"])
methods = ["cut", "half_up", "half_down", "half_up", "half_down", "cut"]
versions = [make_regulations(*kind, method) for kind, method in zip(kinds, methods)]
cohort = {f"s{n}": (versions[n % 6], make_results(versions[n % 6])) for n in range(STUDENTS)}
histories = {student: make_history(*cohort[student]) for student in cohort}
students = [Student(student, f"Name of {student}", rules["id"]) for student, (rules, _) in cohort.items()]
attempts = []
for student, (_, grades) in cohort.items():
    dates, others = histories[student]
    attempts += [Result(student, m, grades[m], dates[m]) for m in grades]
    attempts += [Result(student, *other) for other in others]
history_rng.shuffle(attempts)


def run(folder, results):
    """Returns the lines, and the students who graduate."""
    code, lines = office.run(versions, results, students, ["--out", folder], seconds=None)
    assert code == 1, code
    return lines, re.findall(r"^(s\d+) Name of \1: graduates", "\n".join(lines), re.MULTILINE)


started = time.monotonic()
printed, graduates = run("out", attempts)
print(f"{STUDENTS} students took {time.monotonic() - started:.1f} s")
assert len(graduates) > STUDENTS / 2, len(graduates)
for student, (rules, grades) in cohort.items():
    dates, others = histories[student]
    papers = ["calculation.html", "transcript-de.html", "transcript-en.html"]
    if student in graduates:
        papers += ["certificate-de.html", "certificate-en.html"]
        audit(student, rules, grades, dates)
    else:
        for language in MONTHS:
            audit_interim(student, Expected(language, rules, grades, dates))

    assert sorted(os.listdir(f"out/{student}")) == sorted(papers), student
    assert all(f">Name of {student}<" in read(f"out/{student}/{paper}") for paper in papers), student
    set_aside = read(f"out/{student}/calculation.html").partition("Nicht gewertete Versuche")[2]
    german = Expected("de", rules, grades, dates)
    assert sorted(rows(set_aside)) == sorted(german.attempt(*other) for other in others), student

# Each graduate's results now end before one of their last four passes.
earlier = {}
for student in graduates:
    dates = histories[student][0]
    end = history_rng.choice(sorted(dates.values())[-4:])
    earlier[student] = {m: grade for m, grade in cohort[student][1].items() if dates[m] < end}
kept = [attempt for attempt in attempts if attempt.module in earlier.get(attempt.student, {})]
_, early_graduates = run("earlier", kept)
assert len(early_graduates) > STUDENTS / 10, len(early_graduates)
for student in early_graduates:
    rules, grades = cohort[student]
    then, now = read_places("earlier", student), read_places("out", student)
    if not final_grade(rules, grades, now) < final_grade(rules, earlier[student], then):
        assert now == dict.fromkeys(grades) | then, f"{student}: later passes count for no gain"
