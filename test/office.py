"""Writes the examinations office's files for the scripts, and runs the built program, $PROGRAM, on them.
It works out no answers. Each script does that on its own."""
import collections
import datetime
import json
import os
import pathlib
import subprocess

SECONDS = 60  # Far more than any one student may take, even on a slow machine.
GRADES = ["1.0", "1.3", "1.7", "2.0", "2.3", "2.7", "3.0", "3.3", "3.7", "4.0"]
WARNING = "  The limit on effort was reached, so other options may give a better grade."

Student = collections.namedtuple("Student", "id name regulations options", defaults=["po", ""])
Result = collections.namedtuple("Result", "student module grade date scale", defaults=[""])


def words(text):
    return {"de": f"{text} auf Deutsch", "en": text}


def option(name, electives):
    return {"id": name, "title": words(name), "electives": electives}


def modules(credits):
    """Takes each module's credits, by its id."""
    return {module: {"title": words("Module"), "credits": size} for module, size in credits.items()}


def regulations(areas, modules, places, method="cut", **fields):
    """`fields` add to the usual ones, or replace them. Areas without a title are numbered from 1."""
    return {name: words(name) for name in ["title", "university", "city", "programme", "degree"]} | {
        "id": "po", "signatories": [], "credits": round(sum(area["credits"] for area in areas), 1),
        "weighting": "credits", "rounding": {"method": method, "places": places},
        "ratings": [{"up_to": 4, "name": words("good")}],
        "areas": [{"title": words(f"Area {n}")} | area for n, area in enumerate(areas, 1)],
        "modules": modules,
    } | fields


def write_csv(path, heading, rows):
    pathlib.Path(path).write_text("".join(";".join(map(str, row)) + "\n" for row in [heading, *rows]))


def run(versions, results, students=None, arguments=(), seconds=SECONDS):
    """Returns the exit code and the lines. Without `students`, it takes those that the results name."""
    if students is None:
        students = [Student(id, f"Student {id}") for id in dict.fromkeys(result.student for result in results)]
    people = [(*student, "1999-03-14", "Bonn") for student in students]
    write_csv("students.csv", [*Student._fields, "birth_date", "birth_place"], people)
    write_csv("results.csv", Result._fields, results)
    files = [f"{rules['id']}.json" for rules in versions]
    for file, rules in zip(files, versions):
        pathlib.Path(file).write_text(json.dumps(rules))

    command = [os.environ["PROGRAM"], "students.csv", "results.csv", *files, "--date", "2026-12-01", *arguments]
    done = subprocess.run(command, capture_output=True, text=True, timeout=seconds)
    assert done.stderr == "", done.stderr
    return done.returncode, done.stdout.splitlines()


def day(number):
    return datetime.date(2024, 1, 1) + datetime.timedelta(number)


def run_one_a_day(rules, grades, declared="", arguments=()):
    """Runs one student, who passes a module a day in the order of `grades`."""
    results = [Result(1, module, grade, day(n)) for n, (module, grade) in enumerate(grades.items())]
    return run([rules], results, [Student(1, "Ada", options=declared)], arguments)
