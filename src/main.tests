// These tests run the real main on a simulated machine, which has the files from examples/.
import server/scenarios {
  CommandResult, check_all_or_nothing, check_concurrent, read_file, run_command, write_file,
}
import ./office { Degree, part, run_under, scale, thesis, titled, with_options, write_students }

const students_csv: Str = embed "../examples/students.csv"
const results_csv: Str = embed "../examples/results.csv"
const older: Str = embed "../examples/msc-2019.json"
const newer: Str = embed "../examples/msc-2024.json"
const ds_students: Str = embed "../examples/ds-students.csv"
const ds_results: Str = embed "../examples/ds-results.csv"
const ds: Str = embed "../examples/ds-2025.json"
const inputs = "students.csv results.csv old.json new.json --date 2026-10-15"

fn with_tool(scene: fn()) {
  files: List<(Str, [u8])> = [
    ("students.csv", students_csv),
    ("results.csv", results_csv),
    ("old.json", older),
    ("new.json", newer),
  ]
  scenarios.run(main, autostart: false, files: files, scene)
}

fn refusal(message: Str) -> CommandResult {
  CommandResult { exit_code: 2, stderr: "degrees: {message}\n" }
}

test "each student gets a grade, or the reasons for having none" with scenarios {
  with_tool(() => {
    result = run_command(inputs)
    expect result.exit_code == 1 and result.stderr == ""
    expect result.stdout.lines() == [
      "4100101 Ayşe Müller: graduates with 1.4 (very good)",
      "4100202 Jonas Weiß: graduates with 1.77 (good)",
      "4100303 Chiara Rossi: no certificate",
      "  Key Skills: Only 3 of 6 credits have been earned.",
      "  Thesis: The compulsory module MA (Master's Thesis) has not been passed.",
      "  Theoretical Computer Science + Applied Computer Science: The modules that qualify "
        + "(33 credits) can't fill these areas (36 credits), since no module is split or counted twice.",
    ]
  })
}

test "the exit code is 0 if all the chosen students graduate" with scenarios {
  with_tool(() => {
    expect run_command("{inputs} --student 4100101")
      == CommandResult { stdout: "4100101 Ayşe Müller: graduates with 1.4 (very good)\n" }
  })
}

test "wrong input is refused, with the name of its file" with scenarios {
  with_tool(() => {
    expect run_command("{inputs} --student 7") == refusal(`there is no student "7"`)
    expect run_command("{inputs} x.json") == refusal("x.json: no such file or folder")
    expect run_command("{inputs} old.json")
      == refusal(`old.json: the regulations "msc-2019" were given twice`)
    expect run_command("students.csv results.csv").exit_code == 2

    write_file("results.csv", results_csv.replace("4100101;SWT;2,0", "4100101;SWT;"))
    expect run_command(inputs) == refusal("results.csv: line 3: grade is empty")
  })
}

const paper_names: List<Text> = [
  "certificate-de",
  "certificate-en",
  "transcript-de",
  "transcript-en",
  "calculation",
]

fn papers_of(id: Str) -> List<Text> {
  paper_names.filter(name => read_file("out/{id}/{name}.html") is not none)
}

fn paper(path: Str) -> Text {
  read_file("out/{path}.html") else panic("{path} wasn't written")
}

test "a graduate gets five papers, and anyone else gets no certificate" with scenarios {
  with_tool(() => {
    expect run_command("{inputs} --out out") == run_command(inputs)
    expect papers_of("4100101") == paper_names and papers_of("4100202") == paper_names
    expect papers_of("4100303") == ["transcript-de", "transcript-en", "calculation"]
    for name in paper_names {
      text = paper("4100202/{name}")
      expect text.contains("Jonas Weiß")
      expect text.contains(if name.ends_with("-en") { "good (1.77)" } else { "gut (1,77)" })
    }
  })
}

test "failing any one compulsory module means no certificate" with scenarios {
  row = each("ALG;1,7", "SWT;2,0", "SEM;1,3", "PRO;1,0", "MA;1,15")
  with_tool(() => {
    write_file("results.csv", results_csv.replace("4100101;{row}", "4100101;{row.cut(';').0};4,3"))
    expect run_command("{inputs} --student 4100101 --out out --sheet-language en").exit_code == 1
    expect papers_of("4100101") == ["transcript-de", "transcript-en", "calculation"]
    expect paper("4100101/calculation").contains("The compulsory module {row.cut(';').0} ")
    expect papers_of("4100202").is_empty()
  })
}

test "earlier papers are left alone" with scenarios {
  with_tool(() => {
    expect run_command("{inputs} --out out --student 4100101").exit_code == 0
    before = paper("4100101/certificate-de")
    write_file("students.csv", students_csv.replace("Müller", "Meier"))
    expect run_command("{inputs} --out out") == CommandResult {
      exit_code: 3,
      stderr: "degrees: out is already there, and papers only go into a new folder. "
        + "Name one inside it, such as out/2026-10-15\n",
    }

    expect paper("4100101/certificate-de") == before and papers_of("4100202").is_empty()
  })
}

test "a result from after the date of issue stops the run before it writes" with scenarios {
  with_tool(() => {
    write_file("results.csv", results_csv.replace("30.09.2026", "30.09.2062"))
    expect run_command("{inputs} --out out")
      == refusal("4100202: MA is dated 2062-09-30, after the date of issue, 2026-10-15")
    expect papers_of("4100101").is_empty()
  })
}

test "papers can be issued on the very day of the last result" with scenarios {
  with_tool(() => {
    write_file("results.csv", results_csv.replace("30.09.2026", "15.10.2026"))
    expect run_command("{inputs} --student 4100202")
      == CommandResult { stdout: "4100202 Jonas Weiß: graduates with 1.77 (good)\n" }
  })
}

test "a result from before its student's birth is a wrong row, whoever is chosen" with scenarios {
  with_tool(() => {
    write_file("results.csv", results_csv.replace("16.02.2024", "10.02.1925"))
    expect run_command("{inputs} --out out --student 4100202") == refusal(
      "results.csv: line 2: 4100101: ALG is dated 1925-02-10, before the student's birth, 1999-03-14"
    )
    expect papers_of("4100202").is_empty()
  })
}

test "a birth after the date of issue stops the run, if that student is chosen" with scenarios {
  with_tool(() => {
    write_file("students.csv", students_csv + "4100109,Student,2099-03-14,Bonn,msc-2019\n")
    expect run_command("{inputs} --out out")
      == refusal("4100109: the birth is dated 2099-03-14, after the date of issue, 2026-10-15")
    expect papers_of("4100101").is_empty()
    expect run_command("{inputs} --student 4100101").exit_code == 0
  })
}

test "dates are accepted just if birth, result and issue are in that order" with scenarios {
  set_time_limit(120s)
  born = each(14, 15, 16)
  examined = each(14, 15, 16)
  grade = each("1.0", "failed")
  with_tool(() => {
    header = students_csv.lines()[0]
    write_file("students.csv", "{header}\ns1,Ada,2026-10-{born},Ulm,msc-2019\n")
    write_file("results.csv", "student,module,grade,date\ns1,ALG,{grade},2026-10-{examined}\n")
    result = run_command("{inputs} --out out")
    if born <= examined <= 15 {
      expect result.exit_code == 1 and not papers_of("s1").is_empty()
    } else {
      expect result.exit_code == 2 and result.stderr.contains("s1") and papers_of("s1").is_empty()
    }
  })
}

test "a student with all the credits graduates, even if no grade can count" with scenarios {
  with_tool(() => {
    areas = [part("Electives", 6, `"electives": ["E1", "E2", "S1"], "surplus": "cut"`)]
    result = Degree { areas, modules: "E1 6, E2 6, S1 3", places: 1 }.run([
      "105: E1 recognized; S1 1.3 2025-03-31",
      "106: E1 recognized",
      "107: E1 recognized; E2 2.7 2025-03-31",
    ])
    expect result.exit_code == 0
      and result.stdout.lines() == [
        "105 Student 105: graduates without a final grade",
        "106 Student 106: graduates without a final grade",
        "107 Student 107: graduates with 2.7 (satisfactory)",
      ]
    for name in paper_names {
      words = if name.ends_with("-en") {
        "passed without a final grade"
      } else {
        "ohne Gesamtnote bestanden"
      }

      expect paper("105/{name}").contains(words) and paper("106/{name}").contains(words)
      expect not paper("107/{name}").contains(words)
    }

    expect paper("105/certificate-en").contains("on 10 February 2025 ")
    expect paper("107/certificate-en").contains("on 31 March 2025 ")
  })
}

// The student has passed E1 with 2.3 and MA with 1.3 by 31 March 2025, and these modules later.
fn run_late_passes(electives: Str, later: Str) -> CommandResult {
  areas = [part("Electives", 6, electives), thesis(30)]
  degree = Degree { areas, modules: "E1 6, E2 6, E3 6, S1 3, S2 3, MA 30", places: 1 }
  degree.run(["101: E1 2.3; MA 1.3 2025-03-31; {later}"])
}

fn expect_degree(result: CommandResult, grade: Str, on_de: Str, on_en: Str, additional: [Str]) {
  expect result == CommandResult { stdout: "101 Student 101: graduates with {grade} (very good)\n" }
  expect paper("101/certificate-de").contains("am {on_de} ")
  expect paper("101/certificate-en").contains("on {on_en} ")
  for (name, heading) in [
    ("transcript-de", "<h2>Zusatzmodule"),
    ("transcript-en", "<h2>Additional modules"),
    ("calculation", "<h2>Zusatzmodule"),
  ] {
    text = paper("101/{name}")
    listed = text.cut_text(heading).1 else ""
    ids: List<Str> = ["E1", "E2", "E3", "S1", "S2", "MA"]
    expect ids.filter(id => listed.contains("({id})")) == additional
  }
}

test "a spare module that leaves the grade as it was leaves the date too" with scenarios {
  with_tool(() => {
    electives = `"electives": ["E1", "E2", "E3"], "surplus": "cut"`
    result = run_late_passes(electives, "E2 2.0 2026-09-15")
    expect_degree(result, "1.4", "31. März 2025", "31 March 2025", ["E2"])
  })
}

test "the date moves to the pass that improves the grade, and no further" with scenarios {
  with_tool(() => {
    electives = `"electives": ["E1", "E2", "E3"], "surplus": "cut"`
    result = run_late_passes(electives, "E2 1.7 2026-02-16; E3 1.3 2026-09-15")
    expect_degree(result, "1.3", "16. Februar 2026", "16 February 2026", ["E1", "E3"])
  })
}

test "two small modules don't take a large one's place for the same grade" with scenarios {
  with_tool(() => {
    electives = `"electives": ["E1", "S1", "S2"], "surplus": "whole_modules"`
    result = run_late_passes(electives, "S1 2.0 2026-09-15; S2 2.0 2026-09-15")
    expect_degree(result, "1.4", "31. März 2025", "31 March 2025", ["S1", "S2"])
  })
}

// Gives each student a thesis with 2.0.
fn with_thesis(students: [Text]) -> List<Text> {
  students.map(student => "{student}; MA 2.0 2025-03-31")
}

fn with_seminars(surplus: Str, further: [Text] = []) -> Degree {
  minimums = [titled("Seminars", `"modules": ["S1", "S2", "S3"], "credits": 3`)] + further
  electives = `"electives": ["L1", "L2", "S1", "S2", "S3"]`
  fields = "{electives}, \"surplus\": \"{surplus}\", \"minimums\": [{minimums.join(",")}]"
  Degree {
    areas: [part("Electives", 18, fields), thesis()],
    modules: "L1 9, L2 9, S1 3, S2 3, S3 6, MA 12",
  }
}

fn with_minor() -> Degree {
  options = [
    titled("Physics", `"id": "phy", "electives": ["PH1", "PH2"]`),
    titled("Economics", `"id": "eco", "electives": ["EC1", "EC2"]`),
  ]
  Degree {
    areas: [with_options("Minor", 12, options), thesis()],
    modules: "PH1 6, PH2 6, EC1 6, EC2 6, MA 12",
  }
}

test "a required seminar counts, and the surplus is cut elsewhere" with scenarios {
  with_tool(() => {
    degree = with_seminars("cut")
    result = degree.run(with_thesis([
      "201: L1 1.0; L2 2.0; S1 3.0",
      "202: L1 1.0; L2 2.0; S1 5.0",
      "203: L1 1.0; L2 2.0; S1 3.0; S2 2.3",
      "204: L1 1.0; L2 2.0; S3 4.0",
    ]))
    expect result.exit_code == 1 and result.stderr == ""
    expect result.stdout.lines() == [
      "201 Student 201: graduates with 1.80 (good)",
      "202 Student 202: no certificate",
      "  Electives, Seminars: Only 0 of 3 credits have been earned.",
      "203 Student 203: graduates with 1.73 (good)",
      "204 Student 204: graduates with 1.90 (good)",
    ]
  })
}

test "whole modules include the seminar that's required" with scenarios {
  with_tool(() => {
    degree = with_seminars("whole_modules")
    result = degree.run(with_thesis([
      "205: L1 1.0; L2 2.0; S1 3.0 2025-07-15",
      "206: L1 2.0; L2 2.0; S1 1.0; S2 1.0",
    ]))
    expect result.exit_code == 0 and result.stderr == ""
    expect result.stdout.lines() == [
      "205 Student 205: graduates with 1.81 (good)",
      "206 Student 206: graduates with 1.90 (good)",
    ]
  })
}

test "modules that exclude each other don't both count" with scenarios {
  with_tool(() => {
    applied = `"electives": ["DB1", "DB2", "L1", "P1", "P2"], "surplus": "cut"`
    free = `"takes_any_module": true, "surplus": "cut"`
    degree = Degree {
      areas: [part("Applied", 6, applied), part("Free Electives", 6, free), thesis()],
      modules: "DB1 6, DB2 6, L1 6, P1 6, P2 9, MA 12",
      maximums: [
        titled("One database module", `"modules": ["DB1", "DB2"], "count": 1`),
        titled("Labs", `"modules": ["P1", "P2"], "credits": 12`),
      ],
    }

    result = degree.run(with_thesis([
      "207: DB1 1.0; DB2 1.3; L1 3.0",
      "208: DB1 1.0; DB2 1.3",
      "209: P1 1.0; P2 1.7; L1 2.3",
      "210: P1 1.0; P2 1.7",
    ]))
    expect result.exit_code == 1 and result.stderr == ""
    expect result.stdout.lines() == [
      "207 Student 207: graduates with 2.00 (good)",
      "208 Student 208: no certificate",
      "  No placement meets: One database module.",
      "209 Student 209: graduates with 1.82 (good)",
      "210 Student 210: no certificate",
      "  No placement meets: Labs.",
    ]
  })
}

test "the minor is the one that's declared, or else the best" with scenarios {
  with_tool(() => {
    degree = with_minor()
    result = degree.run(with_thesis([
      "211: PH1 1.0; PH2 3.0; EC1 1.3; EC2 1.7",
      "212 phy: PH1 1.0; PH2 3.0; EC1 1.3; EC2 1.7",
      "213: PH1 1.0; EC1 1.3",
      "214 phy: PH1 1.0; EC1 1.3; EC2 1.7",
    ]))
    expect result.exit_code == 1 and result.stderr == ""
    expect result.stdout.lines() == [
      "211 Student 211: graduates with 1.75 (good)",
      "  Minor: Economics",
      "212 Student 212: graduates with 2.00 (good)",
      "  Minor: Physics",
      "213 Student 213: no certificate",
      "  Minor: Only 6 of 12 credits have been earned.",
      "214 Student 214: no certificate",
      "  Minor: Only 6 of 12 credits have been earned.",
    ]
  })
}

test "two specializations take different options" with scenarios {
  with_tool(() => {
    options = [
      titled("Theory", `"id": "th", "electives": ["T1", "T2", "X"]`),
      titled("Security", `"id": "sec", "electives": ["C1", "X"]`),
      titled("Robotics", `"id": "rob", "electives": ["R1"]`),
    ]
    areas = [1, 2].map(number => with_options("Specialization {number}", 6, options))
    degree = Degree { areas: areas + [thesis()], modules: "T1 6, T2 6, X 6, C1 6, R1 6, MA 12" }
    result = degree.run(with_thesis([
      "215: T1 1.0; T2 1.0; R1 3.0",
      "216: T1 1.0; T2 1.0",
      "217: T1 1.0; X 1.3; R1 3.0",
      "218 rob sec: T1 1.0; X 1.3; R1 3.0",
    ]))
    expect result.exit_code == 1 and result.stderr == ""
    expect result.stdout.lines() == [
      "215 Student 215: graduates with 2.00 (good)",
      "  Specialization 1: Theory",
      "  Specialization 2: Robotics",
      "216 Student 216: no certificate",
      "  No placement meets: Specialization 1 + Specialization 2.",
      "217 Student 217: graduates with 1.57 (good)",
      "  Specialization 1: Theory",
      "  Specialization 2: Security",
      "218 Student 218: graduates with 2.07 (good)",
      "  Specialization 1: Security",
      "  Specialization 2: Robotics",
    ]
  })
}

test "a later pass only changes the minor and the date for a better grade" with scenarios {
  with_tool(() => {
    degree = with_minor()
    result = degree.run(with_thesis([
      "219: EC1 1.3; EC2 1.7; PH1 1.3; PH2 1.7 2026-02-16",
      "220: EC1 1.3; EC2 1.7; PH1 1.3; PH2 1.0 2026-02-16",
      "221: EC1 recognized; EC2 recognized; PH1 2.3; PH2 2.3",
    ]))
    expect result.exit_code == 0 and result.stderr == ""
    expect result.stdout.lines() == [
      "219 Student 219: graduates with 1.75 (good)",
      "  Minor: Economics",
      "220 Student 220: graduates with 1.57 (good)",
      "  Minor: Physics",
      "221 Student 221: graduates with 2.00 (good)",
      "  Minor: Economics",
    ]
    expect paper("219/certificate-en").contains("on 31 March 2025 ")
    expect paper("220/certificate-en").contains("on 16 February 2026 ")
  })
}

test "an unknown option, and minimums that share a module, are wrong input" with scenarios {
  with_tool(() => {
    expect with_minor().run(with_thesis(["222 chem: PH1 1.0; PH2 3.0; EC1 1.3; EC2 1.7"]))
      == refusal(`students.csv: line 2: the regulations po have no option "chem"`)

    degree = with_seminars("cut", [titled("Theory", `"modules": ["L1", "S2"], "credits": 9`)])
    expect degree.run(with_thesis(["223: L1 1.0; L2 2.0; S1 3.0"])) == refusal(
      `po.json: area "Electives": minimum "Theory": "S2" is in the minimum "Seminars" too`
    )
  })
}

// K has no grades.
fn with_scales(further: [Text] = []) -> Degree {
  scales = [
    scale("ch", 6, 4),
    scale("it", 30, 18, "cut"),
    scale("percent", 100, 35, "cut"),
    scale("cz", 1, 3, "half_up"),
  ]
  Degree {
    areas: [part("Electives", 12, `"electives": ["A", "B", "C", "K"], "surplus": "cut"`), thesis()],
    modules: "A 6, B 6, C 6, K 6 ungraded, MA 12",
    scales: scales + further,
  }
}

test "marks from abroad are converted, and rounded just if their scale says so" with scenarios {
  with_tool(() => {
    students: List<Text> = [
      "301: A 5.5 ch; B 2.0; MA 1.3",
      "302: A 6 ch; B 4,5 ch; MA 1.0",
      "303: A 27 it; B 80 percent; MA 1.0",
      "304: A 1.5 cz; B 2 cz; MA 2.0",
      "314: A 90 ninths; B 80 ninths; MA 1.5",  // 4/3 and 5/3
    ]
    result = with_scales([scale("ninths", 100, 10)]).run(students, days_apart: 1)
    expect result.exit_code == 0 and result.stderr == ""
    expect result.stdout.lines() == [
      "301 Student 301: graduates with 1.58 (good)",
      "302 Student 302: graduates with 1.56 (good)",
      "303 Student 303: graduates with 1.40 (very good)",
      "304 Student 304: graduates with 2.07 (good)",
      "314 Student 314: graduates with 1.50 (very good)",
    ]
  })
}

test "the mark that just passes gives 4.0, and any worse one earns nothing" with scenarios {
  with_tool(() => {
    students: List<Text> = [
      "305: A 4 ch; B 3 cz; MA 4.0",
      "306: A 34.5 percent; B 1.0; MA 1.0",
      "307: A 3.01 cz; B 1.0; MA 1.0",
      "308: A 0 it; B 1.0; MA 1.0",
    ]
    result = with_scales().run(students, days_apart: 1)
    expect result.exit_code == 1 and result.stderr == ""
    expect result.stdout.lines() == [
      "305 Student 305: graduates with 4.00 (sufficient)",
      "306 Student 306: no certificate",
      "  Electives: Only 6 of 12 credits have been earned.",
      "307 Student 307: no certificate",
      "  Electives: Only 6 of 12 credits have been earned.",
      "308 Student 308: no certificate",
      "  Electives: Only 6 of 12 credits have been earned.",
    ]
  })
}

test "a mark can improve on a pass, and words keep their meaning beside a scale" with scenarios {
  with_tool(() => {
    students: List<Text> = [
      "309: A 2.3; B 1.7; C 4.5 ch; A 29 it; MA 1.3",
      "310: A recognized ch; K passed it; B failed it; MA 1.7",
    ]
    result = with_scales().run(students, days_apart: 1)
    expect result.exit_code == 0 and result.stderr == ""
    expect result.stdout.lines() == [
      "309 Student 309: graduates with 1.37 (very good)",
      "310 Student 310: graduates with 1.70 (good)",
    ]
  })
}

test "a spare mark is on the transcript, as is one of a student who isn't done" with scenarios {
  with_tool(() => {
    students: List<Text> = ["1: A 1.0; B recognized it; C 4.5 ch; MA 1.0", "2: C 4.5 ch; A 3.5 ch"]
    _ = with_scales().run(students, days_apart: 1)
    for id in ["1", "2"] {
      expect paper("{id}/transcript-de").contains(">C (de) (C) [ch (de): 4,5]<")
      expect paper("{id}/transcript-en").contains(">C (C) [ch: 4.5]<")
      expect paper("{id}/transcript-en").count("[") == 1
    }
  })
}

test "an unknown scale, too good a mark and a flat scale are wrong input" with scenarios {
  with_tool(() => {
    expect with_scales().run(["311: A 15 france; B 2.0; MA 1.3"])
      == refusal(`results.csv: line 2: the regulations po have no scale "france"`)
    expect with_scales().run(["312: A 31.5 it; B 2.0; MA 1.3"])
      == refusal(`results.csv: line 2: "31.5" is better than the best mark of the scale "it"`)
    expect with_scales([scale("flat", 10, 10)]).run(["313: A 1.0; B 2.0; MA 1.3"])
      == refusal(`po.json: scale "flat": "best" and "pass" can't be the same mark`)
  })
}

// The minor is Physics with P or Economics with W, and marks may be Swiss.
fn with_small_minor() -> Degree {
  options = [
    titled("Physics", `"id": "physics", "electives": ["P"]`),
    titled("Economics", `"id": "economics", "electives": ["W"]`),
  ]
  Degree {
    areas: [with_options("Minor", 6, options), thesis()],
    modules: "P 6, W 6, MA 12",
    scales: [scale("ch", 6, 4)],
  }
}

fn write_lines(path: Str, lines: [Str]) { write_file(path, lines.join("\n")) }

const for_notes = `A column whose name starts with "#" is for notes, and is ignored.`

test "a misspelt or nameless column is wrong input" with scenarios {
  with_tool(() => {
    degree = with_small_minor()
    write_lines("students.csv", [
      "name,birth_date,birth_place,regulations,id",
      "Ada,1999-05-04,Kassel,po,406",
    ])
    swiss: List<Str> = ["406;W;3,5;10.02.2025;ch", "406;MA;1,3;31.03.2026;"]
    write_lines("results.csv", ["student;module;grade;date;skala"] + swiss)
    expect run_under([degree])
      == refusal("results.csv: the column \"skala\" is unknown. {for_notes}")
    write_lines("results.csv", ["student;module;grade;date;"] + swiss)
    expect run_under([degree])
      == refusal("results.csv: line 2: column 5 has no name, but isn't blank. {for_notes}")

    write_lines("students.csv", [
      "name,birth_date,birth_place,regulations,id,optionen",
      "Ada,1999-05-04,Kassel,po,407,physics",
    ])
    write_lines("results.csv", [
      "student,module,grade,date",
      "407,P,2.7,2025-02-10",
      "407,W,1.0,2025-02-12",
      "407,MA,1.3,2026-03-31",
    ])
    expect run_under([degree])
      == refusal("students.csv: the column \"optionen\" is unknown. {for_notes}")
    expect papers_of("406").is_empty() and papers_of("407").is_empty()
  })
}

test "notes and blank columns are ignored, and a known name may have capitals" with scenarios {
  with_tool(() => {
    write_lines("students.csv", [
      "name,birth_date,birth_place,regulations,id,Options,#semester",
      "Ada,1999-05-04,Kassel,po,409,physics,5",
      "Ada,1999-05-04,Kassel,po,410,,4",
    ])
    write_lines("results.csv", [
      "student;module;grade;date;#examiner;Scale;;",
      "409;P;2,7;10.02.2025;PH-1;;;",
      "409;W;1,0;12.02.2025;WI-2;;;",
      "409;MA;1,3;31.03.2026;IN-3;;;",
      "410;W;5,5;10.02.2025;;ch;;",
      "410;MA;1,3;31.03.2026;IN-3;;;",
    ])
    result = run_under([with_small_minor()])
    expect result.exit_code == 0 and result.stderr == ""
    expect result.stdout.lines() == [
      "409 Ada: graduates with 1.76 (good)",
      "  Minor: Physics",
      "410 Ada: graduates with 1.45 (very good)",
      "  Minor: Economics",
    ]
  })
}

// Two versions that differ in which pass counts, and in where a tie is rounded to.
fn old_and_new() -> List<Degree> {
  areas = [part("Core", 12, `"compulsory": ["A", "B"]`), thesis()]
  both = Degree { areas, modules: "A 6, B 6, MA 12", places: 1 }
  [
    Degree { ..both, id: "old", method: "half_up", repeated_pass: "first" },
    Degree { ..both, id: "new", method: "half_down", repeated_pass: "best" },
  ]
}

test "each student's own version rounds the grade, and says which pass counts" with scenarios {
  with_tool(() => {
    write_students([
      "501/old: A 1.7; B 1.7; MA 1.4 2025-09-30",
      "502/new: A 1.7; B 1.7; MA 1.4 2025-09-30",
      "503/old: A 1.7; B 1.7; MA 1.4 2025-09-30; A 1.0 2026-02-16",
      "504/new: A 1.7; B 1.7; MA 1.4 2025-09-30; A 1.0 2026-02-16",
    ])
    result = run_under(old_and_new())
    expect result.exit_code == 0 and result.stderr == ""
    expect result.stdout.lines() == [
      "501 Student 501: graduates with 1.6 (good)",
      "502 Student 502: graduates with 1.5 (very good)",
      "503 Student 503: graduates with 1.6 (good)",
      "504 Student 504: graduates with 1.4 (very good)",
    ]
  })
}

test "a later 4.0 replaces a recognized module just if the best pass counts" with scenarios {
  with_tool(() => {
    write_students([
      "505/new: A recognized; B 1.0; MA 1.0 2025-09-30",
      "506/new: A recognized; B 1.0; MA 1.0 2025-09-30; A 4.0 2026-02-16",
      "507/old: A recognized; B 1.0; MA 1.0 2025-09-30; A 4.0 2026-02-16",
    ])
    result = run_under(old_and_new())
    expect result.exit_code == 0 and result.stderr == ""
    expect result.stdout.lines() == [
      "505 Student 505: graduates with 1.0 (very good)",
      "506 Student 506: graduates with 1.7 (good)",
      "507 Student 507: graduates with 1.0 (very good)",
    ]
  })
}

test "a retake in another minor only changes the minor and the date if it wins" with scenarios {
  with_tool(() => {
    result = with_small_minor().run([
      "508: P 2.7; W 1.7; MA 1.5 2025-09-30; P 2.0 2026-02-16",
      "509: P 2.7; W 1.7; MA 1.5 2025-09-30; P 2.0 2026-02-16; P 1.0 2026-07-20",
      "510 economics: P 2.7; W 1.7; MA 1.5 2025-09-30; P 1.0 2026-07-20",
      "511: P 2.7; W 1.7; MA 1.5 2025-09-30; W 5.0 2026-02-16",
    ])
    expect result.exit_code == 0 and result.stderr == ""
    expect result.stdout.lines() == [
      "508 Student 508: graduates with 1.56 (good)",
      "  Minor: Economics",
      "509 Student 509: graduates with 1.33 (very good)",
      "  Minor: Physics",
      "510 Student 510: graduates with 1.56 (good)",
      "  Minor: Economics",
      "511 Student 511: graduates with 1.56 (good)",
      "  Minor: Economics",
    ]
    expect paper("509/certificate-en").contains("on 20 July 2026 ")
    for id in [508, 510, 511] {
      expect paper("{id}/certificate-en").contains("on 30 September 2025 ")
    }
  })
}

test "an area without a weight takes a bad grade, and leaves a good one if it can" with scenarios {
  with_tool(() => {
    extra = `"surplus": "extra_modules", "rounding": { "method": "cut", "places": 1 }`
    areas = [
      part("Electives", 9, "\"electives\": [\"A\", \"B\", \"C\"], {extra}"),
      part("Key Skills", 3, `"weight": 0, "electives": ["C", "K"], "surplus": "cut"`),
      part("Thesis", 12, `"weight": 2, "compulsory": ["MA"]`),
    ]
    modules = "A 6, B 3, C 3, K 3, MA 12"
    result = Degree { areas, modules, weighting: "areas", repeated_pass: none }.run([
      "512: A 1.0; B 1.3; C 3.7; MA 2.0 2025-09-30",
      "513: A 3.0; B 1.0; C 1.0; K 4.0; MA 2.0 2025-09-30",
      "514: A 3.0; B 1.0; C 1.0; MA 2.0 2025-09-30",
    ])
    expect result.exit_code == 0 and result.stderr == ""
    expect result.stdout.lines() == [
      "512 Student 512: graduates with 1.70 (good)",
      "513 Student 513: graduates with 2.00 (good)",
      "514 Student 514: graduates with 2.10 (good)",
    ]
  })
}

// Two areas compete for X, and no module may be passed twice.
fn with_shared_module() -> Degree {
  areas = [
    part("Theory", 6, `"electives": ["X", "T"], "surplus": "cut"`),
    part("Practice", 6, `"electives": ["X", "P"], "surplus": "cut"`),
    part("Key Skills", 3, `"electives": ["K", "L"], "surplus": "cut"`),
    thesis(),
  ]
  Degree { areas, modules: "X 9, T 6, P 3, K 1.5, L 1.5, MA 12", places: 1, repeated_pass: none }
}

const one_refused_of_three: List<Text> = [
  "515: X 1.0; P 2.0; K 1.0; MA 4.3 2025-09-30",
  "516: X 1.0; T 2.0; K 1.0; L 1.0; MA 2.0 2025-09-30",
  "517: X 2.0; T 3.0; K 1.0; L 2.0; MA 4.0 2025-09-30",
]

test "a module that would have to be split is a reason beside the others" with scenarios {
  with_tool(() => {
    result = with_shared_module().run(one_refused_of_three)
    expect result.exit_code == 1 and result.stderr == ""
    expect result.stdout.lines() == [
      "515 Student 515: no certificate",
      "  Key Skills: Only 1.5 of 3 credits have been earned.",
      "  Thesis: The compulsory module MA (MA) has not been passed.",
      "  Theory + Practice: The modules that qualify (12 credits) can't fill these areas "
        + "(12 credits), since no module is split or counted twice.",
      "516 Student 516: graduates with 1.6 (good)",
      "517 Student 517: graduates with 3.0 (satisfactory)",
    ]
  })
}

test "only the chosen students get papers, and they're printed in the list's order" with scenarios {
  with_tool(() => {
    write_students(one_refused_of_three)
    result = run_under([with_shared_module()], "--student 517 --student 516")
    expect result.exit_code == 0 and result.stderr == ""
    expect result.stdout.lines() == [
      "516 Student 516: graduates with 1.6 (good)",
      "517 Student 517: graduates with 3.0 (satisfactory)",
    ]
    expect ["515", "516", "517"].map(id => papers_of(id).size) == [0, 5, 5]
  })
}

test "a second pass is wrong input if the regulations have no rule for it" with scenarios {
  with_tool(() => {
    student = "518: X 1.3; T 2.0; K 1.0; L 1.0; MA 2.0 2025-09-30; X 1.0 2026-02-16"
    expect with_shared_module().run([student]) == refusal(
      `results.csv: line 7: 518 has passed X twice, and the regulations have no "repeated_pass"`
    )
    expect papers_of("518").is_empty()
  })
}

test "a folder that holds other files is refused, and left as it was" with scenarios {
  with_tool(() => {
    write_file("out/earlier.txt", "kept\n")
    result = with_shared_module().run([one_refused_of_three[1]])
    expect result.exit_code == 3 and result.stdout == ""
    expect result.stderr.contains("such as out/2026-12-01")
    expect read_file("out/earlier.txt") == "kept\n" and papers_of("516").is_empty()
  })
}

test "whatever fails, all of the papers are there or none" with scenarios {
  set_time_limit(120s)
  with_tool(() => check_all_or_nothing("{inputs} --student 4100101 --out out"))
}

test "two runs into one folder never mix their papers" with scenarios {
  set_time_limit(120s)
  with_tool(() => {
    check_concurrent("{inputs} --student 4100101 --out out", "{inputs} --student 4100202 --out out")
  })
}

// Changes one byte of one file, or cuts the file off there.
test "damaged input never makes the program panic" (position: u16, new_byte: u8?) with scenarios {
  (name, text) = [
    ("old.json", older),
    ("students.csv", students_csv),
    ("results.csv", results_csv),
  ][Int(position) % 3]
  var damaged = copy text.bytes
  at = Int(position) / 3 % damaged.size
  if new_byte is some(byte) { damaged[at] = byte } else { damaged.truncate(at) }
  with_tool(() => {
    write_file(name, damaged)
    expect run_command("{inputs} --out out").exit_code is 0 | 1 | 2
  })
}

// Changes one digit or letter, which leaves more files readable than any byte does.
test "damaged options, minimums and maximums cause no panic" (position: u16, pick: u8)
    with scenarios {
  rules = ds.cut_text(`"areas"`).0.size
  letters = "0123469ABDELMPR"
  var damaged = copy ds.bytes
  damaged[rules + Int(position) % (ds.size - rules)] = letters.bytes[Int(pick) % letters.size]
  with_tool(() => {
    write_file("students.csv", ds_students)
    write_file("results.csv", ds_results)
    write_file("new.json", damaged)
    expect run_command("{inputs} --out out").exit_code is 0 | 1 | 2
  })
}
