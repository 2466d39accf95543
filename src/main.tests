// These tests run the real main on a simulated machine, which has the files from examples/.
import server/scenarios { CommandResult, run_command, write_file }

const students_csv: Str = embed "../examples/students.csv"
const results_csv: Str = embed "../examples/results.csv"
const older: Str = embed "../examples/msc-2019.json"
const newer: Str = embed "../examples/msc-2024.json"
const inputs = "students.csv results.csv old.json new.json"

fn with_tool(scene: fn()) {
  files: List<(Str, [u8])> = [
    ("students.csv", students_csv),
    ("results.csv", results_csv),
    ("old.json", older),
    ("new.json", newer),
  ]
  scenarios.run(main, autostart: false, files: files, scene)
}

fn refusal(message: Str) -> CommandResult {
  CommandResult { exit_code: 2, stderr: "degrees: {message}\n" }
}

test "each student gets a grade, or the reasons for having none" with scenarios {
  with_tool(() => {
    result = run_command(inputs)
    expect result.exit_code == 1 and result.stderr == ""
    expect result.stdout.lines() == [
      "4100101 Ayşe Müller: graduates with 1.4 (very good)",
      "4100202 Jonas Weiß: graduates with 1.77 (good)",
      "4100303 Chiara Rossi: no certificate",
      "  Key Skills: Only 3 of 6 credits have been earned.",
      "  Thesis: The compulsory module MA (Master's Thesis) has not been passed.",
      "  Theoretical Computer Science + Applied Computer Science: The modules that qualify "
        + "(33 credits) can't fill these areas (36 credits), since no module is split or counted twice.",
    ]
  })
}

test "the exit code is 0 if all the chosen students graduate" with scenarios {
  with_tool(() => {
    expect run_command("{inputs} --student 4100101")
      == CommandResult { stdout: "4100101 Ayşe Müller: graduates with 1.4 (very good)\n" }
  })
}

test "wrong input is refused, with the name of its file" with scenarios {
  with_tool(() => {
    expect run_command("{inputs} --student 7") == refusal(`there is no student "7"`)
    expect run_command("{inputs} x.json") == refusal("x.json: no such file or folder")
    expect run_command("{inputs} old.json")
      == refusal(`old.json: the regulations "msc-2019" were given twice`)
    expect run_command("students.csv results.csv").exit_code == 2

    write_file("results.csv", results_csv.replace("4100101;SWT;2,0", "4100101;SWT;"))
    expect run_command(inputs) == refusal("results.csv: line 3: grade is empty")
  })
}

// Changes one byte of one file, or cuts the file off there.
test "damaged input never makes the program panic" (position: u16, new_byte: u8?) with scenarios {
  (name, text) = [
    ("old.json", older),
    ("students.csv", students_csv),
    ("results.csv", results_csv),
  ][Int(position) % 3]
  var damaged = copy text.bytes
  at = Int(position) / 3 % damaged.size
  if new_byte is some(byte) { damaged[at] = byte } else { damaged.truncate(at) }
  with_tool(() => {
    write_file(name, damaged)
    expect run_command(inputs).exit_code is 0 | 1 | 2
  })
}
