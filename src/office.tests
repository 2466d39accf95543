// Writes the examinations office's files for the tests that run the real main, and runs it on them.
import server/scenarios { CommandResult, run_command, write_file }

// One version of the regulations.
pub data Degree {
  id: Text = "po",
  areas: List<Part>,
  modules: Text,  // like "A 6, K 3 ungraded", with their credits
  maximums: List<Text> = [],
  scales: List<Text> = [],
  weighting: Text = "credits",
  method: Text = "cut",
  places: Int = 2,
  repeated_pass: Text? = "best",
}

// An area, whose other fields are given as JSON.
pub data Part { title: Text, credits: Int, fields: Text }

pub fn part(title: Str, credits: Int, fields: Str) -> Part { Part { title, credits, fields } }

pub fn with_options(title: Str, credits: Int, options: [Text]) -> Part {
  part(title, credits, "\"surplus\": \"cut\", \"options\": [{options.join(",")}]")
}

pub fn thesis(credits: Int = 12) -> Part { part("Thesis", credits, `"compulsory": ["MA"]`) }

// Returns a JSON object with this title and these further fields.
pub fn titled(title: Str, fields: Str) -> Text { "\{ \"title\": {in_both(title)}, {fields} }" }

pub fn scale(id: Str, best: Int, pass: Int, method: Str? = none) -> Text {
  rounding = method.map(name => ", \"rounding\": \{ \"method\": \"{name}\", \"places\": 1 }")
  titled(id, "\"id\": \"{id}\", \"best\": {best}, \"pass\": {pass}{rounding else ""}")
}

fn in_both(text: Str) -> Text { "\{ \"de\": \"{text} (de)\", \"en\": \"{text}\" }" }

fn Degree.json(self) -> Text {
  areas = @areas.map(area => titled(area.title, "\"credits\": {area.credits}, {area.fields}"))
  modules = @modules.split(',').map(module => {
    [id, credits, ..] = module.words().list() else panic("a module has an id and credits")
    graded = if module.ends_with(" ungraded") { `, "graded": false` } else { "" }
    "\"{id}\": {titled(id, "\"credits\": {credits}{graded}")}"
  })

  repeated_pass = @repeated_pass.map(rule => "\"repeated_pass\": \"{rule}\",")
  """
    \{
      "id": "{@id}", "title": {in_both("Regulations")}, "university": {in_both("University")},
      "city": {in_both("City")}, "programme": {in_both("Programme")}, "degree": {in_both("Degree")},
      "signatories": [{in_both("Dean")}], "credits": {@areas.sum(area => area.credits)},
      "weighting": "{@weighting}", "rounding": \{ "method": "{@method}", "places": {@places} },
      {repeated_pass else ""}
      "ratings": [
        \{ "up_to": 1.5, "name": \{ "de": "sehr gut", "en": "very good" } },
        \{ "up_to": 2.5, "name": \{ "de": "gut", "en": "good" } },
        \{ "up_to": 3.5, "name": \{ "de": "befriedigend", "en": "satisfactory" } },
        \{ "up_to": 4.0, "name": \{ "de": "ausreichend", "en": "sufficient" } }
      ],
      "areas": [{areas.join(",")}], "maximums": [{@maximums.join(",")}],
      "scales": [{@scales.join(",")}], "modules": \{{modules.join(",")}}
    }
    """
}

// A student reads like "ID/VERSION OPTION OPTION: MODULE GRADE SCALE DATE; MODULE GRADE", where the
// version, the options, a scale and a date can be left out. Results without a date are of
// 10 February 2025, or `days_apart` from each other from then on.
pub fn write_students(listed: [Text], days_apart: Int = 0) {
  var people = "id,name,birth_date,birth_place,regulations,options\n"
  var results = "student,module,grade,date,scale\n"
  for student in listed {
    (person, some(attempts)) = student.cut(':') else panic("a student has results")
    (name, declared) = person.cut(' ')
    (id, version) = name.cut('/')
    people += "{id},Student {id},1999-03-14,Bonn,{version else "po"},{declared else ""}\n"
    for at, attempt in attempts.split(';').list() {
      cells = attempt.words().list()
      date = cells[2..].first_where(cell => cell.has('-'))
      abroad = cells[2..].first_where(cell => not cell.has('-'))
      usual = "2025-02-{10 + at * days_apart}"
      results += "{id},{cells[0]},\"{cells[1]}\",{date else usual},{abroad else ""}\n"
    }
  }

  write_file("students.csv", people)
  write_file("results.csv", results)
}

// Runs the command under these regulations, on the students and results that were written last.
pub fn run_under(versions: [Degree], further_arguments: Str = "") -> CommandResult {
  for version in versions { write_file("{version.id}.json", version.json()) }
  files = versions.map(version => "{version.id}.json").join(" ")
  run_command("students.csv results.csv {files} --date 2026-12-01 --out out {further_arguments}")
}

pub fn Degree.run(self, students: [Text], days_apart: Int = 0) -> CommandResult {
  write_students(students, days_apart)
  run_under([self])
}
