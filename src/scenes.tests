// Helpers for the tests that run the real main on a simulated machine. The course's folder is c/.
import server/scenarios { CommandResult, read_file, run_command, write_file }
import ./course_files { CourseFile }
import ./main
import ./samples { course_json, extensions_header, marks_header, submissions_header }

// Runs the scene on a machine that has these files and no others.
pub fn with_files(files: [(Str, [u8])], scene: fn()) {
  scenarios.run(main.main, autostart: false, files: files, scene)
}

pub fn with_course(course: CourseFile, scene: fn()) {
  with_files([("c/course.json", course.json())], scene)
}

const sample_submissions =
  "{submissions_header}\nann,hw1,1,2027-01-19 10:00\nbob,hw1,1,2027-01-15 10:00"

pub const sample_marks = "{marks_header}\nann,hw1,1,80\nbob,hw1,1,63\n"
pub const sample_extensions = "{extensions_header}\nann,hw1,2027-01-18 23:59\n"
pub const first_update = "update c -s s.csv -m m.csv"

// The scene begins with the sample course, and a file of each kind of row that hasn't been read.
pub fn with_sample(scene: fn()) {
  with_files(
    [
      ("c/course.json", course_json),
      ("s.csv", sample_submissions),
      ("m.csv", sample_marks),
      ("e.csv", sample_extensions),
    ],
    scene,
  )
}

pub fn write_course(course: CourseFile) { write_file("c/course.json", course.json()) }

pub fn write_rows(name: Str, header: Str, rows: [Str]) {
  write_file(name, "{header}\n{rows.join("\n")}\n")
}

// Runs `update` with these rows of extensions.
pub fn extend(rows: [Str], options: Str = "") -> CommandResult {
  write_rows("e.csv", extensions_header, rows)
  run_command("update c -e e.csv {options}")
}

// What a command that succeeds with these lines gives.
pub fn printed(lines: [Str]) -> CommandResult { CommandResult { stdout: "{lines.join("\n")}\n" } }

// What a command that's refused for this one problem gives.
pub fn refusal(problem: Str) -> CommandResult {
  CommandResult { exit_code: 1, stderr: "latedays: {problem}\nlatedays: nothing was changed\n" }
}

// Takes a name such as "001/ann".
pub fn read_note(name: Str) -> Text {
  read_file("c/notes/{name}.txt") else panic("there's such a note")
}
