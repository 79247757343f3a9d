// Helpers for the tests that run the real main on a simulated machine. The course's folder is c/.
import server/scenarios { CommandResult, read_file, run_command, write_file }
import ./course_files { CourseFile }
import ./main
import ./samples { extensions_header }

// Runs the scene on a machine that has these files and no others.
pub fn with_files(files: [(Str, [u8])], scene: fn()) {
  scenarios.run(main.main, autostart: false, files: files, scene)
}

pub fn with_course(course: CourseFile, scene: fn()) {
  with_files([("c/course.json", course.json())], scene)
}

pub fn write_course(course: CourseFile) { write_file("c/course.json", course.json()) }

pub fn write_rows(name: Str, header: Str, rows: [Str]) {
  write_file(name, "{header}\n{rows.join("\n")}\n")
}

// Runs `update` with these rows of extensions.
pub fn extend(rows: [Str], options: Str = "") -> CommandResult {
  write_rows("e.csv", extensions_header, rows)
  run_command("update c -e e.csv {options}")
}

// What a command that succeeds with these lines gives.
pub fn printed(lines: [Str]) -> CommandResult { CommandResult { stdout: "{lines.join("\n")}\n" } }

// What a command that's refused for this one problem gives.
pub fn refusal(problem: Str) -> CommandResult {
  CommandResult { exit_code: 1, stderr: "latedays: {problem}\nlatedays: nothing was changed\n" }
}

// Takes a name such as "001/ann".
pub fn read_note(name: Str) -> Text {
  read_file("c/notes/{name}.txt") else panic("there's such a note")
}
