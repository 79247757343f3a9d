// Gives the real main a drawn class, whose rows are dealt among many files, and checks that nothing
// goes unread or untold. The students are s0, s1 and so on, and there's one assignment.
import server/scenarios { CommandResult, run_command, write_file }
import ./course_files { CourseFile, Listed }
import ./scenes { with_files, write_course }

table Kind   | option: Str | header: Str {
  submission | "-s"        | "student,assignment,attempt,submitted"
  mark       | "-m"        | "student,assignment,attempt,percent"
  extension  | "-e"        | "student,assignment,until"
}

type FileNumber = Int where 0 <= it < 12

data Row { kind: Kind, file: FileNumber, text: Text }

fn Row.file_name(self) -> Text { "{@kind.name}{@file}.csv" }

// Returns the rows in the order in which they're read.
fn in_order(rows: [Row]) -> List<Row> { rows.sorted_by(row => (Int(row.kind), row.file)) }

fn update(students: [Int], rows: [Row]) -> CommandResult {
  course = CourseFile {
    time_zone: "UTC",
    free_days: 0,
    penalties: [10, 20, 30, 40],
    students: students.map(at => "s{at}"),
    assignments: [Listed { name: "hw", due: "2027-02-01 12:00" }],
  }

  write_course(course)

  var command = "update c"
  for file in in_order(rows).chunks_by(row => row.file_name()) {
    (kind, name) = (file[0].kind, file[0].file_name())
    write_file(name, "{kind.header}\n{file.map(row => row.text).join("\n")}\n")
    command.add(" {kind.option} {name}")
  }

  run_command(command)
}

// The files that one student's rows go in.
data Files { submission: FileNumber, mark: FileNumber, extension: FileNumber }

// Each student is marked 80, and is three days late with an extension of one. So they score 64.
fn first_rows(class: [Files]) -> List<Row> {
  var rows = List<Row>()
  for at, files in class {
    rows.push(Row {
      kind: :submission,
      file: files.submission,
      text: "s{at},hw,1,2027-02-04 12:00",
    })

    rows.push(Row { kind: :mark, file: files.mark, text: "s{at},hw,1,80" })
    rows.push(Row { kind: :extension, file: files.extension, text: "s{at},hw,2027-02-02 12:00" })
  }

  rows
}

fn numbers(size: Int) -> List<Int> { List.filled_by(size, at => at) }

fn note_list(batch: Str, students: [Int]) -> Text {
  if students.is_empty() { return "Nobody's standing changed.\n" }
  names = students.map(at => "  notes/{batch}/s{at}.txt\n")
  "Wrote {students.size.with_noun("note", "notes")}:\n{names.join("")}"
}

test "every file is read, however the rows are dealt" (class: List<Files>) with scenarios {
  with_files([], () => {
    everyone = numbers(class.size)
    expect update(everyone, first_rows(class)) == CommandResult {
      stdout: "Read {3 * class.size} new records.\n{note_list("001", everyone)}",
    }

    expect run_command("grades c").stdout.cut('\n').1
      == everyone.map(at => "s{at},64.00,0,,64.00,0\n").join("")
  })
}

// What becomes of a student in the second run. Any of the corrections raises their score.
data Fate { files: Files, corrected: Set<Kind>, leaves: Bool }

fn corrected_row(kind: Kind, files: Files, at: Int) -> Row {
  match kind {
    :submission => Row { kind, file: files.submission, text: "s{at},hw,1,2027-02-03 12:00" }
    :mark => Row { kind, file: files.mark, text: "s{at},hw,1,90" }
    :extension => Row { kind, file: files.extension, text: "s{at},hw,2027-02-03 12:00" }
  }
}

fn correction(kind: Kind, id: Str) -> Text {
  match kind {
    :submission => "the time of {id}'s attempt 1 at hw, from 2027-02-04 12:00 to 2027-02-03 12:00"
    :mark => "the mark for {id}'s attempt 1 at hw, from 80.00 to 90.00"
    :extension => "{id}'s extension for hw, from 2027-02-02 12:00 to 2027-02-03 12:00"
  }
}

test "the report has every correction, leaver and note" (class: List<Fate>) with scenarios {
  with_files([], () => {
    everyone = numbers(class.size)
    _ = update(everyone, first_rows(class.map(fate => fate.files)))

    var rows = List<Row>(), expected = List<Text>()
    for at, fate in class {
      for kind in fate.corrected {
        rows.push(corrected_row(kind, fate.files, at))
        if not fate.leaves { expected.push("Corrected {correction(kind, "s{at}")}.\n") }
      }

      if fate.leaves {
        skipped = if fate.corrected.is_empty() { "" } else { "Skipped s{at}'s rows.\n" }
        expected.push("Left out s{at}, who has records but isn't in course.json.\n{skipped}")
      }
    }

    staying = everyone.filter(at => not class[at].leaves)
    expected.push("Read 0 new records.\n")
    expected.push(note_list("002", staying.filter(at => not class[at].corrected.is_empty())))

    // The report has those parts, in some order, and nothing else.
    report = update(staying, rows).stdout
    expect expected.filter(part => not report.contains(part)) == []
    expect report.size == expected.sum(part => part.size)
  })
}

test "every wrong row is listed, in whichever file" (
  class: List<Files>,
  slips: List<(Kind, FileNumber)>,
) with scenarios {
  with_files([], () => {
    wrong = slips.map(((kind, file)) => {
      row = corrected_row(kind, Files { submission: file, mark: file, extension: file }, 0)
      Row { ..row, text: row.text.replace("s0", "zed") }
    })

    rows = wrong + first_rows(class) + wrong
    var expected = ""
    for file in in_order(rows).chunks_by(row => row.file_name()) {
      for at, row in file {
        if row.text.starts_with("zed") {
          expected.add(
            "latedays: {row.file_name()}: line {at + 2}: the course has no student \"zed\"\n"
          )
        }
      }
    }

    if not wrong.is_empty() { expected.add("latedays: nothing was changed\n") }
    expect update(numbers(class.size), rows).stderr == expected
  })
}

// Rows that have every kind's columns. Each has a word from its problem as each kind, or else "".
table Slip   | cells: Str              | as_submission: Str | as_mark: Str | as_extension: Str {
  right      | "s0,hw,1,TIME,80,TIME"  | ""                 | ""           | ""
  student    | "zed,hw,1,TIME,80,TIME" | "zed"              | "zed"        | "zed"
  broken     | "s0,hw"                 | "cells"            | "cells"      | "cells"
  submitted  | "s0,hw,2,soon,80,TIME"  | "submitted:"       | "has no"     | ""
  percent    | "s0,hw,1,TIME,A,TIME"   | ""                 | "percent:"   | ""
  until      | "s0,hw,1,TIME,80,soon"  | ""                 | ""           | "until:"
  every_cell | "s0,hw,1,soon,A,soon"   | "submitted:"       | "percent:"   | "until:"
}

fn Slip.problem_as(self, kind: Kind) -> Str {
  match kind {
    :submission => @as_submission
    :mark => @as_mark
    :extension => @as_extension
  }
}

// The two files have the same rows, and each goes by two names.
table FileName | text: Str    | file: Int {
  a            | "a.csv"      | 0
  dotted_a     | "./a.csv"    | 0
  b            | "b.csv"      | 1
  roundabout_b | "c/../b.csv" | 1
}

test "each wrong row is listed once, with its first problem, whichever options name its file" (
  slips: List<Slip>,
  options: List<(Kind, FileName)>,
) with scenarios {
  with_files([], () => {
    _ = update([0], first_rows([Files { submission: 0, mark: 0, extension: 0 }]))
    rows = slips.map(slip => "{slip.cells.replace("TIME", "2027-02-03 12:00")}\n").join("")
    for name in ["a.csv", "b.csv"] {
      write_file(name, "student,assignment,attempt,submitted,percent,until\n{rows}")
    }

    var expected = Map<(Int, Int), (Text, Text)>()
    for (kind, name) in options.sorted_by(option => Int(option.0)) {
      for at, slip in slips {
        if slip.problem_as(kind) == "" or expected.has((name.file, at)) { continue }
        expected[(name.file, at)] =
          ("latedays: {name.text}: line {at + 2}: ", slip.problem_as(kind))
      }
    }

    command = options.map(((kind, name)) => " {kind.option} {name.text}").join("")
    listed =
      run_command("update c{command}").stderr.lines().filter(line => line.contains(": line "))
    expect listed.size == expected.size
    for at, (start, word) in expected.values() {
      expect listed[at].starts_with(start) and listed[at].contains(word)
    }
  })
}
