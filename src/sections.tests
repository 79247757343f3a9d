// Takes a small class with sections through a snow day, as its professor would, with the real main.
import server/scenarios { CommandResult, read_file, run_command, write_file }
import ./course_files { CourseFile, Listed }
import ./scenes { extend, printed, with_course, write_course }

const first_sections: Map<Text, List<Text>> =
  Map.of_pairs([("tue", ["bob", "ann"]), ("thu", ["cy"]), ("honors", ["ann", "cy"]), ("spare", [])])

// Dee has joined tue, and Bob has moved to thu.
const later_sections: Map<Text, List<Text>> = Map.of_pairs([
  ("tue", ["dee", "ann"]),
  ("thu", ["cy", "bob"]),
  ("honors", ["ann", "cy"]),
  ("spare", []),
])

const class = CourseFile {
  free_days: 3,
  drop_lowest: false,
  students: ["ann", "bob", "cy", "dee"],
  sections: first_sections,
  assignments: [
    Listed { name: "lab1", due: "2027-02-02 17:00", weight: 10, cap: 2 },
    Listed { name: "hw1", due: "2027-02-09 23:59", weight: 10 },
  ],
}

const work = """
  student,assignment,attempt,submitted,percent
  ann,lab1,1,2027-02-04 12:00,80
  ann,hw1,1,2027-02-12 08:00,90
  bob,lab1,1,2027-02-03 12:00,60
  bob,hw1,1,2027-02-09 20:00,70
  cy,lab1,1,2027-02-04 12:00,100
  dee,lab1,1,2027-02-03 16:00,50
  """

const header =
  "student,total,days left,dropped,counted,days waiting,lab1 score,lab1 days,hw1 score,hw1 days"

const as_of = "As of 2027-02-12 09:00."

// Reads everyone's work, together with these rows of extensions.
fn first_run(rows: [Str]) -> CommandResult {
  write_file("work.csv", work)
  extend(rows, `--as-of "2027-02-12 09:00" -s work.csv -m work.csv`)
}

fn granted() -> CommandResult {
  first_run(["section:tue,lab1,2027-02-04 17:00", "section:spare,hw1,2027-02-20 23:59"])
}

fn corrected() -> CommandResult {
  _ = granted()
  extend(["section:tue,lab1,2027-02-03 17:00"])
}

fn read_again() -> CommandResult {
  _ = corrected()
  write_course(CourseFile { ..class, sections: later_sections })
  extend(["section:tue,lab1,2027-02-03 17:00"])
}

fn withdrawn() -> CommandResult {
  _ = read_again()
  extend(["section:tue,lab1,2027-02-02 17:00"])
}

test "a section's row is a new record for each of its students" with scenarios {
  with_course(class, () => {
    expect granted() == printed([
      as_of,
      "Read 14 new records.",
      "Wrote 4 notes:",
      "  notes/001/ann.txt",
      "  notes/001/bob.txt",
      "  notes/001/cy.txt",
      "  notes/001/dee.txt",
    ])

    expect run_command("grades c") == printed([
      header,
      "ann,85.00,0,,100.00,0,80.00,0,90.00,3",
      "bob,65.00,3,,100.00,0,60.00,0,70.00,0",
      "cy,100.00,1,,50.00,0,100.00,2,,0",
      "dee,50.00,2,,50.00,0,50.00,1,,0",
    ])
  })
}

test "a correction is reported for each student, in the section's order" with scenarios {
  with_course(class, () => {
    expect corrected() == printed([
      as_of,
      "Read 0 new records.",
      "Corrected bob's extension for lab1, from 2027-02-04 17:00 to 2027-02-03 17:00.",
      "Corrected ann's extension for lab1, from 2027-02-04 17:00 to 2027-02-03 17:00.",
      "Wrote 1 note:",
      "  notes/002/ann.txt",
    ])
  })
}

test "editing the sections changes nobody's extension" with scenarios {
  with_course(class, () => {
    _ = corrected()
    saved = read_file("c/gradebook.json")
    write_course(CourseFile { ..class, sections: each(later_sections, Map()) })
    expect run_command("update c")
      == printed([as_of, "Read 0 new records.", "Nobody's standing changed."])
    expect read_file("c/gradebook.json") == saved
  })
}

test "someone who has joined gets the extension when its row is read again" with scenarios {
  with_course(class, () => {
    expect read_again()
      == printed([as_of, "Read 1 new record.", "Wrote 1 note:", "  notes/003/dee.txt"])
  })
}

test "a withdrawal leaves out someone who has moved, and a refused run saves nothing"
    with scenarios {
  with_course(class, () => {
    expect withdrawn() == printed([
      as_of,
      "Read 0 new records.",
      "Corrected dee's extension for lab1, from 2027-02-03 17:00 to none.",
      "Corrected ann's extension for lab1, from 2027-02-03 17:00 to none.",
      "Wrote 2 notes:",
      "  notes/004/ann.txt",
      "  notes/004/dee.txt",
    ])

    ran = extend(["section:honors,hw1,2027-02-12 23:59", "section:wed,lab1,2027-02-05 17:00"])
    expect ran.exit_code == 1 and ran.stdout == "" and ran.stderr.contains(`no section "wed"`)
    expect run_command("grades c") == printed([
      header,
      "ann,76.50,0,,100.00,0,72.00,1,81.00,2",
      "bob,65.00,3,,100.00,0,60.00,0,70.00,0",
      "cy,100.00,1,,50.00,0,100.00,2,,0",
      "dee,50.00,2,,50.00,0,50.00,1,,0",
    ])
  })
}

test "a section that lists someone who isn't a student is refused" with scenarios {
  with_course(class, () => {
    write_course(CourseFile { ..class, sections: Map.of_pairs([("tue", ["ann", "zed"])]) })
    ran = run_command("update c")
    expect ran.exit_code == 1 and ran.stdout == "" and ran.stderr.contains(`"zed"`)
  })
}

test "a snow day costs nothing to a student who has a longer extension" with scenarios {
  with_course(class, () => {
    _ = first_run(["{each("ann", "section:honors")},lab1,2027-02-10 17:00"])
    shown = run_command("show c ann")
    expect shown.stdout.contains("Your extension to 2027-02-10 17:00 uses no free days.")

    for until in ["2027-02-04 17:00", "2027-02-03 17:00", "2027-02-02 17:00"] {
      ran = extend(["section:tue,lab1,{until}"])
      expect ran.exit_code == 0 and not ran.stdout.contains("ann.txt")
      expect run_command("show c ann") == shown
    }
  })
}
