// Gives the real main extensions for whole sections. It first takes a class through a snow day, and
// then has students' own extensions overlap with their sections'.
import server/scenarios { CommandResult, read_file, run_command, write_file }
import ./course_files { CourseFile, Listed }
import ./scenes { extend, printed, with_course, write_course }

const first_sections: Map<Text, List<Text>> =
  Map.of_pairs([("tue", ["bob", "ann"]), ("thu", ["cy"]), ("honors", ["ann", "cy"]), ("spare", [])])

// Dee has joined tue, and Bob has moved to thu.
const later_sections: Map<Text, List<Text>> = Map.of_pairs([
  ("tue", ["dee", "ann"]),
  ("thu", ["cy", "bob"]),
  ("honors", ["ann", "cy"]),
  ("spare", []),
])

const snow_class = CourseFile {
  free_days: 3,
  drop_lowest: false,
  students: ["ann", "bob", "cy", "dee"],
  sections: first_sections,
  assignments: [
    Listed { name: "lab1", due: "2027-02-02 17:00", weight: 10, cap: 2 },
    Listed { name: "hw1", due: "2027-02-09 23:59", weight: 10 },
  ],
}

const snow_work = """
  student,assignment,attempt,submitted,percent
  ann,lab1,1,2027-02-04 12:00,80
  ann,hw1,1,2027-02-12 08:00,90
  bob,lab1,1,2027-02-03 12:00,60
  bob,hw1,1,2027-02-09 20:00,70
  cy,lab1,1,2027-02-04 12:00,100
  dee,lab1,1,2027-02-03 16:00,50
  """

const snow_header =
  "student,total,days left,dropped,counted,days waiting,lab1 score,lab1 days,hw1 score,hw1 days"

const as_of = "As of 2027-02-12 09:00."

// Reads everyone's work, together with these rows of extensions.
fn first_run(rows: [Str]) -> CommandResult {
  write_file("work.csv", snow_work)
  extend(rows, `--as-of "2027-02-12 09:00" -s work.csv -m work.csv`)
}

fn granted() -> CommandResult {
  first_run(["section:tue,lab1,2027-02-04 17:00", "section:spare,hw1,2027-02-20 23:59"])
}

fn corrected() -> CommandResult {
  _ = granted()
  extend(["section:tue,lab1,2027-02-03 17:00"])
}

fn read_again() -> CommandResult {
  _ = corrected()
  write_course(CourseFile { ..snow_class, sections: later_sections })
  extend(["section:tue,lab1,2027-02-03 17:00"])
}

fn withdrawn() -> CommandResult {
  _ = read_again()
  extend(["section:tue,lab1,2027-02-02 17:00"])
}

test "a section's row is a new record for each of its students" with scenarios {
  with_course(snow_class, () => {
    expect granted() == printed([
      as_of,
      "Read 14 new records.",
      "Wrote 4 notes:",
      "  notes/001/ann.txt",
      "  notes/001/bob.txt",
      "  notes/001/cy.txt",
      "  notes/001/dee.txt",
    ])

    expect run_command("grades c") == printed([
      snow_header,
      "ann,85.00,0,,100.00,0,80.00,0,90.00,3",
      "bob,65.00,3,,100.00,0,60.00,0,70.00,0",
      "cy,100.00,1,,50.00,0,100.00,2,,0",
      "dee,50.00,2,,50.00,0,50.00,1,,0",
    ])
  })
}

test "a correction is reported for each student, in the section's order" with scenarios {
  with_course(snow_class, () => {
    expect corrected() == printed([
      as_of,
      "Read 0 new records.",
      "Corrected bob's extension for lab1, from 2027-02-04 17:00 to 2027-02-03 17:00.",
      "Corrected ann's extension for lab1, from 2027-02-04 17:00 to 2027-02-03 17:00.",
      "Wrote 1 note:",
      "  notes/002/ann.txt",
    ])
  })
}

test "editing the sections changes nobody's extension" with scenarios {
  with_course(snow_class, () => {
    _ = corrected()
    saved = read_file("c/gradebook.json")
    write_course(CourseFile { ..snow_class, sections: each(later_sections, Map()) })
    expect run_command("update c")
      == printed([as_of, "Read 0 new records.", "Nobody's standing changed."])
    expect read_file("c/gradebook.json") == saved
  })
}

test "someone who has joined gets the extension when its row is read again" with scenarios {
  with_course(snow_class, () => {
    expect read_again()
      == printed([as_of, "Read 1 new record.", "Wrote 1 note:", "  notes/003/dee.txt"])
  })
}

test "a withdrawal leaves out someone who has moved, and a refused run saves nothing"
    with scenarios {
  with_course(snow_class, () => {
    expect withdrawn() == printed([
      as_of,
      "Read 0 new records.",
      "Corrected dee's extension for lab1, from 2027-02-03 17:00 to none.",
      "Corrected ann's extension for lab1, from 2027-02-03 17:00 to none.",
      "Wrote 2 notes:",
      "  notes/004/ann.txt",
      "  notes/004/dee.txt",
    ])

    ran = extend(["section:honors,hw1,2027-02-12 23:59", "section:wed,lab1,2027-02-05 17:00"])
    expect ran.exit_code == 1 and ran.stdout == "" and ran.stderr.contains(`no section "wed"`)
    expect run_command("grades c") == printed([
      snow_header,
      "ann,76.50,0,,100.00,0,72.00,1,81.00,2",
      "bob,65.00,3,,100.00,0,60.00,0,70.00,0",
      "cy,100.00,1,,50.00,0,100.00,2,,0",
      "dee,50.00,2,,50.00,0,50.00,1,,0",
    ])
  })
}

test "a section that lists someone who isn't a student is refused" with scenarios {
  with_course(snow_class, () => {
    write_course(CourseFile { ..snow_class, sections: Map.of_pairs([("tue", ["ann", "zed"])]) })
    ran = run_command("update c")
    expect ran.exit_code == 1 and ran.stdout == "" and ran.stderr.contains(`"zed"`)
  })
}

test "a snow day costs nothing to a student who has a longer extension" with scenarios {
  with_course(snow_class, () => {
    _ = first_run(["{each("ann", "section:honors")},lab1,2027-02-10 17:00"])
    shown = run_command("show c ann")
    expect shown.stdout.contains("Your extension to 2027-02-10 17:00 uses no free days.")

    for until in ["2027-02-04 17:00", "2027-02-03 17:00", "2027-02-02 17:00"] {
      ran = extend(["section:tue,lab1,{until}"])
      expect ran.exit_code == 0 and not ran.stdout.contains("ann.txt")
      expect run_command("show c ann") == shown
    }
  })
}

// In this class, Bob is in both sections. Lab 1 is due on February 2.
const overlap_class = CourseFile {
  free_days: 3,
  drop_lowest: false,
  students: ["ann", "bob", "cy"],
  sections: Map.of_pairs([("tue", ["ann", "bob"]), ("honors", ["cy", "bob"])]),
  assignments: [Listed { name: "lab1", due: "2027-02-02 17:00" }],
}

const overlap_work = """
  student,assignment,attempt,submitted,percent
  ann,lab1,1,2027-02-06 12:00,80
  bob,lab1,1,2027-02-05 12:00,90
  cy,lab1,1,2027-02-04 12:00,70
  """

const no_news: [Str] = ["Read 0 new records.", "Nobody's standing changed."]

// A row is a cell and a day in February, as in "ann 03".
fn lab1_rows(rows: [Str]) -> List<Text> {
  rows.map(row => "{row.replace(" ", ",lab1,2027-02-")} 17:00")
}

// The scene begins with everyone's work marked, and tue extended to February 6.
fn with_overlaps(scene: fn()) {
  with_course(overlap_class, () => {
    write_file("work.csv", overlap_work)
    expect extend(lab1_rows(["section:tue 06"]), "-s work.csv -m work.csv") == printed([
      "Read 8 new records.",
      "Wrote 3 notes:",
      "  notes/001/ann.txt",
      "  notes/001/bob.txt",
      "  notes/001/cy.txt",
    ])

    scene()
  })
}

fn overlap_grades(rows: [Str]) -> CommandResult {
  printed(["student,total,days left,dropped,lab1 score,lab1 days", rows.join("\n")])
}

test "a student's own row leaves them their section's extension" with scenarios {
  with_overlaps(() => {
    expect extend(lab1_rows([each("ann 03", "ann 02")])).stdout.starts_with("Read 1 new record.\n")
    expect run_command("grades c")
      == overlap_grades(["ann,80.00,3,,80.00,0", "bob,90.00,3,,90.00,0", "cy,70.00,1,,70.00,2"])
  })
}

test "a section's extension is withdrawn from one student while it lists only them" with scenarios {
  with_overlaps(() => {
    sections: Map<Text, List<Text>> = Map.of_pairs([("tue", ["ann"]), ("honors", ["cy", "bob"])])
    write_course(CourseFile { ..overlap_class, sections })
    _ = extend(lab1_rows(["section:tue 02"]))
    write_course(overlap_class)
    expect run_command("grades c")
      == overlap_grades(["ann,72.00,0,,72.00,3", "bob,90.00,3,,90.00,0", "cy,70.00,1,,70.00,2"])
  })
}

// A student's own row used to do this.
test "a section's extension that's saved as cut short stays so until its row is read"
    with scenarios {
  with_overlaps(() => {
    write_file(
      "c/gradebook.json",
      `{"students":{"ann":{"entries":{"lab1":{"extension":"2027-02-03 17:00","section_rows":{"tue":{"until":"2027-02-06 17:00","is_granted":false}}}}}},"last_batch":1}`,
    )

    _ = extend(lab1_rows(["ann 03"]), "-s work.csv -m work.csv")
    expect run_command("grades c").stdout.contains("ann,80.00,0,,80.00,3")
    expect extend(lab1_rows(["section:tue 06"])).stdout
      .contains("for lab1, from none to 2027-02-06 17:00.")
    expect run_command("grades c").stdout.contains("ann,80.00,3,,80.00,0")
  })
}

test "a withdrawal is reported, though a section's extension is as long" with scenarios {
  with_overlaps(() => {
    day = each("06", "03")
    _ = extend(lab1_rows(["ann {day}"]))
    expect extend(lab1_rows(["ann 02"])) == printed([
      "Read 0 new records.",
      "Corrected ann's extension for lab1, from 2027-02-{day} 17:00 to none.",
      "ann still has an extension for lab1 to 2027-02-06 17:00.",
      "Nobody's standing changed.",
    ])
  })
}

test "a new row that a longer extension outlasts is pointed out, the first time" with scenarios {
  with_overlaps(() => {
    expect extend(lab1_rows(["bob 02", "ann 03"])) == printed([
      "Read 2 new records.",
      "bob still has an extension for lab1 to 2027-02-06 17:00.",
      "ann still has an extension for lab1 to 2027-02-06 17:00.",
      "Nobody's standing changed.",
    ])

    expect extend(lab1_rows(["bob 02", "ann 03"])) == printed(no_news)
  })
}

test "a longer extension is pointed out after the corrections, and before a leaver" with scenarios {
  with_overlaps(() => {
    sections: Map<Text, List<Text>> = Map.of_pairs([("tue", ["ann", "bob"]), ("honors", ["bob"])])
    write_course(CourseFile { ..overlap_class, students: ["ann", "bob"], sections })
    _ = extend(lab1_rows(["bob 03"]))
    expect extend(lab1_rows(["ann 03", "bob 06"])) == printed([
      "Read 1 new record.",
      "Corrected bob's extension for lab1, from 2027-02-03 17:00 to 2027-02-06 17:00.",
      "ann still has an extension for lab1 to 2027-02-06 17:00.",
      "Left out cy, who has records but isn't in course.json.",
      "Nobody's standing changed.",
    ])
  })
}

test "after a lost report, only its corrections and notes are told again" with scenarios {
  with_overlaps(() => {
    _ = extend(lab1_rows(["ann 03"]))
    scenarios.main_host().edit_disk(disk => disk.denied = ["c/notes/002/cy.txt"])
    expect extend(lab1_rows(["ann 04", "cy 04"])).exit_code == 3

    scenarios.main_host().edit_disk(disk => disk.denied = [])
    expect extend(lab1_rows(["ann 04", "cy 04"])) == printed([
      "Read 0 new records.",
      "Corrected ann's extension for lab1, from 2027-02-03 17:00 to 2027-02-04 17:00.",
      "Wrote 1 note:",
      "  notes/002/cy.txt",
    ])
  })
}

test "one file has the whole term's rows, for students and sections that overlap" with scenarios {
  with_overlaps(() => {
    _ = extend(lab1_rows(["bob 02", "ann 03"]))
    _ = extend(lab1_rows(["ann 02"]))
    expect extend(lab1_rows(["section:honors 03", "section:tue 04", "ann 08"])) == printed([
      "Read 2 new records.",
      "Corrected ann's extension for lab1, from 2027-02-06 17:00 to 2027-02-04 17:00.",
      "Corrected bob's extension for lab1, from 2027-02-06 17:00 to 2027-02-04 17:00.",
      "Corrected ann's extension for lab1, from none to 2027-02-08 17:00.",
      "bob still has an extension for lab1 to 2027-02-04 17:00.",
      "ann still has an extension for lab1 to 2027-02-08 17:00.",
      "Wrote 2 notes:",
      "  notes/002/bob.txt",
      "  notes/002/cy.txt",
    ])

    expect extend(lab1_rows(["ann 08", "section:tue 04", "section:honors 03"])) == printed(no_news)
    expect run_command("grades c")
      == overlap_grades(["ann,80.00,3,,80.00,0", "bob,90.00,2,,90.00,1", "cy,70.00,2,,70.00,1"])
  })
}
