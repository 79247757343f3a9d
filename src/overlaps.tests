// Gives the real main a class whose extensions overlap. Lab 1 is due on February 2.
import server/scenarios { CommandResult, run_command, write_file }
import ./course_files { CourseFile, Listed }
import ./scenes { extend, printed, with_course, write_course }

const class = CourseFile {
  free_days: 3,
  drop_lowest: false,
  students: ["ann", "bob", "cy"],
  sections: Map.of_pairs([("tue", ["ann", "bob"]), ("honors", ["cy", "bob"])]),
  assignments: [Listed { name: "lab1", due: "2027-02-02 17:00" }],
}

const work = """
  student,assignment,attempt,submitted,percent
  ann,lab1,1,2027-02-06 12:00,80
  bob,lab1,1,2027-02-05 12:00,90
  cy,lab1,1,2027-02-04 12:00,70
  """

const no_news: [Str] = ["Read 0 new records.", "Nobody's standing changed."]

// A row is a cell and a day in February, as in "ann 03".
fn lab1_rows(rows: [Str]) -> List<Text> {
  rows.map(row => "{row.replace(" ", ",lab1,2027-02-")} 17:00")
}

// The scene begins with everyone's work marked, and tue extended to February 6.
fn with_overlaps(scene: fn()) {
  with_course(class, () => {
    write_file("work.csv", work)
    expect extend(lab1_rows(["section:tue 06"]), "-s work.csv -m work.csv") == printed([
      "Read 8 new records.",
      "Wrote 3 notes:",
      "  notes/001/ann.txt",
      "  notes/001/bob.txt",
      "  notes/001/cy.txt",
    ])

    scene()
  })
}

fn grades(rows: [Str]) -> CommandResult {
  printed(["student,total,days left,dropped,lab1 score,lab1 days", rows.join("\n")])
}

test "a student's own row leaves them their section's extension" with scenarios {
  with_overlaps(() => {
    expect extend(lab1_rows([each("ann 03", "ann 02")])).stdout.starts_with("Read 1 new record.\n")
    expect run_command("grades c")
      == grades(["ann,80.00,3,,80.00,0", "bob,90.00,3,,90.00,0", "cy,70.00,1,,70.00,2"])
  })
}

test "a section's extension is withdrawn from one student while it lists only them" with scenarios {
  with_overlaps(() => {
    sections: Map<Text, List<Text>> = Map.of_pairs([("tue", ["ann"]), ("honors", ["cy", "bob"])])
    write_course(CourseFile { ..class, sections })
    _ = extend(lab1_rows(["section:tue 02"]))
    write_course(class)
    expect run_command("grades c")
      == grades(["ann,72.00,0,,72.00,3", "bob,90.00,3,,90.00,0", "cy,70.00,1,,70.00,2"])
  })
}

// A student's own row used to do this.
test "a section's extension that's saved as cut short stays so until its row is read"
    with scenarios {
  with_overlaps(() => {
    write_file(
      "c/gradebook.json",
      `{"students":{"ann":{"entries":{"lab1":{"extension":"2027-02-03 17:00","section_rows":{"tue":{"until":"2027-02-06 17:00","is_granted":false}}}}}},"last_batch":1}`,
    )

    _ = extend(lab1_rows(["ann 03"]), "-s work.csv -m work.csv")
    expect run_command("grades c").stdout.contains("ann,80.00,0,,80.00,3")
    expect extend(lab1_rows(["section:tue 06"])).stdout
      .contains("for lab1, from none to 2027-02-06 17:00.")
    expect run_command("grades c").stdout.contains("ann,80.00,3,,80.00,0")
  })
}

test "a withdrawal is reported, though a section's extension is as long" with scenarios {
  with_overlaps(() => {
    day = each("06", "03")
    _ = extend(lab1_rows(["ann {day}"]))
    expect extend(lab1_rows(["ann 02"])) == printed([
      "Read 0 new records.",
      "Corrected ann's extension for lab1, from 2027-02-{day} 17:00 to none.",
      "ann still has an extension for lab1 to 2027-02-06 17:00.",
      "Nobody's standing changed.",
    ])
  })
}

test "a new row that a longer extension outlasts is pointed out, the first time" with scenarios {
  with_overlaps(() => {
    expect extend(lab1_rows(["bob 02", "ann 03"])) == printed([
      "Read 2 new records.",
      "bob still has an extension for lab1 to 2027-02-06 17:00.",
      "ann still has an extension for lab1 to 2027-02-06 17:00.",
      "Nobody's standing changed.",
    ])

    expect extend(lab1_rows(["bob 02", "ann 03"])) == printed(no_news)
  })
}

test "a longer extension is pointed out after the corrections, and before a leaver" with scenarios {
  with_overlaps(() => {
    sections: Map<Text, List<Text>> = Map.of_pairs([("tue", ["ann", "bob"]), ("honors", ["bob"])])
    write_course(CourseFile { ..class, students: ["ann", "bob"], sections })
    _ = extend(lab1_rows(["bob 03"]))
    expect extend(lab1_rows(["ann 03", "bob 06"])) == printed([
      "Read 1 new record.",
      "Corrected bob's extension for lab1, from 2027-02-03 17:00 to 2027-02-06 17:00.",
      "ann still has an extension for lab1 to 2027-02-06 17:00.",
      "Left out cy, who has records but isn't in course.json.",
      "Nobody's standing changed.",
    ])
  })
}

test "after a lost report, only its corrections and notes are told again" with scenarios {
  with_overlaps(() => {
    _ = extend(lab1_rows(["ann 03"]))
    scenarios.main_host().edit_disk(disk => disk.denied = ["c/notes/002/cy.txt"])
    expect extend(lab1_rows(["ann 04", "cy 04"])).exit_code == 3

    scenarios.main_host().edit_disk(disk => disk.denied = [])
    expect extend(lab1_rows(["ann 04", "cy 04"])) == printed([
      "Read 0 new records.",
      "Corrected ann's extension for lab1, from 2027-02-03 17:00 to 2027-02-04 17:00.",
      "Wrote 1 note:",
      "  notes/002/cy.txt",
    ])
  })
}

test "one file has the whole term's rows, for students and sections that overlap" with scenarios {
  with_overlaps(() => {
    _ = extend(lab1_rows(["bob 02", "ann 03"]))
    _ = extend(lab1_rows(["ann 02"]))
    expect extend(lab1_rows(["section:honors 03", "section:tue 04", "ann 08"])) == printed([
      "Read 2 new records.",
      "Corrected ann's extension for lab1, from 2027-02-06 17:00 to 2027-02-04 17:00.",
      "Corrected bob's extension for lab1, from 2027-02-06 17:00 to 2027-02-04 17:00.",
      "Corrected ann's extension for lab1, from none to 2027-02-08 17:00.",
      "bob still has an extension for lab1 to 2027-02-04 17:00.",
      "ann still has an extension for lab1 to 2027-02-08 17:00.",
      "Wrote 2 notes:",
      "  notes/002/bob.txt",
      "  notes/002/cy.txt",
    ])

    expect extend(lab1_rows(["ann 08", "section:tue 04", "section:honors 03"])) == printed(no_news)
    expect run_command("grades c")
      == grades(["ann,80.00,3,,80.00,0", "bob,90.00,2,,90.00,1", "cy,70.00,2,,70.00,1"])
  })
}
