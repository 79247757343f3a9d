// Takes one small class through several weeks, as its professor would, with the real main.
import server/scenarios { CommandResult, run_command }
import ./course_files { CourseFile, Listed }
import ./samples { extensions_header, marks_header, submissions_header, work_header }
import ./scenes { printed, with_files, write_course, write_rows }

const everyone: List<Text> = ["ann", "bob", "cy", "dee", "eve"]

fn enroll(take students: List<Text>) {
  course = CourseFile {
    free_days: 2,
    drop_lowest: false,
    students,
    assignments: [
      Listed { name: "hw1", due: "2027-02-01 23:59" },
      Listed { name: "hw2", due: "2027-02-15 23:59" },
    ],
  }

  write_course(course)
}

// There are two files of each kind.
fn first_week() -> CommandResult {
  enroll(everyone)
  write_rows("s1.csv", submissions_header, [
    "ann,hw1,1,2027-02-01 20:00",
    "bob,hw1,1,2027-02-03 10:00",
    "cy,hw1,1,2027-02-04 10:00",
    "dee,hw1,1,2027-02-01 09:00",
    "eve,hw1,1,2027-02-02 09:00",
  ])
  write_rows("s2.csv", submissions_header, [
    "ann,hw2,1,2027-02-16 10:00",
    "bob,hw2,1,2027-02-17 10:00",
  ])
  write_rows("m1.csv", marks_header, [
    "ann,hw1,1,90", "bob,hw1,1,80", "cy,hw1,1,70", "dee,hw1,1,60", "eve,hw1,1,100",
  ])
  write_rows("m2.csv", marks_header, ["ann,hw2,1,80", "bob,hw2,1,100"])
  write_rows("e1.csv", extensions_header, ["cy,hw1,2027-02-03 23:59"])
  write_rows("e2.csv", extensions_header, ["bob,hw2,2027-02-17 23:59"])
  run_command("update c -s s1.csv -s s2.csv -m m1.csv -m m2.csv -e e1.csv -e e2.csv")
}

// Every row is a correction.
fn second_week() -> CommandResult {
  _ = first_week()
  write_rows("s3.csv", submissions_header, ["ann,hw2,1,2027-02-15 22:00"])
  write_rows("m3.csv", marks_header, ["bob,hw1,1,85", "dee,hw1,1,65"])
  write_rows("e3.csv", extensions_header, ["cy,hw1,2027-02-04 23:59"])
  run_command("update c -s s3.csv -m m3.csv -e e3.csv")
}

// Dee and Eve have left. The whole term's export has new and differing rows for Dee.
fn third_week() -> CommandResult {
  _ = second_week()
  enroll(["ann", "bob", "cy"])
  write_rows("term.csv", work_header, [
    "ann,hw1,1,2027-02-01 20:00,90",
    "bob,hw1,1,2027-02-03 10:00,85",
    "cy,hw1,1,2027-02-04 10:00,70",
    "dee,hw1,1,2027-02-01 09:00,99",
    "ann,hw2,1,2027-02-15 22:00,80",
    "bob,hw2,1,2027-02-17 10:00,100",
    "dee,hw2,1,2027-02-15 12:00,75",
    "cy,hw2,1,2027-02-15 12:00,90",
  ])
  write_rows("e4.csv", extensions_header, ["dee,hw2,2027-02-20 23:59"])
  run_command("update c -s term.csv -m term.csv -e e4.csv")
}

test "both files of each kind are read, and all five notes are listed" with scenarios {
  with_files([], () => {
    expect first_week() == printed([
      "Read 16 new records.",
      "Wrote 5 notes:",
      "  notes/001/ann.txt",
      "  notes/001/bob.txt",
      "  notes/001/cy.txt",
      "  notes/001/dee.txt",
      "  notes/001/eve.txt",
    ])
  })
}

test "all four corrections are reported" with scenarios {
  with_files([], () => {
    expect second_week() == printed([
      "Read 0 new records.",
      "Corrected the time of ann's attempt 1 at hw2, from 2027-02-16 10:00 to 2027-02-15 22:00.",
      "Corrected the mark for bob's attempt 1 at hw1, from 80.00 to 85.00.",
      "Corrected the mark for dee's attempt 1 at hw1, from 60.00 to 65.00.",
      "Corrected cy's extension for hw1, from 2027-02-03 23:59 to 2027-02-04 23:59.",
      "Wrote 4 notes:",
      "  notes/002/ann.txt",
      "  notes/002/bob.txt",
      "  notes/002/cy.txt",
      "  notes/002/dee.txt",
    ])
  })
}

test "a student who has left has their rows skipped, and their records kept" with scenarios {
  with_files([], () => {
    expect third_week() == printed([
      "Read 2 new records.",
      "Left out dee, who has records but isn't in course.json.",
      "Skipped dee's rows.",
      "Left out eve, who has records but isn't in course.json.",
      "Wrote 1 note:",
      "  notes/003/cy.txt",
    ])

    enroll(everyone)
    expect run_command("grades c") == printed([
      "student,total,days left,dropped,hw1 score,hw1 days,hw2 score,hw2 days",
      "ann,85.00,2,,90.00,0,80.00,0",
      "bob,92.50,0,,85.00,2,100.00,0",
      "cy,80.00,2,,70.00,0,90.00,0",
      "dee,32.50,2,,65.00,0,,0",
      "eve,50.00,1,,100.00,1,,0",
    ])
  })
}

test "a row of theirs with a cell that can't be read is still refused" with scenarios {
  with_files([], () => {
    _ = third_week()
    (option, header, row, column) = each(
      ("-s", submissions_header, "dee,hw1,1,soon", "submitted"),
      ("-s", submissions_header, "dee,hw1,0,2027-02-01 09:00", "attempt"),
      ("-m", marks_header, "dee,hw1,1,101", "percent"),
      ("-e", extensions_header, "dee,hw1,2027-02-20", "until"),
    )

    write_rows("bad.csv", header, [row])
    ran = run_command("update c {option} bad.csv")
    expect ran.exit_code == 1 and ran.stderr.starts_with("latedays: bad.csv: line 2: {column}: ")
  })
}

test "an id with no records is refused, even if it was once in the course" with scenarios {
  with_files([], () => {
    _ = first_week()
    enroll(["ann", "fay"])
    expect run_command("update c").exit_code == 0

    enroll(["ann"])
    id = each("fay", "Dee", "zed")
    write_rows("new.csv", submissions_header, ["{id},hw1,1,2027-02-01 09:00"])
    ran = run_command("update c -s new.csv")
    expect ran.exit_code == 1 and ran.stderr.contains("the course has no student \"{id}\"")
  })
}

test "all three wrong rows are listed" with scenarios {
  with_files([], () => {
    _ = third_week()
    enroll(everyone)
    write_rows("bad.csv", submissions_header, [
      "ann,hw9,1,2027-02-15 12:00",
      "bob,hw2,2,soon",
      "eve,hw2,1,2027-02-15 12:00",
      "zed,hw2,1,2027-02-15 12:00",
    ])

    ran = run_command("update c -s bad.csv")
    expect ran.exit_code == 1 and ran.stdout == ""
    expect ran.stderr.lines() == [
      `latedays: bad.csv: line 2: the course has no assignment "hw9"`,
      "latedays: bad.csv: line 3: submitted: must be a date and a time, such as 2027-01-15 23:59 or 2027-01-16T04:59:00Z",
      `latedays: bad.csv: line 5: the course has no student "zed"`,
      "latedays: nothing was changed",
    ]
  })
}
