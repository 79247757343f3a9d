// Gives the real main a course that students have left, and the rows that still name them.
import server/scenarios { run_command, write_file }
import ./sample_weeks { enroll, everyone, first_week, third_week }
import ./samples { course_json, extensions_header, marks_header, submissions_header }
import ./scenes { first_update, printed, with_files, with_sample, write_rows }

test "a student with records who has gone from the course is pointed out" with scenarios {
  with_sample(() => {
    _ = run_command(first_update)
    write_file("c/course.json", course_json.replace("bob", "rob"))
    expect run_command("update c").stdout.lines() == [
      "Read 0 new records.",
      "Left out bob, who has records but isn't in course.json.",
      "Nobody's standing changed.",
    ]
  })
}

test "a student who has left has their rows skipped, and their records kept" with scenarios {
  with_files([], () => {
    expect third_week() == printed([
      "Read 2 new records.",
      "Left out dee, who has records but isn't in course.json.",
      "Skipped dee's rows.",
      "Left out eve, who has records but isn't in course.json.",
      "Wrote 1 note:",
      "  notes/003/cy.txt",
    ])

    enroll(everyone)
    expect run_command("grades c") == printed([
      "student,total,days left,dropped,hw1 score,hw1 days,hw2 score,hw2 days",
      "ann,85.00,2,,90.00,0,80.00,0",
      "bob,92.50,0,,85.00,2,100.00,0",
      "cy,80.00,2,,70.00,0,90.00,0",
      "dee,32.50,2,,65.00,0,,0",
      "eve,50.00,1,,100.00,1,,0",
    ])
  })
}

test "a leaver's row with a cell that can't be read is still refused" with scenarios {
  with_files([], () => {
    _ = third_week()
    (option, header, row, column) = each(
      ("-s", submissions_header, "dee,hw1,1,soon", "submitted"),
      ("-s", submissions_header, "dee,hw1,0,2027-02-01 09:00", "attempt"),
      ("-m", marks_header, "dee,hw1,1,101", "percent"),
      ("-e", extensions_header, "dee,hw1,2027-02-20", "until"),
    )

    write_rows("bad.csv", header, [row])
    ran = run_command("update c {option} bad.csv")
    expect ran.exit_code == 1 and ran.stderr.starts_with("latedays: bad.csv: line 2: {column}: ")
  })
}

test "an id with no records is refused, even if it was once in the course" with scenarios {
  with_files([], () => {
    _ = first_week()
    enroll(["ann", "fay"])
    expect run_command("update c").exit_code == 0

    enroll(["ann"])
    id = each("fay", "Dee", "zed")
    write_rows("new.csv", submissions_header, ["{id},hw1,1,2027-02-01 09:00"])
    ran = run_command("update c -s new.csv")
    expect ran.exit_code == 1 and ran.stderr.contains("the course has no student \"{id}\"")
  })
}
