// Gives the real main files of rows: several for one option, one for several options, and files
// with corrections or wrong rows. drawn_class.tests does the same with drawn files.
import server/scenarios { read_file, run_command, write_file }
import ./sample_weeks { enroll, everyone, first_week, second_week, third_week }
import ./samples { submissions_header }
import ./scenes {
  first_update, printed, refusal, sample_marks, with_files, with_sample, write_rows,
}

test "both files of each kind are read, and all five notes are listed" with scenarios {
  with_files([], () => {
    expect first_week() == printed([
      "Read 16 new records.",
      "Wrote 5 notes:",
      "  notes/001/ann.txt",
      "  notes/001/bob.txt",
      "  notes/001/cy.txt",
      "  notes/001/dee.txt",
      "  notes/001/eve.txt",
    ])
  })
}

test "a correction is reported" with scenarios {
  with_sample(() => {
    _ = run_command(first_update)
    write_file("m.csv", sample_marks.replace("63", "64"))
    expect run_command(first_update).stdout
      .contains("Corrected the mark for bob's attempt 1 at hw1, from 63.00 to 64.00.\n")
  })
}

test "all four corrections are reported" with scenarios {
  with_files([], () => {
    expect second_week() == printed([
      "Read 0 new records.",
      "Corrected the time of ann's attempt 1 at hw2, from 2027-02-16 10:00 to 2027-02-15 22:00.",
      "Corrected the mark for bob's attempt 1 at hw1, from 80.00 to 85.00.",
      "Corrected the mark for dee's attempt 1 at hw1, from 60.00 to 65.00.",
      "Corrected cy's extension for hw1, from 2027-02-03 23:59 to 2027-02-04 23:59.",
      "Wrote 4 notes:",
      "  notes/002/ann.txt",
      "  notes/002/bob.txt",
      "  notes/002/cy.txt",
      "  notes/002/dee.txt",
    ])
  })
}

test "one bad row keeps the whole run from being saved" with scenarios {
  with_sample(() => {
    write_file("m.csv", sample_marks + "cy,hw1,1,50\n")
    expect run_command(first_update) == refusal(`m.csv: line 4: the course has no student "cy"`)
    expect read_file("c/gradebook.json") is none and read_file("c/notes/001/ann.txt") is none
  })
}

test "all three wrong rows are listed" with scenarios {
  with_files([], () => {
    _ = third_week()
    enroll(everyone)
    write_rows("bad.csv", submissions_header, [
      "ann,hw9,1,2027-02-15 12:00",
      "bob,hw2,2,soon",
      "eve,hw2,1,2027-02-15 12:00",
      "zed,hw2,1,2027-02-15 12:00",
    ])

    ran = run_command("update c -s bad.csv")
    expect ran.exit_code == 1 and ran.stdout == ""
    expect ran.stderr.lines() == [
      `latedays: bad.csv: line 2: the course has no assignment "hw9"`,
      "latedays: bad.csv: line 3: submitted: must be a date and a time, such as 2027-01-15 23:59 or 2027-01-16T04:59:00Z",
      `latedays: bad.csv: line 5: the course has no student "zed"`,
      "latedays: nothing was changed",
    ]
  })
}

test "a wrong row is listed once, though two options name its file" with scenarios {
  with_sample(() => {
    (row, problem) = each(
      ("zed,hw1,1,2027-01-19 10:00,80", `the course has no student "zed"`),
      ("ann,hw1,1,soon,80", "submitted: "),
    )

    write_file("work.csv", "student,assignment,attempt,submitted,percent\n{row}\n")
    ran = run_command("update c -s work.csv -m {each("work.csv", "./work.csv")}")
    expect ran.exit_code == 1 and ran.stderr.starts_with("latedays: work.csv: line 2: {problem}")
    expect ran.stderr.lines()[1..] == ["latedays: nothing was changed"]
  })
}
