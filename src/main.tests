// Runs each command of the real main, on a simulated machine. These subjects have files of their
// own: input_files, dates, sections, leavers, clock_changes, lost_gradebook, old_gradebooks and
// interruptions. drawn_class and whole_term run main on drawn input, and scenes has the helpers.
import server/scenarios { CommandResult, read_file, run_command, write_file }
import ./course_files { CourseFile, Listed }
import ./samples { course_json, work_header }
import ./scenes {
  first_update, printed, refusal, sample_extensions, with_course, with_sample, write_course,
  write_rows,
}

test "each run writes notes only for those whose standing changed" with scenarios {
  with_sample(() => {
    expect run_command(first_update) == CommandResult {
      stdout: "Read 4 new records.\nWrote 2 notes:\n  notes/001/ann.txt\n  notes/001/bob.txt\n",
    }

    expect run_command(first_update).stdout == "Read 0 new records.\nNobody's standing changed.\n"
    expect run_command("update c --extensions e.csv").stdout
      == "Read 1 new record.\nWrote 1 note:\n  notes/002/ann.txt\n"
    expect read_file("c/notes/001/ann.txt")?.contains("spent 4 of your 5 free days") == true
    expect read_file("c/notes/002/ann.txt")?.contains("spent 1 of your 5 free days") == true
    expect read_file("c/notes/002/bob.txt") is none
  })
}

test "a mistake in course.json leaves the gradebook as it is" with scenarios {
  with_sample(() => {
    _ = run_command(first_update)
    saved = read_file("c/gradebook.json")
    write_file("c/course.json", course_json.replace("hw3", "hw1"))
    expect run_command("update c -e e.csv")
      == refusal(`course.json: the assignment "hw1" is listed twice`)
    expect saved is not none and read_file("c/gradebook.json") == saved
  })
}

test "an assignment with records can't be renamed" with scenarios {
  with_sample(() => {
    _ = run_command(first_update)
    write_file("c/course.json", course_json.replace("hw1", "essay"))
    expect run_command("update c") == refusal(
      `course.json: "hw1" has records, so it has to stay. To cancel it, give it a weight of 0`
    )
  })
}

test "a withdrawn extension doesn't come back when the due date is brought forward" with scenarios {
  with_sample(() => {
    _ = run_command("{first_update} -e e.csv")
    write_file("e.csv", sample_extensions.replace("01-18", "01-15"))
    _ = run_command("update c -e e.csv")
    write_file("c/course.json", course_json.replace("2027-01-15", "2027-01-14"))
    _ = run_command("update c")

    shown = run_command("show c ann").stdout
    expect shown.contains("was 5 days late") and not shown.contains("extension")
  })
}

test "a missing file or a wrong option exits with 2" with scenarios {
  with_sample(() => {
    expect run_command("update c -m x.csv")
      == CommandResult { exit_code: 2, stderr: "latedays: \"x.csv\": no such file or folder\n" }
    expect run_command(each("update elsewhere", "update c --grades m.csv", "")).exit_code == 2
  })
}

test "a missing file is reported in place of a missing or wrong course" with scenarios {
  with_sample(() => {
    write_file("c/course.json", "[]")
    expect run_command("update {each("c", "elsewhere")} -m x.csv")
      == CommandResult { exit_code: 2, stderr: "latedays: \"x.csv\": no such file or folder\n" }
  })
}

test "show explains a student's days as their note did" with scenarios {
  with_sample(() => {
    _ = run_command(first_update)
    shown = run_command("show c ann").stdout
    note = read_file("c/notes/001/ann.txt") else panic("Ann has a note")
    expect shown.contains("hw1: 80%, with 4 free days")
    expect shown.lines().all(line => note.lines().has(line))
    expect run_command("show c cy") == refusal(`the course has no student "cy"`)
  })
}

test "grades lists every student" with scenarios {
  with_sample(() => {
    _ = run_command(first_update)
    expect run_command("grades c").stdout.lines() == [
      "student,total,days left,dropped,hw1 score,hw1 days,hw2 score,hw2 days,hw3 score,hw3 days,project score,project days",
      "ann,16.00,1,hw2,80.00,4,,0,,0,,0",
      "bob,12.60,5,hw2,63.00,0,,0,,0,,0",
    ]
  })
}

test "reports wait for an update after the course changes" with scenarios {
  with_sample(() => {
    _ = run_command(first_update)
    write_file("c/course.json", course_json.replace("60", "50"))
    report = each("show c ann", "grades c")
    expect run_command(report)
      == refusal("course.json has changed since the last update. Run update")
    _ = run_command("update c")
    expect run_command(report).exit_code == 0
  })
}

const essay_class = CourseFile {
  name: "CS 105",
  free_days: 2,
  drop_lowest: false,
  students: ["ann", "bob"],
  assignments: [
    Listed { name: "hw1", due: "2027-02-01 23:59" },
    Listed { name: "hw2", due: "2027-02-08 23:59" },
    Listed { name: "essay", due: "2027-02-15 23:59", weight: 2, penalties: [50] },
  ],
}

// Ann is a day late with everything, and has two free days.
fn read_anns_work() {
  export: [Str] = [
    "Assignment, Student,Comment,Percent,Attempt,Submitted",
    `hw2, ann ,"good, but late",80,1,2027-02-09 10:00`,
    ",,,,,",
    "essay,ann,,90,1,2027-02-16 10:00",
    "hw1,bob,,,1,2027-02-01 23:59:30",
  ]

  write_file("export.csv", "{export.join("\r\n")}\r\n")
  expect run_command("update c -s export.csv -m export.csv")
    == printed(["Read 5 new records.", "Wrote 1 note:", "  notes/001/ann.txt"])

  write_rows("hw1.csv", work_header, ["ann,hw1,1,2027-02-02 10:00,80"])
  expect run_command("update c -s hw1.csv -m hw1.csv")
    == printed(["Read 2 new records.", "Wrote 1 note:", "  notes/002/ann.txt"])
}

test "a day stays where it was when later work would gain just as much by it" with scenarios {
  with_course(essay_class, () => {
    read_anns_work()
    expect run_command("show c ann") == printed([
      "CS 105: late days for ann",
      "",
      "You have spent 2 of your 2 free days, and have 0 left.",
      "Your total so far is 83% of the whole course. Work with no mark counts as 0.",
      "",
      "Where your days are, and why",
      "  hw1: 72%, with no free days",
      "    Attempt 1 was marked 80%, and was 1 day late, so it loses 10% of that.",
      "    Reaching 80% would take 1 day more. You have 0 left, and moving others wouldn't raise your total.",
      "  hw2: 80%, with 1 free day",
      "    Attempt 1 was marked 80%, and was 1 day late, all covered.",
      "    Without free days it would score 72%.",
      "  essay: 90%, with 1 free day",
      "    Attempt 1 was marked 90%, and was 1 day late, all covered.",
      "    Without free days it would score 45%.",
    ])
  })
}

test "a smaller allowance holds up grades, and a renamed assignment holds up update"
    with scenarios {
  with_course(essay_class, () => {
    read_anns_work()
    write_course(CourseFile { ..essay_class, free_days: 1 })
    expect run_command("grades c")
      == refusal("course.json has changed since the last update. Run update")

    var renamed = copy essay_class
    renamed.assignments[0].name = "quiz"
    write_course(renamed)
    expect run_command("update c") == refusal(
      `course.json: "hw1" has records, so it has to stay. To cancel it, give it a weight of 0`
    )
  })
}
