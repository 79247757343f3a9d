// Gives the real main a date with `--as-of`, and then takes a small class through a term with
// dates.
import server/scenarios { CommandResult, read_file, run_command, write_file }
import ./course_files { CourseFile, Listed }
import ./samples { extensions_header, what_changed, work_header }
import ./scenes {
  first_update, read_note, sample_marks, with_course, with_sample, write_course, write_rows,
}

fn first_line(command: Str) -> Text { run_command(command).stdout.cut('\n').0 }

test "a date begins each report until another is given, which may be earlier" with scenarios {
  with_sample(() => {
    expect first_line(first_update) == "Read 4 new records."
    expect first_line(`update c --as-of "2027-02-10 23:59"`) == "As of 2027-02-10 23:59."
    expect first_line("update c -e e.csv") == "As of 2027-02-10 23:59."
    expect first_line(`update --as-of "2027-01-02 08:00:30" c`) == "As of 2027-01-02 08:00."
    expect first_line("update c") == "As of 2027-01-02 08:00."
  })
}

test "a date that isn't written like a due time is a wrong option" with scenarios {
  with_sample(() => {
    date = each("2027-03-05", "2027-02-30 10:00", "2027-03-05T10:00Z", "soon", "")
    ran = run_command("{first_update} --as-of \"{date}\"")
    expect ran.exit_code == 2 and ran.stdout == "" and ran.stderr.contains("--as-of")
    expect read_file("c/gradebook.json") is none
  })
}

test "a run that's refused doesn't save its date" with scenarios {
  with_sample(() => {
    _ = run_command("{first_update} --as-of 2027-02-10T23:59")
    write_file("m.csv", sample_marks + "cy,hw1,1,50\n")
    expect run_command("{first_update} --as-of 2027-05-01T00:00").exit_code == 1
    expect first_line("update c") == "As of 2027-02-10 23:59."
  })
}

const class = CourseFile {
  name: "CS 103",
  free_days: 3,
  students: ["ann", "bob", "cy", "dee", "eve"],
  assignments: [
    Listed { name: "hw1", due: "2027-02-01 23:59", weight: 20 },
    Listed { name: "hw2", due: "2027-02-08 23:59", weight: 20, cap: 2 },
    Listed { name: "hw3", due: "2027-02-15 23:59", weight: 20 },
    Listed { name: "exam", due: "2027-03-01 12:00", weight: 40, cap: 0, can_drop: false },
  ],
}

fn update(as_of: Str?, attempts: [Str] = [], extensions: [Str] = []) -> CommandResult {
  write_rows("r.csv", work_header, attempts)
  write_rows("e.csv", extensions_header, extensions)
  option = as_of.map(date => " --as-of \"{date}\"") else ""
  run_command("update c{option} -s r.csv -m r.csv -e e.csv")
}

fn first_run() -> CommandResult {
  update(
    "2027-02-10 23:59",
    [
      "ann,hw1,1,2027-02-01 20:00,90",
      "ann,hw2,1,2027-02-10 10:00,95",
      "bob,hw1,1,2027-02-02 10:00,80",
      "bob,hw2,1,2027-02-10 09:00,",
      "cy,hw1,1,2027-02-01 12:00,70",
    ],
    ["eve,hw1,2027-02-09 23:59"],
  )
}

// A minute later, hw2 is missing for those who haven't handed it in.
fn second_run() -> CommandResult {
  _ = first_run()
  update("2027-02-11 00:00")
}

// A date with no time is a wrong option, so this run uses the saved one.
fn third_run() -> CommandResult {
  _ = second_run()
  wrong = update("2027-03-05")
  expect wrong.exit_code == 2 and wrong.stdout == "" and wrong.stderr.contains("as-of")
  update(
    none,
    [
      "ann,hw3,1,2027-02-10 18:00,50",
      "ann,hw3,2,2027-02-18 10:00,",
      "bob,hw2,1,2027-02-10 09:00,60",
      "cy,hw2,1,2027-02-12 10:00,",
      "eve,hw1,1,2027-02-12 10:00,",
    ],
    ["dee,hw2,2027-02-20 23:59"],
  )
}

fn fourth_run() -> CommandResult {
  _ = third_run()
  update("2027-03-01 12:01", [
    "ann,hw3,2,2027-02-18 10:00,100",
    "ann,exam,1,2027-03-01 11:00,80",
    "bob,exam,1,2027-03-01 11:00,70",
    "cy,hw2,1,2027-02-12 10:00,80",
    "cy,hw3,1,2027-02-15 20:00,90",
    "cy,exam,1,2027-03-01 11:00,",
    "dee,hw2,1,2027-02-20 20:00,85",
    "dee,hw3,1,2027-02-15 20:00,75",
    "eve,hw1,1,2027-02-12 10:00,90",
    "eve,hw3,1,2027-02-15 20:00,60",
    "eve,exam,1,2027-03-01 11:00,100",
  ])
}

fn report(as_of: Str, added: Int, batch: Str, students: [Str]) -> CommandResult {
  names = students.map(id => "  notes/{batch}/{id}.txt\n").join("")
  CommandResult {
    stdout: "As of {as_of}.\nRead {added} new records.\nWrote {students.size} notes:\n{names}",
  }
}

test "missing work brings a note, and having only open work doesn't" with scenarios {
  with_course(class, () => {
    expect first_run() == report("2027-02-10 23:59", 10, "001", ["ann", "bob", "cy", "dee"])
    expect what_changed(read_note("001/dee"))
      == ["hw1 is now missing.", "You now have a total, of 0%."]
  })
}

test "work that goes missing brings a note, even if the total stays the same" with scenarios {
  with_course(class, () => {
    expect second_run() == report("2027-02-11 00:00", 0, "002", ["cy", "dee", "eve"])
    expect what_changed(read_note(each("002/cy", "002/dee"))) == ["hw2 is now missing."]
  })
}

test "handing in or extending missing work brings a note, but not open work" with scenarios {
  with_course(class, () => {
    expect third_run() == report("2027-02-11 00:00", 7, "003", ["ann", "bob", "cy", "dee"])
    expect what_changed(read_note(each("003/cy", "003/dee"))) == ["hw2 is no longer missing."]
  })
}

test "a later date and new marks bring everyone a note" with scenarios {
  with_course(class, () => {
    expect fourth_run() == report("2027-03-01 12:01", 18, "004", ["ann", "bob", "cy", "dee", "eve"])
  })
}

test "an earlier date can open missing work again" with scenarios {
  with_course(class, () => {
    _ = second_run()
    expect update("2027-02-10 23:59") == report("2027-02-10 23:59", 0, "003", ["cy", "dee", "eve"])
    expect what_changed(read_note("003/eve"))
      == ["hw2 is no longer missing.", "Your total was 0%, and now you have none."]
  })
}

test "a new date alone brings no note, and nor does going from 0 to no total" with scenarios {
  with_course(class, () => {
    _ = update(none)
    for date in ["2027-01-20 12:00", "2027-02-04 23:59"] {
      expect update(date).stdout.ends_with("Nobody's standing changed.\n")
      expect run_command("show c ann").stdout.contains("As of {date}, you have no total yet.")
    }
  })
}

test "a missing assignment that's renamed is reported under both names" with scenarios {
  with_course(class, () => {
    _ = update("2027-02-10 23:59")
    var renamed = copy class
    renamed.assignments[0].name = "essay"
    write_course(renamed)
    expect run_command("grades c").exit_code == 1

    _ = update(none)
    expect what_changed(read_note("002/ann"))
      == ["essay is now missing.", "hw1 is no longer missing, as it's no longer in the course."]
  })
}

test "open and waiting work is left out of the total, and isn't dropped" with scenarios {
  with_course(class, () => {
    _ = first_run()
    expect run_command("show c bob").stdout == """
      CS 103: late days for bob

      You have spent 1 of your 3 free days, and have 2 left.
      As of 2027-02-10 23:59, your total is 80%.
      So far, 20% of the course is counted.
      You have 2 days waiting, for late work that has no mark yet. Such days aren't spent or reserved.

      Where your days are, and why
        hw1: 80%, with 1 free day
          Attempt 1 was marked 80%, and was 1 day late, all covered.
          Without free days it would score 72%.
        hw2: waiting for a mark
          Attempt 1 can't use free days until it's marked.
          For now, it's left out of your total.
        hw3: open, due 2027-02-15 23:59
          For now, it's left out of your total.
        exam: open, due 2027-03-01 12:00
          For now, it's left out of your total.

      """
  })
}

test "missing work counts as 0, and with only open work there's no total" with scenarios {
  with_course(class, () => {
    _ = first_run()
    dee = run_command("show c dee").stdout
    expect dee.contains("your total is 0%.") and dee.contains("hw1: missing, so it scores 0%\n")

    eve = run_command("show c eve").stdout
    expect eve.contains("As of 2027-02-10 23:59, you have no total yet.")
    expect eve.contains("hw1: open, due 2027-02-09 23:59\n")
  })
}

fn grade_rows() -> List<Text> {
  ran = run_command("grades c")
  expect ran.exit_code == 0
    and ran.stdout.lines()[0]
      == "student,total,days left,dropped,counted,days waiting,hw1 score,hw1 days,hw2 score,hw2 days,hw3 score,hw3 days,exam score,exam days"
  ran.stdout.lines()[1..].map(row => "{row}")
}

test "grades scores missing work, and leaves a cell empty for what's left out" with scenarios {
  with_course(class, () => {
    _ = first_run()
    expect grade_rows() == [
      "ann,95.00,1,hw1,40.00,0,90.00,0,95.00,2,,0,,0",
      "bob,80.00,2,,20.00,2,80.00,1,,0,,0,,0",
      "cy,70.00,3,,20.00,0,70.00,0,,0,,0,,0",
      "dee,0.00,3,,20.00,0,0.00,0,,0,,0,,0",
      "eve,,3,,0.00,0,,0,,0,,0,,0",
    ]
  })
}

test "records that are later than the saved date count as usual" with scenarios {
  with_course(class, () => {
    _ = third_run()
    expect grade_rows() == [
      "ann,92.50,1,hw3,60.00,3,90.00,0,95.00,2,50.00,0,,0",
      "bob,80.00,2,hw2,40.00,0,80.00,1,45.00,0,,0,,0",
      "cy,70.00,3,,20.00,2,70.00,0,,0,,0,,0",
      "dee,0.00,3,,20.00,0,0.00,0,,0,,0,,0",
      "eve,0.00,3,,20.00,3,,0,0.00,0,,0,,0",
    ]
  })
}

test "at the end of term, only the work that's waiting is left out" with scenarios {
  with_course(class, () => {
    _ = fourth_run()
    expect grade_rows() == [
      "ann,87.50,0,hw2,100.00,0,90.00,0,71.25,0,100.00,3,80.00,0",
      "bob,70.00,0,hw3,100.00,0,80.00,1,60.00,2,0.00,0,70.00,0",
      "cy,80.00,3,hw2,60.00,0,70.00,0,0.00,0,90.00,0,,0",
      "dee,40.00,3,hw1,100.00,0,0.00,0,85.00,0,75.00,0,0.00,0",
      "eve,87.50,0,hw2,100.00,0,90.00,3,0.00,0,60.00,0,100.00,0",
    ]
  })
}
