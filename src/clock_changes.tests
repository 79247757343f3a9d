// Deadlines and submissions on the nights that the clocks change.
import server/scenarios { read_file, run_command, write_file }
import ./main

// In New York, 01:00 to 01:59 on November 7 begins at 05:00 UTC, and again at 06:00.
const course_json = """
  \{
    "name": "CS 102",
    "time_zone": "America/New_York",
    "free_days": 0,
    "penalties": [10, 25, 50, 100],
    "drop_lowest": false,
    "students": ["ann", "bob", "cy", "dee"],
    "assignments": [
      \{ "name": "quiz", "due": "2027-11-06 01:30", "weight": 1 },
      \{ "name": "hw1", "due": "2027-11-07 01:30", "weight": 1 }
    ]
  }
  """

const rows = """
  student,assignment,attempt,submitted,percent
  ann,quiz,1,2027-11-07T05:45:00Z,100
  ann,hw1,1,2027-11-07T05:45:00Z,100
  bob,quiz,1,2027-11-07T06:15:00Z,100
  bob,hw1,1,2027-11-07T06:15:00Z,100
  cy,quiz,1,2027-11-07T06:45:00Z,100
  cy,hw1,1,2027-11-07T06:45:00Z,100
  dee,quiz,1,2027-11-07 01:45,100
  dee,hw1,1,2027-11-07 01:45,100
  """

const update = "update c -s rows.csv -m rows.csv"

fn with_course(scene: fn()) {
  scenarios.run(
    main.main,
    autostart: false,
    files: [("c/course.json", course_json), ("rows.csv", rows)],
    scene,
  )
}

test "a time that the clock shows twice means the later" with scenarios {
  with_course(() => {
    expect run_command(update).stdout.lines() == [
      "Read 16 new records.",
      "Wrote 4 notes:",
      "  notes/001/ann.txt",
      "  notes/001/bob.txt",
      "  notes/001/cy.txt",
      "  notes/001/dee.txt",
    ]

    expect run_command("grades c").stdout.lines() == [
      "student,total,days left,dropped,quiz score,quiz days,hw1 score,hw1 days",
      "ann,95.00,0,,90.00,0,100.00,0",
      "bob,95.00,0,,90.00,0,100.00,0",
      "cy,82.50,0,,75.00,0,90.00,0",
      "dee,82.50,0,,75.00,0,90.00,0",
    ]
  })
}

test "a move from one 01:45 to the other is a correction" with scenarios {
  with_course(() => {
    _ = run_command(update)
    write_file(
      "moved.csv",
      """
        student,assignment,attempt,submitted
        ann,hw1,1,2027-11-07 01:45
        cy,hw1,1,2027-11-07 01:45
        dee,hw1,1,2027-11-07T01:45-04:00
        """,
    )

    (first, second) = ("2027-11-07 01:45 (before the clocks went back)", "2027-11-07 01:45")
    expect run_command("update c -s moved.csv").stdout.lines() == [
      "Read 0 new records.",
      "Corrected the time of ann's attempt 1 at hw1, from {first} to {second}.",
      "Corrected the time of dee's attempt 1 at hw1, from {second} to {first}.",
      "Wrote 2 notes:",
      "  notes/002/ann.txt",
      "  notes/002/dee.txt",
    ]

    expect read_file("c/notes/002/dee.txt")?.contains("hw1 went from 90% to 100%") == true
  })
}

test "one run can't give both 01:45s for a submission" with scenarios {
  with_course(() => {
    write_file("rows.csv", "{rows}\nann,hw1,1,2027-11-07T06:45:00Z,100")
    ran = run_command(update)
    expect ran.exit_code == 1 and ran.stderr.contains("attempt 1 at hw1 is given as both")
  })
}
