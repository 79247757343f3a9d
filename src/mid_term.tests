// Takes a small class through a term with dates, as its professor would, with the real main.
import server/scenarios { CommandResult, run_command, write_file }
import ./main

const course_json = """
  \{
    "name": "CS 103",
    "time_zone": "America/New_York",
    "free_days": 3,
    "penalties": [10, 25, 50, 100],
    "students": ["ann", "bob", "cy", "dee", "eve"],
    "assignments": [
      \{ "name": "hw1", "due": "2027-02-01 23:59", "weight": 20 },
      \{ "name": "hw2", "due": "2027-02-08 23:59", "weight": 20, "cap": 2 },
      \{ "name": "hw3", "due": "2027-02-15 23:59", "weight": 20 },
      \{ "name": "exam", "due": "2027-03-01 12:00", "weight": 40, "cap": 0, "can_drop": false }
    ]
  }
  """

fn with_course(scene: fn()) {
  scenarios.run(main.main, autostart: false, files: [("c/course.json", course_json)], scene)
}

fn update(as_of: Str?, attempts: [Str] = [], extensions: [Str] = []) -> CommandResult {
  write_file("r.csv", "student,assignment,attempt,submitted,percent\n{attempts.join("\n")}")
  write_file("e.csv", "student,assignment,until\n{extensions.join("\n")}")
  option = as_of.map(date => " --as-of \"{date}\"") else ""
  run_command("update c{option} -s r.csv -m r.csv -e e.csv")
}

fn first_run() -> CommandResult {
  update(
    "2027-02-10 23:59",
    [
      "ann,hw1,1,2027-02-01 20:00,90",
      "ann,hw2,1,2027-02-10 10:00,95",
      "bob,hw1,1,2027-02-02 10:00,80",
      "bob,hw2,1,2027-02-10 09:00,",
      "cy,hw1,1,2027-02-01 12:00,70",
    ],
    ["eve,hw1,2027-02-09 23:59"],
  )
}

test "open and waiting work is left out of the total, and isn't dropped" with scenarios {
  with_course(() => {
    _ = first_run()
    expect run_command("show c bob").stdout == """
      CS 103: late days for bob

      You have spent 1 of your 3 free days, and have 2 left.
      As of 2027-02-10 23:59, your total is 80%.

      Where your days are, and why
        hw1: 80%, with 1 free day
          Attempt 1 was marked 80%, and was 1 day late, all covered.
          Without free days it would score 72%.
        hw2: waiting for a mark
          Attempt 1 can't use free days until it's marked.
          For now, it's left out of your total.
        hw3: open, due 2027-02-15 23:59
          For now, it's left out of your total.
        exam: open, due 2027-03-01 12:00
          For now, it's left out of your total.

      """
  })
}

test "missing work counts as 0, and with only open work there's no total" with scenarios {
  with_course(() => {
    _ = first_run()
    dee = run_command("show c dee").stdout
    expect dee.contains("your total is 0%.") and dee.contains("hw1: missing, so it scores 0%\n")

    eve = run_command("show c eve").stdout
    expect eve.contains("As of 2027-02-10 23:59, you have no total yet.")
    expect eve.contains("hw1: open, due 2027-02-09 23:59\n")
  })
}
