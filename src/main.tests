// These tests run the real main on a simulated machine.
import server/scenarios { CommandResult, read_file, run_command, write_file }
import ./samples { course_json }

const submissions = """
  student,assignment,attempt,submitted
  ann,hw1,1,2027-01-19 10:00
  bob,hw1,1,2027-01-15 10:00
  """

const marks = "student,assignment,attempt,percent\nann,hw1,1,80\nbob,hw1,1,63\n"
const extensions = "student,assignment,until\nann,hw1,2027-01-18 23:59\n"
const first_update = "update cs -s s.csv -m m.csv"

fn with_course(scene: fn()) {
  scenarios.run(
    main,
    autostart: false,
    files: [
      ("cs/course.json", course_json),
      ("s.csv", submissions),
      ("m.csv", marks),
      ("e.csv", extensions),
    ],
    scene,
  )
}

fn refusal(problem: Str) -> CommandResult {
  CommandResult { exit_code: 1, stderr: "latedays: {problem}\nlatedays: nothing was changed\n" }
}

test "each run writes notes only for those whose standing changed" with scenarios {
  with_course(() => {
    expect run_command(first_update) == CommandResult {
      stdout: "Read 4 new records.\nWrote 2 notes:\n  notes/001/ann.txt\n  notes/001/bob.txt\n",
    }

    expect run_command(first_update).stdout == "Read 0 new records.\nNobody's standing changed.\n"
    expect run_command("update cs --extensions e.csv").stdout
      == "Read 1 new record.\nWrote 1 note:\n  notes/002/ann.txt\n"
    expect read_file("cs/notes/001/ann.txt")?.contains("spent 4 of your 5 free days") == true
    expect read_file("cs/notes/002/ann.txt")?.contains("spent 1 of your 5 free days") == true
    expect read_file("cs/notes/002/bob.txt") is none
  })
}

test "a correction is reported" with scenarios {
  with_course(() => {
    _ = run_command(first_update)
    write_file("m.csv", marks.replace("63", "64"))
    expect run_command(first_update).stdout
      .contains("Corrected the mark for bob's attempt 1 at hw1, from 63.00 to 64.00.\n")
  })
}

test "one bad row keeps the whole run from being saved" with scenarios {
  with_course(() => {
    write_file("m.csv", marks + "cy,hw1,1,50\n")
    expect run_command(first_update) == refusal(`m.csv: line 4: the course has no student "cy"`)
    expect read_file("cs/gradebook.json") is none and read_file("cs/notes/001/ann.txt") is none
  })
}

test "a damaged gradebook is left as it is" with scenarios {
  with_course(() => {
    write_file("cs/gradebook.json", `{"students":`)
    ran = run_command(first_update)
    expect ran.exit_code == 1 and ran.stderr.contains("gradebook.json is damaged")
    expect read_file("cs/gradebook.json") == `{"students":`
  })
}

test "an older gradebook doesn't overwrite newer notes" with scenarios {
  with_course(() => {
    _ = run_command(first_update)
    write_file("cs/gradebook.json", `{}`)
    expect run_command(first_update) == refusal(
      "notes/001 is newer than the gradebook. Restore gradebook.json, or move the newer notes away"
    )
  })
}

test "an assignment with records can't be renamed" with scenarios {
  with_course(() => {
    _ = run_command(first_update)
    write_file("cs/course.json", course_json.replace("hw1", "essay"))
    expect run_command("update cs") == refusal(
      `course.json: "hw1" has records, so it has to stay. To cancel it, give it a weight of 0`
    )
  })
}

test "a missing file or a wrong option exits with 2" with scenarios {
  with_course(() => {
    expect run_command("update cs -m x.csv")
      == CommandResult { exit_code: 2, stderr: "latedays: \"x.csv\": no such file or folder\n" }
    expect run_command(each("update elsewhere", "update cs --grades m.csv", "")).exit_code == 2
  })
}
